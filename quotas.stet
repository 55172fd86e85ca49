// Counts each host's conversations against a limit, in a fixed table.

import ./hashing { Dice }
import ./mappings { Mappings, Owner, Port }
import ./packet { Endpoint }

pub type HostLimit = Int where it >= 1

// A table of mappings already finds an owner by its hash, counts its uses, and forgets it after the
// last. So each host is an owner in one of those, whose ports are only the numbers of its slots.
pub type Quotas { pub readonly limit: HostLimit, counts: Mappings }

pub fn Quotas.new(limit: HostLimit, max_hosts: Port, take dice: Dice) -> Quotas {
  Quotas { limit, counts: Mappings.new(1, max_hosts, dice) }
}

pub fn Quotas.count_of(self, host: u32) -> Int {
  if @counts.port_of(as_owner(host)) is some(slot) { @counts.users_of(slot) } else { 0 }
}

// Counts another conversation against a host that's below the limit.
pub fn Quotas.charge(edit self, host: u32) {
  if @counts.port_of(as_owner(host)) is some(slot) {
    @counts.share(slot)
  } else {
    _ = @counts.open(as_owner(host))
  }
}

// Counts one conversation fewer.
pub fn Quotas.release(edit self, host: u32) {
  slot = @counts.port_of(as_owner(host)) else panic("a host with a conversation has a count")
  @counts.release(slot)
}

// All of a host's protocols and ports count together, so they're the same for everyone here.
inline fn as_owner(host: u32) -> Owner {
  Owner { protocol: :udp, endpoint: Endpoint { address: host, port: 0 } }
}
