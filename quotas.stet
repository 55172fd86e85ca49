// Counts each host's conversations against a limit, in a fixed table.

import ./hashing { Dice }
import ./mappings { Holder, Mappings, Owner, Port, max_port }
import ./packet { Endpoint }

pub type HostLimit = Int where it >= 1

// A table of mappings already finds an owner by its hash, counts its uses, and forgets it after the
// last. So each host is an owner in one of those, whose ports are only the numbers of its slots.
pub type Quotas { pub readonly limit: HostLimit, counts: Mappings }
  claim @counts.first_port() == 1
  claim every slot: u16 {
    if @counts.holder_of(slot) is some(holder) {
      holder == Holder.of(as_owner(holder.endpoint.address))
    }
  }
  claim every method {
    @limit == old @limit and @max_hosts() == (old self).max_hosts()
  }

pub spec fn Quotas.charged_to(self, host: u32) -> Int { @counts.uses_by(as_owner(host)) }

// The most hosts that can have a count at once
pub spec fn Quotas.max_hosts(self) -> Int { @counts.last_port() }

pub spec fn Quotas.has_slot_for(self, host: u32) -> Bool {
  @charged_to(host) > 0 or @counts.free_count > 0
}

// With a slot for each port that there is, hosts that all hold one can't run out of slots.
pub proof fn Quotas.fits_port_holders(self, mappings: Mappings, newcomer: u32) {
  require @max_hosts() == max_port
  require mappings.port_on(newcomer) is not none
  require every host: u32 {
    if @charged_to(host) > 0 { mappings.port_on(host) is not none }
  }

  claim @has_slot_for(newcomer)

  if not @has_slot_for(newcomer) {
    // Each slot then has a host of its own, and with the newcomer those outnumber the ports.
    @counts.runs_out_when_all_are_held()

    // Slot 0 is never held, so it stands for the newcomer.
    pigeonhole_in_range(
      range_list(0, @max_hosts() + 1),
      slot => Int(mappings.port_on(@host_in(slot) else newcomer) else 0),
      1,
      max_port + 1,
    )
  }
}

spec fn Quotas.host_in(self, slot: Int) -> u32? {
  if 0 <= slot <= 0xffff { @counts.holder_of(u16(slot))?.endpoint.address } else { none }
}

pub fn Quotas.new(limit: HostLimit, max_hosts: Port, take dice: Dice) -> Quotas {
  claim result.limit == limit and result.max_hosts() == max_hosts
  claim every host: u32 { result.charged_to(host) == 0 }

  Quotas { limit, counts: Mappings.new(1, max_hosts, dice) }
}

pub fn Quotas.count_of(self, host: u32) -> Int {
  claim result == @charged_to(host)

  if @counts.port_of(as_owner(host)) is some(slot) { @counts.users_of(slot) } else { 0 }
}

// Counts another conversation against a host.
pub fn Quotas.charge(edit self, host: u32) {
  proved require @has_slot_for(host) and @charged_to(host) < u32.max_value()
  claim every other: u32 {
    @charged_to(other) == (old self).charged_to(other) + Int(other == host)
  }

  if @counts.port_of(as_owner(host)) is some(slot) {
    @counts.share(slot)
  } else {
    slot = @counts.draw_port()
    @counts.open_at(slot, Holder.of(as_owner(host)))
  }
}

// Counts one conversation fewer.
pub fn Quotas.release(edit self, host: u32) {
  proved require @charged_to(host) > 0
  claim every other: u32 {
    @charged_to(other) == (old self).charged_to(other) - Int(other == host)
  }

  slot = @counts.port_of(as_owner(host)) else panic("a host with a conversation has a count")
  @counts.release(slot)
}

// All of a host's protocols and ports count together, so they're the same for everyone here.
inline fn as_owner(host: u32) -> Owner {
  Owner { protocol: :udp, endpoint: Endpoint { address: host, port: 0 } }
}
