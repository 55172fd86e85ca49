// Remembers who last used each port. With kept ports, the next host to send from a number would be
// sure to get that port, and so any late answers to its last holder. A port therefore *rests* for a
// while before another host can keep it.

import ./mappings { Owner, max_port }

pub const rest_time = 2m

// This means nothing while the port is held.
pub data Rest { host: u32, until: Duration }

pub type Rests { by_port: List<Rest> }
  claim @by_port.size == max_port + 1

pub fn Rests.new() -> Rests {
  claim every port: u16 { result.of_port(port).until == 0s }

  Rests { by_port: List.filled(Int(max_port) + 1, Rest { host: 0, until: 0s }) }
}

pub inline fn Rests.of_port(self, port: u16) -> Rest { @by_port[port] }

// Whether an owner's own number is resting from another host.
pub inline fn Rests.holds_off(self, owner: Owner, now: Duration) -> Bool {
  rest = @of_port(owner.endpoint.port)
  now < rest.until and rest.host != owner.endpoint.address
}

// Notes that one of a port's uses has ended. Those that expire in one call come in any order, so
// the latest counts.
pub inline fn Rests.begin(edit self, port: u16, host: u32, ended_at: Duration) {
  claim @of_port(port) == Rest { host, until: max((old self).of_port(port).until, ended_at + 2m) }
  claim every other: u16 {
    other == port or @of_port(other) == (old self).of_port(other)
  }

  @by_port[port] = Rest { host, until: max(@by_port[port].until, ended_at + rest_time) }
}
