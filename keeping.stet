// Decides which port an inside endpoint gets: its own number if ports are *kept*, or a random one.
//
// With kept ports, the next host to send from a number would be sure to get that port, and so any
// late answers to its last holder. A port therefore *rests* for a while before another host can
// keep it.

import ./mappings { Holder, Mappings, Owner, Port, max_port }

const rest_time = 2m

// Claims go by this and not by `rest_time`, so that a slip in either is caught.
pub spec fn end_of_rest(freed_at: Duration) -> Duration { freed_at + 2m }

// Who last used a port. This means nothing while the port is held.
pub data Rest { host: u32, until: Duration }

// There's a rest for each port if ports are kept, and otherwise there are none.
pub type Keeping { rests: List<Rest>? }
  claim if @rests is some(rests) { rests.size == max_port + 1 }
  claim every method { @is_on() == (old self).is_on() }

pub fn Keeping.new(is_on: Bool) -> Keeping {
  claim result.is_on() == is_on
  claim every port: u16 { (result.rest_of(port)?.until else 0s) == 0s }

  if not is_on { return Keeping { rests: none } }
  Keeping { rests: List.filled(Int(max_port) + 1, Rest { host: 0, until: 0s }) }
}

// Gives a free port to an owner that has none, for its first conversation.
pub fn Keeping.open_port(self, edit mappings: Mappings, owner: Owner, now: Duration) -> u16 {
  require mappings.free_count > 0
  proved require not mappings.has_owner(owner)
  claim mappings.first_port() <= result <= mappings.last_port() and mappings.users_of(result) == 1
  claim (old mappings).holder_of(result) is none and mappings.holder_of(result) == Holder.of(owner)
  claim @allows(old mappings, result, owner, now)
  claim every other: u16 { other == result or mappings.is_as_in(old mappings, other) }

  port = @choose_port(edit mappings, owner, now)
  mappings.open_at(port, Holder.of(owner))
  port
}

// An owner whose number is resting from another host only gets it as the last free port.
inline fn Keeping.choose_port(self, edit mappings: Mappings, owner: Owner, now: Duration) -> Port {
  own = owner.endpoint.port
  rests = @rests else return mappings.draw_port()
  if not mappings.is_free(own) { return mappings.draw_port() }

  is_resting = now < rests[own].until and rests[own].host != owner.endpoint.address
  if is_resting and mappings.free_count > 1 { mappings.draw_port_except(own) } else { own }
}

// Ends one of a port's uses, and returns the address of its holder, from which the port then rests.
// The conversations that expire in one call come in any order, so the latest end counts.
pub inline fn Keeping.release_port(
  edit self,
  edit mappings: Mappings,
  port: u16,
  ended_at: Duration,
) -> u32 {
  proved require mappings.holder_of(port) is not none
  claim (old mappings).holder_of(port)?.endpoint.address == result
  claim @rest_of(port) == (old self).rest_of(port)
    .map(rest => Rest { host: result, until: max(rest.until, end_of_rest(ended_at)) })
  claim every other: u16 {
    other == port or @rest_of(other) == (old self).rest_of(other)
  }

  holder = mappings.holder_of(port) else panic("a port that's in use is held")
  host = holder.endpoint.address
  mappings.release(port)
  if edit @rests is some(rests) {
    rests[port] = Rest { host, until: max(rests[port].until, ended_at + rest_time) }
  }

  host
}

pub spec fn Keeping.is_on(self) -> Bool { @rests is not none }

pub spec fn Keeping.rest_of(self, port: u16) -> Rest? { try (try @rests).get(port) }

// Whether the rule for kept ports lets an owner send from this port. One that can keep its own
// number does, except if that's resting from another host and another port is free.
pub spec fn Keeping.allows(
  self,
  mappings: Mappings,
  port: u16,
  owner: Owner,
  now: Duration,
) -> Bool {
  own = owner.endpoint.port
  can_keep = @is_on()
    and not mappings.has_owner(owner)
    and mappings.first_port() <= own <= mappings.last_port()
    and mappings.users_of(own) == 0
  is_resting =
    @rest_of(own) is some(rest) and rest.host != owner.endpoint.address and now < rest.until
  not can_keep or (port != own) == (is_resting and mappings.free_count > 1)
}
