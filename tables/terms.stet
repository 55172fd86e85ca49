// The terms that claims use to describe the tables. None of them is compiled.

part of tables

pub spec data Conversation { owner: Owner, activity: Activity }

pub spec fn Conversation.after(self, packet: Packet, from: Side, now: Duration) -> Conversation {
  if packet.is_error() { return self }

  protocol = packet.headers.message.protocol()
  Conversation { ..self, activity: @activity.after_packet(protocol, from, packet.segment, now) }
}

pub spec fn Tables.get(self, key: Key) -> Conversation? {
  Conversation {
    owner: try @mappings.owner_of(key.public_port, key.protocol),
    activity: try @conversations.get(key),
  }
}

// Whether this conversation has just been added, and no packet of it has been recorded.
pub spec fn Tables.has_new(self, key: Key, owner: Owner, starter: Starter) -> Bool {
  @get(key) is some(added)
    and added.owner == owner
    and added.activity.starter == starter
    and added.activity.phase is none
    and added.activity.history == History.new()
    and added.activity.filter == CopyFilter.new()
}

pub spec fn Tables.has_conversation(self, owner: Owner, peer: Endpoint) -> Bool {
  any port: u16 { @get(Key.new(owner.protocol, port, peer))?.owner == owner }
}

pub spec fn Tables.has_limits_of(self, before: Tables) -> Bool {
  @conversations.capacity == before.conversations.capacity
    and @host_limit() == before.host_limit()
    and @mappings.first_port() == before.mappings.first_port()
    and @mappings.last_port() == before.mappings.last_port()
    and @keeping.is_on() == before.keeping.is_on()
}

pub spec fn Tables.host_limit(self) -> HostLimit? { @quotas?.limit }

// What a conversation can count against
pub spec type Account = host(u32) | port(u16)

// The number of conversations in the table that a host started
pub spec fn Tables.count_against(self, host: u32) -> Int {
  count_in(@mappings, @conversations, :host(host))
}

// The number of conversations in the table that outside peers started with a port
pub spec fn Tables.clients_of(self, port: u16) -> Int {
  count_in(@mappings, @conversations, :port(port))
}

// The receiver's half of a looped conversation counts against nothing.
spec fn account_in(mappings: Mappings, conversations: Conversations, key: Key) -> Account? {
  match (try conversations.get(key)).starter {
    :owner => :host((try mappings.holder_of(key.public_port)).endpoint.address)
    :neighbor => none
    :client => :port(key.public_port)
  }
}

spec fn count_in(mappings: Mappings, conversations: Conversations, account: Account) -> Int {
  opaque

  claim 0 <= result <= conversations.size

  conversations.ids.keys().count(key => account_in(mappings, conversations, key) == account)
}

// Whether this account's count has gone up by one, and no other's has changed.
pub spec fn Tables.has_charged(self, before: Tables, charged: Account?) -> Bool {
  every account: Account {
    count_in(@mappings, @conversations, account)
      == count_in(before.mappings, before.conversations, account) + Int(charged == account)
  }
}

pub spec fn Tables.has_used_its_share(self, host: u32) -> Bool {
  @host_limit() is some(limit) and @count_against(host) >= limit
}

pub spec fn Tables.room(self) -> Int { @conversations.capacity - @conversations.size }

// Whether the owner holds no port, and none is free.
pub spec fn Tables.has_no_port_for(self, owner: Owner) -> Bool {
  @mappings.free_count == 0 and not @mappings.has_owner(owner)
}

pub spec fn Tables.has_holders_of(self, before: Tables) -> Bool {
  every port: u16 { @mappings.holder_of(port) == before.mappings.holder_of(port) }
}

// Whether every port has the owner that it had, unless it was free and has gone to this one. A port
// outside the range isn't free.
pub spec fn Tables.keeps_owners_of(self, before: Tables, newcomer: Owner) -> Bool {
  every port: u16 {
    @mappings.holder_of(port) == before.mappings.holder_of(port)
      or (before.mappings.holder_of(port) is none
        and @mappings.first_port() <= port <= @mappings.last_port()
        and @mappings.holder_of(port) == Holder.of(newcomer))
  }
}

pub spec fn Tables.rest_of(self, port: u16) -> Rest? { @keeping.rest_of(port) }

// Whether a port rests from this host for at least a whole rest after this time, if ports are kept.
pub spec fn Tables.rests_after(self, port: u16, host: u32, time: Duration) -> Bool {
  if @rest_of(port) is some(rest) {
    rest.host == host and rest.until >= end_of_rest(time)
  } else {
    true
  }
}

// Whether the port of each conversation that has gone rests from its expiry. A rest changes only
// to name the port's holder, and to last a whole rest after a later expiry.
pub spec fn Tables.has_rested_ports_of(self, before: Tables, timeouts: Timeouts) -> Bool {
  (every key: Key {
    if before.get(key) is some(ended)
        and ended.activity.phase is some(phase)
        and @get(key) is none {
      @rests_after(
        key.public_port,
        ended.owner.endpoint.address,
        expiry_of(ended.activity, phase, timeouts),
      )
    }
  })
    and every port: u16 {
      @rest_of(port) == before.rest_of(port)
        or (@rest_of(port) is some(rest)
          and before.rest_of(port) is some(earlier)
          and rest.until >= earlier.until
          and before.mappings.holder_of(port)?.endpoint.address == rest.host
          and (rest.until == earlier.until or any key: Key {
            key.public_port == port
              and @get(key) is none
              and before.get(key) is some(ended)
              and ended.activity.phase is some(phase)
              and rest.until == end_of_rest(expiry_of(ended.activity, phase, timeouts))
          }))
    }
}

// Whether a port's forward, or its lack of one, is as it was.
pub spec fn Tables.forwards_as_in(self, before: Tables, port: u16) -> Bool {
  @client_limit(port) == before.client_limit(port)
    and (@client_limit(port) is none
      or @mappings.holder_of(port) == before.mappings.holder_of(port))
}

// Whether nothing but this port's forward, and so perhaps its holder, has changed.
pub spec fn Tables.differs_only_in_forward(self, before: Tables, port: u16) -> Bool {
  identical(@conversations, before.conversations)
    and @has_charged(before, none)
    and (every key: Key { @get(key) == before.get(key) })
    and every other: u16 {
      other == port
        or (@client_limit(other) == before.client_limit(other)
          and @rest_of(other) == before.rest_of(other)
          and @mappings.holder_of(other) == before.mappings.holder_of(other))
    }
}

pub spec fn has_expired(activity: Activity, timeouts: Timeouts, now: Duration) -> Bool {
  activity.phase is some(phase) and now - activity.last_active >= timeouts.of_phase(phase)
}

spec fn expiry_of(activity: Activity, phase: Phase, timeouts: Timeouts) -> Duration {
  activity.last_active + timeouts.of_phase(phase)
}

pub spec fn Tables.unexpired(self, key: Key, timeouts: Timeouts, now: Duration) -> Conversation? {
  found = try @get(key)
  if has_expired(found.activity, timeouts, now) { none } else { found }
}

// A looped conversation, as the other one of its hosts sees it
pub spec fn twin_of(key: Key) -> Key {
  Key { ..key, peer_port: key.public_port, public_port: key.peer_port }
}

// Whether each looped conversation is there for both of its hosts, with the same packets behind it.
pub spec fn Tables.has_twins(self, public_address: u32) -> Bool {
  every key: Key {
    if key.peer_address == public_address and key != twin_of(key) and @get(key) is some(own) {
      @get(twin_of(key)) is some(twin)
        and twin.activity.phase == own.activity.phase
        and (own.activity.phase is none or twin.activity.last_active == own.activity.last_active)
        and twin.activity.history.mirrors(own.activity.history)
        and twin.activity.filter.mirrors(own.activity.filter)
    }
  }
}

// Whether all that has changed is that some expired conversations have gone, and perhaps their
// ports.
spec fn Tables.is_thinned_from(self, before: Tables, timeouts: Timeouts, now: Duration) -> Bool {
  (every port: u16 {
    @mappings.holder_of(port) is none
      or @mappings.holder_of(port) == before.mappings.holder_of(port)
  })
    and (every key: Key {
      @get(key) == before.get(key)
        or (@get(key) is none and before.unexpired(key, timeouts, now) is none)
    })
    and (identical(self, before)
      or not before.has_none_expired_before(Phase.all.size, timeouts, now))
}

// Whether nothing has expired in any of the first few phases.
spec fn Tables.has_none_expired_before(
  self,
  phase_count: Int,
  timeouts: Timeouts,
  now: Duration,
) -> Bool {
  every key: Key {
    if @conversations.get(key) is some(activity)
        and activity.phase is some(phase)
        and Int(phase) < phase_count {
      not has_expired(activity, timeouts, now)
    }
  }
}
