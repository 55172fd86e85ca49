// Keeps the mappings and the conversations in step, so that a port is held for just as long as a
// conversation or a forward uses it. It keeps the counts of ports' clients in step too, and those
// of hosts if they have a limit.

part proofs/tables

import ./behavior { History, Phase, Side, Timeouts }
import ./conversations { Activity, Conversations, Id, Key, Starter }
import ./copies { Numbers }
import ./forwards { BadForward, ClientLimit, NotForwarded, can_be_server }
import ./mappings { Holder, Mappings, Owner, Port, max_port }
import ./packet { Endpoint, Packet, Protocol, Segment }
import ./quotas { HostLimit, Quotas }
import ./refusal { Refusal }
import ./rests { Rest, Rests }

pub type Tables {
  pub readonly mappings: Mappings,
  pub readonly conversations: Conversations,
  quotas: Quotas?,  // Nothing is counted if there's no limit.
  pub readonly rests: Rests?,
  // Indexed by port. One that has a limit is forwarded, and its holder is the server.
  client_limits: List<ClientLimit?>,
  client_counts: List<u32>,  // Indexed by port too. Clients outlast a forward that's removed.
}
  claim @client_limits.size == max_port + 1 and @client_counts.size == max_port + 1
  claim (@rests is not none) == @mappings.keeps_ports
  // So a port that's free has no conversation left from its last owner.
  claim every port: u16 {
    @mappings.users_of(port) == @conversations.count_on(port) + Int(@client_limit(port) is not none)
  }
  claim every port: u16 {
    if @client_limit(port) is not none {
      port >= 1 and @mappings.holder_of(port) is some(server) and can_be_server(server)
    }
  }
  claim every key: Key {
    if @conversations.get(key) is not none {
      @mappings.owner_of(key.public_port, key.protocol) is not none
    }
  }
  claim every port: u16 { @client_counts[port] == @clients_of(port) }
  // The quotas' counts are the true ones, and none is over the limit.
  claim if @quotas is some(quotas) {
    quotas.max_hosts() == max_port and every host: u32 {
      quotas.charged_to(host) == @count_against(host) and @count_against(host) <= quotas.limit
    }
  }
  claim every method { @has_limits_of(old self) }
  claim every method except [remove_forward, expire, expire_one] { identical(@rests, old @rests) }

pub spec data Conversation { owner: Owner, activity: Activity }

pub spec fn Conversation.after(self, packet: Packet, from: Side, now: Duration) -> Conversation {
  if packet.is_error() { return self }

  protocol = packet.headers.message.protocol()
  Conversation { ..self, activity: @activity.after_packet(protocol, from, packet.segment, now) }
}

pub spec fn Tables.get(self, key: Key) -> Conversation? {
  Conversation {
    owner: try @mappings.owner_of(key.public_port, key.protocol),
    activity: try @conversations.get(key),
  }
}

// Whether this conversation has just been added, and no packet of it has been recorded.
pub spec fn Tables.has_new(self, key: Key, owner: Owner, starter: Starter) -> Bool {
  @get(key) is some(added)
    and added.owner == owner
    and added.activity.starter == starter
    and added.activity.phase is none
    and added.activity.history == History.new()
    and added.activity.numbers == Numbers.new()
}

pub spec fn Tables.has_conversation(self, owner: Owner, peer: Endpoint) -> Bool {
  any port: u16 { @get(Key.new(owner.protocol, port, peer))?.owner == owner }
}

pub spec fn Tables.has_limits_of(self, before: Tables) -> Bool {
  @conversations.capacity == before.conversations.capacity
    and @host_limit() == before.host_limit()
    and @mappings.first_port() == before.mappings.first_port()
    and @mappings.last_port() == before.mappings.last_port()
    and @mappings.keeps_ports == before.mappings.keeps_ports
}

pub spec fn Tables.host_limit(self) -> HostLimit? { @quotas?.limit }

// What a conversation can count against
pub spec type Account = host(u32) | port(u16)

// The number of conversations in the table that a host started
pub spec fn Tables.count_against(self, host: u32) -> Int {
  count_in(@mappings, @conversations, :host(host))
}

// The number of conversations in the table that outside peers started with a port
pub spec fn Tables.clients_of(self, port: u16) -> Int {
  count_in(@mappings, @conversations, :port(port))
}

// The receiver's half of a looped conversation counts against nothing.
spec fn account_in(mappings: Mappings, conversations: Conversations, key: Key) -> Account? {
  match (try conversations.get(key)).starter {
    :owner => :host((try mappings.holder_of(key.public_port)).endpoint.address)
    :neighbor => none
    :client => :port(key.public_port)
  }
}

spec fn count_in(mappings: Mappings, conversations: Conversations, account: Account) -> Int {
  opaque

  claim 0 <= result <= conversations.size

  conversations.ids.keys().count(key => account_in(mappings, conversations, key) == account)
}

// Whether this account's count has gone up by one, and no other's has changed.
pub spec fn Tables.has_charged(self, before: Tables, charged: Account?) -> Bool {
  every account: Account {
    count_in(@mappings, @conversations, account)
      == count_in(before.mappings, before.conversations, account) + Int(charged == account)
  }
}

pub spec fn Tables.has_used_its_share(self, host: u32) -> Bool {
  @host_limit() is some(limit) and @count_against(host) >= limit
}

pub spec fn Tables.room(self) -> Int { @conversations.capacity - @conversations.size }

// Whether the owner holds no port, and none is free.
pub spec fn Tables.has_no_port_for(self, owner: Owner) -> Bool {
  @mappings.free_count == 0 and not @mappings.has_owner(owner)
}

pub spec fn Tables.has_holders_of(self, before: Tables) -> Bool {
  every port: u16 { @mappings.holder_of(port) == before.mappings.holder_of(port) }
}

// Whether every port has the owner that it had, unless it was free and has gone to this one. A port
// outside the range isn't free.
pub spec fn Tables.keeps_owners_of(self, before: Tables, newcomer: Owner) -> Bool {
  every port: u16 {
    @mappings.holder_of(port) == before.mappings.holder_of(port)
      or (before.mappings.holder_of(port) is none
        and @mappings.first_port() <= port <= @mappings.last_port()
        and @mappings.holder_of(port) == Holder.of(newcomer))
  }
}

pub spec fn Tables.rest_of(self, port: u16) -> Rest? { @rests?.of_port(port) }

// Whether a port rests from this host until at least 2 minutes after this time, if ports are kept.
pub spec fn Tables.rests_after(self, port: u16, host: u32, time: Duration) -> Bool {
  if @rest_of(port) is some(rest) { rest.host == host and rest.until >= time + 2m } else { true }
}

// Whether this port may go to an owner now, as far as keeping its own number goes.
pub spec fn Tables.is_right_port(self, port: u16, owner: Owner, now: Duration) -> Bool {
  is_own_resting = @rest_of(owner.endpoint.port) is some(rest)
    and rest.host != owner.endpoint.address
    and now < rest.until
  @mappings.is_right_port(port, owner, is_own_resting)
}

// Whether the port of each conversation that has gone rests from its expiry. A rest changes only
// to name the port's holder, and to last until 2 minutes after a later expiry.
pub spec fn Tables.has_rested_ports_of(self, before: Tables, timeouts: Timeouts) -> Bool {
  (every key: Key {
    if before.get(key) is some(ended)
        and ended.activity.phase is some(phase)
        and @get(key) is none {
      @rests_after(
        key.public_port,
        ended.owner.endpoint.address,
        expiry_of(ended.activity, phase, timeouts),
      )
    }
  })
    and every port: u16 {
      @rest_of(port) == before.rest_of(port)
        or (@rest_of(port) is some(rest)
          and before.rest_of(port) is some(earlier)
          and rest.until >= earlier.until
          and before.mappings.holder_of(port)?.endpoint.address == rest.host
          and (rest.until == earlier.until or any key: Key {
            key.public_port == port
              and @get(key) is none
              and before.get(key) is some(ended)
              and ended.activity.phase is some(phase)
              and rest.until == expiry_of(ended.activity, phase, timeouts) + 2m
          }))
    }
}

// Whether a port's forward, or its lack of one, is as it was.
pub spec fn Tables.forwards_as_in(self, before: Tables, port: u16) -> Bool {
  @client_limit(port) == before.client_limit(port)
    and (@client_limit(port) is none
      or @mappings.holder_of(port) == before.mappings.holder_of(port))
}

// Whether nothing but this port's forward, and so perhaps its holder, has changed.
pub spec fn Tables.differs_only_in_forward(self, before: Tables, port: u16) -> Bool {
  identical(@conversations, before.conversations)
    and @has_charged(before, none)
    and (every key: Key { @get(key) == before.get(key) })
    and every other: u16 {
      other == port
        or (@client_limit(other) == before.client_limit(other)
          and @rest_of(other) == before.rest_of(other)
          and @mappings.holder_of(other) == before.mappings.holder_of(other))
    }
}

pub spec fn has_expired(activity: Activity, timeouts: Timeouts, now: Duration) -> Bool {
  activity.phase is some(phase) and now - activity.last_active >= timeouts.of_phase(phase)
}

spec fn expiry_of(activity: Activity, phase: Phase, timeouts: Timeouts) -> Duration {
  activity.last_active + timeouts.of_phase(phase)
}

pub spec fn Tables.unexpired(self, key: Key, timeouts: Timeouts, now: Duration) -> Conversation? {
  found = try @get(key)
  if has_expired(found.activity, timeouts, now) { none } else { found }
}

// A looped conversation, as the other one of its hosts sees it
pub spec fn twin_of(key: Key) -> Key {
  Key { ..key, peer_port: key.public_port, public_port: key.peer_port }
}

// Whether each looped conversation is there for both of its hosts, with the same packets behind it.
pub spec fn Tables.has_twins(self, public_address: u32) -> Bool {
  every key: Key {
    if key.peer_address == public_address and key != twin_of(key) and @get(key) is some(own) {
      @get(twin_of(key)) is some(twin)
        and twin.activity.phase == own.activity.phase
        and (own.activity.phase is none or twin.activity.last_active == own.activity.last_active)
        and twin.activity.history.mirrors(own.activity.history)
        and twin.activity.numbers.mirror(own.activity.numbers)
    }
  }
}

pub fn Tables.new(
  take mappings: Mappings,
  take conversations: Conversations,
  take quotas: Quotas?,
) -> Tables {
  proved require conversations.ids.is_empty() and every port: u16 { mappings.users_of(port) == 0 }
  proved require if quotas is some(given) {
    given.max_hosts() == max_port and every host: u32 { given.charged_to(host) == 0 }
  }

  claim every port: u16 { result.client_limit(port) is none }
  claim every port: u16 { (result.rest_of(port)?.until else 0s) == 0s }

  client_limits = List<ClientLimit?>.filled(Int(max_port) + 1, none)
  client_counts = List.filled(Int(max_port) + 1, u32(0))
  rests: Rests? = if mappings.keeps_ports { Rests.new() } else { none }
  Tables { mappings, conversations, quotas, rests, client_limits, client_counts }
}

// Returns none unless the port is forwarded.
pub inline fn Tables.client_limit(self, port: u16) -> ClientLimit? { try @client_limits.get(port) }

pub fn Tables.client_count(self, port: u16) -> Size {
  claim result == @clients_of(port)

  @client_counts[port]
}

// Forwards a port, or sets the limit of the forward that it has.
pub fn Tables.add_forward(edit self, port: Port, server: Holder, limit: ClientLimit)
    fails BadForward {
  proved require can_be_server(server)
  claim if (old @mappings).holder_of(port) is some(holder) {
    if holder == server { succeeds } else { fails :port_taken }
  } else if (old @mappings).overlaps(server) {
    fails :server_has_port
  } else {
    succeeds
  }

  claim if fails { identical(self, old self) }
  claim if succeeds {
    @client_limit(port) == limit and @mappings.holder_of(port) == server
  }

  claim @differs_only_in_forward(old self, port)

  if @mappings.holder_of(port) is some(holder) {
    if holder != server { fail :port_taken }
    if @client_limits[port] is none { @mappings.share(port) }
  } else {
    if @mappings.has_port_for(server) { fail :server_has_port }
    @mappings.open_at(port, server)
  }

  @client_limits[port] = limit
  proof idle_ports_count_for_nothing(old self, @mappings)
}

// The server keeps the port if it has any conversations.
pub fn Tables.remove_forward(edit self, port: u16, now: Duration) fails NotForwarded {
  claim fails == ((old self).client_limit(port) is none)
  claim if fails { identical(self, old self) }
  claim @client_limit(port) is none and @differs_only_in_forward(old self, port)
  claim @mappings.holder_of(port)
    == if @conversations.count_on(port) > 0 { (old @mappings).holder_of(port) } else { none }
  claim if succeeds and (old @mappings).holder_of(port) is some(server) {
    @rest_of(port) == (old self).rest_of(port)
      .map(rest => Rest { host: server.endpoint.address, until: max(rest.until, now + 2m) })
  }

  claim terminates

  if @client_limits[port] is none { fail NotForwarded { public_port: port } }
  server = @mappings.holder_of(port) else panic("a forward's port is held")
  @client_limits[port] = none
  @mappings.release(port)
  if edit @rests is some(rests) { rests.begin(port, server.endpoint.address, now) }
  proof idle_ports_count_for_nothing(old self, @mappings)
}

// Returns a conversation and its public port.
pub inline fn Tables.conversation_of(self, owner: Owner, peer: Endpoint) -> (u16, Id)? {
  claim (result is not none) == @has_conversation(owner, peer)
  claim if result is some((port, id)) {
    @mappings.is_owned_by(port, owner)
      and @conversations.ids.get(Key.new(owner.protocol, port, peer)) == id
  }

  port = try @mappings.port_of(owner)
  (port, try @conversations.find(Key.new(owner.protocol, port, peer)))
}

inline fn Tables.is_at_limit(self, host: u32) -> Bool {
  claim result == @has_used_its_share(host)

  @quotas is some(quotas) and quotas.count_of(host) == quotas.limit
}

// Starts a conversation, on the port that its owner already holds if there is one (RFC 4787).
pub inline fn Tables.start(edit self, owner: Owner, peer: Endpoint, now: Duration) -> (u16, Id)
    fails Refusal {
  proved require not @has_conversation(owner, peer)
  claim if (old self).has_used_its_share(owner.endpoint.address) {
    fails :host_at_limit
  } else if (old self).room() == 0 {
    fails :table_full
  } else if (old self).has_no_port_for(owner) {
    fails :out_of_ports
  } else {
    succeeds
  }

  claim if fails { identical(self, old self) }
  claim @keeps_owners_of(old self, owner)
  claim if succeeds { (old self).is_right_port(result.0, owner, now) }
  claim if succeeds { @has_charged(old self, :host(owner.endpoint.address)) }
  claim if succeeds {
    key = Key.new(owner.protocol, result.0, peer)
    (old self).get(key) is none
      and @has_new(key, owner, :owner)
      and @conversations.ids.get(key) == result.1
      and @room() == (old self).room() - 1
      and every other: Key { other == key or @get(other) == (old self).get(other) }
  }

  if @is_at_limit(owner.endpoint.address) { fail :host_at_limit }
  if @conversations.size == @conversations.capacity { fail :table_full }

  port = if @mappings.port_of(owner) is some(held) {
    @mappings.share(held)
    held
  } else {
    if @mappings.free_count == 0 { fail :out_of_ports }
    @mappings.open(owner, is_own_resting: @rests is some(rests) and rests.holds_off(owner, now))
  }

  id = @conversations.add(Key.new(owner.protocol, port, peer), :owner)
  proof recount(old self, @mappings, @conversations, Key.new(owner.protocol, port, peer))
  proof starters_hold_ports(old self, @mappings)
  if edit @quotas is some(quotas) {
    proof quotas.fits_port_holders(@mappings, owner.endpoint.address)
    quotas.charge(owner.endpoint.address)
  }

  (port, id)
}

// Starts a looped conversation for both of its hosts or for neither, and returns the sender's. An
// endpoint that writes to itself needs only one.
pub fn Tables.start_both(
  edit self,
  sender: Owner,
  receiver: Owner,
  target: Endpoint,
  now: Duration,
) -> (u16, Id) fails Refusal {
  proved require not @has_conversation(sender, target) and @has_twins(target.address)
  proved require @mappings.is_owned_by(target.port, receiver)
    and sender.protocol == receiver.protocol
  claim if (old self).has_used_its_share(sender.endpoint.address) {
    fails :host_at_limit
  } else if (old self).room() < if sender == receiver { 1 } else { 2 } {
    fails :table_full
  } else if (old self).has_no_port_for(sender) {
    fails :out_of_ports
  } else {
    succeeds
  }

  claim if fails { identical(self, old self) }
  claim @keeps_owners_of(old self, sender) and @has_twins(target.address)
  claim if succeeds { (old self).is_right_port(result.0, sender, now) }
  claim if succeeds { @has_charged(old self, :host(sender.endpoint.address)) }
  claim if succeeds {
    key = Key.new(sender.protocol, result.0, target)
    twin = twin_of(key)
    (old self).get(key) is none
      and @has_new(key, sender, :owner)
      and @conversations.ids.get(key) == result.1
      and (old self).get(twin) is none
      and @has_new(twin, receiver, if twin == key { :owner } else { :neighbor })
      and every other: Key {
        other == key or other == twin or @get(other) == (old self).get(other)
      }
  }

  if sender == receiver { return @start(sender, target, now) }
  if @is_at_limit(sender.endpoint.address) { fail :host_at_limit }
  if @conversations.size + 2 > @conversations.capacity { fail :table_full }

  (port, id) = @start(sender, target, now)
  senders_endpoint = Endpoint { address: target.address, port }
  _ = @start_on(Key.new(receiver.protocol, target.port, senders_endpoint), :neighbor)
  (port, id)
}

// Starts a conversation for a stranger, if the port is forwarded.
pub fn Tables.start_client(edit self, key: Key) -> Id fails Refusal {
  spec port = key.public_port
  proved require @mappings.owner_of(port, key.protocol) is not none and @get(key) is none
  claim if (old self).client_limit(port) is some(limit) {
    if (old self).clients_of(port) >= limit {
      fails :port_at_limit
    } else if (old self).room() == 0 {
      fails :table_full
    } else {
      succeeds
    }
  } else {
    fails :no_conversation
  }

  claim if fails { identical(self, old self) }
  claim @has_holders_of(old self)
  claim if succeeds { @has_charged(old self, :port(port)) }
  claim if succeeds {
    @mappings.owner_of(port, key.protocol) is some(owner)
      and @has_new(key, owner, :client)
      and @conversations.ids.get(key) == result
      and every other: Key { other == key or @get(other) == (old self).get(other) }
  }

  limit = @client_limits[key.public_port] else fail :no_conversation
  if @client_counts[key.public_port] >= limit { fail :port_at_limit }
  if @conversations.size == @conversations.capacity { fail :table_full }
  @start_on(key, :client)
}

// Adds a conversation that a peer has started with a port that's held.
inline fn Tables.start_on(edit self, key: Key, starter: Starter) -> Id {
  proved require @mappings.owner_of(key.public_port, key.protocol) is not none
    and @get(key) is none
    and @room() > 0
    and starter is not :owner
  claim (old @mappings).owner_of(key.public_port, key.protocol) is some(owner)
    and @has_new(key, owner, starter)
  claim @conversations.ids.get(key) == result and @has_holders_of(old self)
  claim @has_charged(old self, if starter is :client { :port(key.public_port) } else { none })
  claim every other: Key { other == key or @get(other) == (old self).get(other) }
  claim every other: Key {
    other == key or @conversations.ids.get(other) == (old @conversations).ids.get(other)
  }

  @mappings.share(key.public_port)
  id = @conversations.add(key, starter)
  proof recount(old self, @mappings, @conversations, key)
  if starter is :client { @client_counts[key.public_port] += 1 }
  id
}

// Anyone can send an error, so one neither prolongs a conversation nor ends it (RFC 5508).
pub inline fn Tables.record(edit self, id: Id, packet: Packet, from: Side, now: Duration) {
  spec key = (old @conversations).key_of(id)
  proved require @conversations.ids.get(key) == id and @conversations.has_nothing_after(now)
  claim identical(@mappings, old @mappings)
    and identical(@conversations.ids, old @conversations.ids)
  claim every other: Key { other == key or @get(other) == (old self).get(other) }
  claim (old self).get(key) is some(before) and @get(key) == before.after(packet, from, now)
  claim @has_charged(old self, none)

  if packet.is_error() { return }
  @conversations.record(id, packet.headers.message.protocol(), from, packet.segment, now)
  proof recount(old self, @mappings, @conversations, key)
}

// Records a packet as it leaves one inside host, and as it reaches the other.
pub inline fn Tables.record_looped(edit self, key: Key, id: Id, packet: Packet, now: Duration) {
  spec twin = twin_of(key)
  proved require @conversations.ids.get(key) == id and @conversations.has_nothing_after(now)
  proved require @has_twins(key.peer_address)
  claim @has_twins(key.peer_address) and identical(@mappings, old @mappings)
  claim @has_charged(old self, none)
  claim every other: Key {
    other == key or other == twin or @get(other) == (old self).get(other)
  }

  claim (old self).get(key) is some(senders)
    and (old self).get(twin) is some(receivers)
    and if key == twin {
      @get(key) == senders.after(packet, :inside, now).after(packet, :outside, now)
    } else {
      @get(key) == senders.after(packet, :inside, now)
        and @get(twin) == receivers.after(packet, :outside, now)
    }

  prove @get(key) is not none and @get(twin) is not none
  receivers_id = @conversations.find(Key {
    ..key,
    peer_port: key.public_port,
    public_port: key.peer_port,
  }) else panic("a looped conversation is in the table for both of its hosts")

  proof if (old self).get(key) is some(senders) and (old self).get(twin) is some(receivers) {
    same_packet_keeps_mirror(
      senders.activity,
      receivers.activity,
      packet.headers.message.protocol(),
      packet.segment,
      now,
    )
  }

  @record(id, packet, :inside, now)
  @record(receivers_id, packet, :outside, now)
}

proof fn same_packet_keeps_mirror(
  senders: Activity,
  receivers: Activity,
  protocol: Protocol,
  segment: Segment,
  now: Duration,
) {
  spec sent = senders.after_packet(protocol, :inside, segment, now)
  spec received = receivers.after_packet(protocol, :outside, segment, now)
  claim if receivers.history.mirrors(senders.history)
      and receivers.numbers.mirror(senders.numbers) {
    received.phase == sent.phase
      and received.history.mirrors(sent.history)
      and received.numbers.mirror(sent.numbers)
  }
}

// Ends just the conversations that have expired, and frees each port that has no other use.
pub fn Tables.expire(edit self, timeouts: Timeouts, now: Duration) {
  claim every key: Key { @get(key) == (old self).unexpired(key, timeouts, now) }
  claim @is_thinned_from(old self, timeouts, now) and @has_rested_ports_of(old self, timeouts)
  claim terminates

  for done, phase in Phase.all {
    while @expire_one(phase, timeouts, now) {
      invariant @is_thinned_from(old self, timeouts, now)
        and @has_none_expired_before(done, timeouts, now)
      invariant @has_rested_ports_of(old self, timeouts)
      decreases @conversations.size
    }
  }
}

// Returns false if no conversation in this phase has expired.
inline fn Tables.expire_one(edit self, phase: Phase, timeouts: Timeouts, now: Duration) -> Bool {
  claim @is_thinned_from(old self, timeouts, now) and @has_rested_ports_of(old self, timeouts)
  claim @conversations.size == old @conversations.size - Int(result)
  claim result or every key: Key {
    if @conversations.get(key) is some(activity) and activity.phase == phase {
      not has_expired(activity, timeouts, now)
    }
  }

  (key, starter, expired_at) =
    @conversations.pop_expired(phase, timeouts.of_phase(phase), now) else return false
  holder = @mappings.holder_of(key.public_port) else panic("a conversation's port is held")
  @mappings.release(key.public_port)
  if edit @rests is some(rests) {
    rests.begin(key.public_port, holder.endpoint.address, expired_at)
  }

  // The conversations that are left keep their ports held.
  prove every other: Key {
    if @conversations.ids.has(other) { @conversations.count_on(other.public_port) > 0 }
  }

  proof recount(old self, @mappings, @conversations, key)
  match starter {
    :owner => if edit @quotas is some(quotas) { quotas.release(holder.endpoint.address) }
    :neighbor => {}
    :client => @client_counts[key.public_port] -= 1
  }

  true
}

// Whether all that has changed is that some expired conversations have gone, and perhaps their
// ports.
spec fn Tables.is_thinned_from(self, before: Tables, timeouts: Timeouts, now: Duration) -> Bool {
  (every port: u16 {
    @mappings.holder_of(port) is none
      or @mappings.holder_of(port) == before.mappings.holder_of(port)
  })
    and (every key: Key {
      @get(key) == before.get(key)
        or (@get(key) is none and before.unexpired(key, timeouts, now) is none)
    })
    and (identical(self, before)
      or not before.has_none_expired_before(Phase.all.size, timeouts, now))
}

// Whether nothing has expired in any of the first few phases.
spec fn Tables.has_none_expired_before(
  self,
  phase_count: Int,
  timeouts: Timeouts,
  now: Duration,
) -> Bool {
  every key: Key {
    if @conversations.get(key) is some(activity)
        and activity.phase is some(phase)
        and Int(phase) < phase_count {
      not has_expired(activity, timeouts, now)
    }
  }
}
