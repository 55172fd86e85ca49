// Starts conversations, or refuses them if something has run out.

part of tables

inline fn Tables.is_at_limit(self, host: u32) -> Bool {
  claim result == @has_used_its_share(host)

  @quotas is some(quotas) and quotas.count_of(host) == quotas.limit
}

// Starts a conversation, on the port that its owner already holds if there is one (RFC 4787).
pub inline fn Tables.start_outgoing(
  edit self,
  owner: Owner,
  peer: Endpoint,
  now: Duration,
) -> (u16, Id) fails Refusal {
  proved require not @has_conversation(owner, peer)
  claim if (old self).has_used_its_share(owner.endpoint.address) {
    fails :host_at_limit
  } else if (old self).room() == 0 {
    fails :table_full
  } else if (old self).has_no_port_for(owner) {
    fails :out_of_ports
  } else {
    succeeds
  }

  claim if fails { identical(self, old self) }
  claim @keeps_owners_of(old self, owner)
  claim if succeeds { @keeping.allows(old @mappings, result.0, owner, now) }
  claim if succeeds { @has_charged(old self, :host(owner.endpoint.address)) }
  claim if succeeds {
    key = Key.new(owner.protocol, result.0, peer)
    (old self).get(key) is none
      and @has_new(key, owner, :owner)
      and @conversations.ids.get(key) == result.1
      and @room() == (old self).room() - 1
      and every other: Key { other == key or @get(other) == (old self).get(other) }
  }

  if @is_at_limit(owner.endpoint.address) { fail :host_at_limit }
  if @conversations.size == @conversations.capacity { fail :table_full }

  port = if @mappings.port_of(owner) is some(held) {
    @mappings.share(held)
    held
  } else {
    if @mappings.free_count == 0 { fail :out_of_ports }
    @keeping.open_port(edit @mappings, owner, now)
  }

  id = @conversations.add(Key.new(owner.protocol, port, peer), :owner)
  proof recount(old self, @mappings, @conversations, Key.new(owner.protocol, port, peer))
  proof starters_hold_ports(old self, @mappings)
  if edit @quotas is some(quotas) {
    proof port_holders_fit(quotas, @mappings, owner.endpoint.address)
    quotas.charge(owner.endpoint.address)
  }

  (port, id)
}

// Starts a looped conversation for both of its hosts or for neither, and returns the sender's. An
// endpoint that writes to itself needs only one.
pub fn Tables.start_looped(
  edit self,
  sender: Owner,
  receiver: Owner,
  target: Endpoint,
  now: Duration,
) -> (u16, Id) fails Refusal {
  proved require not @has_conversation(sender, target) and @has_twins(target.address)
  proved require @mappings.is_owned_by(target.port, receiver)
    and sender.protocol == receiver.protocol
  claim if (old self).has_used_its_share(sender.endpoint.address) {
    fails :host_at_limit
  } else if (old self).room() < if sender == receiver { 1 } else { 2 } {
    fails :table_full
  } else if (old self).has_no_port_for(sender) {
    fails :out_of_ports
  } else {
    succeeds
  }

  claim if fails { identical(self, old self) }
  claim @keeps_owners_of(old self, sender) and @has_twins(target.address)
  claim if succeeds { @keeping.allows(old @mappings, result.0, sender, now) }
  claim if succeeds { @has_charged(old self, :host(sender.endpoint.address)) }
  claim if succeeds {
    key = Key.new(sender.protocol, result.0, target)
    twin = twin_of(key)
    (old self).get(key) is none
      and @has_new(key, sender, :owner)
      and @conversations.ids.get(key) == result.1
      and (old self).get(twin) is none
      and @has_new(twin, receiver, if twin == key { :owner } else { :neighbor })
      and every other: Key {
        other == key or other == twin or @get(other) == (old self).get(other)
      }
  }

  if sender == receiver { return @start_outgoing(sender, target, now) }
  if @is_at_limit(sender.endpoint.address) { fail :host_at_limit }
  if @conversations.size + 2 > @conversations.capacity { fail :table_full }

  (port, id) = @start_outgoing(sender, target, now)
  senders_endpoint = Endpoint { address: target.address, port }
  _ = @start_incoming(Key.new(receiver.protocol, target.port, senders_endpoint), :neighbor)
  (port, id)
}

// Starts a conversation for a stranger, if the port is forwarded.
pub fn Tables.start_client(edit self, key: Key) -> Id fails Refusal {
  spec port = key.public_port
  proved require @mappings.owner_of(port, key.protocol) is not none and @get(key) is none
  claim if (old self).client_limit(port) is some(limit) {
    if (old self).clients_of(port) >= limit {
      fails :port_at_limit
    } else if (old self).room() == 0 {
      fails :table_full
    } else {
      succeeds
    }
  } else {
    fails :no_conversation
  }

  claim if fails { identical(self, old self) }
  claim @has_holders_of(old self)
  claim if succeeds { @has_charged(old self, :port(port)) }
  claim if succeeds {
    @mappings.owner_of(port, key.protocol) is some(owner)
      and @has_new(key, owner, :client)
      and @conversations.ids.get(key) == result
      and every other: Key { other == key or @get(other) == (old self).get(other) }
  }

  limit = @client_limit(key.public_port) else fail :no_conversation
  if @forwards.count_of(key.public_port) >= limit { fail :port_at_limit }
  if @conversations.size == @conversations.capacity { fail :table_full }
  @start_incoming(key, :client)
}

// Starts a conversation that a client or a neighbor has asked for, on a port that's held.
inline fn Tables.start_incoming(edit self, key: Key, starter: Starter) -> Id {
  proved require @mappings.owner_of(key.public_port, key.protocol) is not none
    and @get(key) is none
    and @room() > 0
    and starter is not :owner
  claim (old @mappings).owner_of(key.public_port, key.protocol) is some(owner)
    and @has_new(key, owner, starter)
  claim @conversations.ids.get(key) == result and @has_holders_of(old self)
  claim @has_charged(old self, if starter is :client { :port(key.public_port) } else { none })
  claim every other: Key { other == key or @get(other) == (old self).get(other) }
  claim every other: Key {
    other == key or @conversations.ids.get(other) == (old @conversations).ids.get(other)
  }

  @mappings.share(key.public_port)
  id = @conversations.add(key, starter)
  proof recount(old self, @mappings, @conversations, key)
  if starter is :client { @forwards.add_client(key.public_port) }
  id
}
