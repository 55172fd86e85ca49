// What the gateway does with a packet, in terms of the packet's bytes and of the conversations in
// the tables. The claims in nat.stet use these definitions, and none of them is compiled.

part of nat

spec fn Gateway.is_set_up_by(self, config: Config) -> Bool {
  config.public_address == :v4(@addresses.public)
    and config.inside.first == :v4(@addresses.network)
    and config.inside.mask() == :v4(@addresses.mask)
    and config.timeouts == @timeouts
    and config.capacity == @tables.conversations.capacity
    and config.host_limit == @tables.host_limit()
    and config.first_port == @tables.mappings.first_port()
    and config.last_port == @tables.mappings.last_port()
    and config.keeps_ports == @tables.keeping.is_on()
}

spec fn is_carried(forward: Forward, protocol: Protocol) -> Bool {
  (protocol is :tcp and forward.protocols is :tcp | :both)
    or (protocol is :udp and forward.protocols is :udp | :both)
}

// Whether this is the forward's server, in exactly the forward's protocols.
spec fn is_server_of(forward: Forward, holder: Holder) -> Bool {
  forward.server.address == :v4(holder.endpoint.address)
    and forward.server.port == holder.endpoint.port
    and [Protocol.tcp, :udp, :icmp].all(protocol => {
      (holder.owner_in(protocol) is not none) == is_carried(forward, protocol)
    })
}

spec fn Gateway.has_forward(self, forward: Forward) -> Bool {
  @tables.client_limit(forward.public_port) == forward.client_limit
    and @tables.mappings.holder_of(forward.public_port) is some(holder)
    and is_server_of(forward, holder)
}

// The first reason that there is not to add a forward
spec fn Gateway.objection_to(self, forward: Forward) -> BadForward? {
  :v4(address) = forward.server.address else return :not_a_host
  if @addresses.place_of(address) is not :inside { return :not_a_host }
  if @tables.mappings.holder_of(forward.public_port) is some(holder)
      and not is_server_of(forward, holder) {
    return :port_taken
  }

  endpoint = Endpoint { address, port: forward.server.port }
  has_another = any port: u16 {
    port != forward.public_port
      and ((is_carried(forward, :tcp)
          and @tables.mappings.is_owned_by(port, Owner { protocol: :tcp, endpoint }))
        or (is_carried(forward, :udp)
          and @tables.mappings.is_owned_by(port, Owner { protocol: :udp, endpoint })))
  }

  if has_another { :server_has_port } else { none }
}

// The gateway as a packet finds it, once the conversations that are due have expired.
spec fn Gateway.at_time(self, now: Duration) -> Gateway {
  var later = self
  later.advance_to(now)
  later
}

spec fn Gateway.is_sent_from_inside(self, bytes: [u8]) -> Bool {
  wire.is_supported(bytes)
    and @addresses.place_of(wire.outer_address(bytes, :source)) is :inside
    and @addresses.place_of(wire.endpoint_at(bytes, :source).address) is :inside
}

spec fn Gateway.is_sent_from_outside(self, bytes: [u8]) -> Bool {
  place = @addresses.place_of(wire.outer_address(bytes, :source))
  wire.is_supported(bytes)
    and (place is :outside or (wire.is_error(bytes) and place is :inside | :gateway))
    and @addresses.place_of(wire.endpoint_at(bytes, :source).address) is :outside
}

spec fn Gateway.is_for_everyone(self, bytes: [u8]) -> Bool {
  @addresses.is_first_or_last(wire.outer_address(bytes, :destination))
}

spec fn sender_of(bytes: [u8]) -> Owner {
  Owner { protocol: wire.protocol_of(bytes), endpoint: wire.endpoint_at(bytes, :source) }
}

// The conversation of a packet that has its public port at this end, and its peer at the other
spec fn key_in(bytes: [u8], public_end: End) -> Key {
  peer = wire.endpoint_at(bytes, if public_end is :source { :destination } else { :source })
  public_port = wire.endpoint_at(bytes, public_end).port
  Key {
    peer_address: peer.address,
    peer_port: peer.port,
    public_port,
    protocol: wire.protocol_of(bytes),
  }
}

// The inside endpoint that holds the public port which a packet is for, in the packet's protocol
spec fn Gateway.addressee_of(self, bytes: [u8]) -> Owner? {
  to = wire.endpoint_at(bytes, :destination)
  if to.address != @addresses.public { return none }
  @tables.mappings.owner_of(to.port, wire.protocol_of(bytes))
}

spec fn can_start(bytes: [u8]) -> Bool {
  is_request = wire.is_request(wire.tcp_flags_of(bytes))
  not wire.is_error(bytes) and (wire.protocol_of(bytes) is not :tcp or is_request)
}

spec fn Gateway.lets_in(self, bytes: [u8]) -> Bool {
  @lets_in_given_room(bytes) and @incoming_shortage(bytes) is none
}

// Whether a packet from outside is fit either to carry on a conversation or to start a client.
spec fn Gateway.lets_in_given_room(self, bytes: [u8]) -> Bool {
  key = key_in(bytes, :destination)
  @is_sent_from_outside(bytes)
    and @addressee_of(bytes) is not none
    and (@tables.get(key) is not none
      or (can_start(bytes) and @tables.client_limit(key.public_port) is not none))
    and not @reconnects_without_forward(bytes)
}

// Whether this is a SYN without ACK from a client whose handshake is over, to a port that's no
// longer forwarded.
spec fn Gateway.reconnects_without_forward(self, bytes: [u8]) -> Bool {
  key = key_in(bytes, :destination)
  wire.is_syn_without_ack(wire.tcp_flags_of(bytes))
    and @tables.client_limit(key.public_port) is none
    and @tables.get(key) is some(going_on)
    and going_on.activity.starter is :client
    and going_on.activity.phase != :tcp_opening
}

// What's lacking for a packet from outside. One that's part of a conversation lacks nothing.
spec fn Gateway.incoming_shortage(self, bytes: [u8]) -> Refusal? {
  key = key_in(bytes, :destination)
  if @tables.get(key) is not none { return none }
  if @tables.client_limit(key.public_port) is some(limit)
      and @tables.clients_of(key.public_port) >= limit {
    return :port_at_limit
  }

  if @tables.room() < 1 { :table_full } else { none }
}

spec fn Gateway.lets_out(self, bytes: [u8]) -> Bool {
  @lets_out_given_room(bytes) and @outgoing_shortage(bytes) is none
}

// Whether a packet from the inside is either part of a conversation or fit to start one.
spec fn Gateway.lets_out_given_room(self, bytes: [u8]) -> Bool {
  to = wire.endpoint_at(bytes, :destination)
  @is_sent_from_inside(bytes)
    and wire.has_port(bytes, :source)
    and (@addresses.place_of(to.address) is :outside or @addressee_of(bytes) is not none)
    and (can_start(bytes) or @tables.has_conversation(sender_of(bytes), to))
}

// What's lacking for a packet from the inside. One that's part of a conversation lacks nothing.
spec fn Gateway.outgoing_shortage(self, bytes: [u8]) -> Refusal? {
  sender = sender_of(bytes)
  if @tables.has_conversation(sender, wire.endpoint_at(bytes, :destination)) { return none }
  if @tables.has_used_its_share(sender.endpoint.address) { return :host_at_limit }

  needed = if @addressee_of(bytes) is some(receiver) and receiver != sender { 2 } else { 1 }
  if @tables.room() < needed { return :table_full }
  if @tables.has_no_port_for(sender) { :out_of_ports } else { none }
}

// A refusal blames a shortage just when nothing else is wrong, and then it names the first.
spec fn Gateway.is_honest_about_outgoing(self, refusal: Refusal, bytes: [u8]) -> Bool {
  if @lets_out_given_room(bytes) { return @outgoing_shortage(bytes) == refusal }
  not is_shortage(refusal)
}

// The same, for a packet from outside
spec fn Gateway.is_honest_about_incoming(self, refusal: Refusal, bytes: [u8]) -> Bool {
  if @lets_in_given_room(bytes) { return @incoming_shortage(bytes) == refusal }
  not is_shortage(refusal)
}

spec fn is_shortage(refusal: Refusal) -> Bool {
  refusal is :host_at_limit | :port_at_limit | :table_full | :out_of_ports
}

// All that's true once a packet from outside has been accepted
spec fn Gateway.has_let_in(self, before: Gateway, sent: [u8], bytes: [u8], host: Addr) -> Bool {
  key = key_in(sent, :destination)
  is_new = before.tables.get(key) is none
  before.is_delivered(sent, bytes, host)
    and all_still_verify(sent, bytes)
    and @has_noted_incoming(before, sent)
    and (is_new or identical(@tables.mappings, before.tables.mappings))
    and @tables.has_holders_of(before.tables)
    and identical(@tables.keeping, before.tables.keeping)
    and @tables.has_charged(before.tables, if is_new { :port(key.public_port) } else { none })
}

// All that's true once a packet from the inside has been accepted
spec fn Gateway.has_let_out(self, before: Gateway, sent: [u8], bytes: [u8], route: Route) -> Bool {
  port = wire.endpoint_at(bytes, :source).port
  @is_sent_on(before, sent, bytes, route)
    and all_still_verify(sent, bytes)
    and before.tables.keeping.allows(before.tables.mappings, port, sender_of(sent), @now)
    and identical(@tables.keeping, before.tables.keeping)
    and @has_noted_outgoing(before, sent, port)
    and @tables.keeps_owners_of(before.tables, sender_of(sent))
    and @tables.has_charged(before.tables, before.outgoing_account(sent))
}

// What a packet from the inside is charged to: its host, unless it's part of a conversation already
spec fn Gateway.outgoing_account(self, bytes: [u8]) -> Account? {
  sender = sender_of(bytes)
  if @tables.has_conversation(sender, wire.endpoint_at(bytes, :destination)) { return none }
  :host(sender.endpoint.address)
}

// Whether a packet from outside has been readdressed to its addressee, who is on this host.
spec fn Gateway.is_delivered(self, sent: [u8], bytes: [u8], host: Addr) -> Bool {
  @addressee_of(sent) is some(receiver)
    and host == :v4(receiver.endpoint.address)
    and @addresses.place_of(receiver.endpoint.address) is :inside
    and wire.is_readdressed(sent, bytes, :destination, receiver.endpoint)
}

// Whether a packet from the inside now comes from a public port that its sender holds, and is
// routed to whoever it was for.
spec fn Gateway.is_sent_on(self, before: Gateway, sent: [u8], bytes: [u8], route: Route) -> Bool {
  seen = Endpoint { address: @addresses.public, port: wire.endpoint_at(bytes, :source).port }
  @tables.mappings.is_owned_by(seen.port, sender_of(sent))
    and (@tables.mappings.first_port() <= seen.port <= @tables.mappings.last_port()
      or before.tables.mappings.is_owned_by(seen.port, sender_of(sent)))
    and if before.addressee_of(sent) is some(receiver) {
      route == :inside(:v4(receiver.endpoint.address))
        and wire.is_readdressed_at_both_ends(sent, bytes, seen, receiver.endpoint)
    } else {
      route is :outside and wire.is_readdressed(sent, bytes, :source, seen)
    }
}

// A conversation's activity after a packet from this side
spec fn Gateway.heard(self, activity: Activity, bytes: [u8], from: Side) -> Activity {
  if wire.is_error(bytes) { return activity }
  activity.after_packet(wire.protocol_of(bytes), from, wire.segment_of(bytes), @now)
}

// A conversation's activity so far, or a blank one if it's only now being started.
spec fn Gateway.activity_of(self, key: Key, starter: Starter) -> Activity {
  @tables.get(key)?.activity else Activity {
    phase: none,
    history: History.new(),
    filter: CopyFilter.new(),
    last_active: 0s,
    starter,
  }
}

// Whether a packet from outside has counted toward its own conversation, and touched no other.
spec fn Gateway.has_noted_incoming(self, before: Gateway, sent: [u8]) -> Bool {
  key = key_in(sent, :destination)
  @tables.get(key)?.activity == @heard(before.activity_of(key, :client), sent, :outside)
    and every other: Key {
      other == key or @tables.get(other) == before.tables.get(other)
    }
}

// The same for a packet that left by this public port. If it was looped back, it has counted toward
// its receiver's conversation too.
spec fn Gateway.has_noted_outgoing(self, before: Gateway, sent: [u8], port: u16) -> Bool {
  key = Key.new(wire.protocol_of(sent), port, wire.endpoint_at(sent, :destination))
  is_looped = key.peer_address == @addresses.public
  twin = twin_of(key)
  senders = @heard(before.activity_of(key, :owner), sent, :inside)
  receivers =
    @heard(if twin == key { senders } else { before.activity_of(twin, :neighbor) }, sent, :outside)
  (@tables.get(key)?.activity == senders or (is_looped and twin == key))
    and (@tables.get(twin)?.activity == receivers or not is_looped)
    and every other: Key {
      other == key
        or (is_looped and other == twin)
        or @tables.get(other) == before.tables.get(other)
    }
}
