// An address translating gateway, which lets many hosts share one public IPv4 address.
//
// A *mapping* gives an inside endpoint a public port. A *conversation* is that endpoint's traffic
// with one peer. A mapping lasts until the last of its conversations has expired. A *forward* keeps
// a server's mapping on a port that the caller chooses, and lets outside peers start conversations
// there. Those are the port's *clients*.
//
// The gateway does no input or output, and has no clock. Give it each packet and the time, and send
// the rewritten packet where it says. Time counts up from 0 at any start that you like, and one
// that's earlier than the gateway has already seen counts as no time passing.

pub module

must not panic

part rules, proofs/round_trips

import addr { Addr, Net }
import ./addresses { Addresses }
import ./behavior { History, Phase, Side, can_start_conversation, is_syn_without_ack }
import ./checksums { all_still_verify }
import ./conversations { Activity, Conversations, Id, Key, Starter }
import ./copies { CopyFilter }
import ./forwards
import ./hashing { Dice }
import ./keeping { end_of_rest }
import ./mappings { Holder, Mappings, Owner, max_port }
import ./packet { End, Endpoint, Packet, Protocol, parse }
import ./quotas { Quotas }
import ./refusal
import ./rewrite { set_both_endpoints, set_endpoint }
import ./tables { Account, Tables, has_expired, twin_of }
import ./wire

pub type BadConfig = addresses.BadConfig
pub type BadForward = forwards.BadForward
pub type Capacity = conversations.Capacity
pub type ClientLimit = forwards.ClientLimit
pub type Forward = forwards.Forward
pub type ForwardStatus = forwards.ForwardStatus
pub type HostLimit = quotas.HostLimit
pub type NotForwarded = forwards.NotForwarded
pub type Port = mappings.Port
pub type Protocols = forwards.Protocols
pub type Refusal = refusal.Refusal
pub type Timeout = behavior.Timeout
pub type Timeouts = behavior.Timeouts

pub data Config {
  public_address: Addr,
  inside: Net,
  // Decides which ports are picked, and how the tables are hashed. The same seed and packets give
  // the same results. If any host may be hostile, use a random seed and keep it secret.
  seed: u64,
  first_port: Port = 1024,
  last_port: Port = 65_535,
  capacity: Capacity = 65_536,  // The most conversations at once
  timeouts: Timeouts = Timeouts {},
  // The most conversations at once that one inside address may have started
  host_limit: HostLimit? = none,
  // Whether an inside endpoint gets its own port number, if that's in the range and nobody holds
  // it. A freed port rests for 2 minutes before another host can keep it. Kept ports are easier
  // for a forger to guess than random ones.
  keeps_ports: Bool = false,
}

// Where to send a packet that came from the inside.
pub type Route = outside | inside(Addr)

pub type Gateway {
  addresses: Addresses,
  timeouts: Timeouts,
  tables: Tables,
  now: Duration = 0s,
  next_expiry: Duration = 0s,  // Nothing expires before this.
}
  claim @addresses.place_of(@addresses.public) is :gateway
  claim @tables.has_twins(@addresses.public)
  // Only inside hosts hold ports.
  claim every port: u16 {
    if @tables.mappings.holder_of(port) is some(holder) {
      @addresses.place_of(holder.endpoint.address) is :inside
    }
  }
  // Each conversation has a phase. None is overdue, or will be before the tables are next looked
  // over.
  claim every phase: Phase { @next_expiry <= @now + @timeouts.of_phase(phase) }
  claim every key: Key {
    if @tables.conversations.get(key) is some(activity) {
      activity.phase is some(phase)
        and (key.protocol is not :tcp
          or (phase is :tcp_opening) == activity.history.is_in_handshake())
        and activity.last_active <= @now
        and not has_expired(activity, @timeouts, @now)
        and @next_expiry <= activity.last_active + @timeouts.of_phase(phase)
    }
  }
  // No port has more than one whole rest to go.
  claim every port: u16 {
    if @tables.rest_of(port) is some(rest) { rest.until <= end_of_rest(@now) }
  }
  // No call ends a conversation before its time, or gives its port to someone else.
  claim every pub method {
    every key: Key {
      if (old @tables).unexpired(key, @timeouts, @now) is some(going_on) {
        @tables.get(key)?.owner == going_on.owner
      }
    }
  }
  // Only the caller changes a forward.
  claim every pub method except [add_forward, remove_forward] {
    every port: u16 { @tables.forwards_as_in(old @tables, port) }
  }
  // Only a forward gives anyone a port outside the range.
  claim every pub method except [add_forward] {
    every port: u16 {
      @tables.mappings.first_port() <= port <= @tables.mappings.last_port()
        or @tables.mappings.holder_of(port) is none
        or @tables.mappings.holder_of(port) == (old @tables).mappings.holder_of(port)
    }
  }
  claim every method {
    @addresses == old @addresses
      and @timeouts == old @timeouts
      and @tables.has_limits_of(old @tables)
  }

// Allocates all the memory that the gateway will ever use.
pub fn Gateway.new(config: Config) -> Gateway fails BadConfig {
  claim if succeeds {
    result.is_set_up_by(config) and result.tables.conversations.ids.is_empty()
  }

  claim if succeeds {
    every port: u16 { result.tables.mappings.holder_of(port) is none }
  }

  if config.first_port > config.last_port { fail :no_ports }

  var dice = Dice.new(config.seed)
  addresses = Addresses.new(config.public_address, config.inside)
  conversations = Conversations.new(config.capacity, dice.roll())
  mappings = Mappings.new(config.first_port, config.last_port, dice)

  // A host only has a count while it holds a port, so the network's size doesn't matter. Nor does
  // the range, since a forward can give a host any port.
  host_quotas = config.host_limit.map(limit => Quotas.new(limit, max_port, dice.roll()))
  tables = Tables.new(mappings, conversations, host_quotas, config.keeps_ports)
  Gateway { addresses, timeouts: config.timeouts, tables }
}

// Rewrites a packet that an inside host sent, starting at its IP header, so that it comes from the
// public address. If it's also for the public address, it's looped back to the owner of its port. A
// packet that's refused is left as it was.
pub fn Gateway.from_inside(edit self, edit bytes: [u8], now: Duration) -> Route fails Refusal {
  spec before = (old self).at_time(now)
  spec sent = old bytes
  claim @now == before.now
  claim succeeds == before.lets_out(sent)
  claim if succeeds { @has_let_out(before, sent, bytes, result) }
  claim if succeeds and result is :inside(_) { not @is_for_everyone(bytes) }
  claim if fails refusal {
    before.is_honest_about_outgoing(refusal, sent) and bytes == sent and identical(self, before)
  }

  // The limit never stops an error, or a host that's below it.
  claim if fails :host_at_limit {
    not wire.is_error(sent)
      and before.tables.host_limit() is some(limit)
      and before.tables.count_against(wire.outer_address(sent, :source)) == limit
  }

  claim never allocates
  claim never panics
  claim terminates

  @advance_to(now)
  @translate_outgoing(edit bytes, parse(bytes))
}

// Rewrites a packet that came to the public address, and returns the inside host to send it to. It
// has to belong to a conversation, or start one through a forward. A packet that's refused is left
// as it was.
pub fn Gateway.from_outside(edit self, edit bytes: [u8], now: Duration) -> Addr fails Refusal {
  spec before = (old self).at_time(now)
  spec sent = old bytes
  claim @now == before.now
  claim succeeds == before.lets_in(sent)
  claim if succeeds { @has_let_in(before, sent, bytes, result) }
  claim if succeeds { not @is_for_everyone(bytes) }
  claim if fails refusal {
    before.is_honest_about_incoming(refusal, sent) and bytes == sent and identical(self, before)
  }

  // Without a forward, a client can only ask for the connection that it's still opening.
  spec key = key_in(sent, :destination)
  claim if succeeds
      and wire.is_syn_without_ack(wire.tcp_flags_of(sent))
      and before.tables.client_limit(key.public_port) is none {
    before.tables.get(key) is some(going_on)
      and (going_on.activity.starter is not :client or going_on.activity.phase == :tcp_opening)
  }

  claim never fails :host_at_limit | :out_of_ports
  claim never allocates
  claim never panics
  claim terminates

  @advance_to(now)
  :v4(@translate_incoming(edit bytes, parse(bytes)))
}

// Ends the conversations that have expired by now, and frees their ports. Each packet does this
// too, so you only need it to bring the counts up to date, or to spare the first packet after a
// lull.
pub inline fn Gateway.advance_to(edit self, now: Duration) {
  // Just the conversations that have been quiet for their whole timeout end.
  claim @now == max(old @now, now)
  claim every key: Key {
    @tables.get(key) == (old @tables).unexpired(key, @timeouts, @now)
  }

  claim @tables.has_rested_ports_of(old @tables, @timeouts)
  claim if now <= old @now { identical(@tables, old @tables) }
  claim never panics
  claim terminates

  @now = max(@now, now)
  if @now < @next_expiry { return }

  @tables.expire(@timeouts, @now)
  @next_expiry = @tables.conversations.next_expiry(@timeouts, @now)
}

// Opens a public port to outside clients, for an inside server that may hold it already. Adding a
// forward again sets its limit, and keeps its clients. This doesn't move the time, so call
// `advance_to` first if ports may have come free.
pub fn Gateway.add_forward(edit self, forward: Forward) fails BadForward {
  claim succeeds == ((old self).objection_to(forward) is none)
  claim if fails reason {
    (old self).objection_to(forward) == reason and identical(self, old self)
  }

  claim if succeeds { @has_forward(forward) }
  claim identical(@tables.keeping, old @tables.keeping)
  claim @now == old @now and @tables.differs_only_in_forward(old @tables, forward.public_port)
  claim never allocates
  claim never panics
  claim terminates

  server = forward.holder() else fail :not_a_host
  if @addresses.place_of(server.endpoint.address) is not :inside { fail :not_a_host }
  @tables.add_forward(forward.public_port, server, forward.client_limit)
}

// Stops new clients, and new connections by those that it has, but cuts nobody off. The server
// keeps the port until it has no conversations left.
pub fn Gateway.remove_forward(edit self, public_port: u16) fails NotForwarded {
  claim fails == ((old @tables).client_limit(public_port) is none)
  claim if fails { identical(self, old self) }
  claim @tables.client_limit(public_port) is none
  claim if succeeds and (old @tables).mappings.holder_of(public_port) is some(server) {
    @tables.rests_after(public_port, server.endpoint.address, @now)
  }

  claim @now == old @now and @tables.differs_only_in_forward(old @tables, public_port)
  claim never allocates
  claim never panics
  claim terminates

  @tables.remove_forward(public_port, @now)
}

// Returns a port's forward, with its clients as of the latest time that the gateway was given.
pub fn Gateway.forward_at(self, public_port: u16) -> ForwardStatus? {
  claim (result is none) == (@tables.client_limit(public_port) is none)
  claim if result is some(found) {
    found.forward.public_port == public_port
      and @has_forward(found.forward)
      and found.client_count == @tables.clients_of(public_port)
  }

  claim never panics

  client_limit = try @tables.client_limit(public_port)
  server = @tables.mappings.holder_of(public_port) else panic("a forward's port is held")
  ForwardStatus {
    forward: Forward.of(public_port, server, client_limit),
    client_count: @tables.client_count(public_port),
  }
}

pub fn Gateway.conversation_count(self) -> Size { @tables.conversations.size }

pub fn Gateway.free_port_count(self) -> Size { @tables.mappings.free_count }

inline fn Gateway.translate_outgoing(edit self, edit bytes: [u8], packet: Packet) -> Route
    fails Refusal {
  require packet.size <= bytes.size
  proved require packet.is_read_from(bytes)
  spec sent = old bytes
  claim succeeds == (old self).lets_out(sent)
  claim if fails refusal {
    (old self).is_honest_about_outgoing(refusal, sent)
      and bytes == sent
      and identical(self, old self)
  }

  claim if succeeds { @has_let_out(old self, sent, bytes, result) }

  headers = packet.headers
  if not @comes_from_inside(packet) { fail :bad_source }
  bound_for = @addresses.place_of(headers.destination.address)
  if bound_for is :inside | :nowhere { fail :bad_destination }

  // A ping's identifier is only translated for the inside host that asks.
  if headers.message is :echo_reply { fail :no_conversation }

  sender = owner_at_source(packet)
  if bound_for is :gateway { return :inside(:v4(@loop_back(edit bytes, packet, sender))) }

  (port, id) = @tables.conversation_of(sender, headers.destination) else {
    if not can_start_conversation(packet) { fail :no_conversation }
    @tables.start_outgoing(sender, headers.destination, @now)
  }

  @tables.record(id, packet, :inside, @now)
  set_endpoint(edit bytes, packet, :source, @public_endpoint(port))
  :outside
}

inline fn Gateway.translate_incoming(edit self, edit bytes: [u8], packet: Packet) -> u32
    fails Refusal {
  require packet.size <= bytes.size
  proved require packet.is_read_from(bytes)
  spec sent = old bytes
  claim succeeds == (old self).lets_in(sent)
  claim never fails :host_at_limit | :out_of_ports
  claim if fails refusal {
    (old self).is_honest_about_incoming(refusal, sent)
      and bytes == sent
      and identical(self, old self)
  }

  claim if succeeds { @has_let_in(old self, sent, bytes, :v4(result)) }

  headers = packet.headers
  if not @comes_from_outside(packet) { fail :bad_source }
  if headers.destination.address != @addresses.public { fail :bad_destination }

  owner = @receiver_of(packet) else fail :no_conversation
  key = Key.new(owner.protocol, headers.destination.port, headers.source)
  found = @tables.conversations.find(key)
  if found is some(id) and @is_unforwarded_reconnection(packet, id) { fail :no_conversation }

  id = found else {
    if not can_start_conversation(packet) { fail :no_conversation }
    @tables.start_client(key)
  }

  @tables.record(id, packet, :outside, @now)
  set_endpoint(edit bytes, packet, :destination, owner.endpoint)
  owner.endpoint.address
}

// Each of the two hosts has a conversation with the other's public endpoint. Those start together
// and see the same packets, so they expire together too.
fn Gateway.loop_back(edit self, edit bytes: [u8], packet: Packet, sender: Owner) -> u32
    fails Refusal {
  require packet.size <= bytes.size
  proved require packet.is_read_from(bytes) and sender == sender_of(bytes)
  proved require @is_sent_from_inside(bytes) and wire.has_port(bytes, :source)
  proved require packet.headers.destination.address == @addresses.public
  spec sent = old bytes
  claim succeeds == (old self).lets_out(sent)
  claim if fails refusal {
    (old self).is_honest_about_outgoing(refusal, sent)
      and bytes == sent
      and identical(self, old self)
  }

  claim if succeeds { @has_let_out(old self, sent, bytes, :inside(:v4(result))) }

  target = packet.headers.destination
  receiver = @receiver_of(packet) else fail :no_conversation
  (port, id) = @tables.conversation_of(sender, target) else {
    if not can_start_conversation(packet) { fail :no_conversation }
    @tables.start_looped(sender, receiver, target, @now)
  }

  @tables.record_looped(Key.new(sender.protocol, port, target), id, packet, @now)
  set_both_endpoints(edit bytes, packet, @public_endpoint(port), receiver.endpoint)
  receiver.endpoint.address
}

inline fn owner_at_source(packet: Packet) -> Owner {
  Owner { protocol: packet.headers.message.protocol(), endpoint: packet.headers.source }
}

inline fn Gateway.public_endpoint(self, port: u16) -> Endpoint {
  Endpoint { address: @addresses.public, port }
}

inline fn Gateway.comes_from_inside(self, packet: Packet) -> Bool {
  @addresses.place_of(packet.sender) is :inside
    and @addresses.place_of(packet.headers.source.address) is :inside
}

// A provider's routers may use the same private addresses as the inside network, and the caller may
// send an error from the public address. So it's an error's quote that has to name an outside peer.
inline fn Gateway.comes_from_outside(self, packet: Packet) -> Bool {
  @addresses.place_of(packet.sender) is not :nowhere
    and @addresses.place_of(packet.headers.source.address) is :outside
}

// A client needs the forward for each new connection, even between the same ports. The id is that
// of the packet's conversation.
inline fn Gateway.is_unforwarded_reconnection(self, packet: Packet, id: Id) -> Bool {
  proved require @tables.conversations.ids.get(@tables.conversations.key_of(id)) == id

  is_syn_without_ack(packet)
    and @tables.client_limit(packet.headers.destination.port) is none
    and @tables.conversations.is_client_past_handshake(id)
}

// Returns the owner of the public port that a packet is for, if it uses the packet's protocol. No
// port is named by a ping's request, since its destination port counts as 0.
inline fn Gateway.receiver_of(self, packet: Packet) -> Owner? {
  @tables.mappings.owner_of(packet.headers.destination.port, packet.headers.message.protocol())
}
