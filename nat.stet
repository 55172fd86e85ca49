// An address translating gateway, which lets many hosts share one public IPv4 address.
//
// A *mapping* gives an inside endpoint a public port. A *conversation* is that endpoint's traffic
// with one peer. A mapping lasts until the last of its conversations has expired.
//
// The gateway does no input or output, and has no clock. Give it each packet and the time, and send
// the rewritten packet where it says. Time is counted from any start that you like, and one that's
// earlier than the gateway has already seen counts as no time passing.

pub module

must not panic

import addr { Addr, Net }
import ./addresses { Addresses, Place }
import ./behavior { Phase, Side, can_start_conversation }
import ./checksums { all_still_verify }
import ./conversations { Conversations, Id, Key }
import ./hashing { Dice }
import ./mappings { Mappings, Owner }
import ./packet { Endpoint, Packet, parse }
import ./refusal
import ./rewrite { endpoint_in, set_both_endpoints, set_endpoint }
import ./tables { Tables, has_expired }

pub type BadConfig = addresses.BadConfig
pub type Capacity = conversations.Capacity
pub type Port = mappings.Port
pub type Refusal = refusal.Refusal
pub type Timeout = behavior.Timeout
pub type Timeouts = behavior.Timeouts

pub data Config {
  public_address: Addr,
  inside: Net,
  // Decides which ports are picked, and how the tables are hashed. The same seed and packets give
  // the same results. If any host may be hostile, use a random seed and keep it secret.
  seed: u64,
  first_port: Port = 1024,
  last_port: Port = 65_535,
  capacity: Capacity = 65_536,  // The most conversations at once
  timeouts: Timeouts = Timeouts {},
}

// Where to send a packet that came from the inside.
pub type Route = outside | inside(Addr)

pub type Gateway {
  addresses: Addresses,
  timeouts: Timeouts,
  tables: Tables,
  now: Duration = 0s,
  next_expiry: Duration = 0s,  // Nothing expires before this.
}
  claim @addresses.place_of(@addresses.public) is :gateway
  claim @tables.has_twins(@addresses.public)
  // Only inside hosts hold ports.
  claim every port: u16 {
    if @tables.mappings.owner_of(port) is some(owner) {
      @addresses.place_of(owner.endpoint.address) is :inside
    }
  }
  // No conversation is overdue, and none will be before the tables are next looked over.
  claim every phase: Phase { @next_expiry <= @now + @timeouts.of_phase(phase) }
  claim every key: Key {
    if @tables.conversations.get(key) is some(activity) {
      activity.phase is some(phase)
        and activity.last_active <= @now
        and not has_expired(activity, @timeouts, @now)
        and @next_expiry <= activity.last_active + @timeouts.of_phase(phase)
    }
  }

// Allocates all the memory that the gateway will ever use.
pub fn Gateway.new(config: Config) -> Gateway fails BadConfig {
  if config.first_port > config.last_port { fail :no_ports }

  var dice = Dice.new(config.seed)
  addresses = Addresses.new(config.public_address, config.inside)
  conversations = Conversations.new(config.capacity, dice.roll())
  mappings = Mappings.new(config.first_port, config.last_port, dice)
  Gateway { addresses, timeouts: config.timeouts, tables: Tables.new(mappings, conversations) }
}

// Rewrites a packet that an inside host sent, starting at its IP header, so that it comes from the
// public address. If it's also for the public address, it's looped back to the owner of its port. A
// packet that's refused is left as it was.
pub fn Gateway.from_inside(edit self, edit bytes: [u8], now: Duration) -> Route fails Refusal {
  claim if succeeds { all_still_verify(old bytes, bytes) } else { bytes == old bytes }
  claim never allocates
  claim terminates

  @advance_to(now)
  @translate_outgoing(edit bytes, parse(bytes))
}

// Rewrites a packet that came to the public address, and returns the inside host to send it to. A
// packet that's refused is left as it was.
pub fn Gateway.from_outside(edit self, edit bytes: [u8], now: Duration) -> Addr fails Refusal {
  claim if succeeds { all_still_verify(old bytes, bytes) } else { bytes == old bytes }
  claim never allocates
  claim terminates

  @advance_to(now)
  :v4(@translate_incoming(edit bytes, parse(bytes)))
}

// Ends the conversations that have expired by now, and frees their ports. Each packet does this
// too, so you only need it to bring the counts up to date, or to spare the first packet after a
// lull.
pub inline fn Gateway.advance_to(edit self, now: Duration) {
  // Just the conversations that have been quiet for their whole timeout end.
  claim @now == max(old @now, now)
  claim every key: Key {
    @tables.get(key)
      == if (old @tables).get(key) is some(before)
          and not has_expired(before.activity, @timeouts, @now) {
            before
          } else {
            none
          }
  }

  @now = max(@now, now)
  if @now < @next_expiry { return }

  @tables.expire(@timeouts, @now)
  @next_expiry = @tables.conversations.next_expiry(@timeouts, @now)
}

pub fn Gateway.conversation_count(self) -> Size { @tables.conversations.size }

pub fn Gateway.free_port_count(self) -> Size { @tables.mappings.free_count }

inline fn Gateway.translate_outgoing(edit self, edit bytes: [u8], packet: Packet) -> Route
    fails Refusal {
  require packet.size <= bytes.size
  proved require packet.lays_out(bytes)
  claim if succeeds { all_still_verify(old bytes, bytes) } else { bytes == old bytes }
  claim if fails { identical(self, old self) }
  claim keeps_owners(old @tables.mappings, @tables.mappings)

  // What goes out has the public address, and a port that its sender owns.
  claim if succeeds and result is :outside {
    endpoint_in(bytes, packet, :source) is some(seen)
      and seen.address == @addresses.public
      and @tables.mappings.owner_of(seen.port) == owner_at_source(packet)
  }

  claim if succeeds and result is :inside(host) {
    host is :v4(address) and is_delivered(bytes, packet, old @tables.mappings, address)
  }

  // Only a new conversation is ever refused for lack of room.
  claim if fails :table_full | :out_of_ports {
    (old @tables).conversation_of(owner_at_source(packet), packet.headers.destination) is none
  }

  headers = packet.headers
  if not @comes_from(packet, :inside) { fail :bad_source }
  bound_for = @addresses.place_of(headers.destination.address)
  if bound_for is :inside | :nowhere { fail :bad_destination }

  // A ping's identifier is only translated for the inside host that asks.
  if headers.message is :echo_reply { fail :no_conversation }

  sender = owner_at_source(packet)
  if bound_for is :gateway { return :inside(:v4(@loop_back(edit bytes, packet, sender))) }

  (port, id) = @tables.conversation_of(sender, headers.destination) else {
    if not can_start_conversation(packet) { fail :no_conversation }
    @tables.start(sender, headers.destination)
  }

  @tables.record(id, packet, :inside, @now)
  set_endpoint(edit bytes, packet, :source, @public_endpoint(port))
  :outside
}

inline fn Gateway.translate_incoming(edit self, edit bytes: [u8], packet: Packet) -> u32
    fails Refusal {
  require packet.size <= bytes.size
  proved require packet.lays_out(bytes)
  claim if succeeds { all_still_verify(old bytes, bytes) } else { bytes == old bytes }
  claim if fails { identical(self, old self) }
  claim identical(@tables.mappings, old @tables.mappings)
    and @tables.conversations.size == old @tables.conversations.size
  claim if succeeds { is_delivered(bytes, packet, @tables.mappings, result) }
  claim never fails :table_full | :out_of_ports

  headers = packet.headers
  if not @comes_from(packet, :outside) { fail :bad_source }
  if headers.destination.address != @addresses.public { fail :bad_destination }

  owner = @receiver_of(packet) else fail :no_conversation
  id = @tables.conversations.find(Key.new(headers.destination.port, headers.source))
    else fail :no_conversation

  @tables.record(id, packet, :outside, @now)
  set_endpoint(edit bytes, packet, :destination, owner.endpoint)
  owner.endpoint.address
}

// Each of the two hosts has a conversation with the other's public endpoint. Those start together
// and see the same packets, so they expire together too.
fn Gateway.loop_back(edit self, edit bytes: [u8], packet: Packet, sender: Owner) -> u32
    fails Refusal {
  require packet.size <= bytes.size
  proved require packet.lays_out(bytes) and packet.headers.destination.address == @addresses.public
  proved require @addresses.place_of(sender.endpoint.address) is :inside
  claim if succeeds { all_still_verify(old bytes, bytes) } else { bytes == old bytes }
  claim if fails { identical(self, old self) }
  claim keeps_owners(old @tables.mappings, @tables.mappings)
  claim if succeeds { is_delivered(bytes, packet, old @tables.mappings, result) }
  claim if fails :table_full | :out_of_ports {
    (old @tables).conversation_of(sender, packet.headers.destination) is none
  }

  target = packet.headers.destination
  receiver = @receiver_of(packet) else fail :no_conversation
  (port, id) = @tables.conversation_of(sender, target) else {
    if not can_start_conversation(packet) { fail :no_conversation }
    @tables.start_both(sender, receiver, target)
  }

  key = Key.new(port, target)
  @tables.record_looped(key, id, packet, @now)
  set_both_endpoints(edit bytes, packet, @public_endpoint(port), receiver.endpoint)
  receiver.endpoint.address
}

inline fn owner_at_source(packet: Packet) -> Owner {
  Owner { protocol: packet.headers.message.protocol(), endpoint: packet.headers.source }
}

inline fn Gateway.public_endpoint(self, port: u16) -> Endpoint {
  Endpoint { address: @addresses.public, port }
}

inline fn Gateway.comes_from(self, packet: Packet, place: Place) -> Bool {
  @addresses.place_of(packet.sender) == place
    and @addresses.place_of(packet.headers.source.address) == place
}

// Returns the owner of the public port that a packet is for, if it uses the packet's protocol. No
// port is named by a ping's request, since its destination port counts as 0.
inline fn Gateway.receiver_of(self, packet: Packet) -> Owner? {
  owner = try @tables.mappings.owner_of(packet.headers.destination.port)
  if owner.protocol == packet.headers.message.protocol() { owner } else { none }
}

// Every port that was held still has the same owner.
spec fn keeps_owners(before: Mappings, after: Mappings) -> Bool {
  every port: u16 {
    before.owner_of(port) is none or after.owner_of(port) == before.owner_of(port)
  }
}

// The bytes are now addressed to the owner of the port that the packet came to, who is on this
// host.
spec fn is_delivered(bytes: [u8], packet: Packet, table: Mappings, host: u32) -> Bool {
  table.owner_of(packet.headers.destination.port) is some(owner)
    and owner.protocol == packet.headers.message.protocol()
    and endpoint_in(bytes, packet, :destination) == owner.endpoint
    and host == owner.endpoint.address
}
