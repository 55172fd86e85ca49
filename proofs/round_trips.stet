// Claims about several calls. They are worded from a host's side, and what they conclude uses
// nothing from rules.stet, so a slip there couldn't hide the same slip in the gateway. Nothing
// calls them.

part of nat

// A host's packet goes out, and then any others pass in both directions, even if they fill the
// gateway, and any forward is added and any removed. The peer's answer still comes back to that
// host, addressed to the port that it used. The exception is a SYN without ACK from a client whose
// forward is gone and whose handshake is over.
fn answer_finds_its_host(
  take gateway: Gateway,
  question: [u8],
  take from_neighbor: List<u8>,
  take from_stranger: List<u8>,
  added: Forward,
  removed: u16,
  answer: [u8],
  now: Duration,
) -> ProofOnly<Bool> {
  claim result

  var sent = copy question, delivered = copy answer
  preview(gateway, now)
  route = gateway.from_inside(edit sent, now) catch _ { return proof_only(true) }
  if route is not :outside { return proof_only(true) }

  spec asker = sender_of(question)
  spec key = key_in(sent, :source)
  proof wire.readdressing_keeps_the_rest(question, sent, :source, wire.endpoint_at(sent, :source))
  prove key == Key.new(
    asker.protocol,
    wire.endpoint_at(sent, :source).port,
    wire.endpoint_at(question, :destination),
  )

  // Without these two steps, the proof opens the code of from_inside, and gets lost there.
  prove gateway.tables.mappings.is_owned_by(key.public_port, asker)
  prove gateway.tables.get(key) is not none

  preview(gateway, now)
  _ = gateway.from_inside(edit from_neighbor, now) catch _ {}
  preview(gateway, now)
  _ = gateway.from_outside(edit from_stranger, now) catch _ {}
  prove gateway.tables.get(key)?.owner == asker and now <= gateway.now
  gateway.add_forward(added) catch _ {}
  gateway.remove_forward(removed) catch _ {}
  prove gateway.tables.get(key)?.owner == asker and now <= gateway.now
  spec is_shut_out = wire.is_syn_without_ack(wire.tcp_flags_of(answer))
    and gateway.tables.client_limit(key.public_port) is none
    and gateway.tables.get(key) is some(going_on)
    and going_on.activity.starter is :client
    and going_on.activity.phase != :tcp_opening
  prove if is_answer_to(sent, answer) { key_in(answer, :destination) == key }
  prove if is_answer_to(sent, answer) { gateway.addressee_of(answer) == asker }
  prove if is_answer_to(sent, answer) { is_shut_out or gateway.lets_in(answer) }
  spec found = gateway

  preview(gateway, now)
  host: Addr? = gateway.from_outside(edit delivered, now) catch _ { none }
  prove if is_answer_to(sent, answer) and not is_shut_out {
    host is some(to) and found.is_delivered(answer, delivered, to)
  }

  spec asked_from = wire.endpoint_at(question, :source)
  proof_only(
    not is_answer_to(sent, answer)
      or is_shut_out
      or (host == :v4(asked_from.address)
        and wire.has_endpoint(delivered, :destination, asked_from))
  )
}

// An error about a packet of a conversation with an outside peer reaches that conversation's host,
// and still says who sent it, whatever address the router on the way has, if a host can have it.
fn error_finds_its_host(take gateway: Gateway, error: [u8], now: Duration) -> ProofOnly<Bool> {
  claim result

  gateway.advance_to(now)
  spec before = gateway
  spec router = wire.outer_address(error, :source)
  spec peer = wire.endpoint_at(error, :source)
  spec seen = wire.endpoint_at(error, :destination)

  var delivered = copy error
  preview(gateway, now)
  host: Addr? = gateway.from_outside(edit delivered, now) catch _ { none }
  proof_only(
    if wire.is_supported(error)
        and wire.is_error(error)
        and before.addresses.place_of(router) is not :nowhere
        and before.addresses.place_of(peer.address) is :outside
        and seen.address == before.addresses.public
        and before.tables.get(Key.new(wire.protocol_of(error), seen.port, peer)) is some(quoted) {
      host == :v4(quoted.owner.endpoint.address)
        and wire.outer_address(delivered, :source) == router
    } else {
      true
    }
  )
}

// Two inside endpoints never look like one to those they write to, and one never looks like two.
// A server that holds its port for both TCP and UDP is one endpoint.
fn senders_are_told_apart(
  take gateway: Gateway,
  first: [u8],
  second: [u8],
  now: Duration,
) -> ProofOnly<Bool> {
  claim result

  var first_sent = copy first, second_sent = copy second
  preview(gateway, now)
  _ = gateway.from_inside(edit first_sent, now) catch _ { return proof_only(true) }
  spec first_seen = wire.endpoint_at(first_sent, :source)
  prove gateway.tables.mappings.is_owned_by(first_seen.port, sender_of(first))
    and now <= gateway.now
  prove first_seen.address == gateway.addresses.public

  preview(gateway, now)
  _ = gateway.from_inside(edit second_sent, now) catch _ { return proof_only(true) }
  spec second_seen = wire.endpoint_at(second_sent, :source)
  prove gateway.tables.mappings.is_owned_by(first_seen.port, sender_of(first))
  prove gateway.tables.mappings.is_owned_by(second_seen.port, sender_of(second))
  prove second_seen.address == gateway.addresses.public

  // Nobody holds two ports. Without this step, the proof takes a long search.
  proof gateway.tables.mappings.gives_one_port(sender_of(first), first_seen.port, second_seen.port)

  spec has_both = gateway.tables.mappings.holder_of(first_seen.port)?.protocols == :tcp_and_udp
  spec is_one_sender = wire.endpoint_at(first, :source) == wire.endpoint_at(second, :source)
    and (wire.protocol_of(first) == wire.protocol_of(second)
      or (has_both and wire.protocol_of(second) is :tcp | :udp))
  proof_only(is_one_sender == (first_seen == second_seen))
}

// A packet that belongs to no conversation only gets in through a forward that the caller can look
// up. It reaches just that server, leaves the port within its limit, and uses no host's share. If
// it's refused for the limit, the port has reached it.
fn stranger_needs_a_forward(take gateway: Gateway, packet: [u8], now: Duration) -> ProofOnly<Bool> {
  claim result

  gateway.advance_to(now)
  spec before = gateway
  spec from = wire.endpoint_at(packet, :source)
  spec port = wire.endpoint_at(packet, :destination).port
  spec protocol = wire.protocol_of(packet)

  var delivered = copy packet
  preview(gateway, now)
  host = gateway.from_outside(edit delivered, now) catch refusal {
    return proof_only(
      refusal is not :port_at_limit
        or (before.forward_at(port) is some(full)
          and full.client_count >= full.forward.client_limit)
    )
  }

  spec to = wire.endpoint_at(delivered, :destination)
  proof_only(
    before.tables.get(Key.new(protocol, port, from)) is not none
      or (before.forward_at(port) is some(was)
        and gateway.forward_at(port) is some(now_is)
        and not wire.is_error(packet)
        and (protocol, was.forward.protocols) is (:tcp, :tcp | :both) | (:udp, :udp | :both)
        and host == was.forward.server.address
        and host == :v4(to.address)
        and to.port == was.forward.server.port
        and now_is.client_count == was.client_count + 1
        and now_is.client_count <= was.forward.client_limit
        and every address: u32 {
          gateway.tables.count_against(address) == before.tables.count_against(address)
        })
  )
}

// Once a forward is added, it's what a lookup finds, however much later that is. Its server sends
// from its port in each of its protocols, and nobody else does.
fn server_sends_from_its_port(
  take gateway: Gateway,
  forward: Forward,
  packet: [u8],
  now: Duration,
) -> ProofOnly<Bool> {
  claim result

  gateway.add_forward(forward) catch _ { return proof_only(true) }
  var sent = copy packet
  preview(gateway, now)
  _ = gateway.from_inside(edit sent, now) catch _ { return proof_only(true) }
  spec port = wire.endpoint_at(sent, :source).port
  prove gateway.tables.mappings.is_owned_by(port, sender_of(packet))

  spec from = wire.endpoint_at(packet, :source)
  spec is_from_server = forward.server.address == :v4(from.address)
    and forward.server.port == from.port
    and (wire.protocol_of(packet), forward.protocols) is (:tcp, :tcp | :both) | (:udp, :udp | :both)
  proof gateway.tables.mappings.gives_one_port(sender_of(packet), port, forward.public_port)

  found = gateway.forward_at(forward.public_port)
  proof_only(found?.forward == forward and is_from_server == (port == forward.public_port))
}

// While any conversation of an endpoint's is going on, all that the endpoint sends leaves from that
// conversation's port, even if its own number has come free.
fn talker_stays_on_its_port(
  take gateway: Gateway,
  conversation: Key,
  packet: [u8],
  now: Duration,
) -> ProofOnly<Bool> {
  claim result

  gateway.advance_to(now)
  spec sender = Owner {
    protocol: wire.protocol_of(packet),
    endpoint: wire.endpoint_at(packet, :source),
  }

  spec is_talking = gateway.tables.get(conversation)?.owner == sender

  var sent = copy packet
  preview(gateway, now)
  _ = gateway.from_inside(edit sent, now) catch _ { return proof_only(true) }
  spec port = wire.endpoint_at(sent, :source).port
  proof gateway.tables.mappings.gives_one_port(sender, port, conversation.public_port)
  proof_only(not is_talking or port == conversation.public_port)
}

// For a whole rest after a conversation expires, no other host keeps its port's number, unless no
// other port is free.
fn neighbor_waits_after_expiry(
  take gateway: Gateway,
  conversation: Key,
  packet: [u8],
  now: Duration,
) -> ProofOnly<Bool> {
  claim result

  spec before = gateway
  gateway.advance_to(now)
  spec has_choice = gateway.tables.keeping.is_on() and gateway.free_port_count() > 1
  spec found = gateway
  spec port = conversation.public_port

  var sent = copy packet
  preview(gateway, now)
  _ = gateway.from_inside(edit sent, now) catch _ { return proof_only(true) }
  proof only_the_holder_keeps_a_resting_port(
    found.tables,
    gateway.tables,
    sender_of(packet),
    wire.endpoint_at(sent, :source).port,
    found.now,
  )
  proof_only(
    not (has_choice
      and before.tables.get(conversation) is some(earlier)
      and earlier.activity.phase is some(phase)
      and gateway.now < end_of_rest(earlier.activity.last_active + before.timeouts.of_phase(phase))
      and is_kept_by_neighbor(port, earlier.owner.endpoint, packet, sent))
  )
}

// The same, after a forward is removed.
fn neighbor_waits_after_removal(
  take gateway: Gateway,
  port: u16,
  packet: [u8],
  now: Duration,
) -> ProofOnly<Bool> {
  claim result

  spec before = gateway
  gateway.remove_forward(port) catch _ { return proof_only(true) }
  gateway.advance_to(now)
  spec has_choice = gateway.tables.keeping.is_on() and gateway.free_port_count() > 1
  spec found = gateway

  var sent = copy packet
  preview(gateway, now)
  _ = gateway.from_inside(edit sent, now) catch _ { return proof_only(true) }
  proof only_the_holder_keeps_a_resting_port(
    found.tables,
    gateway.tables,
    sender_of(packet),
    wire.endpoint_at(sent, :source).port,
    found.now,
  )
  proof_only(
    not (has_choice
      and before.tables.mappings.holder_of(port) is some(server)
      and gateway.now < end_of_rest(before.now)
      and is_kept_by_neighbor(port, server.endpoint, packet, sent))
  )
}

proof fn only_the_holder_keeps_a_resting_port(
  before: Tables,
  after: Tables,
  sender: Owner,
  port: u16,
  now: Duration,
) {
  require after.mappings.is_owned_by(port, sender) and after.keeps_owners_of(before, sender)
  require after.has_limits_of(before) and before.keeping.allows(before.mappings, port, sender, now)
  claim if before.mappings.holder_of(port) is some(holder) {
    holder.endpoint == sender.endpoint
  } else if before.keeping.is_on()
      and before.mappings.free_count > 1
      and port == sender.endpoint.port {
    before.rest_of(port) is some(rest)
      and (rest.host == sender.endpoint.address or now >= rest.until)
  }
}

// A caller can only use the claims that mention `at_time` if it knows that the call there returns.
// Making that call on a copy shows that it does.
inline fn preview(gateway: Gateway, now: Duration) {
  var later = copy gateway
  later.advance_to(now)
}

spec fn is_answer_to(sent: [u8], answer: [u8]) -> Bool {
  wire.is_supported(answer)
    and wire.protocol_of(answer) == wire.protocol_of(sent)
    and wire.has_endpoint(answer, :source, wire.endpoint_at(sent, :destination))
    and wire.has_endpoint(answer, :destination, wire.endpoint_at(sent, :source))
}

spec fn is_kept_by_neighbor(port: u16, last_holder: Endpoint, packet: [u8], sent: [u8]) -> Bool {
  from = wire.endpoint_at(packet, :source)
  from.address != last_holder.address
    and from.port == port
    and wire.endpoint_at(sent, :source).port == port
}
