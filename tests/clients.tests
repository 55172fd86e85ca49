// Outside peers that start conversations through a forward.
import addr { Endpoint }
import ../craft { ack, echo_reply, fin, icmp_error, rst, syn, tcp, udp }
import ../helpers {
  ann, at, bob, endpoint, forward, incoming, looped, outgoing, outgoing_source, public,
  public_address, small_config, web, xia, yan,
}
import ../nat { Config, ForwardStatus, Gateway, NotForwarded }

const zoe = at("198.51.100.9:4000")

fn clients(gateway: Gateway, port: u16) -> Int? { gateway.forward_at(port)?.client_count }

test "a stranger gets in by a SYN, and is a client until its conversation expires" {
  var gateway = Gateway.new(small_config())
  gateway.add_forward(forward(:tcp, 80, web, 10))
  quote = tcp(public(80), xia, ack)
  error = icmp_error(yan.address, public_address, :time_exceeded, quote)
  for packet in [
    tcp(xia, public(80), ack),
    tcp(xia, public(80), syn | ack),
    udp(xia, public(80)),
    tcp(xia, public(81), syn),
    error,
  ] {
    expect incoming(edit gateway, packet) fails :no_conversation
  }

  expect incoming(edit gateway, tcp(xia, public(80), syn)) == tcp(xia, web, syn)
  expect outgoing(edit gateway, tcp(web, xia, syn | ack)) == tcp(public(80), xia, syn | ack)
  expect incoming(edit gateway, tcp(xia, public(80), ack)) == tcp(xia, web, ack)
  expect incoming(edit gateway, error)
    == icmp_error(yan.address, web.address, :time_exceeded, tcp(web, xia, ack))
  expect gateway.conversation_count() == 1 and clients(gateway, 80) == 1
  expect gateway.free_port_count() == 64_512

  gateway.advance_to(7439s)
  expect clients(gateway, 80) == 1
  gateway.advance_to(7440s)
  expect clients(gateway, 80) == 0
  expect incoming(edit gateway, tcp(yan, public(80), syn), 7440s) == tcp(yan, web, syn)
}

test "a peer's TCP and UDP conversations with one port are separate clients" {
  var gateway = Gateway.new(small_config())
  gateway.add_forward(forward(:both, 53, web, 2))
  expect incoming(edit gateway, udp(xia, public(53))) == udp(xia, web)
  expect incoming(edit gateway, tcp(xia, public(53), syn)) == tcp(xia, web, syn)
  expect gateway.conversation_count() == 2 and clients(gateway, 53) == 2

  error = icmp_error(web.address, xia.address, :port_unreachable, udp(xia, web))
  expect outgoing(edit gateway, error, 119s)
    == icmp_error(public_address, xia.address, :port_unreachable, udp(xia, public(53)))

  var question = udp(yan, public(53))
  expect gateway.from_outside(edit question, 119s) fails :port_at_limit
  expect question == udp(yan, public(53))

  expect incoming(edit gateway, question, 120s) == udp(yan, web)
  expect outgoing_source(edit gateway, udp(web, yan), 120s) == public(53)
  expect outgoing_source(edit gateway, tcp(web, xia, syn | ack), 120s) == public(53)
}

test "clients count against no host, and what inside hosts start aren't clients" {
  var gateway = Gateway.new(small_config(host_limit: 1))
  gateway.add_forward(forward(:udp, 53, web, 1))
  expect incoming(edit gateway, udp(xia, public(53))) == udp(xia, web)
  expect outgoing_source(edit gateway, udp(web, xia)) == public(53)
  expect outgoing_source(edit gateway, udp(web, yan)) == public(53)
  expect incoming(edit gateway, udp(yan, public(53))) == udp(yan, web)
  expect outgoing(edit gateway, udp(web, zoe)) fails :host_at_limit
  expect incoming(edit gateway, udp(zoe, public(53))) fails :port_at_limit

  question = looped(edit gateway, udp(ann, public(53)), web.address)
  as_ann = public(question.load_be16(20))
  expect question == udp(as_ann, web)
  expect looped(edit gateway, udp(web, as_ann), ann.address) == udp(public(53), ann)
  expect gateway.conversation_count() == 4 and clients(gateway, 53) == 1
}

test "the client limit comes before a full table" {
  var gateway = Gateway.new(Config { ..small_config(), capacity: 2 })
  gateway.add_forward(forward(:udp, 53, web, 1))
  gateway.add_forward(forward(:tcp, 80, web, 5))
  _ = incoming(edit gateway, udp(xia, public(53)))
  _ = outgoing_source(edit gateway, udp(ann, xia))
  expect incoming(edit gateway, udp(yan, public(53))) fails :port_at_limit
  expect incoming(edit gateway, tcp(yan, public(80), syn)) fails :table_full
  expect clients(gateway, 80) == 0
  expect incoming(edit gateway, udp(xia, public(53))) == udp(xia, web)
}

test "a forward takes a port from the range, or one that its server holds, and gives it back" {
  var gateway = Gateway.new(Config { ..small_config(), first_port: 2000, last_port: 2001 })
  gateway.add_forward(forward(:tcp, 2000, web))
  expect gateway.free_port_count() == 1
  expect outgoing_source(edit gateway, udp(ann, xia)) == public(2001)
  expect outgoing(edit gateway, udp(bob, xia)) fails :out_of_ports

  expect gateway.add_forward(forward(:tcp, 2000, at("10.0.0.255:80"))) fails :not_a_host
  expect gateway.add_forward(forward(:udp, 2001, web)) fails :port_taken
  expect gateway.add_forward(forward(:udp, 2000, web)) fails :port_taken
  expect gateway.add_forward(forward(:both, 2000, web)) fails :port_taken
  expect gateway.add_forward(forward(:udp, 53, ann)) fails :server_has_port
  expect gateway.add_forward(forward(:both, 53, web)) fails :server_has_port

  gateway.add_forward(forward(:udp, 2001, ann))
  expect incoming(edit gateway, udp(yan, public(2001))) == udp(yan, ann)
  expect clients(gateway, 2001) == 1

  gateway.remove_forward(2000)
  expect outgoing_source(edit gateway, udp(bob, xia)) == public(2000)
  expect incoming(edit gateway, udp(yan, public(2000))) fails :no_conversation
}

test "removing a forward stops new clients, and cuts nobody off" {
  var gateway = Gateway.new(small_config())
  gateway.add_forward(forward(:udp, 53, web))
  _ = incoming(edit gateway, udp(xia, public(53)))
  _ = outgoing_source(edit gateway, udp(web, xia))
  gateway.remove_forward(53)
  expect gateway.forward_at(53) is none
  expect gateway.remove_forward(53) fails NotForwarded { public_port: 53 }
  expect incoming(edit gateway, udp(yan, public(53))) fails :no_conversation
  expect incoming(edit gateway, udp(xia, public(53)), 10s) == udp(xia, web)

  gateway.advance_to(309s)
  expect gateway.add_forward(forward(:udp, 53, ann)) fails :port_taken
  gateway.advance_to(310s)
  expect gateway.conversation_count() == 0 and gateway.free_port_count() == 64_512
  gateway.add_forward(forward(:udp, 53, ann))
  expect incoming(edit gateway, udp(xia, public(53)), 310s) == udp(xia, ann)
  expect outgoing_source(edit gateway, udp(web, xia), 310s).port >= 1024
}

test "clients still count when their forward is added again with a lower limit" {
  var gateway = Gateway.new(small_config())
  gateway.add_forward(forward(:udp, 53, web, 2))
  _ = incoming(edit gateway, udp(xia, public(53)))
  _ = incoming(edit gateway, udp(yan, public(53)), 10s)
  if each(true, false) { gateway.remove_forward(53) }
  gateway.add_forward(forward(:udp, 53, web, 1))
  expect gateway.forward_at(53)
    == ForwardStatus { forward: forward(:udp, 53, web, 1), client_count: 2 }

  expect incoming(edit gateway, udp(zoe, public(53)), 10s) fails :port_at_limit
  expect incoming(edit gateway, udp(zoe, public(53)), 129s) fails :port_at_limit
  expect incoming(edit gateway, udp(zoe, public(53)), 130s) == udp(zoe, web)
}

test "a closed client still counts, and reopening it doesn't start another" {
  var gateway = Gateway.new(small_config())
  gateway.add_forward(forward(:tcp, 80, web, 1))
  _ = incoming(edit gateway, tcp(xia, public(80), syn))
  _ = outgoing_source(edit gateway, tcp(web, xia, rst))
  expect incoming(edit gateway, tcp(yan, public(80), syn)) fails :port_at_limit

  if each(true, false) {
    expect incoming(edit gateway, tcp(xia, public(80), syn), 10s) == tcp(xia, web, syn)
    gateway.remove_forward(80)
  } else {
    gateway.remove_forward(80)
    expect incoming(edit gateway, tcp(xia, public(80), syn), 10s) fails :no_conversation
    expect outgoing_source(edit gateway, tcp(web, xia, syn), 10s) == public(80)
  }

  gateway.add_forward(forward(:tcp, 80, web, 1))
  expect incoming(edit gateway, tcp(yan, public(80), syn), 249s) fails :port_at_limit
  expect incoming(edit gateway, tcp(yan, public(80), syn), 250s) succeeds
}

test "a server that repeats its answer after a reset leaves its client open" (seed: u64) {
  var gateway = Gateway.new(small_config(seed))
  gateway.add_forward(forward(:tcp, 80, web, 1))
  _ = incoming(edit gateway, tcp(xia, public(80), syn))
  _ = outgoing_source(edit gateway, tcp(web, xia, syn | ack))
  _ = incoming(edit gateway, tcp(xia, public(80), ack))
  _ = outgoing_source(edit gateway, tcp(web, xia, rst))
  _ = outgoing_source(edit gateway, tcp(web, xia, syn | ack), 1s)
  expect incoming(edit gateway, tcp(yan, public(80), syn), 7440s) fails :port_at_limit
  expect incoming(edit gateway, tcp(yan, public(80), syn), 7441s) == tcp(yan, web, syn)
}

// Xia has connected and closed, and Yan has only sent a SYN.
fn after_removal(seed: u64) -> Gateway {
  var gateway = Gateway.new(small_config(seed))
  gateway.add_forward(forward(:tcp, 80, web, 5))
  _ = incoming(edit gateway, tcp(xia, public(80), syn))
  _ = outgoing_source(edit gateway, tcp(web, xia, syn | ack))
  _ = incoming(edit gateway, tcp(xia, public(80), ack))
  _ = incoming(edit gateway, tcp(xia, public(80), fin | ack))
  _ = outgoing_source(edit gateway, tcp(web, xia, fin | ack))
  _ = incoming(edit gateway, tcp(yan, public(80), syn))
  gateway.remove_forward(80)
  gateway
}

test "once a forward is removed, a client can finish its handshake but not start another" (
  seed: u64,
) {
  var gateway = after_removal(seed)
  expect incoming(edit gateway, tcp(yan, public(80), syn), 100s) == tcp(yan, web, syn)
  expect outgoing_source(edit gateway, tcp(web, yan, syn | ack), 100s) == public(80)
  expect incoming(edit gateway, tcp(yan, public(80), ack), 100s) == tcp(yan, web, ack)
  expect incoming(edit gateway, tcp(yan, public(80), syn), 100s) fails :no_conversation
  expect incoming(edit gateway, tcp(yan, public(80), ack), 100s) == tcp(yan, web, ack)
  expect incoming(edit gateway, tcp(xia, public(80), ack), 200s) == tcp(xia, web, ack)

  var opening = tcp(xia, public(80), syn)
  expect gateway.from_outside(edit opening, 400s) fails :no_conversation
  expect opening == tcp(xia, public(80), syn)

  var restored = copy gateway
  restored.add_forward(forward(:tcp, 80, web, 5))
  expect incoming(edit restored, opening, 400s) == tcp(xia, web, syn)

  gateway.advance_to(439s)
  expect gateway.conversation_count() == 2
  gateway.advance_to(440s)
  expect gateway.conversation_count() == 1
}

test "other flags don't get a client's SYN past a removed forward, unless one is ACK" {
  var gateway = after_removal(1)
  flags = syn | each(fin, rst, 0xc0)
  expect incoming(edit gateway, tcp(xia, public(80), flags)) fails :no_conversation
  expect incoming(edit gateway, tcp(xia, public(80), flags | ack)) succeeds
}

test "a peer can reopen what the server started, even once the forward is removed" (seed: u64) {
  var gateway = Gateway.new(small_config(seed))
  gateway.add_forward(forward(:tcp, 80, web, 5))
  _ = outgoing_source(edit gateway, tcp(web, xia, syn))
  _ = incoming(edit gateway, tcp(xia, public(80), syn | ack))
  _ = outgoing_source(edit gateway, tcp(web, xia, ack))
  _ = outgoing_source(edit gateway, tcp(web, xia, fin | ack))
  _ = incoming(edit gateway, tcp(xia, public(80), fin | ack))
  gateway.remove_forward(80)
  expect incoming(edit gateway, tcp(xia, public(80), syn), 1s) == tcp(xia, web, syn)
}

test "the client limit comes after every reason but a full table" {
  var gateway = Gateway.new(small_config())
  gateway.add_forward(forward(:both, 53, web, 1))
  _ = incoming(edit gateway, udp(xia, public(53)))
  expect incoming(edit gateway, tcp(xia, public(53), ack)) fails :no_conversation
  expect incoming(edit gateway, echo_reply(yan.address, public(53))) fails :no_conversation
  expect incoming(edit gateway, udp(each(ann, public(9)), public(53))) fails :bad_source
  expect incoming(edit gateway, udp(yan, web)) fails :bad_destination
}

test "a flood of one port leaves room for every other server and host" {
  set_time_limit(120s)

  var gateway =
    Gateway.new(Config { ..small_config(host_limit: 1), first_port: 2000, last_port: 2000 })
  for n in 1..=200 {
    gateway.add_forward(forward(:tcp, u16(n), numbered_server(n), 100))
  }

  for n in 0..70_000 {
    stranger = endpoint(u32(0x2000_0000 + n), 4000)
    opening = tcp(stranger, public(80), syn)
    if n < 100 {
      expect incoming(edit gateway, opening) == tcp(stranger, at("10.0.0.80:8080"), syn)
    } else {
      expect incoming(edit gateway, opening) fails :port_at_limit
    }
  }

  for n in 1..=200 {
    expect outgoing_source(edit gateway, tcp(numbered_server(n), xia, syn)) == public(u16(n))
  }

  expect outgoing_source(edit gateway, udp(at("10.0.0.201:5000"), xia)) == public(2000)
  expect gateway.conversation_count() == 301 and gateway.free_port_count() == 0
}

fn numbered_server(n: Int) -> Endpoint { endpoint(u32(0x0a00_0000 + n), 8080) }
