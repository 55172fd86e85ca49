import ../craft { ack, echo_reply, echo_request, fin, rst, syn, tcp, udp }
import ../helpers {
  ann, bob, config, expect_to_end_at, incoming, other_server, outgoing, outgoing_source, public,
  server, small_config, xia,
}
import ../nat { Config, Gateway, Timeouts }

// With one port, a test knows which it will get.
fn one_port_gateway() -> Gateway {
  Gateway.new(Config { ..config(), first_port: 9, last_port: 9 })
}

const seen = public(9)

test "UDP lasts longer once it has been answered, and each packet restarts the timer" {
  var gateway = one_port_gateway()
  _ = outgoing_source(edit gateway, udp(ann, server), 1m)
  expect_to_end_at(gateway, 3m)
  _ = incoming(edit gateway, udp(server, seen), 2m)
  expect_to_end_at(gateway, 7m)
  _ = outgoing_source(edit gateway, udp(ann, server), 6m)
  expect_to_end_at(gateway, 11m)
  expect incoming(edit gateway, udp(server, seen), 11m) fails :no_conversation
}

test "a ping lasts a minute" {
  var gateway = one_port_gateway()
  _ = outgoing_source(edit gateway, echo_request(ann, server.address))
  _ = incoming(edit gateway, echo_reply(server.address, seen))
  expect_to_end_at(gateway, 1m)
}

test "TCP lasts for hours only while the connection is open" {
  var gateway = one_port_gateway()
  _ = outgoing_source(edit gateway, tcp(ann, server, syn))
  _ = incoming(edit gateway, tcp(server, seen, syn | ack))
  expect_to_end_at(gateway, 4m)
  _ = outgoing_source(edit gateway, tcp(ann, server, ack))
  expect_to_end_at(gateway, 124m)
  _ = outgoing_source(edit gateway, tcp(ann, server, fin | ack), 60m)
  expect_to_end_at(gateway, 184m)
  _ = incoming(edit gateway, tcp(server, seen, each(fin | ack, rst)), 70m)
  expect_to_end_at(gateway, 74m)
}

fn gateway_with_open_connection() -> Gateway {
  var gateway = one_port_gateway()
  _ = outgoing_source(edit gateway, tcp(ann, server, syn))
  _ = incoming(edit gateway, tcp(server, seen, syn | ack))
  _ = outgoing_source(edit gateway, tcp(ann, server, ack))
  gateway
}

test "a peer can't undo a host's reset with one of its own" {
  var gateway = gateway_with_open_connection()
  _ = outgoing_source(edit gateway, tcp(ann, server, rst))
  _ = incoming(edit gateway, tcp(server, seen, rst))
  _ = incoming(edit gateway, tcp(server, seen, ack))
  expect_to_end_at(gateway, 4m)
}

test "a late copy of the SYN-ACK doesn't reopen a connection that both sides have closed" {
  var gateway = gateway_with_open_connection()
  _ = outgoing_source(edit gateway, tcp(ann, server, fin | ack))
  _ = incoming(edit gateway, tcp(server, seen, fin | ack))
  _ = incoming(edit gateway, tcp(server, seen, syn | ack))
  expect_to_end_at(gateway, 4m)

  // A host in TIME-WAIT answers such a segment.
  _ = outgoing_source(edit gateway, tcp(ann, server, ack))
  expect_to_end_at(gateway, 4m)
}

test "a stranger's packets don't keep a conversation going" {
  var gateway = one_port_gateway()
  _ = outgoing_source(edit gateway, udp(ann, server))
  expect incoming(edit gateway, udp(other_server, seen), 1m) fails :no_conversation
  expect_to_end_at(gateway, 2m)
}

test "a port is held until its last conversation ends, and its next owner gets no old replies" {
  var gateway = one_port_gateway()
  _ = outgoing_source(edit gateway, udp(ann, server))
  _ = outgoing_source(edit gateway, udp(ann, other_server), 1m)
  expect outgoing(edit gateway, udp(bob, server), 2m) fails :out_of_ports
  expect incoming(edit gateway, udp(server, seen), 2m) fails :no_conversation
  expect outgoing_source(edit gateway, udp(bob, server), 3m) == seen
  expect incoming(edit gateway, udp(other_server, seen), 3m) fails :no_conversation
}

test "an earlier time counts as no time passing" {
  var gateway = one_port_gateway()
  gateway.advance_to(10m)
  _ = outgoing_source(edit gateway, udp(ann, server), each(1m, -1m))
  expect_to_end_at(gateway, 12m)
}

test "even a refused packet's time stops expiry until the clock catches up" (seed: u64) {
  var gateway = Gateway.new(Config { ..small_config(seed), capacity: 1 })
  whole = udp(ann, xia)
  expect outgoing(edit gateway, whole[..whole.size - 1], 1_000_000s) fails :malformed
  expect outgoing_source(edit gateway, whole, 0s) succeeds
  expect outgoing(edit gateway, udp(bob, xia), 1_000_119s) fails :table_full
  expect outgoing_source(edit gateway, udp(bob, xia), 1_000_120s) succeeds
}

test "a timeout can be as long as there is, and the time as late" {
  forever = Duration.from_seconds(Int.max_value())
  var gateway = Gateway.new(Config { ..config(), timeouts: Timeouts { udp_unanswered: forever } })
  as_ann = outgoing_source(edit gateway, udp(ann, server), 1s)
  expect incoming(edit gateway, udp(server, as_ann), forever) succeeds
  expect incoming(edit gateway, udp(server, as_ann), forever) succeeds
}
