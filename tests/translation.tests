import addr { Endpoint }
import ../craft { ack, echo_reply, echo_request, rst, syn, tcp, udp }
import ../helpers {
  ann, at, bob, config, incoming, ip, net, other_server, outgoing, outgoing_source, public,
  public_address, server,
}
import ../nat { Config, Gateway }

test "UDP, TCP and pings are rewritten in both directions" {
  var gateway = Gateway.new(config())
  by_udp = outgoing_source(edit gateway, udp(ann, server))
  expect outgoing(edit gateway, udp(ann, server, "why?")) == udp(by_udp, server, "why?")
  expect incoming(edit gateway, udp(server, by_udp, "so")) == udp(server, ann, "so")

  by_tcp = outgoing_source(edit gateway, tcp(ann, server, syn))
  expect incoming(edit gateway, tcp(server, by_tcp, syn | ack)) == tcp(server, ann, syn | ack)
  expect outgoing(edit gateway, tcp(ann, server, ack, "GET")) == tcp(by_tcp, server, ack, "GET")

  by_ping = outgoing_source(edit gateway, echo_request(ann, server.address))
  expect outgoing(edit gateway, echo_request(ann, server.address, "hi"))
    == echo_request(by_ping, server.address, "hi")
  expect incoming(edit gateway, echo_reply(server.address, by_ping, "hi"))
    == echo_reply(server.address, ann, "hi")

  expect [by_udp, by_tcp, by_ping].all(seen => seen.address == public_address)
  expect Set.of([by_udp.port, by_tcp.port, by_ping.port]).size == 3
}

test "hosts that use the same port each get their own replies" {
  var gateway = Gateway.new(config())
  as_ann = outgoing_source(edit gateway, udp(ann, server))
  as_bob = outgoing_source(edit gateway, udp(bob, server))
  expect incoming(edit gateway, udp(server, as_ann)) == udp(server, ann)
  expect incoming(edit gateway, udp(server, as_bob)) == udp(server, bob)
}

test "an endpoint keeps its port for every peer" {
  var gateway = Gateway.new(config())
  expect outgoing_source(edit gateway, udp(ann, server))
    == outgoing_source(edit gateway, udp(ann, other_server))
  expect gateway.conversation_count() == 2 and gateway.free_port_count() == 64_511
}

test "only the peer that was written to can answer, and only in the same protocol" {
  var gateway = Gateway.new(config())
  seen = outgoing_source(edit gateway, udp(ann, server))
  stray = each(
    udp(other_server, seen),
    udp(Endpoint { ..server, port: 54 }, seen),
    udp(server, public(seen.port ^ 1)),
    udp(server, public(0)),
    tcp(server, seen, syn),
  )

  expect incoming(edit gateway, stray) fails :no_conversation
}

test "pings only go out, and their replies only come in" {
  var gateway = Gateway.new(config())
  asker = Endpoint { ..ann, port: 0 }
  peer = Endpoint { ..server, port: 0 }
  _ = outgoing_source(edit gateway, echo_request(asker, server.address))
  expect incoming(edit gateway, echo_request(peer, public_address)) fails :no_conversation
  expect outgoing(edit gateway, echo_reply(ann.address, peer)) fails :no_conversation
}

test "only a SYN starts a TCP conversation" {
  var gateway = Gateway.new(config())
  flags = each(0, ack, syn | ack, rst, syn | rst)
  expect outgoing(edit gateway, tcp(ann, server, flags)) fails :no_conversation

  // These are the flags with which a SYN asks for congestion notices.
  expect outgoing(edit gateway, tcp(ann, server, syn | 0xc0)) succeeds
}

test "addresses have to suit the side that a packet came from" {
  var gateway = Gateway.new(config())
  seen = outgoing_source(edit gateway, udp(ann, server))
  nowhere =
    ["0.0.0.0:53", "127.0.0.1:53", "224.0.0.1:53", "255.255.255.255:53"].map(text => at(text))
  for wrong in nowhere + [server, seen] {
    expect outgoing(edit gateway, udp(wrong, server)) fails :bad_source
  }

  for wrong in nowhere + [bob] {
    expect outgoing(edit gateway, udp(ann, wrong)) fails :bad_destination
    expect incoming(edit gateway, udp(server, wrong)) fails :bad_destination
    expect incoming(edit gateway, udp(wrong, seen)) fails :bad_source
  }

  expect incoming(edit gateway, udp(seen, seen)) fails :bad_source
}

test "a full table refuses new conversations, and the old ones go on" {
  var gateway = Gateway.new(Config { ..config(), capacity: 1 })
  seen = outgoing_source(edit gateway, udp(ann, server))
  expect outgoing(edit gateway, udp(bob, server)) fails :table_full
  expect outgoing(edit gateway, udp(ann, other_server)) fails :table_full
  expect gateway.free_port_count() == 64_511
  expect outgoing_source(edit gateway, udp(ann, server)) == seen
  expect incoming(edit gateway, udp(server, seen)) == udp(server, ann)
}

test "when the ports run out, those who hold one can still reach new peers" {
  var gateway = Gateway.new(Config { ..config(), first_port: 9, last_port: 9 })
  expect outgoing_source(edit gateway, udp(ann, server)) == public(9)
  expect outgoing(edit gateway, udp(bob, server)) fails :out_of_ports
  expect outgoing_source(edit gateway, udp(ann, other_server)) == public(9)
}

test "a gateway that couldn't work isn't made" {
  expect Gateway.new(Config { ..config(), public_address: ip("2001:db8::1") }) fails :not_ipv4
  expect Gateway.new(Config { ..config(), inside: net("fd00::/8") }) fails :not_ipv4
  expect Gateway.new(Config { ..config(), first_port: 9, last_port: 8 }) fails :no_ports
  for wrong in [ann.address, ip("224.0.0.1")] {
    expect Gateway.new(Config { ..config(), public_address: wrong }) fails :bad_public_address
  }
}

// The ports were recorded before the config had `keeps_ports`.
test "by default, a seed picks the ports that it always has" {
  var gateway = Gateway.new(config())
  packets = [
    udp(ann, server),
    udp(bob, server),
    tcp(ann, server, syn),
    echo_request(ann, server.address),
  ]

  expect packets.map(packet => outgoing_source(edit gateway, packet).port)
    == [10_817, 59_681, 30_269, 54_039]
  expect packets.map(packet => outgoing_source(edit gateway, packet, 2m).port)
    == [35_968, 16_936, 30_269, 22_684]
}
