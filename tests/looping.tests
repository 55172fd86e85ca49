import ../craft { ack, echo_request, icmp_error, syn, tcp, udp }
import ../helpers {
  ann, bob, config, incoming, ip, looped, outgoing, outgoing_source, public, public_address, server,
}
import ../nat { Config, Gateway }

test "two inside hosts see each other at their public endpoints" {
  var gateway = Gateway.new(config())
  as_bob = outgoing_source(edit gateway, udp(bob, server))
  call = looped(edit gateway, udp(ann, as_bob, "hi"), bob.address)
  as_ann = public(call.load_be16(20))
  expect call == udp(as_ann, bob, "hi")
    and outgoing_source(edit gateway, udp(ann, server)) == as_ann
  expect looped(edit gateway, udp(bob, as_ann, "ho"), ann.address) == udp(as_bob, ann, "ho")
}

test "a looped TCP connection keeps both of its ports" {
  var gateway = Gateway.new(config())
  as_bob = outgoing_source(edit gateway, tcp(bob, server, syn))
  expect outgoing(edit gateway, tcp(ann, as_bob, ack)) fails :no_conversation
  as_ann = public(looped(edit gateway, tcp(ann, as_bob, syn), bob.address).load_be16(20))
  _ = looped(edit gateway, tcp(bob, as_ann, syn | ack), ann.address)
  _ = looped(edit gateway, tcp(ann, as_bob, ack), bob.address)
  expect looped(edit gateway, tcp(bob, as_ann, ack), ann.address, 2h) == tcp(as_bob, ann, ack)
  expect gateway.conversation_count() == 2
}

test "an error about a looped packet is looped too, and can't come from outside" {
  var gateway = Gateway.new(config())
  as_bob = outgoing_source(edit gateway, udp(bob, server))
  call = looped(edit gateway, udp(ann, as_bob, "hi"), bob.address)
  error = icmp_error(bob.address, public_address, :port_unreachable, call)
  expect looped(edit gateway, error, ann.address)
    == icmp_error(public_address, ann.address, :port_unreachable, udp(ann, as_bob, "hi"))

  quote = udp(public(call.load_be16(20)), as_bob)
  forged = icmp_error(ip("192.0.2.254"), public_address, :port_unreachable, quote)
  expect incoming(edit gateway, forged) fails :bad_source
}

test "an endpoint can write to itself" {
  var gateway = Gateway.new(Config { ..config(), capacity: 2 })
  as_ann = outgoing_source(edit gateway, udp(ann, server))
  expect looped(edit gateway, udp(ann, as_ann), ann.address) == udp(as_ann, ann)
}

test "a packet that no host would get takes no port" {
  var gateway = Gateway.new(config())
  as_bob = outgoing_source(edit gateway, udp(bob, server))
  stray = each(
    udp(ann, public(as_bob.port ^ 1)),
    tcp(ann, as_bob, syn),
    echo_request(ann, public_address),
  )
  expect outgoing(edit gateway, stray) fails :no_conversation
  expect gateway.conversation_count() == 1 and gateway.free_port_count() == 64_511
}

test "a looped conversation starts only if there's room for both of its hosts" {
  var gateway = Gateway.new(Config { ..config(), capacity: 2 })
  as_bob = outgoing_source(edit gateway, udp(bob, server))
  expect outgoing(edit gateway, udp(ann, as_bob)) fails :table_full
  expect gateway.conversation_count() == 1 and gateway.free_port_count() == 64_511
}
