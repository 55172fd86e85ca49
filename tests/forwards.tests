// Adding and removing forwards, and the ports that they hold.
import ../craft { echo_request, syn, tcp, udp }
import ../helpers {
  ann, at, bob, config, endpoint, forward, incoming, looped, outgoing, outgoing_source, public,
  server, small_config, web,
}
import ../nat { Config, Gateway, NotForwarded, Protocols }

test "a forward can be looked up until it's removed" {
  var gateway = Gateway.new(small_config())
  port = u16(each(1, 1024, 65_535))
  added = forward(each(Protocols.all), port, web, each(1, Int.max_value()))
  gateway.add_forward(added)
  gateway.advance_to(24h)
  expect gateway.forward_at(port)?.forward == added
  expect gateway.free_port_count() == if port == 1 { 64_512 } else { 64_511 }

  gateway.remove_forward(port)
  expect gateway.forward_at(port) is none and gateway.free_port_count() == 64_512
  expect gateway.remove_forward(port) fails NotForwarded { .. }
}

test "a port that's only held has no forward to find or remove" {
  var gateway = Gateway.new(small_config())
  seen = outgoing_source(edit gateway, udp(ann, server))
  port = each(0, seen.port)
  expect gateway.forward_at(port) is none
  expect gateway.remove_forward(port) fails NotForwarded { .. }
  expect incoming(edit gateway, udp(server, seen)) == udp(server, ann)
}

test "a server sends from its forward's port, in just the forward's protocols" {
  var gateway = Gateway.new(small_config())
  protocols = each(Protocols.all)
  gateway.add_forward(forward(protocols, 53, web))
  expect (outgoing_source(edit gateway, tcp(web, server, syn)) == public(53))
    == (protocols is not :udp)
  expect (outgoing_source(edit gateway, udp(web, server)) == public(53)) == (protocols is not :tcp)
  expect outgoing_source(edit gateway, echo_request(web, server.address)).port >= 1024
  expect gateway.conversation_count() == 3
}

test "a neighbor reaches a forward by looping, in just the forward's protocols" {
  var gateway = Gateway.new(small_config())
  gateway.add_forward(forward(:udp, 53, web))
  as_ann = public(looped(edit gateway, udp(ann, public(53)), web.address).load_be16(20))
  expect looped(edit gateway, udp(web, as_ann), ann.address) == udp(public(53), ann)
  expect outgoing(edit gateway, tcp(ann, public(53), syn)) fails :no_conversation
}

test "only an inside host can be a server, which is the first reason" {
  var gateway = Gateway.new(small_config())
  gateway.add_forward(forward(:tcp, 80, web))
  outsider = at(each("10.0.0.0:80", "10.0.0.255:80", "10.0.1.5:80", "203.0.113.1:80", "[::1]:80"))
  expect gateway.add_forward(forward(:tcp, each(80, 81), outsider)) fails :not_a_host
  expect gateway.forward_at(80)?.forward == forward(:tcp, 80, web)
    and gateway.forward_at(81) is none
}

test "a server can be added again, or to another port in other protocols" {
  var gateway = Gateway.new(small_config())
  first = each(Protocols.all)
  second = each(Protocols.all)
  gateway.add_forward(forward(first, 80, web, 1))
  if first == second {
    gateway.add_forward(forward(second, 80, web, 2))
    expect gateway.forward_at(80)?.forward == forward(first, 80, web, 2)
  } else {
    expect gateway.add_forward(forward(second, 80, web, 2)) fails :port_taken
    expect gateway.forward_at(80)?.forward == forward(first, 80, web, 1)
  }

  if (first, second) is (:tcp, :udp) | (:udp, :tcp) {
    expect gateway.add_forward(forward(second, 81, web)) succeeds
  } else {
    expect gateway.add_forward(forward(second, 81, web)) fails :server_has_port
  }

  // One removal undoes any number of additions.
  gateway.remove_forward(80)
  expect gateway.add_forward(forward(:both, 80, ann)) succeeds
}

test "a server keeps a removed port, in both protocols, until its last conversation ends" {
  var gateway = Gateway.new(small_config())
  gateway.add_forward(forward(:both, 53, web))
  _ = outgoing_source(edit gateway, udp(web, server))
  gateway.remove_forward(53)
  expect outgoing_source(edit gateway, tcp(web, server, syn), 119s) == public(53)

  gateway.advance_to(358s)
  expect gateway.add_forward(forward(:tcp, 53, web)) fails :port_taken
  gateway.advance_to(359s)
  expect gateway.add_forward(forward(:tcp, 53, web)) succeeds
}

test "a port outside the range is never picked, even once it has been freed" {
  var gateway = Gateway.new(Config { ..small_config(), first_port: 2000, last_port: 2000 })
  port = u16(each(1999, 2001))
  gateway.add_forward(forward(:udp, port, web))
  gateway.remove_forward(port)
  expect gateway.free_port_count() == 1
    and outgoing_source(edit gateway, udp(ann, server)) == public(2000)
  expect outgoing(edit gateway, udp(bob, server)) fails :out_of_ports
}

test "every port can be forwarded at once, each to a host that has a count" {
  set_time_limit(120s)

  var gateway = Gateway.new(Config { ..config(), first_port: 9, last_port: 9, host_limit: 1 })
  for port in 1..=0xffff {
    host = endpoint(u32(0x0a01_0000 + port), 8080)
    gateway.add_forward(forward(:both, u16(port), host))
    expect outgoing_source(edit gateway, udp(host, server)) == public(u16(port))
    expect outgoing(edit gateway, tcp(host, server, syn)) fails :host_at_limit
  }

  for port in 1..=0xffff { gateway.remove_forward(u16(port)) }
  expect gateway.conversation_count() == 0xffff and gateway.free_port_count() == 0
  gateway.advance_to(2m)
  expect gateway.conversation_count() == 0 and gateway.free_port_count() == 1
}
