// Hosts that keep their own port numbers.
import addr { Endpoint }
import ../craft { ack, echo_reply, echo_request, icmp_error, syn, tcp, udp }
import ../helpers {
  ann, at, bob, forward, incoming, looped, outgoing, outgoing_source, public, public_address,
  small_config, web, xia, yan,
}
import ../nat { Config, Gateway }

const cal = at("10.0.0.3:6000")

fn on_port(host: Endpoint, port: u16) -> Endpoint { Endpoint { ..host, port } }

test "only the address changes, and a kept port lets no stranger in" (seed: u64) {
  var gateway = Gateway.new(small_config(seed, keeps_ports: true))
  expect outgoing(edit gateway, udp(ann, xia)) == udp(public(5000), xia)
  expect outgoing(edit gateway, tcp(cal, xia, syn)) == tcp(public(6000), xia, syn)
  expect incoming(edit gateway, udp(xia, public(5000))) == udp(xia, ann)
  expect incoming(edit gateway, tcp(xia, public(6000), syn | ack)) == tcp(xia, cal, syn | ack)
  expect incoming(edit gateway, udp(yan, public(5000))) fails :no_conversation
  expect outgoing(edit gateway, udp(ann, yan)) == udp(public(5000), yan)
  expect gateway.conversation_count() == 3 and gateway.free_port_count() == 64_510
}

test "a ping keeps its identifier, unless that's 0" (seed: u64) {
  var gateway = Gateway.new(small_config(seed, keeps_ports: true))
  asker = on_port(ann, 7000)
  request = echo_request(asker, xia.address)
  sent = outgoing(edit gateway, request)
  expect sent == echo_request(public(7000), xia.address)
  expect incoming(edit gateway, echo_reply(xia.address, public(7000)))
    == echo_reply(xia.address, asker)
  expect incoming(edit gateway, icmp_error(yan.address, public_address, :time_exceeded, sent))
    == icmp_error(yan.address, ann.address, :time_exceeded, request)

  seen = outgoing_source(edit gateway, echo_request(on_port(ann, 0), xia.address))
  expect seen.port >= 1024
  expect incoming(edit gateway, echo_reply(xia.address, seen))
    == echo_reply(xia.address, on_port(ann, 0))
}

test "both ends of the range are kept, and the numbers beside it aren't" (seed: u64) {
  var gateway = Gateway.new(Config {
    ..small_config(seed, keeps_ports: true),
    first_port: 2000,
    last_port: 2002,
  })

  expect outgoing_source(edit gateway, udp(on_port(ann, 2000), xia)) == public(2000)
  expect outgoing_source(edit gateway, udp(on_port(ann, 2002), xia)) == public(2002)
  expect outgoing_source(edit gateway, udp(on_port(bob, 1999), xia)) == public(2001)
  expect outgoing(edit gateway, udp(on_port(bob, 2003), xia)) fails :out_of_ports
}

test "a looped packet keeps its port" (seed: u64) {
  var gateway = Gateway.new(small_config(seed, keeps_ports: true))
  _ = outgoing_source(edit gateway, udp(ann, xia))
  expect looped(edit gateway, udp(cal, public(5000)), ann.address) == udp(public(6000), ann)
  expect looped(edit gateway, udp(ann, public(6000)), cal.address) == udp(public(5000), cal)
  expect gateway.conversation_count() == 3 and gateway.free_port_count() == 64_510
}

test "a forward's server uses the forward's port for as long as it holds it" (seed: u64) {
  var gateway = Gateway.new(small_config(seed, keeps_ports: true))
  gateway.add_forward(forward(:udp, 53, web, 5))
  expect outgoing_source(edit gateway, udp(web, xia)) == public(53)
  gateway.remove_forward(53)
  expect outgoing_source(edit gateway, udp(web, yan), 119s) == public(53)
  expect outgoing_source(edit gateway, udp(web, xia), 239s) == public(8080)
}

test "a host that keeps a number stops it being forwarded until it lets it go" (seed: u64) {
  var gateway = Gateway.new(small_config(seed, keeps_ports: true))
  expect outgoing_source(edit gateway, tcp(on_port(bob, 8080), xia, syn)) == public(8080)
  gateway.advance_to(239s)
  expect gateway.add_forward(forward(:tcp, 8080, web, 5)) fails :port_taken
  gateway.advance_to(240s)
  gateway.add_forward(forward(:tcp, 8080, web, 5))
  expect incoming(edit gateway, tcp(xia, public(8080), syn), 240s) == tcp(xia, web, syn)
}

test "a packet that's refused for the host limit doesn't take its number" (seed: u64) {
  var gateway = Gateway.new(small_config(seed, keeps_ports: true, host_limit: 1))
  expect outgoing_source(edit gateway, udp(ann, xia)) == public(5000)

  second = udp(on_port(ann, 5001), xia)
  var bytes = copy second
  expect gateway.from_inside(edit bytes, 0s) fails :host_at_limit
  expect bytes == second and gateway.free_port_count() == 64_511
  expect outgoing_source(edit gateway, second, 120s) == public(5001)
  expect gateway.free_port_count() == 64_511
}

test "every port can be kept at once, and then freed" {
  set_time_limit(120s)

  var gateway = Gateway.new(small_config(each(1, 2), keeps_ports: true))
  for port in u16(1024)..=65_535 {
    expect outgoing_source(edit gateway, udp(on_port(ann, port), xia)) == public(port)
  }

  expect gateway.conversation_count() == 64_512 and gateway.free_port_count() == 0
  gateway.advance_to(120s)
  expect gateway.conversation_count() == 0 and gateway.free_port_count() == 64_512
}

test "a number that a neighbor holds stays the neighbor's, and the newcomer gets another" (
  seed: u64,
) {
  var gateway = Gateway.new(small_config(seed, keeps_ports: true))
  expect outgoing_source(edit gateway, udp(ann, xia)) == public(5000)
  as_bob = outgoing_source(edit gateway, udp(bob, xia))
  expect as_bob.port >= 1024 and as_bob.port != 5000
  expect incoming(edit gateway, udp(xia, public(5000))) == udp(xia, ann)
  expect incoming(edit gateway, udp(xia, as_bob)) == udp(xia, bob)
  expect gateway.free_port_count() == 64_510
}

test "a host's number goes to just the first protocol that sends from it" (seed: u64) {
  var gateway = Gateway.new(small_config(seed, keeps_ports: true))
  expect outgoing_source(edit gateway, udp(ann, xia)) == public(5000)
  expect outgoing_source(edit gateway, tcp(ann, xia, syn)) != public(5000)
  expect outgoing_source(edit gateway, echo_request(ann, xia.address)) != public(5000)
  expect gateway.free_port_count() == 64_509
}

test "a number isn't kept if it's forwarded, or was picked for someone else" (seed: u64) {
  var gateway = Gateway.new(small_config(seed, keeps_ports: true))
  gateway.add_forward(forward(:tcp, 5000, web))
  as_ann = outgoing_source(edit gateway, udp(ann, xia))
  expect as_ann != public(5000)
  expect outgoing_source(edit gateway, udp(on_port(bob, as_ann.port), xia)) != as_ann
  expect incoming(edit gateway, udp(xia, as_ann)) == udp(xia, ann)
  expect incoming(edit gateway, tcp(xia, public(5000), syn)) == tcp(xia, web, syn)
}

test "an endpoint doesn't move to its own number until its conversations have ended" (seed: u64) {
  var gateway = Gateway.new(small_config(seed, keeps_ports: true))
  _ = outgoing_source(edit gateway, udp(ann, xia))
  as_bob = outgoing_source(edit gateway, udp(bob, xia), 60s)

  // By now, port 5000 is free.
  expect outgoing_source(edit gateway, udp(bob, yan), 120s) == as_bob
  expect gateway.free_port_count() == 64_511
  expect outgoing_source(edit gateway, udp(bob, yan), 240s) == public(5000)
}

test "numbers outside the range get the random ports that they would without the setting" (
  seed: u64,
) {
  var keeping = Gateway.new(small_config(seed, keeps_ports: true))
  var plain = Gateway.new(small_config(seed))
  for port in [u16(0), 1, 80, 1023] {
    packet = udp(on_port(ann, port), xia)
    expect outgoing_source(edit keeping, packet) == outgoing_source(edit plain, packet)
  }
}
