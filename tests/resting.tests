// With kept ports, a port that has been freed rests before another host can keep it.
import addr { Endpoint }
import ../craft { syn, tcp, udp }
import ../helpers {
  ann, at, bob, forward, incoming, looped, outgoing_source, public, small_config, web, xia, yan,
}
import ../nat { Config, Gateway }

// Ann holds port 5000 until 120 s.
fn after_anns_datagram(chosen: Config) -> Gateway {
  var gateway = Gateway.new(chosen)
  expect outgoing_source(edit gateway, udp(ann, xia)) == public(5000)
  gateway
}

test "a late answer to one host doesn't reach the next that sends from its number" (seed: u64) {
  var gateway = after_anns_datagram(small_config(seed, keeps_ports: true))
  expect outgoing_source(edit gateway, udp(bob, xia), 120s) != public(5000)
  expect incoming(edit gateway, udp(xia, public(5000)), 121s) fails :no_conversation
}

test "a port rests for 2 minutes from its expiry, whenever that's noticed" (seed: u64) {
  var gateway = after_anns_datagram(small_config(seed, keeps_ports: true))
  gateway.advance_to(each(0s, 120s, 200s))
  now = each(239s, 240s - 1us, 240s)
  expect (outgoing_source(edit gateway, udp(bob, xia), now) == public(5000)) == (now == 240s)
}

test "the host that held a port keeps that number at once, in any protocol" (seed: u64) {
  var gateway = after_anns_datagram(small_config(seed, keeps_ports: true))
  expect outgoing_source(edit gateway, each(udp(ann, xia), tcp(ann, xia, syn)), 120s)
    == public(5000)
}

test "a resting port counts as free, and is given out if no other is" (seed: u64) {
  var gateway = after_anns_datagram(Config {
    ..small_config(seed, keeps_ports: true),
    first_port: 5000,
    last_port: 5001,
  })

  gateway.advance_to(120s)
  expect gateway.free_port_count() == 2
  expect outgoing_source(edit gateway, udp(bob, xia), 120s) == public(5001)
  expect outgoing_source(edit gateway, udp(at("10.0.0.4:5000"), xia), 120s) == public(5000)
}

test "a port rests from its forward's removal, and can be forwarded meanwhile" (seed: u64) {
  var gateway = Gateway.new(small_config(seed, keeps_ports: true))
  gateway.add_forward(forward(:udp, 5000, web))
  gateway.advance_to(10s)
  gateway.remove_forward(5000)
  if each(true, false) {
    expect outgoing_source(edit gateway, udp(bob, xia), 129s) != public(5000)
    expect gateway.add_forward(forward(:udp, 5000, ann)) succeeds
  } else {
    expect outgoing_source(edit gateway, udp(bob, xia), 130s) == public(5000)
  }
}

test "a port rests from its last holder alone" (seed: u64) {
  var gateway = after_anns_datagram(small_config(seed, keeps_ports: true))
  gateway.advance_to(120s)
  gateway.add_forward(forward(:udp, 5000, bob, 5))
  gateway.remove_forward(5000)
  sender = each(ann, bob)
  expect (outgoing_source(edit gateway, udp(sender, xia), 121s) == public(5000)) == (sender == bob)
}

test "a port rests from the last of the conversations that expire in one call" (seed: u64) {
  var gateway = after_anns_datagram(small_config(seed, keeps_ports: true))
  _ = incoming(edit gateway, udp(xia, public(5000)))

  // The answered conversation ends at 300 s, and this one before it or after.
  (sent_at, freed_at) = each((170s, 300s), (190s, 310s))
  _ = outgoing_source(edit gateway, udp(ann, yan), sent_at)
  rested = each(119s, 120s)
  expect (outgoing_source(edit gateway, udp(bob, xia), freed_at + rested) == public(5000))
    == (rested == 120s)
}

test "a looped packet doesn't keep a resting port either" (seed: u64) {
  var gateway = after_anns_datagram(small_config(seed, keeps_ports: true))
  gateway.add_forward(forward(:udp, 53, web))
  expect looped(edit gateway, udp(bob, public(53)), web.address, 120s).load_be16(20) != 5000
}

test "any other free port may be picked, and so may a resting one for another number" {
  var in_its_place = Set<u16>(), for_another = Set<u16>()
  for seed in u64(0)..20 {
    gateway = after_anns_datagram(Config {
      ..small_config(seed, keeps_ports: true),
      first_port: 4999,
      last_port: 5001,
    })

    var first = copy gateway, second = copy gateway
    in_its_place.add(outgoing_source(edit first, udp(bob, xia), 120s).port)
    for_another.add(outgoing_source(edit second, udp(Endpoint { ..bob, port: 80 }, xia), 120s).port)
  }

  expect in_its_place.keys().sorted() == [4999, 5001]
  expect for_another.keys().sorted() == [4999, 5000, 5001]
}

test "every port can rest at once, and nobody is refused for it" {
  set_time_limit(120s)

  var gateway = Gateway.new(small_config(1, keeps_ports: true))
  for port in u16(1024)..=65_535 {
    _ = outgoing_source(edit gateway, udp(Endpoint { ..ann, port }, xia))
  }

  for port in u16(1024)..=65_535 {
    seen = outgoing_source(edit gateway, udp(Endpoint { ..bob, port }, xia), 120s)
    expect seen.port != port or gateway.free_port_count() == 0
  }

  expect gateway.conversation_count() == 64_512 and gateway.free_port_count() == 0
}
