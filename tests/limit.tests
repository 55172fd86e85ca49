import ../craft { ack, echo_request, icmp_error, rst, syn, tcp, udp }
import ../helpers {
  ann, at, bob, config, endpoint, incoming, looped, outgoing, outgoing_source, public,
  public_address, server, small_config, xia, yan,
}
import ../nat { Config, Gateway, Refusal }

const cy = at("10.0.0.4:5000")
const next_server = at("198.51.100.8:53")

test "a host at its limit keeps its conversations, and can start another once one expires" {
  var gateway = Gateway.new(small_config(host_limit: 2))
  seen = outgoing_source(edit gateway, udp(ann, server))
  _ = outgoing_source(edit gateway, echo_request(ann, server.address))

  var opening = tcp(ann, server, syn)
  expect gateway.from_inside(edit opening, 59s) fails :host_at_limit
  expect opening == tcp(ann, server, syn)
  expect gateway.conversation_count() == 2 and gateway.free_port_count() == 64_510

  expect outgoing_source(edit gateway, udp(ann, server), 59s) == seen
  expect incoming(edit gateway, udp(server, seen), 59s) == udp(server, ann)
  expect outgoing_source(edit gateway, tcp(bob, server, syn), 59s) succeeds
  expect outgoing_source(edit gateway, opening, 60s) succeeds
}

test "a host at its limit still sends and gets errors" {
  var gateway = Gateway.new(small_config(host_limit: 1))
  seen = outgoing_source(edit gateway, udp(ann, server))
  error = icmp_error(server.address, public_address, :port_unreachable, udp(seen, server))
  expect incoming(edit gateway, error)
    == icmp_error(server.address, ann.address, :port_unreachable, udp(ann, server))

  own_error = icmp_error(ann.address, server.address, :port_unreachable, udp(server, ann))
  expect outgoing(edit gateway, own_error)
    == icmp_error(public_address, server.address, :port_unreachable, udp(server, seen))
}

test "a peer alone can keep a host at its limit" (seed: u64) {
  var gateway = Gateway.new(small_config(seed, host_limit: 1))
  seen = outgoing_source(edit gateway, udp(ann, xia))
  for now in [100s, 390s] {
    expect incoming(edit gateway, udp(xia, seen), now) == udp(xia, ann)
  }

  expect outgoing(edit gateway, udp(ann, yan), 689s) fails :host_at_limit
  expect outgoing_source(edit gateway, udp(ann, yan), 690s) succeeds
}

test "a looped conversation counts against its starter alone" {
  var gateway = Gateway.new(small_config(host_limit: 1))
  as_ann = outgoing_source(edit gateway, udp(ann, server))
  as_bob = public(looped(edit gateway, udp(bob, as_ann), ann.address, 10s).load_be16(20))
  expect looped(edit gateway, udp(ann, as_bob), bob.address, 10s) == udp(as_ann, bob)
  expect gateway.conversation_count() == 3

  expect outgoing(edit gateway, udp(ann, next_server), 119s) fails :host_at_limit
  expect outgoing_source(edit gateway, udp(ann, next_server), 120s) succeeds
  expect outgoing(edit gateway, udp(bob, next_server), 309s) fails :host_at_limit
  expect outgoing_source(edit gateway, udp(bob, next_server), 310s) succeeds
}

test "a conversation that a host loops back to itself counts once" {
  var gateway = Gateway.new(small_config(host_limit: 3))
  sender = each(ann, at("10.0.0.2:6000"))
  for now in [0s, 5m] {
    as_ann = outgoing_source(edit gateway, udp(ann, server), now)
    _ = looped(edit gateway, udp(sender, as_ann), ann.address, now)
    expect outgoing_source(edit gateway, udp(ann, next_server), now) succeeds
    expect outgoing(edit gateway, tcp(ann, server, syn), now) fails :host_at_limit
  }
}

test "the limit comes before a full table or a lack of ports, and after every other reason" {
  (settings, shortage) = each(
    (Config { ..small_config(host_limit: 1), capacity: 2 }, Refusal.table_full),
    (Config { ..small_config(host_limit: 1), first_port: 8, last_port: 9 }, Refusal.out_of_ports),
  )

  var gateway = Gateway.new(settings)
  _ = outgoing_source(edit gateway, udp(ann, server))
  as_bob = outgoing_source(edit gateway, udp(bob, server))
  for sender in [ann, at("10.0.0.2:6000")] {
    expect outgoing(edit gateway, udp(sender, next_server)) fails :host_at_limit
    expect outgoing(edit gateway, udp(sender, as_bob)) fails :host_at_limit
  }

  expect outgoing(edit gateway, udp(cy, next_server)) fails refusal and refusal == shortage
  expect outgoing(edit gateway, tcp(ann, next_server, ack)) fails :no_conversation
  expect outgoing(edit gateway, udp(ann, public(7))) fails :no_conversation
  expect outgoing(edit gateway, udp(ann, bob)) fails :bad_destination
}

test "a closed conversation counts until it expires, and reopening it doesn't start another" {
  var gateway = Gateway.new(small_config(host_limit: 1))
  seen = outgoing_source(edit gateway, tcp(ann, server, syn))
  _ = incoming(edit gateway, tcp(server, seen, rst))
  expect outgoing(edit gateway, tcp(ann, next_server, syn), 1s) fails :host_at_limit
  expect outgoing_source(edit gateway, tcp(ann, server, syn), 1s) == seen
  expect outgoing(edit gateway, tcp(ann, next_server, syn), 240s) fails :host_at_limit
  expect outgoing_source(edit gateway, tcp(ann, next_server, syn), 241s) succeeds
}

test "a looped conversation that its receiver reopens still counts against its starter" {
  var gateway = Gateway.new(small_config(host_limit: 1))
  as_ann = outgoing_source(edit gateway, tcp(ann, server, syn))
  as_bob = public(looped(edit gateway, tcp(bob, as_ann, syn), ann.address).load_be16(20))
  _ = looped(edit gateway, tcp(ann, as_bob, rst), bob.address)
  _ = looped(edit gateway, tcp(ann, as_bob, syn), bob.address, 10s)

  expect outgoing_source(edit gateway, udp(ann, server), 249s) succeeds
  expect outgoing(edit gateway, udp(bob, server), 249s) fails :host_at_limit
  expect outgoing_source(edit gateway, udp(bob, server), 250s) succeeds
  expect outgoing(edit gateway, udp(ann, next_server), 250s) fails :host_at_limit
}

test "a scanning host leaves room for all of its neighbors" {
  set_time_limit(120s)

  var gateway = Gateway.new(Config { ..config(), host_limit: 1000 })
  for n in 0..70_000 {
    probe = tcp(ann, endpoint(u32(0x2000_0000 + n), 53), syn)
    if n < 1000 {
      expect outgoing_source(edit gateway, probe) succeeds
    } else {
      expect outgoing(edit gateway, probe) fails :host_at_limit
    }
  }

  for n in 0..60_000 {
    expect outgoing_source(
      edit gateway,
      udp(endpoint(u32(0x0a01_0000 + n * 256), 5000), server),
    ) succeeds
  }

  expect gateway.conversation_count() == 61_000
}

test "every port can go to a different host, and then to others" {
  set_time_limit(120s)

  var gateway = Gateway.new(Config { ..config(), first_port: 1, host_limit: 1 })
  for round in 0..2 {
    for n in 0..0xffff {
      host = endpoint(u32(0x0a01_0000 + round * 0x1_0000 + n), 5000)
      expect outgoing_source(edit gateway, udp(host, server), round * 2m) succeeds
    }

    expect outgoing(edit gateway, udp(ann, server), round * 2m) fails :out_of_ports
  }
}
