import addr { Endpoint }
import ../craft { udp }
import ../helpers { config, endpoint, incoming, other_server, outgoing, outgoing_source, server }
import ../nat { Gateway }

fn host(n: Int) -> Endpoint { endpoint(u32(0x0a00_0001 + n / 4), u16(5000 + n % 4)) }

test "a gateway of the default size fills up, keeps every conversation, and empties" {
  set_time_limit(120s)

  var gateway = Gateway.new(config())
  seen = List.filled_by(64_512, n => outgoing_source(edit gateway, udp(host(n), server)))
  expect Set.of(seen.map(each_seen => each_seen.port)).size == 64_512
  expect outgoing(edit gateway, udp(host(64_512), server)) fails :out_of_ports

  for n in 0..1024 {
    expect outgoing_source(edit gateway, udp(host(n), other_server)) == seen[n]
  }

  expect outgoing(edit gateway, udp(host(1024), other_server)) fails :table_full

  for n, to in seen {
    expect incoming(edit gateway, udp(server, to), 1m) == udp(server, host(n))
  }

  gateway.advance_to(2m)
  expect gateway.conversation_count() == 64_512 and gateway.free_port_count() == 0
  gateway.advance_to(6m)
  expect gateway.conversation_count() == 0 and gateway.free_port_count() == 64_512
}
