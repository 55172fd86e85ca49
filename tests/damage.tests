import random
import ../craft { checksum, echo_reply, echo_request, icmp_error, ipv4, syn, tcp, udp }
import ../helpers { ann, bob, config, outgoing_source, public_address, server }
import ../nat { Gateway }

// Says of the IP header's checksum, and then of the one after it, whether it verifies.
fn verdicts(bytes: [u8]) -> (Bool, Bool) {
  ip_size = Int(bytes[0] % 16) * 4
  body = bytes[ip_size..bytes.load_be16(2)]
  pseudo_header = concat([bytes[12..20], [0, bytes[9]], u16(body.size).be_bytes()])
  is_sound = checksum(if bytes[9] == 1 { copy body } else { pseudo_header + body }) == 0
  (checksum(bytes[..ip_size]) == 0, is_sound)
}

test "a damaged packet is refused untouched, or its checksums verify just if they did" (seed: u64) {
  var gateway = Gateway.new(config()), rng = random.new(seed)
  by_udp = outgoing_source(edit gateway, udp(ann, server))
  by_tcp = outgoing_source(edit gateway, tcp(ann, server, syn))
  by_ping = outgoing_source(edit gateway, echo_request(ann, server.address))
  samples = [
    tcp(ann, server, syn, "abc"),
    udp(bob, by_udp, "abc"),
    ipv4(ann.address, server.address, 17, udp(ann, server)[20..], options: [148, 4, 0, 0]),
    icmp_error(ann.address, server.address, :port_unreachable, udp(server, ann)),
    udp(server, by_udp, "abc"),
    echo_reply(server.address, by_ping),
    icmp_error(server.address, public_address, :time_exceeded, tcp(by_tcp, server, syn)),
  ]

  for _ in 0..500 {
    var bytes = copy samples[rng.below(samples.size)]
    is_outgoing = bytes[12] == 10
    for _ in 0..=rng.below(3) { bytes[rng.below(bytes.size)] ^= u8(1) << rng.below(8) }
    if rng.below(8) == 0 { bytes.truncate(rng.below(bytes.size)) }

    before = bytes
    {
      if is_outgoing {
        _ = gateway.from_inside(edit bytes, 0s)
      } else {
        _ = gateway.from_outside(edit bytes, 0s)
      }
    } catch _ {
      expect bytes == before
      continue
    }

    expect verdicts(bytes) == verdicts(before)
  }
}

test "the largest packet is translated" {
  var gateway = Gateway.new(config())
  seen = outgoing_source(edit gateway, udp(ann, server))
  payload = List.filled_by(65_507, i => u8(i % 251))
  var bytes = udp(server, seen, payload)
  expect gateway.from_outside(edit bytes, 0s) == ann.address
  expect bytes == udp(server, ann, payload)
}
