import ./craft
import ./helpers { endpoint }
import ./packet { parse }

const host = Endpoint { address: 0x0a00_0002, port: 5000 }
const server = Endpoint { address: 0xc633_6407, port: 53 }

// Builds a packet from scratch, with its checksums summed in full.
fn built(message: Message, source: Endpoint, destination: Endpoint, payload: [u8]) -> List<u8> {
  from = endpoint(source.address, source.port)
  to = endpoint(destination.address, destination.port)
  match message {
    :tcp => craft.tcp(from, to, craft.ack, payload)
    :udp => craft.udp(from, to, payload)
    :echo_request => craft.echo_request(from, to.address, payload)
    :echo_reply => craft.echo_reply(from.address, to, payload)
  }
}

fn rewritten(take bytes: List<u8>, end: End, to: Endpoint) -> List<u8> {
  set_endpoint(edit bytes, parse(bytes), end, to)
  bytes
}

test "a rewritten packet equals one that was built from scratch" (
  a: Endpoint,
  b: Endpoint,
  c: Endpoint,
  payload: List<u8>,
) {
  for message in [Message.tcp, :udp, :echo_request] {
    expect rewritten(built(message, a, b, payload), :source, c) == built(message, c, b, payload)
  }

  for message in [Message.tcp, :udp] {
    expect rewritten(built(message, a, b, payload), :destination, c)
      == built(message, a, c, payload)
  }
}

// Generated packets would seldom have a checksum of 0 or 0xffff.
test "every value of a checksum is patched rightly" {
  message = each(Message.all)
  var bytes = built(message, server, host, "a")
  for port in 0..=0xffff {
    to = Endpoint { address: 0xcb00_0000 + u32(port), port: u16(port) }
    if message is :echo_request {
      set_endpoint(edit bytes, parse(bytes), :source, to)
      expect bytes == built(message, to, host, "a")
    } else {
      set_endpoint(edit bytes, parse(bytes), :destination, to)
      expect bytes == built(message, server, to, "a")
    }
  }
}

test "a ping's reply that becomes all zero still verifies" {
  payload: List<u8> = each([], [0, 0, 0], [0xff, 0xff])
  to = Endpoint { ..host, port: 0 }
  expect craft.checksum(
    rewritten(built(:echo_reply, server, host, payload), :destination, to)[20..]
  ) == 0
}

test "a datagram without a checksum isn't given one" {
  var bytes = built(:udp, host, server, "abc")
  bytes.store_be16(26, 0)
  expect rewritten(bytes, :source, server).load_be16(26) == 0
}

test "damage isn't hidden" (to: Endpoint) {
  var bytes = built(:udp, host, server, "abc"), expected = built(:udp, to, server, "abc")
  for index in [8, 30] {
    bytes[index] ^= 1
    expected[index] ^= 1
  }

  expect rewritten(bytes, :source, to) == expected
}

test "a datagram that's shorter than its IP packet still verifies" (to: Endpoint, rest: List<u8>) {
  [before, after] = [host, to].map(from => {
    body = built(:udp, from, server, "abc")[20..] + rest
    craft.ipv4(:v4(from.address), :v4(server.address), 17, body)
  }) else panic("two packets")

  expect rewritten(before, :source, to) == after
}

test "options and padding are left alone" {
  options: List<u8> = [148, 4, 0, 0]
  to = Endpoint { address: 0xcb00_7101, port: 40_000 }
  [before, after] = [host, to].map(from => {
    body = built(:udp, from, server, "abc")[20..]
    craft.ipv4(:v4(from.address), :v4(server.address), 17, body, options) + [7, 7, 7]
  }) else panic("two packets")

  expect rewritten(before, :source, to) == after
}
