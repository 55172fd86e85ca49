import ./craft
import ./helpers { at }

const from = at("10.0.0.2:5000")
const to = at("198.51.100.7:53")

fn with_byte(take bytes: List<u8>, index: Int, value: u8) -> List<u8> {
  bytes[index] = value
  bytes
}

fn with_options(options: [u8]) -> List<u8> {
  craft.ipv4(from.address, to.address, 17, craft.udp(from, to)[20..], options)
}

test "a datagram's endpoints are found, and padding after it is left out" {
  packet = parse(craft.udp(from, to, "abc") + [0, 0, 0])
  expect packet.size == 31
  expect packet.headers == Headers {
    message: :udp,
    source: Endpoint { address: 0x0a00_0002, port: 5000 },
    destination: Endpoint { address: 0xc633_6407, port: 53 },
    ip_size: 20,
  }
}

test "a segment's flags and sequence number are found" {
  bytes = craft.tcp(from, to, craft.syn | craft.ack, sequence: 9000, acknowledgment: 1001)
  expect parse(bytes).segment == Segment { flags: 0x12, sequence: 9000 }
}

test "a ping's identifier is the port of the host that asks" {
  request = parse(craft.echo_request(from, to.address)).headers
  reply = parse(craft.echo_reply(to.address, from)).headers
  expect request.message == :echo_request and reply.message == :echo_reply
  expect request.source.port == 5000 and request.destination.port == 0
  expect reply.source == request.destination and reply.destination == request.source
}

test "a packet that's cut short anywhere is malformed" {
  whole = each(craft.udp(from, to), craft.tcp(from, to, 0), craft.echo_request(from, to.address))
  for size in 0..whole.size {
    expect parse(whole[..size]) fails :malformed

    // Here the header admits to the shorter size, and the rest is padding.
    expect parse(with_byte(whole, 3, u8(size))) fails :malformed
  }
}

test "an IP header's size has to be possible" {
  expect parse(with_byte(craft.udp(from, to), 0, each(0x40, 0x44, 0x48, 0x4f))) fails :malformed
}

test "IPv6, other protocols and other ICMP messages are unsupported" {
  expect parse(with_byte(craft.udp(from, to), 0, 0x65)) fails :unsupported
  expect parse(with_byte(craft.udp(from, to), 9, 47)) fails :unsupported
  expect parse(with_byte(craft.echo_request(from, to.address), 20, each(5, 13))) fails :unsupported
}

test "fragments are refused, but a packet that mustn't be fragmented isn't" {
  expect parse(with_byte(craft.udp(from, to), 6, each(0x20, 0x10))) fails :fragment
  expect parse(with_byte(craft.udp(from, to), 7, 1)) fails :fragment
  expect parse(with_byte(craft.udp(from, to), 6, 0x40)) succeeds
}

test "options are stepped over, unless they're a source route or don't fit" {
  headers = parse(with_options([1, 148, 4, 131, 137, 0, 131, 0])).headers
  expect headers.ip_size == 28 and headers.source.port == 5000
  expect parse(with_options([1, each(131, 137), 3, 4])) fails :source_route
  expect parse(with_options([148, each(0, 1, 5), 0, 0])) fails :malformed
  expect parse(with_options([1, 1, 1, 148])) fails :malformed
}
