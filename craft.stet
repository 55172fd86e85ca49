// Builds IPv4 packets for simulated hosts to send.
//
// Every checksum here is summed in full. The gateway shares no code with this module, so its tests
// can compare a rewritten packet with one that was built from scratch.

pub module

must only panic explicitly

import addr { Addr, Endpoint }

// TCP's flags. Combine them with `|`.
pub const fin: u8 = 0x01
pub const syn: u8 = 0x02
pub const rst: u8 = 0x04
pub const ack: u8 = 0x10

// The kinds of ICMP error.
pub table Trouble   | icmp_type: u8 | code: u8 {
  host_unreachable  | 3             | 1
  port_unreachable  | 3             | 3
  time_exceeded     | 11            | 0
  parameter_problem | 12            | 0
}

pub type Unbuildable = not_ipv4 | too_large

Unbuildable is Shown {
  fn text(self) -> Text {
    match self {
      :not_ipv4 => "an IPv4 packet needs IPv4 addresses"
      :too_large => "an IPv4 packet can't be longer than 65,535 bytes"
    }
  }
}

pub fn udp(from: Endpoint, to: Endpoint, payload: [u8] = []) -> List<u8> fails Unbuildable {
  var body = port_pair(from, to)
  body.put_be16(length_field(8 + payload.size))
  body.put_be16(0)
  body.extend(payload)

  // In UDP, a checksum of 0 would mean that there isn't one.
  sum = checksum(pseudo_header(from.address, to.address, 17, body.size) + body)
  body.store_be16(6, if sum == 0 { 0xffff } else { sum })
  ipv4(from.address, to.address, 17, body)
}

pub fn tcp(
  from: Endpoint,
  to: Endpoint,
  flags: u8,
  payload: [u8] = [],
  sequence: u32 = 0,
  acknowledgment: u32 = 0,
) -> List<u8> fails Unbuildable {
  var body = port_pair(from, to)
  body.put_be32(sequence)
  body.put_be32(acknowledgment)
  body.extend([0x50, flags, 0xff, 0xff, 0, 0, 0, 0])
  body.extend(payload)
  body.store_be16(16, checksum(pseudo_header(from.address, to.address, 6, body.size) + body))
  ipv4(from.address, to.address, 6, body)
}

// A ping. The sender's port is its identifier.
pub fn echo_request(from: Endpoint, to: Addr, payload: [u8] = []) -> List<u8> fails Unbuildable {
  icmp(from.address, to, 8, 0, from.port, payload)
}

// The answer to a ping. The receiver's port is its identifier.
pub fn echo_reply(from: Addr, to: Endpoint, payload: [u8] = []) -> List<u8> fails Unbuildable {
  icmp(from, to.address, 0, 0, to.port, payload)
}

// An ICMP error that quotes a packet, or the start of one.
pub fn icmp_error(from: Addr, to: Addr, trouble: Trouble, quote: [u8]) -> List<u8>
    fails Unbuildable {
  icmp(from, to, trouble.icmp_type, trouble.code, 0, quote)
}

// Puts an IPv4 header before a body.
pub fn ipv4(from: Addr, to: Addr, protocol: u8, body: [u8], options: [u8] = []) -> List<u8>
    fails Unbuildable {
  require options.size % 4 == 0, options.size <= 40

  if from is not :v4(_) or to is not :v4(_) { fail Unbuildable.not_ipv4 }
  var packet: List<u8> = [u8(0x45 + options.size / 4), 0]
  packet.put_be16(length_field(20 + options.size + body.size))
  packet.extend([0, 0, 0, 0, 64, protocol, 0, 0])
  packet.extend(from.bytes() + to.bytes())
  packet.extend(options)
  packet.store_be16(10, checksum(packet))
  packet.extend(body)
  packet
}

// The Internet checksum (RFC 1071). It's 0 for bytes that include a checksum that verifies.
pub fn checksum(bytes: [u8]) -> u16 {
  var sum = 0
  for i, byte in bytes {
    sum += if i % 2 == 0 { Int(byte) * 256 } else { Int(byte) }
    if sum > 0xffff { sum -= 0xffff }
  }

  u16(0xffff - sum)
}

fn icmp(from: Addr, to: Addr, icmp_type: u8, code: u8, identifier: u16, rest: [u8]) -> List<u8> {
  var body: List<u8> = [icmp_type, code, 0, 0]
  body.put_be16(identifier)
  body.put_be16(0)
  body.extend(rest)
  body.store_be16(2, checksum(body))
  ipv4(from, to, 1, body)
}

fn length_field(size: Int) -> u16 { u16.of(size) else fail Unbuildable.too_large }

fn port_pair(from: Endpoint, to: Endpoint) -> List<u8> {
  concat([from.port.be_bytes(), to.port.be_bytes()])
}

fn pseudo_header(from: Addr, to: Addr, protocol: u8, body_size: Size) -> List<u8> {
  concat([from.bytes(), to.bytes(), [0, protocol], length_field(body_size).be_bytes()])
}
