// Replaces one of a packet's endpoints in place. Each checksum is patched by how much the bytes
// under it changed (RFC 1624), so the cost doesn't depend on the payload.
//
// An Internet checksum verifies when the 16-bit words under it, itself included, add up to a
// multiple of 65,535 and aren't all zero. Since 65,536 leaves a remainder of 1, an address counts
// the same whole as it does in two halves.

must not panic

import ./packet { Endpoint, HeaderSize, Message, Packet, min_body_size }

pub table End | address_at: Int | port_at: Int {
  source      | 12              | 0
  destination | 16              | 2
}

// How much a sum of words has gone up or down.
type Growth = Int where -(1 << 33) < it < 1 << 33

pub inline fn set_endpoint(edit bytes: [u8], packet: Packet, end: End, to: Endpoint) {
  require packet.size <= bytes.size

  headers = packet.headers
  growth = set_address(edit bytes[..headers.ip_size], end, to.address)
  set_port(edit bytes[headers.ip_size..packet.size], headers.message, end, to.port, growth)
}

// Returns how much the address grew.
inline fn set_address(edit header: [u8], end: End, address: u32) -> Int {
  require header.size >= 20

  growth = Int(address) - Int(header.load_be32(end.address_at))
  header.store_be32(end.address_at, address)
  header.store_be16(10, patched(header.load_be16(10), growth))
  growth
}

// TCP's and UDP's checksums cover the IP addresses too, and ICMP's doesn't.
inline fn set_port(edit body: [u8], message: Message, end: End, port: u16, address_growth: Int) {
  require body.size >= min_body_size, -(1 << 32) < address_growth < 1 << 32

  port_at = if message.protocol() is :icmp { 4 } else { end.port_at }
  port_growth = Int(port) - Int(body.load_be16(port_at))
  body.store_be16(port_at, port)

  match message {
    :tcp => if body.size >= 18 {
      body.store_be16(16, patched(body.load_be16(16), address_growth + port_growth))
    }
    // In UDP, 0 means that the sender made no checksum, so a real 0 is written as 0xffff.
    :udp => if body.load_be16(6) != 0 {
      checksum = patched(body.load_be16(6), address_growth + port_growth)
      body.store_be16(6, if checksum == 0 { 0xffff } else { checksum })
    }
    :echo_request | :echo_reply => {
      body.store_be16(2, patched(body.load_be16(2), port_growth))

      // A reply whose header is now all zero may have a payload that is too, and then only 0xffff
      // verifies. It also verifies wherever 0 would.
      if body.load_be64(0) == 0 { body.store_be16(2, 0xffff) }
    }
  }
}

// Returns the checksum that makes up for the growth of the words under it.
inline fn patched(checksum: u16, growth: Growth) -> u16 {
  u16((Int(checksum) - growth).floor_mod(0xffff))
}
