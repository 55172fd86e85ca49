// Replaces one of a packet's endpoints in place. Each checksum is patched by how much the bytes
// under it changed (RFC 1624), so the cost doesn't depend on the payload.
//
// An Internet checksum verifies when the 16-bit words under it, itself included, add up to a
// multiple of 65,535 and aren't all zero. Since 65,536 leaves a remainder of 1, an address counts
// the same whole as it does in two halves.

must not panic

import ./packet { Endpoint, Headers, Message, Packet, error_header_size, min_body_size }

pub table End | address_at: Int | port_at: Int {
  source      | 12              | 0
  destination | 16              | 2
}

// How much a sum of words has gone up or down.
type Growth = Int where -(1 << 33) < it < 1 << 33

pub inline fn set_endpoint(edit bytes: [u8], packet: Packet, end: End, to: Endpoint) {
  require packet.size <= bytes.size

  if packet.is_error() {
    set_in_error(edit bytes[..packet.size], packet, end, to)
  } else {
    _ = set_in_headers(edit bytes[..packet.size], packet.headers, end, to)
  }
}

// An error's source is its quote's destination, and the other way around. Its ICMP checksum covers
// the quote, including the checksums that are patched there.
fn set_in_error(edit bytes: [u8], packet: Packet, end: End, to: Endpoint) {
  require packet.is_error(), packet.size == bytes.size

  icmp_at = packet.quote_at - error_header_size
  _ = set_address(edit bytes[..icmp_at], end, to.address)
  quoted_end: End = if end is :source { :destination } else { :source }
  growth = set_in_headers(edit bytes[packet.quote_at..], packet.headers, quoted_end, to)
  bytes.store_be16(icmp_at + 2, patched(bytes.load_be16(icmp_at + 2), growth))
}

// Returns how much the sum of the packet's words grew. Its IP header adds nothing to that, since
// the checksum there makes up for the address.
inline fn set_in_headers(edit bytes: [u8], headers: Headers, end: End, to: Endpoint) -> Growth {
  require headers.ip_size + min_body_size <= bytes.size

  address_growth = set_address(edit bytes[..headers.ip_size], end, to.address)
  set_port(edit bytes[headers.ip_size..], headers.message, end, to.port, address_growth)
}

// Returns how much the address grew.
inline fn set_address(edit header: [u8], end: End, address: u32) -> Int {
  require header.size >= 20

  growth = Int(address) - Int(header.load_be32(end.address_at))
  header.store_be32(end.address_at, address)
  header.store_be16(10, patched(header.load_be16(10), growth))
  growth
}

// Returns how much the sum of the body's words grew. TCP's and UDP's checksums cover the IP
// addresses too, and ICMP's doesn't.
inline fn set_port(
  edit body: [u8],
  message: Message,
  end: End,
  port: u16,
  address_growth: Int,
) -> Growth {
  require body.size >= min_body_size, -(1 << 32) < address_growth < 1 << 32

  port_growth = set_word(edit body, if message.protocol() is :icmp { 4 } else { end.port_at }, port)
  match message {
    :tcp => {
      // A quote may stop short of the checksum.
      checksum = body.be16(16) else return port_growth
      port_growth + set_word(edit body, 16, patched(checksum, address_growth + port_growth))
    }
    :udp => {
      // In UDP, 0 means that the sender made no checksum, so a real 0 is written as 0xffff.
      if body.load_be16(6) == 0 { return port_growth }
      checksum = patched(body.load_be16(6), address_growth + port_growth)
      port_growth + set_word(edit body, 6, if checksum == 0 { 0xffff } else { checksum })
    }
    :echo_request | :echo_reply => {
      // A reply whose header is now all zero may have a payload that is too, and then only 0xffff
      // verifies. It also verifies wherever 0 would.
      checksum = patched(body.load_be16(2), port_growth)
      is_all_zero = checksum == 0 and body.load_be16(0) == 0 and body.load_be32(4) == 0
      port_growth + set_word(edit body, 2, if is_all_zero { 0xffff } else { checksum })
    }
  }
}

// Returns how much the word grew.
inline fn set_word(edit bytes: [u8], at: Size, word: u16) -> Int {
  require at + 2 <= bytes.size

  growth = Int(word) - Int(bytes.load_be16(at))
  bytes.store_be16(at, word)
  growth
}

// Returns the checksum that makes up for the growth of the words under it.
inline fn patched(checksum: u16, growth: Growth) -> u16 {
  u16((Int(checksum) - growth).floor_mod(0xffff))
}
