// Replaces one of a packet's endpoints in place. Each checksum is patched by how much the bytes
// under it changed (RFC 1624), so the cost doesn't depend on the payload.
//
// An Internet checksum verifies when the 16-bit words under it, itself included, add up to a
// multiple of 65,535 and aren't all zero.

must not panic

import ./checksums {
  address_sum, all_still_verify, both_still_verify, sum_around_word, sum_splits_at, word_sum,
}
import ./packet { End, Endpoint, Headers, Message, Packet, error_header_size, min_body_size }
import ./wire

// How much a sum of words has gone up or down.
type Growth = Int where -(1 << 33) < it < 1 << 33

pub inline fn set_endpoint(edit bytes: [u8], packet: Packet, end: End, to: Endpoint) {
  require packet.size <= bytes.size
  proved require packet.lays_out(bytes)
  claim packet.lays_out(bytes)
  claim all_still_verify(old bytes, bytes)
  claim if wire.has_port(old bytes, end) { wire.is_readdressed(old bytes, bytes, end, to) }

  if packet.is_error() {
    set_in_error(edit bytes[..packet.size], packet, end, to)
  } else {
    _ = set_in_headers(edit bytes[..packet.size], packet.headers, end, to)
  }
}

pub inline fn set_both_endpoints(edit bytes: [u8], packet: Packet, from: Endpoint, to: Endpoint) {
  require packet.size <= bytes.size
  proved require packet.lays_out(bytes)
  claim all_still_verify(old bytes, bytes)
  claim if wire.protocol_of(old bytes) is not :icmp {
    wire.is_readdressed_at_both_ends(old bytes, bytes, from, to)
  }

  set_endpoint(edit bytes, packet, :source, from)
  set_endpoint(edit bytes, packet, :destination, to)
}

// An error's source is its quote's destination, and the other way around. Its ICMP checksum covers
// the quote, including the checksums that are patched there.
fn set_in_error(edit bytes: [u8], packet: Packet, end: End, to: Endpoint) {
  require packet.is_error(), packet.size == bytes.size
  proved require packet.lays_out(bytes)
  claim packet.lays_out(bytes)
  claim both_still_verify(old bytes, bytes)
  claim both_still_verify((old bytes)[packet.quote_at..], bytes[packet.quote_at..])
  claim if wire.has_port(old bytes, end) { wire.is_readdressed(old bytes, bytes, end, to) }

  icmp_at = packet.quote_at - error_header_size
  proof sum_splits_at(bytes[icmp_at..], error_header_size)
  _ = set_address(edit bytes[..icmp_at], end, to.address)
  quoted_end: End = if end is :source { :destination } else { :source }
  growth = set_in_headers(edit bytes[packet.quote_at..], packet.headers, quoted_end, to)
  edit icmp_header = bytes[icmp_at..packet.quote_at]
  _ = set_word(edit icmp_header, 2, patched(icmp_header.load_be16(2), growth))
  proof sum_splits_at(bytes[icmp_at..], error_header_size)
}

// Returns how much the sum of the packet's words grew. Its IP header adds nothing to that, since
// the checksum there makes up for the address.
inline fn set_in_headers(edit bytes: [u8], headers: Headers, end: End, to: Endpoint) -> Growth {
  require headers.ip_size + min_body_size <= bytes.size
  proved require headers.lay_out(bytes)
  claim headers.lay_out(bytes) and bytes[..10] == (old bytes)[..10]
  claim both_still_verify(old bytes, bytes)
  claim (word_sum(bytes) - word_sum(old bytes) - result) % 0xffff == 0
  claim bytes.load_be32(end.address_at) == to.address
  claim bytes.load_be16(headers.ip_size + port_offset(headers.message, end)) == to.port
  claim every i in 0..bytes.size {
    bytes[i] == (old bytes)[i]
      or 10 <= i < 12
      or end.address_at <= i < end.address_at + 4
      or is_set_with_port(headers.message, end, i - headers.ip_size)
  }

  proof sum_splits_at(bytes, headers.ip_size)
  address_growth = set_address(edit bytes[..headers.ip_size], end, to.address)
  growth = set_port(edit bytes[headers.ip_size..], headers.message, end, to.port, address_growth)
  growth
}

// Returns how much the sum of the address's two words grew.
inline fn set_address(edit header: [u8], end: End, address: u32) -> Int {
  require header.size >= 20
  claim (word_sum(header) - word_sum(old header)) % 0xffff == 0
  claim address_sum(header) == address_sum(old header) + result
  claim header.load_be32(end.address_at) == address
  claim every i in 0..header.size {
    10 <= i < 12 or end.address_at <= i < end.address_at + 4 or header[i] == (old header)[i]
  }

  growth = set_word(edit header, end.address_at, u16(address / 0x1_0000))
    + set_word(edit header, end.address_at + 2, u16(address % 0x1_0000))

  _ = set_word(edit header, 10, patched(header.load_be16(10), growth))
  growth
}

// Returns how much the sum of the body's words grew. TCP's and UDP's checksums cover the IP
// addresses too, and ICMP's doesn't.
inline fn set_port(
  edit body: [u8],
  message: Message,
  end: End,
  port: u16,
  address_growth: Int,
) -> Growth {
  require body.size >= min_body_size, -(1 << 32) < address_growth < 1 << 32
  claim body.load_be16(port_offset(message, end)) == port
  claim every i in 0..body.size {
    body[i] == (old body)[i] or is_set_with_port(message, end, i)
  }

  claim word_sum(body) == word_sum(old body) + result
  claim match message {
    :tcp => body.size < 18 or (address_growth + result) % 0xffff == 0
    :udp => (body.load_be16(6) == 0) == ((old body).load_be16(6) == 0)
      and (body.load_be16(6) == 0 or (address_growth + result) % 0xffff == 0)
    :echo_request | :echo_reply =>
      result % 0xffff == 0 and word_sum(body) > 0 and body[0] == (old body)[0]
  }

  port_growth = set_word(edit body, port_offset(message, end), port)
  match message {
    :tcp => {
      // A quote may stop short of the checksum.
      checksum = body.be16(16) else return port_growth
      port_growth + set_word(edit body, 16, patched(checksum, address_growth + port_growth))
    }
    :udp => {
      // In UDP, 0 means that the sender made no checksum, so a real 0 is written as 0xffff.
      if body.load_be16(6) == 0 { return port_growth }
      checksum = patched(body.load_be16(6), address_growth + port_growth)
      port_growth + set_word(edit body, 6, if checksum == 0 { 0xffff } else { checksum })
    }
    :echo_request | :echo_reply => {
      // A reply whose header is now all zero may have a payload that is too, and then only 0xffff
      // verifies. It also verifies wherever 0 would.
      checksum = patched(body.load_be16(2), port_growth)
      is_all_zero = checksum == 0 and body.load_be16(0) == 0 and body.load_be32(4) == 0
      port_growth + set_word(edit body, 2, if is_all_zero { 0xffff } else { checksum })
    }
  }
}

inline fn port_offset(message: Message, end: End) -> Size {
  if message.protocol() is :icmp { 4 } else { end.port_at }
}

// Whether a byte of the body is in the port or in the checksum.
spec fn is_set_with_port(message: Message, end: End, at: Int) -> Bool {
  checksum_at = if message is :tcp { 16 } else if message is :udp { 6 } else { 2 }
  0 <= at - port_offset(message, end) < 2 or 0 <= at - checksum_at < 2
}

// Returns how much the word grew.
inline fn set_word(edit bytes: [u8], at: Size, word: u16) -> Int {
  require at + 2 <= bytes.size, at % 2 == 0
  claim word_sum(bytes) == word_sum(old bytes) + result
  claim result == Int(word) - Int((old bytes).load_be16(at))
  claim bytes.load_be16(at) == word
  claim every i in 0..bytes.size { i == at or i == at + 1 or bytes[i] == (old bytes)[i] }

  proof sum_around_word(bytes, at)
  growth = Int(word) - Int(bytes.load_be16(at))
  bytes.store_be16(at, word)
  growth
}

// Returns the checksum that makes up for the growth of the words under it.
inline fn patched(checksum: u16, growth: Growth) -> u16 {
  claim (Int(result) - Int(checksum) + growth) % 0xffff == 0

  u16((Int(checksum) - growth).floor_mod(0xffff))
}
