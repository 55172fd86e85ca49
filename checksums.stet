// What it means for a packet's checksums to verify, in terms of its bytes alone (RFCs 768, 791,
// 792, 793 and 1071). Claims use these definitions, and none of them is compiled.

// The sum of the big-endian 16-bit words, with a zero after an odd byte at the end.
pub spec fn word_sum(bytes: [u8]) -> Int {
  claim result >= 0
  claim every byte in bytes { byte <= result }

  last = bytes.last() else return 0
  word_sum(bytes[..bytes.size - 1]) + if bytes.size % 2 == 1 { 256 * Int(last) } else { Int(last) }
}

// Whether a sum would be 0xffff in one's complement arithmetic.
pub spec fn verifies(sum: Int) -> Bool { sum > 0 and sum % 0xffff == 0 }

pub spec fn ip_size_of(packet: [u8]) -> Int {
  if packet.size == 0 { 0 } else { Int(packet[0] % 16) * 4 }
}

pub spec fn has_header(packet: [u8]) -> Bool { 20 <= ip_size_of(packet) <= packet.size }

spec fn header_sum(packet: [u8]) -> Int {
  if has_header(packet) { word_sum(packet[..ip_size_of(packet)]) } else { 0 }
}

// The words of the source and destination addresses
pub spec fn address_sum(packet: [u8]) -> Int {
  if packet.size < 20 { return 0 }
  Int(packet.load_be16(12))
    + Int(packet.load_be16(14))
    + Int(packet.load_be16(16))
    + Int(packet.load_be16(18))
}

// Whether there's an ICMP, TCP or UDP checksum. In UDP, 0 isn't one.
spec fn has_body_checksum(packet: [u8]) -> Bool {
  if not has_header(packet) { return false }
  body = packet[ip_size_of(packet)..]
  match packet[9] {
    1 => true
    6 => body.size >= 18
    17 => body.size >= 8 and body.load_be16(6) != 0
    else => false
  }
}

// TCP and UDP add a pseudo-header to the sum.
spec fn body_sum(packet: [u8]) -> Int {
  if not has_header(packet) { return 0 }
  body = packet[ip_size_of(packet)..]
  word_sum(body) + if packet[9] == 1 { 0 } else { address_sum(packet) + Int(packet[9]) + body.size }
}

// Whether a sum has the same value in one's complement arithmetic, and still verifies if it did.
// The value matters even for one that didn't, since a quote may be cut short or padded, and a UDP
// datagram may be shorter than its IP packet. Their sums are off by bytes that aren't rewritten.
spec fn is_kept(before: Int, after: Int) -> Bool {
  (after - before) % 0xffff == 0 and (verifies(after) or not verifies(before))
}

pub spec fn both_still_verify(before: [u8], after: [u8]) -> Bool {
  is_kept(header_sum(before), header_sum(after))
    and has_body_checksum(after) == has_body_checksum(before)
    and (is_kept(body_sum(before), body_sum(after)) or not has_body_checksum(before))
}

// The packet that starts a buffer, without any padding after it
pub spec fn packet_in(buffer: [u8]) -> [u8] {
  if buffer.size >= 4 and buffer.load_be16(2) <= buffer.size {
    buffer[..buffer.load_be16(2)]
  } else {
    []
  }
}

pub spec fn is_icmp_error(packet: [u8]) -> Bool {
  has_header(packet)
    and packet[9] == 1
    and ip_size_of(packet) + 8 <= packet.size
    and packet[ip_size_of(packet)] is 3 | 11 | 12
}

// This is empty unless the packet is an ICMP error.
pub spec fn quote_in(packet: [u8]) -> [u8] {
  if is_icmp_error(packet) { packet[ip_size_of(packet) + 8..] } else { [] }
}

// Each checksum is as right or as wrong in one buffer as in the other, including those in a quote.
pub spec fn all_still_verify(before: [u8], after: [u8]) -> Bool {
  both_still_verify(packet_in(before), packet_in(after))
    and both_still_verify(quote_in(packet_in(before)), quote_in(packet_in(after)))
}

pub proof fn sum_splits_at(bytes: [u8], at: Int) {
  require 0 <= at <= bytes.size, at % 2 == 0
  claim word_sum(bytes) == word_sum(bytes[..at]) + word_sum(bytes[at..])
}

pub proof fn sum_around_word(bytes: [u8], at: Int) {
  require 0 <= at, at + 2 <= bytes.size, at % 2 == 0
  claim word_sum(bytes)
    == word_sum(bytes[..at]) + Int(bytes.load_be16(at)) + word_sum(bytes[at + 2..])
}
