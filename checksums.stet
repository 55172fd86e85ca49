// What it means for a packet's checksums to verify, in terms of its bytes alone (RFCs 768, 791,
// 792, 793 and 1071). Claims use these definitions, and none of them is compiled.

// The sum of the big-endian 16-bit words, with a zero after an odd byte at the end.
pub spec fn word_sum(bytes: [u8]) -> Int {
  claim result >= 0
  claim every byte in bytes { byte <= result }

  last = bytes.last() else return 0
  word_sum(bytes[..bytes.size - 1]) + if bytes.size % 2 == 1 { 256 * Int(last) } else { Int(last) }
}

// Whether a sum would be 0xffff in one's complement arithmetic.
pub spec fn verifies(sum: Int) -> Bool { sum > 0 and sum % 0xffff == 0 }

pub spec fn ip_size_of(packet: [u8]) -> Int {
  if packet.size == 0 { 0 } else { Int(packet[0] % 16) * 4 }
}

pub spec fn has_header(packet: [u8]) -> Bool { 20 <= ip_size_of(packet) <= packet.size }

pub spec fn header_verifies(packet: [u8]) -> Bool {
  has_header(packet) and verifies(word_sum(packet[..ip_size_of(packet)]))
}

// The words of the source and destination addresses
pub spec fn address_sum(packet: [u8]) -> Int {
  if packet.size < 20 { return 0 }
  Int(packet.load_be16(12))
    + Int(packet.load_be16(14))
    + Int(packet.load_be16(16))
    + Int(packet.load_be16(18))
}

// Whether there's an ICMP, TCP or UDP checksum that verifies. In UDP, a checksum of 0 isn't one.
pub spec fn body_verifies(packet: [u8]) -> Bool {
  if not has_header(packet) { return false }
  body = packet[ip_size_of(packet)..]
  pseudo_header = address_sum(packet) + Int(packet[9]) + body.size
  match packet[9] {
    1 => verifies(word_sum(body))
    6 => body.size >= 18 and verifies(pseudo_header + word_sum(body))
    17 => body.size >= 8 and body.load_be16(6) != 0 and verifies(pseudo_header + word_sum(body))
    else => false
  }
}

pub spec fn both_still_verify(before: [u8], after: [u8]) -> Bool {
  (if header_verifies(before) { header_verifies(after) } else { true })
    and (if body_verifies(before) { body_verifies(after) } else { true })
}

// The packet that starts a buffer, without any padding after it
pub spec fn packet_in(buffer: [u8]) -> [u8] {
  if buffer.size >= 4 and buffer.load_be16(2) <= buffer.size {
    buffer[..buffer.load_be16(2)]
  } else {
    []
  }
}

pub spec fn is_icmp_error(packet: [u8]) -> Bool {
  has_header(packet)
    and packet[9] == 1
    and ip_size_of(packet) + 8 <= packet.size
    and packet[ip_size_of(packet)] is 3 | 11 | 12
}

// This is empty unless the packet is an ICMP error.
pub spec fn quote_in(packet: [u8]) -> [u8] {
  if is_icmp_error(packet) { packet[ip_size_of(packet) + 8..] } else { [] }
}

// Each checksum that verified in one buffer does in the other, including those in a quote.
pub spec fn all_still_verify(before: [u8], after: [u8]) -> Bool {
  both_still_verify(packet_in(before), packet_in(after))
    and both_still_verify(quote_in(packet_in(before)), quote_in(packet_in(after)))
}

pub proof fn sum_splits_at(bytes: [u8], at: Int) {
  require 0 <= at <= bytes.size, at % 2 == 0
  claim word_sum(bytes) == word_sum(bytes[..at]) + word_sum(bytes[at..])
}

pub proof fn sum_around_word(bytes: [u8], at: Int) {
  require 0 <= at, at + 2 <= bytes.size, at % 2 == 0
  claim word_sum(bytes)
    == word_sum(bytes[..at]) + Int(bytes.load_be16(at)) + word_sum(bytes[at + 2..])
}
