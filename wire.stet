// What a packet says, in terms of its bytes alone (RFCs 768, 791, 792 and 793). Claims use these
// definitions, and none of them is compiled. They share no offsets with the code that they judge.
//
// A packet's *subject* is the IP packet that names its conversation. That's the packet itself, or
// for an ICMP error, the one that it quotes, which went the other way.

import ./packet { End, Endpoint, Protocol, Segment }

pub spec fn byte_at(bytes: [u8], at: Int) -> u8 {
  if 0 <= at < bytes.size { bytes[at] } else { 0 }
}

pub spec fn word_at(bytes: [u8], at: Int) -> u16 {
  if 0 <= at <= bytes.size - 2 { bytes.load_be16(at) } else { 0 }
}

pub spec fn long_at(bytes: [u8], at: Int) -> u32 {
  if 0 <= at <= bytes.size - 4 { bytes.load_be32(at) } else { 0 }
}

// Whatever comes after this is padding.
pub spec fn total_size(bytes: [u8]) -> Int { word_at(bytes, 2) }

// Where the IP header that starts at `at` ends
pub spec fn body_at(bytes: [u8], at: Int) -> Int { at + 4 * Int(byte_at(bytes, at) % 16) }

pub spec fn is_error(bytes: [u8]) -> Bool {
  byte_at(bytes, 9) == 1 and byte_at(bytes, body_at(bytes, 0)) is 3 | 11 | 12
}

pub spec fn subject_at(bytes: [u8]) -> Int {
  if is_error(bytes) { body_at(bytes, 0) + 8 } else { 0 }
}

pub spec fn subject_body_at(bytes: [u8]) -> Int { body_at(bytes, subject_at(bytes)) }

pub spec fn protocol_of(bytes: [u8]) -> Protocol {
  match byte_at(bytes, subject_at(bytes) + 9) {
    6 => :tcp
    17 => :udp
    else => :icmp
  }
}

pub spec fn tcp_flags_of(bytes: [u8]) -> u8 {
  if byte_at(bytes, 9) == 6 { byte_at(bytes, body_at(bytes, 0) + 13) } else { 0 }
}

pub spec fn has_fin(flags: u8) -> Bool { flags & 0x01 != 0 }

pub spec fn has_syn(flags: u8) -> Bool { flags & 0x02 != 0 }

pub spec fn has_rst(flags: u8) -> Bool { flags & 0x04 != 0 }

pub spec fn has_ack(flags: u8) -> Bool { flags & 0x10 != 0 }

pub spec fn without_fin(flags: u8) -> u8 { flags & 0xfe }

pub spec fn syn_alone() -> u8 { 0x02 }

pub spec fn is_syn_without_ack(flags: u8) -> Bool { has_syn(flags) and not has_ack(flags) }

// The first segment of a handshake
pub spec fn is_request(flags: u8) -> Bool {
  is_syn_without_ack(flags) and not has_fin(flags) and not has_rst(flags)
}

// The second segment of a handshake
pub spec fn is_acceptance(flags: u8) -> Bool {
  has_syn(flags) and has_ack(flags) and not has_fin(flags) and not has_rst(flags)
}

pub spec fn segment_of(bytes: [u8]) -> Segment {
  if byte_at(bytes, 9) != 6 { return Segment {} }
  Segment { flags: tcp_flags_of(bytes), sequence: long_at(bytes, body_at(bytes, 0) + 4) }
}

// The address that routers go by
pub spec fn outer_address(bytes: [u8], end: End) -> u32 {
  long_at(bytes, if end is :source { 12 } else { 16 })
}

spec fn is_subjects_source(bytes: [u8], end: End) -> Bool { (end is :source) != is_error(bytes) }

spec fn subject_address_at(bytes: [u8], end: End) -> Int {
  subject_at(bytes) + if is_subjects_source(bytes, end) { 12 } else { 16 }
}

// A ping has only its identifier, which is the port of the host that asks.
pub spec fn has_port(bytes: [u8], end: End) -> Bool {
  protocol_of(bytes) is not :icmp
    or (byte_at(bytes, subject_body_at(bytes)) == 8) == is_subjects_source(bytes, end)
}

spec fn port_at(bytes: [u8], end: End) -> Int {
  subject_body_at(bytes)
    + if protocol_of(bytes) is :icmp { 4 } else if is_subjects_source(bytes, end) { 0 } else { 2 }
}

// Which end of its conversation a packet comes from, or goes to
pub spec fn endpoint_at(bytes: [u8], end: End) -> Endpoint {
  Endpoint {
    address: long_at(bytes, subject_address_at(bytes, end)),
    port: if has_port(bytes, end) { word_at(bytes, port_at(bytes, end)) } else { 0 },
  }
}

// Whether this is a whole TCP segment, UDP datagram or ping, or an error about one that's addressed
// to its sender.
pub spec fn is_supported(bytes: [u8]) -> Bool {
  size = total_size(bytes)
  size <= bytes.size
    and has_headers(bytes, 0)
    and word_at(bytes, 6) & 0x3fff == 0
    and are_harmless_options(bytes[20..body_at(bytes, 0)], 0)
    and (byte_at(bytes, 9) != 6 or body_at(bytes, 0) + 20 <= size)
    and has_headers(bytes, subject_at(bytes))
    and word_at(bytes, subject_at(bytes) + 6) & 0x1fff == 0
    and endpoint_at(bytes, :destination).address == outer_address(bytes, :destination)
    and match byte_at(bytes, subject_at(bytes) + 9) {
      6 | 17 => true
      1 => byte_at(bytes, subject_body_at(bytes)) is 0 | 8
      else => false
    }
}

// Whether an IPv4 header starts here, and the packet goes on for 8 bytes after it.
spec fn has_headers(bytes: [u8], at: Int) -> Bool {
  byte_at(bytes, at) >> 4 == 4 and at + 20 <= body_at(bytes, at) <= total_size(bytes) - 8
}

// Whether each of the options from here on fits, and none is a source route.
pub spec fn are_harmless_options(options: [u8], at: Int) -> Bool {
  decreases max(options.size - at, 0)

  if at < 0 or at >= options.size or options[at] == 0 { return true }
  if options[at] == 1 { return are_harmless_options(options, at + 1) }

  size = Int(byte_at(options, at + 1))
  options[at] is not 131 | 137
    and 2 <= size <= options.size - at
    and are_harmless_options(options, at + size)
}

// Whether one end of a packet is this endpoint, both in its IP header and in any quote.
pub spec fn has_endpoint(bytes: [u8], end: End, endpoint: Endpoint) -> Bool {
  endpoint_at(bytes, end) == endpoint and outer_address(bytes, end) == endpoint.address
}

// Whether a byte is part of the address or the port at one end.
spec fn is_in_endpoint(bytes: [u8], end: End, at: Int) -> Bool {
  0 <= at - (if end is :source { 12 } else { 16 }) < 4
    or 0 <= at - subject_address_at(bytes, end) < 4
    or 0 <= at - port_at(bytes, end) < 2
}

spec fn is_in_checksum(bytes: [u8], at: Int) -> Bool {
  last_checksum_at = subject_body_at(bytes) + match protocol_of(bytes) {
    :tcp => 16
    :udp => 6
    :icmp => 2
  }

  0 <= at - 10 < 2
    or 0 <= at - (subject_at(bytes) + 10) < 2
    or (is_error(bytes) and 0 <= at - (body_at(bytes, 0) + 2) < 2)
    or (0 <= at - last_checksum_at < 2 and at < total_size(bytes))
}

// Whether one end of a packet has become this endpoint, and nothing else has changed but checksums.
pub spec fn is_readdressed(before: [u8], after: [u8], end: End, to: Endpoint) -> Bool {
  has_endpoint(after, end, to) and after.size == before.size and every at in 0..before.size {
    after[at] == before[at] or is_in_endpoint(before, end, at) or is_in_checksum(before, at)
  }
}

// The same, for both ends at once.
pub spec fn is_readdressed_at_both_ends(
  before: [u8],
  after: [u8],
  from: Endpoint,
  to: Endpoint,
) -> Bool {
  has_endpoint(after, :source, from)
    and has_endpoint(after, :destination, to)
    and after.size == before.size
    and every at in 0..before.size {
      after[at] == before[at]
        or is_in_endpoint(before, :source, at)
        or is_in_endpoint(before, :destination, at)
        or is_in_checksum(before, at)
    }
}

pub proof fn readdressing_keeps_the_rest(before: [u8], after: [u8], end: End, to: Endpoint) {
  require is_supported(before), has_port(before, end), is_readdressed(before, after, end, to)
  claim protocol_of(after) == protocol_of(before)
  claim every other: End {
    other == end or endpoint_at(after, other) == endpoint_at(before, other)
  }

  prove body_at(after, 0) == body_at(before, 0)
  prove is_error(after) == is_error(before)
}
