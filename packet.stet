// Finds what the gateway needs in the headers of an IPv4 packet. It never looks at a payload.

must not panic

import ./checksums { ip_size_of, is_icmp_error }
import ./refusal { Refusal }
import ./wire

pub data Endpoint { address: u32, port: u16 }

pub table End | address_at: Int | port_at: Int {
  source      | 12              | 0
  destination | 16              | 2
}

pub type Protocol = tcp | udp | icmp

pub type Message = tcp | udp | echo_request | echo_reply

pub fn Message.protocol(self) -> Protocol {
  match self {
    :tcp => :tcp
    :udp => :udp
    :echo_request | :echo_reply => :icmp
  }
}

pub type HeaderSize = Int where 20 <= it <= 60 and it % 4 == 0

// Every header that follows an IP header has its ports in this many bytes, and an ICMP error has to
// quote at least that much.
pub const min_body_size = 8

const min_tcp_header_size = 20

// A ping's identifier counts as the port of the host that asks, and the other host's port is 0.
pub data Headers { message: Message, source: Endpoint, destination: Endpoint, ip_size: HeaderSize }

// What a TCP header says of its connection. It's all 0 for any other packet.
pub data Segment { flags: u8 = 0, sequence: u32 = 0 }

// An ICMP error's own header, which comes between its IP header and the packet that it quotes.
pub const error_header_size = 8

// An error travels the opposite way to the packet that it quotes. So its headers are that packet's,
// turned around, and it's looked up just as a reply would be.
pub data Packet {
  size: Size,  // This leaves out any padding that a link added after the packet.
  headers: Headers,
  sender: u32,  // This differs from the source's address only in an error from a router on the way.
  quote_at: Size = 0,  // Where an error's quote starts, or 0 if this isn't an error
  segment: Segment = Segment {},
}
  where quote_at + headers.ip_size + min_body_size <= size,
    quote_at == 0 or quote_at >= 20 + error_header_size

pub inline fn Packet.is_error(self) -> Bool { @quote_at != 0 }

pub inline fn parse(bytes: [u8]) -> Packet fails Refusal {
  claim if succeeds { result.size <= bytes.size and result.lays_out(bytes) }
  claim if succeeds { result.describes(bytes) }
  claim succeeds == wire.is_supported(bytes)
  claim never fails :host_at_limit | :port_at_limit | :table_full | :out_of_ports

  ip_size = ip_header_size(bytes)
  size = Int(bytes.load_be16(2))
  if size < ip_size or size > bytes.size { fail :malformed }
  if bytes.load_be16(6) & (more_fragments | fragment_offset) != 0 { fail :fragment }
  if ip_size > 20 { check_options(bytes[20..ip_size]) }

  // These types are "destination unreachable", "time exceeded" and "parameter problem".
  if bytes[9] == 1 and size >= ip_size + error_header_size and bytes[ip_size] is 3 | 11 | 12 {
    return parse_error(bytes[..size], ip_size)
  }

  headers = read_headers(bytes[..size], ip_size)
  sender = headers.source.address
  if headers.message is not :tcp { return Packet { size, headers, sender } }
  if size < ip_size + min_tcp_header_size { fail :malformed }
  segment = Segment { flags: bytes[ip_size + 13], sequence: bytes.load_be32(ip_size + 4) }
  Packet { size, headers, sender, segment }
}

// The quote may be cut short, and may be of a first fragment, since that has the ports.
fn parse_error(bytes: [u8], ip_size: HeaderSize) -> Packet fails Refusal {
  require ip_size + error_header_size <= bytes.size
  claim if succeeds {
    result.size == bytes.size and result.quote_at == ip_size + error_header_size
  }

  claim if succeeds { result.headers.lay_out(bytes[result.quote_at..]) }

  quote_at = ip_size + error_header_size
  quote = bytes[quote_at..]
  quoted_ip_size = ip_header_size(quote)
  if quote.load_be16(6) & fragment_offset != 0 { fail :fragment }
  headers = read_headers(quote, quoted_ip_size).turned_around()

  // An error only ever goes to the host that sent the quoted packet.
  if headers.destination.address != bytes.load_be32(16) { fail :malformed }
  Packet { size: bytes.size, headers, sender: bytes.load_be32(12), quote_at }
}

fn Headers.turned_around(self) -> Headers {
  message: Message = match @message {
    :echo_request => :echo_reply
    :echo_reply => :echo_request
    :tcp | :udp => @message
  }

  Headers { message, source: @destination, destination: @source, ip_size: @ip_size }
}

const more_fragments: u16 = 0x2000
const fragment_offset: u16 = 0x1fff

inline fn ip_header_size(bytes: [u8]) -> HeaderSize fails Refusal {
  claim if succeeds { result <= bytes.size and result == ip_size_of(bytes) }

  if bytes.size < 20 { fail :malformed }
  if bytes[0] >> 4 != 4 { fail :unsupported }
  size = Int(bytes[0] % 16) * 4
  if size < 20 or size > bytes.size { fail :malformed }
  size
}

// A source route is refused because the host that owns the mapping would pass the packet on to
// another, and because TCP's and UDP's checksums would then cover an address in the route.
fn check_options(options: [u8]) fails Refusal {
  claim succeeds == wire.are_harmless_options(options, 0)

  var at: Size = 0
  while at < options.size {
    match options[at] {
      0 => return   // The end of the list
      1 => at += 1  // Padding
      131 | 137 => fail :source_route
      else => {
        size = options.get(at + 1) else fail :malformed
        if size < 2 or size > options.size - at { fail :malformed }
        at += size
      }
    }
  }
}

inline fn read_headers(bytes: [u8], ip_size: HeaderSize) -> Headers fails Refusal {
  require ip_size <= bytes.size
  claim if succeeds {
    result.ip_size == ip_size and ip_size + min_body_size <= bytes.size
  }

  protocol: Protocol = match bytes[9] {
    1 => :icmp
    6 => :tcp
    17 => :udp
    else => fail :unsupported
  }

  body = bytes[ip_size..]
  if body.size < min_body_size { fail :malformed }
  (message, source_port, destination_port) = match protocol {
    :tcp => (Message.tcp, body.load_be16(0), body.load_be16(2))
    :udp => (Message.udp, body.load_be16(0), body.load_be16(2))
    :icmp if body[0] == 8 => (Message.echo_request, body.load_be16(4), u16(0))
    :icmp if body[0] == 0 => (Message.echo_reply, u16(0), body.load_be16(4))
    :icmp => fail :unsupported
  }

  Headers {
    message,
    source: Endpoint { address: bytes.load_be32(12), port: source_port },
    destination: Endpoint { address: bytes.load_be32(16), port: destination_port },
    ip_size,
  }
}

// Whether these headers say rightly what kind of packet this is, and where its parts are. That
// stays true as its endpoints are rewritten.
pub spec fn Headers.lay_out(self, bytes: [u8]) -> Bool {
  @ip_size == ip_size_of(bytes) and @ip_size + min_body_size <= bytes.size and match @message {
    :tcp => bytes[9] == 6
    :udp => bytes[9] == 17
    :echo_request | :echo_reply => bytes[9] == 1 and bytes[@ip_size] is 0 | 8
  }
}

pub spec fn Packet.lays_out(self, bytes: [u8]) -> Bool {
  @size <= bytes.size
    and @size == bytes.load_be16(2)
    and @headers.lay_out(bytes[@quote_at..@size])
    and (@quote_at == 0
      or (is_icmp_error(bytes[..@size]) and @quote_at == ip_size_of(bytes) + error_header_size))
}

// Whether this packet's fields are the ones that the bytes have.
pub spec fn Packet.describes(self, bytes: [u8]) -> Bool {
  @headers.source == wire.endpoint_at(bytes, :source)
    and @headers.destination == wire.endpoint_at(bytes, :destination)
    and @headers.message.protocol() == wire.protocol_of(bytes)
    and (@headers.message is :echo_reply) != wire.has_port(bytes, :source)
    and (@headers.message is :echo_request) != wire.has_port(bytes, :destination)
    and @sender == wire.outer_address(bytes, :source)
    and @segment == wire.segment_of(bytes)
    and @is_error() == wire.is_error(bytes)
}

pub spec fn Packet.is_read_from(self, bytes: [u8]) -> Bool {
  wire.is_supported(bytes) and @lays_out(bytes) and @describes(bytes)
}
