import addr { Addr }
import ../craft { Trouble, checksum, echo_reply, echo_request, icmp_error, ipv4, syn, tcp, udp }
import ../helpers {
  ann, at, bob, config, incoming, ip, looped, other_server, outgoing, outgoing_source, public,
  public_address, server, small_config, xia,
}
import ../nat { Config, Gateway }

const router = ip("192.0.2.254")
const inside_router = ip("10.0.0.1")

fn error_for_gateway(quote: [u8]) -> List<u8> {
  icmp_error(router, public_address, :time_exceeded, quote)
}

fn with_word(take bytes: List<u8>, at: Int, word: u16) -> List<u8> {
  bytes.store_be16(at, word)
  bytes
}

// The MTU is 1,400.
fn too_large(from: Addr, to: Addr, quote: [u8], options: [u8] = []) -> List<u8> {
  var body = concat([[3, 4, 0, 0, 0, 0, 0x05, 0x78], quote])
  body.store_be16(2, checksum(body))
  ipv4(from, to, 1, body, options)
}

test "a returning error quotes what the host sent, however much of it the router kept" {
  var gateway = Gateway.new(config())
  original = each(
    udp(ann, server, "hello"),
    with_word(udp(ann, server, "no checksum"), 26, 0),
    tcp(ann, server, syn, "hello"),
    echo_request(ann, server.address, "hello"),
    ipv4(ann.address, server.address, 17, udp(ann, server)[20..], options: [148, 4, 0, 0]),
  )

  sent = outgoing(edit gateway, original)
  trouble = each(Trouble.all)
  for size in Int(sent[0] % 16) * 4 + 8..=sent.size {
    // Half of a TCP checksum can't be patched.
    quote = if sent[9] == 6 and size == 37 {
      original[..36] + [sent[36]]
    } else {
      copy original[..size]
    }

    expect incoming(edit gateway, icmp_error(router, public_address, trouble, sent[..size]))
      == icmp_error(router, ann.address, trouble, quote)
  }
}

// A router may pad a quote, and put an extension after it (RFC 4884).
test "what follows a quoted packet is left alone" (rest: List<u8>) {
  var gateway = Gateway.new(config())
  original = each(udp(ann, server, "a"), tcp(ann, server, syn), echo_request(ann, server.address))
  error = error_for_gateway(outgoing(edit gateway, original) + rest)
  expect incoming(edit gateway, error)
    == icmp_error(router, ann.address, :time_exceeded, original + rest)
}

test "an error from the inside shows no inside address" {
  var gateway = Gateway.new(config())
  by_udp = outgoing_source(edit gateway, udp(ann, server))
  by_tcp = outgoing_source(edit gateway, tcp(ann, server, syn))
  by_ping = outgoing_source(edit gateway, echo_request(ann, server.address))
  reply =
    each(udp(server, by_udp, "a"), tcp(server, by_tcp, 0), echo_reply(server.address, by_ping))

  delivered = incoming(edit gateway, reply)
  error = icmp_error(each(ann.address, inside_router), server.address, :host_unreachable, delivered)
  expect outgoing(edit gateway, error)
    == icmp_error(public_address, server.address, :host_unreachable, reply)
}

test "a host can send an error about a neighbor's traffic, but only a host's" (seed: u64) {
  var gateway = Gateway.new(small_config(seed))
  as_ann = outgoing_source(edit gateway, udp(ann, xia))
  about_ann = icmp_error(bob.address, xia.address, :port_unreachable, udp(xia, ann))
  expect outgoing(edit gateway, about_ann)
    == icmp_error(public_address, xia.address, :port_unreachable, udp(xia, as_ann))

  to_everyone = udp(xia, at("10.0.0.255:5000"))
  about_nobody = icmp_error(bob.address, xia.address, :port_unreachable, to_everyone)
  expect outgoing(edit gateway, about_nobody) fails :bad_source
}

test "an error has to be about a conversation, and neither starts nor prolongs one" {
  var gateway = Gateway.new(config())
  seen = outgoing_source(edit gateway, udp(ann, server))
  expect incoming(edit gateway, error_for_gateway(udp(seen, other_server))) fails :no_conversation
  expect incoming(edit gateway, error_for_gateway(tcp(seen, server, syn))) fails :no_conversation
  expect outgoing(
    edit gateway,
    icmp_error(bob.address, server.address, :port_unreachable, udp(server, bob)),
  ) fails :no_conversation

  error = error_for_gateway(udp(seen, server))
  expect incoming(edit gateway, error, 119s) succeeds
  expect incoming(edit gateway, error, 120s) fails :no_conversation
}

test "an error from the inside has to have an inside sender, and one from outside may" {
  var gateway = Gateway.new(config())
  seen = outgoing_source(edit gateway, udp(ann, server))
  expect incoming(
    edit gateway,
    icmp_error(inside_router, public_address, :time_exceeded, udp(seen, server)),
  ) == icmp_error(inside_router, ann.address, :time_exceeded, udp(ann, server))
  expect outgoing(
    edit gateway,
    icmp_error(router, server.address, :time_exceeded, udp(server, ann)),
  ) fails :bad_source
}

test "a quote has to hold the ports of a packet that the error's receiver sent" {
  var gateway = Gateway.new(config())
  sent = outgoing(edit gateway, udp(ann, server))
  for size in 0..28 {
    expect incoming(edit gateway, error_for_gateway(sent[..size])) fails :malformed
  }

  expect incoming(edit gateway, error_for_gateway(udp(other_server, server))) fails :malformed
  expect incoming(edit gateway, error_for_gateway(error_for_gateway(sent))) fails :unsupported
  expect incoming(edit gateway, error_for_gateway(with_word(sent, 6, 1))) fails :fragment
  expect incoming(edit gateway, error_for_gateway(with_word(sent, 6, 0x2000))) succeeds
}

// Path MTU discovery depends on this.
test "a 'fragmentation needed' error keeps its MTU, behind IP options too" {
  var gateway = Gateway.new(config())
  sent = outgoing(edit gateway, udp(ann, server))
  delivered = incoming(edit gateway, too_large(router, public_address, sent, options: [1, 1, 1, 0]))
  expect checksum(delivered[..24]) == 0 and checksum(delivered[24..]) == 0
  expect delivered.load_be16(30) == 1400 and delivered[32..] == udp(ann, server)
}

test "an upstream router's error arrives, even from an address in the inside network" (seed: u64) {
  var gateway = Gateway.new(Config { ..config(), seed })
  upstream = ip("10.200.0.1")
  as_ann = outgoing_source(edit gateway, udp(ann, xia))
  as_bob = public(looped(edit gateway, udp(bob, as_ann), ann.address).load_be16(20))

  for from in [upstream, public_address] {
    expect incoming(edit gateway, too_large(from, public_address, udp(as_ann, xia)))
      == too_large(from, ann.address, udp(ann, xia))
  }

  for packet in [
    too_large(ip("10.255.255.255"), public_address, udp(as_ann, xia)),
    too_large(ip("127.0.0.1"), public_address, udp(as_ann, xia)),
    too_large(upstream, public_address, udp(as_bob, as_ann)),
    udp(at("10.200.0.1:4000"), as_ann),
  ] {
    expect incoming(edit gateway, packet) fails :bad_source
  }

  unsent = udp(as_ann, at("198.51.100.8:4000"))
  expect incoming(edit gateway, too_large(upstream, public_address, unsent)) fails :no_conversation
}
