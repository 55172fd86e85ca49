// Which addresses of an inside network are hosts.
import ../craft { icmp_error, udp }
import ../helpers { ann, at, config, incoming, ip, net, outgoing, outgoing_source, server }
import ../nat { Config, Gateway }

fn gateway_for(inside: Str) -> Gateway { Gateway.new(Config { ..config(), inside: net(inside) }) }

fn datagram_from(address: Str) -> List<u8> { udp(at("{address}:5000"), server) }

test "a network's first and last addresses can't send, so nothing is addressed to them" {
  var gateway = gateway_for("10.0.0.0/24")
  expect outgoing(edit gateway, datagram_from("10.0.0.255")) fails :bad_source
  expect outgoing(edit gateway, datagram_from("10.0.0.0")) fails :bad_source
  expect gateway.conversation_count() == 0 and gateway.free_port_count() == 64_512
  expect outgoing_source(edit gateway, datagram_from("10.0.0.1")) succeeds
  expect outgoing_source(edit gateway, datagram_from("10.0.0.254")) succeeds
}

test "the network's size decides which addresses are its first and last" {
  var gateway = gateway_for("10.0.0.0/16")
  expect outgoing_source(edit gateway, datagram_from("10.0.0.255")) succeeds
  expect outgoing_source(edit gateway, datagram_from("10.0.1.0")) succeeds
  expect outgoing(edit gateway, datagram_from("10.0.255.255")) fails :bad_source
}

test "every address is a host only in a network of fewer than four" {
  var four = gateway_for("10.0.0.4/30"), fewer = gateway_for(each("10.0.0.6/31", "10.0.0.7/32"))
  expect outgoing(edit four, datagram_from("10.0.0.7")) fails :bad_source
  expect outgoing_source(edit fewer, datagram_from("10.0.0.7")) succeeds
}

test "an error can't come from a network's first or last address" {
  var gateway = gateway_for("10.0.0.0/24")
  seen = outgoing_source(edit gateway, udp(ann, server))
  answer = incoming(edit gateway, udp(server, seen))
  forged = icmp_error(ip(each("10.0.0.255", "10.0.0.0")), server.address, :time_exceeded, answer)
  expect outgoing(edit gateway, forged) fails :bad_source

  var error = icmp_error(ip("10.0.0.1"), server.address, :time_exceeded, answer)
  expect gateway.from_inside(edit error, 0s) == :outside
}

test "a network's first and last addresses aren't outside it either" {
  var gateway = gateway_for("10.0.0.0/24")
  seen = outgoing_source(edit gateway, udp(ann, server))
  end = at(each("10.0.0.0:53", "10.0.0.255:53"))
  expect outgoing(edit gateway, udp(ann, end)) fails :bad_destination
  expect incoming(edit gateway, udp(end, seen)) fails :bad_source
  expect Gateway.new(Config {
    ..config(),
    inside: net("10.0.0.0/24"),
    public_address: end.address,
  }) fails :bad_public_address
}

test "an inside network that can have no hosts is refused" {
  inside = each("127.0.0.0/8", "127.0.0.1/32", "0.0.0.0/8", "224.0.0.0/3", "240.0.0.0/4")
  expect gateway_for(inside) fails :no_hosts
}

test "an inside network that can have some hosts is accepted" {
  var gateway = gateway_for(each("126.0.0.0/7", "0.0.0.0/1"))
  expect outgoing_source(edit gateway, datagram_from("126.0.0.1")) succeeds
}

test "any other fault of a config comes before its lack of hosts" {
  hostless = Config { ..config(), inside: net("127.0.0.0/8") }
  expect Gateway.new(Config { ..hostless, first_port: 9, last_port: 8 }) fails :no_ports
  expect Gateway.new(Config { ..hostless, public_address: ip("2001:db8::1") }) fails :not_ipv4
  expect Gateway.new(Config {
    ..hostless,
    public_address: ip("127.0.0.1"),
  }) fails :bad_public_address

  expect gateway_for("0.0.0.0/0") fails :bad_public_address
}
