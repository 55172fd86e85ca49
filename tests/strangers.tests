// A lookup that ignored part of its key would only go wrong when two keys shared a bucket. So these
// gateways have as few buckets as they can, and each test tries many seeds. The mappings always
// have many, so mappings.tests crowds those.
import addr { Endpoint }
import ../craft { icmp_error, syn, tcp, udp }
import ../helpers {
  ann, bob, config, endpoint, incoming, other_server, outgoing, outgoing_source, public_address,
  server,
}
import ../nat { Config, Gateway }

// The endpoints that differ from this one in one bit of the port, or of the address's last bits.
fn near_misses(to: Endpoint, address_bits: Int) -> List<Endpoint> {
  address = to.address.bytes().load_be32(0)
  List.filled_by(address_bits, bit => endpoint(address ^ (u32(1) << bit), to.port))
    + List.filled_by(16, bit => endpoint(address, to.port ^ (u16(1) << bit)))
}

test "a stranger who differs from the peer in one bit isn't let in" (seed: u64) {
  var gateway = Gateway.new(Config { ..config(), seed, first_port: 9, last_port: 9, capacity: 1 })
  peer = endpoint(0x2233_6407, 53)
  seen = outgoing_source(edit gateway, udp(ann, peer))
  for stranger in near_misses(peer, 32) {
    expect incoming(edit gateway, udp(stranger, seen)) fails :no_conversation

    error = icmp_error(peer.address, public_address, :port_unreachable, udp(seen, stranger))
    expect incoming(edit gateway, error) fails :no_conversation
  }

  expect incoming(edit gateway, udp(peer, seen)) == udp(peer, ann)
}

test "a host that differs from a port's owner in one bit can't use that port" (seed: u64) {
  var gateway = Gateway.new(Config { ..config(), seed, first_port: 9, last_port: 9, capacity: 2 })
  seen = outgoing_source(edit gateway, udp(bob, server))
  for neighbor in near_misses(bob, 24) {
    expect outgoing(edit gateway, udp(neighbor, server)) fails :out_of_ports
  }

  expect outgoing(edit gateway, tcp(bob, server, syn)) fails :out_of_ports
  expect outgoing_source(edit gateway, udp(bob, server)) == seen
}

test "a peer can't reach a port whose owner didn't write to it" (seed: u64) {
  var gateway = Gateway.new(Config { ..config(), seed, first_port: 8, last_port: 9, capacity: 2 })
  as_ann = outgoing_source(edit gateway, udp(ann, server))
  as_bob = outgoing_source(edit gateway, udp(bob, other_server))
  expect incoming(edit gateway, udp(other_server, as_ann)) fails :no_conversation
  expect incoming(edit gateway, udp(server, as_bob)) fails :no_conversation
}
