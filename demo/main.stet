// Three hosts share a gateway that has only two public ports.
import addr { Endpoint }
import craft
import nat { Config, Gateway }

fn main() {
  public_address = addr.parse("203.0.113.1") else panic("not an address")
  inside = addr.parse_net("10.0.0.0/24") else panic("not a network")
  var gateway =
    Gateway.new(Config { public_address, inside, seed: 7, first_port: 40_000, last_port: 40_001 })

  ann = endpoint("10.0.0.2:5000")
  bob = endpoint("10.0.0.3:5000")
  cy = endpoint("10.0.0.4:5000")
  server = endpoint("198.51.100.7:53")
  stranger = endpoint("192.0.2.66:53")

  Console.print("Ann and Bob ask a server from the same port, and Ann gets her answer.")
  anns_question = send(edit gateway, craft.udp(ann, server, "Ann?"), 0s)
  bobs_question = send(edit gateway, craft.udp(bob, server, "Bob?"), 0s)
  receive(edit gateway, craft.udp(server, source(anns_question), "Ann!"), 1s)

  Console.print("A router sends Bob's question back, inside an error.")
  error = craft.icmp_error(stranger.address, public_address, :time_exceeded, bobs_question)
  receive(edit gateway, error, 1s)

  Console.print("A stranger tries Ann's port.")
  receive(edit gateway, craft.udp(stranger, source(anns_question)), 2s)

  Console.print("Bob writes to Ann's public port.")
  _ = send(edit gateway, craft.udp(bob, source(anns_question), "Hi"), 3s)

  Console.print("Cy has to wait for Bob's port, since nobody has answered Bob.")
  _ = send(edit gateway, craft.udp(cy, server), 4s)
  _ = send(edit gateway, craft.udp(cy, server), 3m)
}

// Returns the packet as the gateway left it.
fn send(edit gateway: Gateway, take packet: List<u8>, now: Duration) -> List<u8> {
  before = describe(packet)
  route = gateway.from_inside(edit packet, now) catch refusal {
    Console.print("  {before}\n    refused: {refusal}")
    return packet
  }

  match route {
    :outside => Console.print("  {before}\n    sent out: {describe(packet)}")
    :inside(host) => Console.print("  {before}\n    looped to {host}: {describe(packet)}")
  }

  packet
}

fn receive(edit gateway: Gateway, take packet: List<u8>, now: Duration) {
  before = describe(packet)
  host = gateway.from_outside(edit packet, now) catch refusal {
    Console.print("  {before}\n    refused: {refusal}")
    return
  }

  Console.print("  {before}\n    sent to {host}: {describe(packet)}")
}

// These read the packets above, which have no IP options.
fn describe(packet: [u8]) -> Text {
  is_error = packet[9] == 1
  datagram = if is_error { packet[28..] } else { packet }
  ends = "{source(datagram)} > {destination(datagram)}"
  if is_error { "error about {ends}" } else { ends }
}

fn source(packet: [u8]) -> Endpoint {
  Endpoint { address: :v4(packet.load_be32(12)), port: packet.load_be16(20) }
}

fn destination(packet: [u8]) -> Endpoint {
  Endpoint { address: :v4(packet.load_be32(16)), port: packet.load_be16(22) }
}

fn endpoint(text: Str) -> Endpoint { addr.parse_endpoint(text) else panic("not an endpoint") }
