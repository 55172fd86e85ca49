// Outside peers that start conversations through a forward.
import ../craft { ack, icmp_error, syn, tcp, udp }
import ../helpers {
  ann, at, config, forward, incoming, looped, net, outgoing, public, public_address, send,
}
import ../nat { Config, Gateway }

const web = at("10.0.0.5:8080")
const xia = at("198.51.100.7:4000")
const yan = at("198.51.100.8:4000")
const zoe = at("198.51.100.9:4000")

fn settings() -> Config { Config { ..config(), inside: net("10.0.0.0/24") } }

fn clients(gateway: Gateway, port: u16) -> Int? { gateway.forward_at(port)?.client_count }

test "a stranger gets in by a SYN, and is a client until its conversation expires" {
  var gateway = Gateway.new(settings())
  gateway.add_forward(forward(:tcp, 80, web, 10))
  quote = tcp(public(80), xia, ack)
  error = icmp_error(yan.address, public_address, :time_exceeded, quote)
  for packet in [
    tcp(xia, public(80), ack),
    tcp(xia, public(80), syn | ack),
    udp(xia, public(80)),
    tcp(xia, public(81), syn),
    error,
  ] {
    expect incoming(edit gateway, packet) fails :no_conversation
  }

  expect incoming(edit gateway, tcp(xia, public(80), syn)) == tcp(xia, web, syn)
  expect outgoing(edit gateway, tcp(web, xia, syn | ack)) == tcp(public(80), xia, syn | ack)
  expect incoming(edit gateway, tcp(xia, public(80), ack)) == tcp(xia, web, ack)
  expect incoming(edit gateway, error)
    == icmp_error(yan.address, web.address, :time_exceeded, tcp(web, xia, ack))
  expect gateway.conversation_count() == 1 and clients(gateway, 80) == 1
  expect gateway.free_port_count() == 64_512

  gateway.advance_to(7439s)
  expect clients(gateway, 80) == 1
  gateway.advance_to(7440s)
  expect clients(gateway, 80) == 0
  expect incoming(edit gateway, tcp(yan, public(80), syn), 7440s) == tcp(yan, web, syn)
}

test "a peer's TCP and UDP conversations with one port are separate clients" {
  var gateway = Gateway.new(settings())
  gateway.add_forward(forward(:both, 53, web, 2))
  expect incoming(edit gateway, udp(xia, public(53))) == udp(xia, web)
  expect incoming(edit gateway, tcp(xia, public(53), syn)) == tcp(xia, web, syn)
  expect gateway.conversation_count() == 2 and clients(gateway, 53) == 2

  error = icmp_error(web.address, xia.address, :port_unreachable, udp(xia, web))
  expect outgoing(edit gateway, error, 119s)
    == icmp_error(public_address, xia.address, :port_unreachable, udp(xia, public(53)))

  var question = udp(yan, public(53))
  expect gateway.from_outside(edit question, 119s) fails :port_at_limit
  expect question == udp(yan, public(53))

  expect incoming(edit gateway, question, 120s) == udp(yan, web)
  expect send(edit gateway, udp(web, yan), 120s) == public(53)
  expect send(edit gateway, tcp(web, xia, syn | ack), 120s) == public(53)
}

test "clients count against no host, and what inside hosts start aren't clients" {
  var gateway = Gateway.new(Config { ..settings(), host_limit: 1 })
  gateway.add_forward(forward(:udp, 53, web, 1))
  expect incoming(edit gateway, udp(xia, public(53))) == udp(xia, web)
  expect send(edit gateway, udp(web, xia)) == public(53)
  expect send(edit gateway, udp(web, yan)) == public(53)
  expect incoming(edit gateway, udp(yan, public(53))) == udp(yan, web)
  expect outgoing(edit gateway, udp(web, zoe)) fails :host_at_limit
  expect incoming(edit gateway, udp(zoe, public(53))) fails :port_at_limit

  question = looped(edit gateway, udp(ann, public(53)), web.address)
  as_ann = public(question.load_be16(20))
  expect question == udp(as_ann, web)
  expect looped(edit gateway, udp(web, as_ann), ann.address) == udp(public(53), ann)
  expect gateway.conversation_count() == 4 and clients(gateway, 53) == 1
}

test "the client limit comes before a full table" {
  var gateway = Gateway.new(Config { ..settings(), capacity: 2 })
  gateway.add_forward(forward(:udp, 53, web, 1))
  gateway.add_forward(forward(:tcp, 80, web, 5))
  _ = incoming(edit gateway, udp(xia, public(53)))
  _ = send(edit gateway, udp(ann, xia))
  expect incoming(edit gateway, udp(yan, public(53))) fails :port_at_limit
  expect incoming(edit gateway, tcp(yan, public(80), syn)) fails :table_full
  expect clients(gateway, 80) == 0
  expect incoming(edit gateway, udp(xia, public(53))) == udp(xia, web)
}
