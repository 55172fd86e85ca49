// Late copies of TCP segments, among connections that have real sequence numbers.
import addr { Endpoint }
import ../craft { ack, fin, syn, tcp }
import ../helpers { ann, at, config, incoming, net, outgoing, public }
import ../nat { Config, Gateway }

const xia = at("198.51.100.7:4000")

fn settings(seed: u64) -> Config { Config { ..config(), inside: net("10.0.0.0/24"), seed } }

type Side = host | peer

fn Side.other(self) -> Side {
  if self is :host { :peer } else { :host }
}

data Segment { from: Side, flags: u8, sequence: u32 = 0, acknowledgment: u32 = 0, size: Size = 0 }

// The next sequence number of each side. They number their segments as TCP does.
data Connection { next: [u32; 2] }

fn Connection.send(edit self, from: Side, flags: u8, size: Size = 0) -> Segment {
  sequence = @next[Int(from)]
  @next[Int(from)] +%= u32(size + Int(flags & (syn | fin) != 0))
  acknowledgment = if flags & ack != 0 { @next[Int(from.other())] } else { 0 }
  Segment { from, flags, sequence, acknowledgment, size }
}

fn Connection.handshake(edit self, opener: Side) -> List<Segment> {
  [@send(opener, syn), @send(opener.other(), syn | ack), @send(opener, ack)]
}

fn Segment.bytes(self, from: Endpoint, to: Endpoint) -> List<u8> {
  tcp(from, to, @flags, List.filled(@size, u8(7)), @sequence, @acknowledgment)
}

// A gateway between a host and Xia
data Link { gateway: Gateway, host: Endpoint, port: u16 = 80 }

// Every segment has to arrive, with the numbers that it was sent with.
fn Link.carry(edit self, segments: [Segment], now: Duration = 0s) {
  for segment in segments {
    if segment.from is :host {
      sent = outgoing(edit @gateway, segment.bytes(@host, xia), now)
      @port = sent.load_be16(20)
      expect sent == segment.bytes(public(@port), xia)
    } else {
      expect incoming(edit @gateway, segment.bytes(xia, public(@port)), now)
        == segment.bytes(xia, @host)
    }
  }
}

fn Link.expect_to_end_at(edit self, end: Duration) {
  @gateway.advance_to(end - 1s)
  expect @gateway.conversation_count() == 1
  @gateway.advance_to(end)
  expect @gateway.conversation_count() == 0
}

test "a late FIN from an earlier connection doesn't cut off a live one" (seed: u64) {
  var link = Link { gateway: Gateway.new(settings(seed)), host: ann }
  less = u32(each(0, 300_000))
  var first = Connection { next: [1000 -% less, 9000 -% less] }
  link.carry(first.handshake(:host))
  closing = [first.send(:host, fin | ack), first.send(:peer, fin | ack), first.send(:host, ack)]
  link.carry(closing)

  var second = Connection { next: [500_000 - less, 700_000 - less] }
  link.carry(second.handshake(:host), 1s)
  link.carry([closing[1]], 2s)
  link.carry([second.send(:host, ack, 1), second.send(:peer, ack, 1)], 300s)
  link.carry([second.send(:host, fin | ack), second.send(:peer, ack)], 600s)
  link.carry([second.send(:peer, fin | ack, 1), second.send(:host, ack)], 840s)
  link.expect_to_end_at(1080s)
}
