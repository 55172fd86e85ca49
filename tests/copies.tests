// Late copies of TCP segments, among connections that have real sequence numbers.
import addr { Endpoint }
import random
import ../craft { ack, fin, rst, syn, tcp }
import ../helpers {
  ann, expect_to_end_at, forward, incoming, outgoing, public, small_config, web, xia, yan,
}
import ../nat { Config, Gateway, Timeouts }

type Side = host | peer

fn Side.other(self) -> Side {
  if self is :host { :peer } else { :host }
}

data Segment { from: Side, flags: u8, sequence: u32 = 0, acknowledgment: u32 = 0, size: Size = 0 }

// The next sequence number of each side. They number their segments as TCP does.
data Connection { next: [u32; 2] }

fn Connection.send(edit self, from: Side, flags: u8, size: Size = 0) -> Segment {
  sequence = @next[Int(from)]
  @next[Int(from)] +%= u32(size + Int(flags & (syn | fin) != 0))
  acknowledgment = if flags & ack != 0 { @next[Int(from.other())] } else { 0 }
  Segment { from, flags, sequence, acknowledgment, size }
}

fn Connection.handshake(edit self, opener: Side) -> List<Segment> {
  [@send(opener, syn), @send(opener.other(), syn | ack), @send(opener, ack)]
}

fn Segment.bytes(self, from: Endpoint, to: Endpoint) -> List<u8> {
  tcp(from, to, @flags, List.filled(@size, u8(7)), @sequence, @acknowledgment)
}

// A gateway between a host and Xia
data Link { gateway: Gateway, host: Endpoint, port: u16 = 80 }

// Every segment has to arrive, with the numbers that it was sent with.
fn Link.carry(edit self, segments: [Segment], now: Duration = 0s) {
  for segment in segments {
    if segment.from is :host {
      sent = outgoing(edit @gateway, segment.bytes(@host, xia), now)
      @port = sent.load_be16(20)
      expect sent == segment.bytes(public(@port), xia)
    } else {
      expect incoming(edit @gateway, segment.bytes(xia, public(@port)), now)
        == segment.bytes(xia, @host)
    }
  }
}

test "a late FIN from an earlier connection doesn't cut off a live one" (seed: u64) {
  var link = Link { gateway: Gateway.new(small_config(seed)), host: ann }
  less = u32(each(0, 300_000))
  var first = Connection { next: [1000 -% less, 9000 -% less] }
  link.carry(first.handshake(:host))
  closing = [first.send(:host, fin | ack), first.send(:peer, fin | ack), first.send(:host, ack)]
  link.carry(closing)

  var second = Connection { next: [500_000 - less, 700_000 - less] }
  link.carry(second.handshake(:host), 1s)
  link.carry([closing[1]], 2s)
  link.carry([second.send(:host, ack, 1), second.send(:peer, ack, 1)], 300s)
  link.carry([second.send(:host, fin | ack), second.send(:peer, ack)], 600s)
  link.carry([second.send(:peer, fin | ack, 1), second.send(:host, ack)], 840s)
  expect_to_end_at(link.gateway, 1080s)
}

test "a FIN that's numbered before its SYN is old, even if the gateway never saw its connection" {
  var link = Link { gateway: Gateway.new(small_config()), host: ann }
  var connection = Connection { next: [500_000, 700_000] }
  link.carry(connection.handshake(:host))
  behind = u32(each(1, 691_000, 1 << 31))
  link.carry([Segment { from: :peer, flags: fin | ack, sequence: 700_000 -% behind }])
  link.carry([connection.send(:host, fin | ack)])
  expect_to_end_at(link.gateway, 124m)
}

test "a FIN counts up to 2 GB after its SYN, and past that the connection keeps the longer timeout" {
  var link = Link { gateway: Gateway.new(small_config()), host: ann }
  var connection = Connection { next: [1000, 9000] }
  link.carry(connection.handshake(:host))
  (sent, timeout) = each((u32(0x7fff_fffe), 4m), (u32(0x7fff_ffff), 124m))
  connection.next[0] += sent
  link.carry([connection.send(:host, fin | ack), connection.send(:peer, fin | ack)])
  expect_to_end_at(link.gateway, timeout)
}

// Ann has connected with 1,000 and 9,000, and closed. This returns that connection's segments too.
fn after_first_connection(seed: u64) -> (Link, List<Segment>) {
  var link = Link { gateway: Gateway.new(small_config(seed)), host: ann }
  var first = Connection { next: [1000, 9000] }
  segments = first.handshake(:host)
    + [first.send(:host, fin | ack), first.send(:peer, fin | ack), first.send(:host, ack)]
  link.carry(segments)
  (link, segments)
}

test "an old FIN counts if both connections start from the same numbers" (seed: u64) {
  var (link, earlier) = after_first_connection(seed)
  var second = Connection { next: [1000, 9000] }
  link.carry(second.handshake(:host), 1s)
  peers_fin = earlier[4]
  has_copy = each(true, false)
  if has_copy { link.carry([peers_fin], 2s) }
  link.carry([second.send(:host, fin | ack)], 3s)
  expect_to_end_at(link.gateway, if has_copy { 243s } else { 7443s })
}

test "an earlier connection's SYN looks new, and cancels its side's FIN" (seed: u64) {
  var (link, earlier) = after_first_connection(seed)
  var second = Connection { next: [500_000, 700_000] }
  link.carry(second.handshake(:host) + [second.send(:host, fin | ack)], 1s)
  hosts_syn = earlier[0]
  has_copy = each(true, false)
  if has_copy { link.carry([hosts_syn], 2s) }
  link.carry([second.send(:peer, fin | ack)], 3s)
  expect_to_end_at(link.gateway, if has_copy { 7443s } else { 243s })
}

// Xia has port 80's only place, and has sent a FIN. This returns her SYN too.
fn half_closed_client(seed: u64, edit connection: Connection) -> (Link, Segment) {
  var link = Link { gateway: Gateway.new(small_config(seed)), host: web }
  link.gateway.add_forward(forward(:tcp, 80, web, 1))
  handshake = connection.handshake(:peer)
  link.carry(handshake + [connection.send(:peer, fin | ack)])
  (link, handshake[0])
}

fn Link.expect_room_for_yan_at(edit self, now: Duration) {
  expect incoming(edit @gateway, tcp(yan, public(80), syn), now - 1s) fails :port_at_limit
  expect incoming(edit @gateway, tcp(yan, public(80), syn), now) == tcp(yan, web, syn)
}

test "a late SYN doesn't keep a closed connection's place for hours" (seed: u64) {
  var connection = Connection { next: [9000, each(u32(1000), 0, 0xffff_ffff)] }
  var (link, opening) = half_closed_client(seed, edit connection)
  link.carry([opening], 1s)
  link.carry([connection.send(:host, fin | ack), connection.send(:peer, ack)], 2s)
  link.expect_room_for_yan_at(242s)
}

test "a new connection doesn't inherit the last one's FIN, whatever its numbers" (seed: u64) {
  var first = Connection { next: [9000, 1000] }
  var (link, _) = half_closed_client(seed, edit first)
  var second = Connection {
    next: each([u32(700_000), 500_000], [700, 500], [700_000, 1000], [9000, 1000]),
  }

  link.carry(second.handshake(:peer), 1s)
  link.carry([second.send(:host, fin | ack), second.send(:peer, ack)], 2s)
  link.expect_room_for_yan_at(7442s)
}

test "with every number 0, a second SYN is a new connection" (seed: u64) {
  var link = Link { gateway: Gateway.new(small_config(seed)), host: web }
  link.gateway.add_forward(forward(:tcp, 80, web, 1))
  var connection = Connection { next: [0, 0] }
  link.carry(without_numbers(connection.handshake(:peer) + [connection.send(:peer, fin | ack)]))
  link.carry([Segment { from: :peer, flags: syn }], 1s)
  link.carry(without_numbers([connection.send(:host, fin | ack), connection.send(:peer, ack)]), 2s)
  link.expect_room_for_yan_at(7442s)
}

test "a copy restarts the timer" {
  var connection = Connection { next: [9000, 1000] }
  var (link, opening) = half_closed_client(1, edit connection)
  link.carry([connection.send(:host, fin | ack)])
  link.carry([each(opening, Segment { from: :peer, flags: fin | ack, sequence: 7 })], 100s)
  expect_to_end_at(link.gateway, 340s, frees_port: false)
}

// The rest of these tests draw their connections. Each compares a conversation with one that has no
// copies to mislead the gateway, and whose numbers are all 0, as in model.tests.

// Either side can connect, and each phase has its own timeout.
fn forwarded_link() -> Link {
  timeouts = Timeouts { tcp_opening: 1m, tcp_closed: 2m, tcp_open: 3m }
  var gateway = Gateway.new(Config { ..small_config(), capacity: 1, timeouts })
  gateway.add_forward(forward(:tcp, 80, web, 1))
  Link { gateway, host: web }
}

// Returns how long a conversation of these segments lasts, and leaves the gateway empty.
fn Link.timeout_after(edit self, segments: [Segment], edit now: Duration) -> Duration {
  started = now
  @carry(segments, now)
  while @gateway.conversation_count() > 0 {
    now += 1m
    @gateway.advance_to(now)
  }

  now - started
}

fn without_numbers(segments: [Segment]) -> List<Segment> {
  segments.map(segment => Segment { ..segment, sequence: 0, acknowledgment: 0 })
}

// A whole connection. In a long one, each segment of data stands for up to 512 MB before it.
fn Connection.draw(take self, edit rng: random.Rng, is_long: Bool = false) -> List<Segment> {
  var segments = @handshake(Side.all[rng.below(2)])
  for _ in 0..rng.below(5) {
    from = Side.all[rng.below(2)]
    if is_long { @next[Int(from)] +%= u32(rng.below((1 << 29) - 100)) }
    segments.push(@send(from, ack, rng.below(20)))
  }

  closer = Side.all[rng.below(2)]
  other = closer.other()
  segments + match rng.below(4) {
    0 => [@send(closer, rst | ack)]
    1 => [@send(closer, fin | ack), @send(other, fin | ack), @send(closer, ack)]
    2 => [
      @send(closer, fin | ack, 3),
      @send(other, ack, 5),
      @send(other, fin | ack, 2),
      @send(closer, ack),
    ]
    else => {
      // The FINs cross.
      var unaware = copy self
      crossing = unaware.send(other, fin | ack)
      first = @send(closer, fin | ack)
      @next[Int(other)] +%= 1
      [first, crossing, @send(closer, ack), @send(other, ack)]
    }
  }
}

fn any_numbers(edit rng: random.Rng) -> Connection {
  Connection { next: [u32(rng.below(1 << 32)), u32(rng.below(1 << 32))] }
}

// Numbers that are ahead of these or behind them, by enough to tell the connections apart
fn Connection.unlike(self, edit rng: random.Rng) -> Connection {
  var next = @next
  for edit number in next {
    distance = u32(1000 + rng.below(1 << (1 + rng.below(31))))
    number = if rng.below(2) == 0 { number +% distance } else { number -% distance }
  }

  Connection { next }
}

// Stops a connection anywhere after its first few segments.
fn cut(segments: [Segment], at_least: Int, edit rng: random.Rng) -> List<Segment> {
  copy segments[..at_least + rng.below(segments.size - at_least + 1)]
}

test "without copies, a connection's numbers make no difference to it" (seed: u64) {
  var link = forwarded_link(), rng = random.new(seed), now = 0s
  for _ in 0..20 {
    first = any_numbers(edit rng)
    second = if rng.below(2) == 0 { first } else { any_numbers(edit rng) }
    segments = cut(first.draw(edit rng, is_long: rng.below(2) == 0), 3, edit rng)
      + cut(second.draw(edit rng, is_long: rng.below(2) == 0), 2, edit rng)
    expect link.timeout_after(segments, edit now)
      == link.timeout_after(without_numbers(segments), edit now)
  }
}

test "an earlier connection's FINs and data count for no more than ACKs" (seed: u64) {
  var link = forwarded_link(), rng = random.new(seed), now = 0s
  for _ in 0..20 {
    numbers = any_numbers(edit rng)
    earlier = cut(numbers.draw(edit rng), 3, edit rng)
    late = earlier.filter(segment => segment.flags & (syn | rst) == 0)
    var segments = earlier + cut(numbers.unlike(edit rng).draw(edit rng), 2, edit rng)
    var plain = without_numbers(segments)

    // The new connection's numbers are known from its second segment on.
    for _ in 0..=rng.below(4) {
      place = earlier.size + 2 + rng.below(segments.size - earlier.size - 1)
      stray = late[rng.below(late.size)]
      segments.insert(place, stray)
      plain.insert(place, Segment { from: stray.from, flags: ack })
    }

    expect link.timeout_after(segments, edit now) == link.timeout_after(plain, edit now)
  }
}

test "copies of either side's SYN change nothing, wherever they come before a reset" (seed: u64) {
  var link = forwarded_link(), rng = random.new(seed), now = 0s
  for _ in 0..20 {
    var segments = cut(any_numbers(edit rng).draw(edit rng), 3, edit rng)
    var plain = without_numbers(segments)
    stray = segments[rng.below(2)]
    for _ in 0..=rng.below(3) {
      last_place = segments.find_where(segment => segment.flags & rst != 0) else segments.size
      place = 2 + rng.below(last_place - 1)
      segments.insert(place, stray)
      plain.insert(place, Segment { from: stray.from, flags: stray.flags & ~syn })
    }

    expect link.timeout_after(segments, edit now) == link.timeout_after(plain, edit now)
  }
}
