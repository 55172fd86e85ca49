// Runs the gateway beside a plain model, which is a list of conversations that's searched from the
// start. It's written from README.md and NOTES.md, and only learns from the gateway which free port
// was picked. Every packet that comes out has to equal one that's built from scratch.
import addr { Addr, Endpoint }
import random
import ../craft { ack, fin, rst, syn }
import ../helpers { at, config, public, public_address }
import ../nat { Config, Gateway, HostLimit, Refusal, Route, Timeouts }

const hosts = ["10.0.0.2:1", "10.0.0.2:2", "10.0.0.3:1"].map(text => at(text))
const peers = ["192.0.2.7:1", "192.0.2.7:2", "192.0.2.8:1"].map(text => at(text))
const first_port = 100
const port_count = 3

const timeouts = Timeouts {
  udp_unanswered: 3s,
  udp_answered: 6s,
  ping: 2s,
  tcp_opening: 4s,
  tcp_open: 20s,
  tcp_closed: 5s,
}

type Kind = udp | tcp | ping

// One packet. If it's an error, it's about a packet that went from `to` to `from`.
data Letter { kind: Kind, from: Endpoint, to: Endpoint, flags: u8, is_error: Bool }

// A ping is a request as it goes out, and a reply as it comes in.
fn Letter.bytes(self, is_outgoing: Bool) -> List<u8> {
  if @is_error {
    quote = Letter { ..self, from: @to, to: @from, is_error: false }.bytes(not is_outgoing)
    return craft.icmp_error(@from.address, @to.address, :host_unreachable, quote)
  }

  match @kind {
    :udp => craft.udp(@from, @to, "abc")
    :tcp => craft.tcp(@from, @to, @flags, "abc")
    :ping if is_outgoing => craft.echo_request(@from, @to.address, "abc")
    :ping => craft.echo_reply(@from.address, @to, "abc")
  }
}

// The sets say which sides have done something, where true is the inside.
data Talk {
  kind: Kind,
  host: Endpoint,
  port: u16,
  peer: Endpoint,
  is_started_by_host: Bool,
  last_heard: Duration = 0s,
  spoke: Set<Bool> = Set(),
  finished: Set<Bool> = Set(),
  reset_by: Set<Bool> = Set(),
}

fn Talk.is_closed(self) -> Bool { @finished.size == 2 or not @reset_by.is_empty() }

fn Talk.timeout(self) -> Duration {
  match @kind {
    :ping => 2s
    :udp => if @spoke.size == 2 { 6s } else { 3s }
    :tcp => if @is_closed() { 5s } else if @spoke.size == 2 { 20s } else { 4s }
  }
}

// The flags other than these four make no difference.
fn Letter.is_opening(self) -> Bool { @flags & (fin | syn | rst | ack) == syn }

fn Talk.hear(edit self, letter: Letter, side: Bool, now: Duration) {
  if letter.is_error { return }
  flags = letter.flags
  if @kind is not :tcp {
    @spoke.add(side)
  } else if flags & rst != 0 {
    @reset_by.add(side)
  } else {
    if letter.is_opening() and @is_closed() {
      self = Talk {
        kind: @kind,
        host: @host,
        port: @port,
        peer: @peer,
        is_started_by_host: @is_started_by_host,
      }
    }

    _ = @reset_by.swap_remove(side)
    if flags & syn != 0 and @finished.size < 2 { _ = @finished.swap_remove(side) }
    if flags & ack != 0 { @spoke.add(side) }
    if flags & fin != 0 and flags & ack != 0 { @finished.add(side) }
  }

  @last_heard = now
}

data Model { capacity: Int, host_limit: Int?, talks: List<Talk> = [], now: Duration = 0s }

fn Model.wait(edit self, time: Duration) {
  @now += time
  now = @now
  @talks.retain(talk => now < talk.last_heard + talk.timeout())
}

fn Model.find(self, kind: Kind, host: Endpoint, peer: Endpoint) -> Int? {
  @talks.find_where(talk => talk.kind == kind and talk.host == host and talk.peer == peer)
}

fn Model.owner(self, kind: Kind, port: u16) -> Endpoint? {
  @talks.first_where(talk => talk.kind == kind and talk.port == port)?.host
}

fn Model.ports(self) -> Set<u16> { Set.of(@talks.map(talk => talk.port)) }

fn Model.count_against(self, host: Addr) -> Int {
  @talks.count(talk => talk.is_started_by_host and talk.host.address == host)
}

fn Model.incoming(edit self, letter: Letter) -> Letter fails Refusal {
  host = @owner(letter.kind, letter.to.port) else fail :no_conversation
  index = @find(letter.kind, host, letter.from) else fail :no_conversation
  @talks[index].hear(letter, false, @now)
  Letter { ..letter, to: host }
}

fn Model.outgoing(edit self, letter: Letter, picked_port: u16) -> Letter fails Refusal {
  kind = letter.kind
  var receiver: Endpoint? = none
  if letter.to.address == public_address {
    receiver = @owner(kind, letter.to.port) else fail :no_conversation
  }

  if @find(kind, letter.from, letter.to) is none {
    if letter.is_error or (kind is :tcp and not letter.is_opening()) { fail :no_conversation }
    if @host_limit is some(limit) and @count_against(letter.from.address) + 1 > limit {
      fail :host_at_limit
    }

    other = if receiver == letter.from { none } else { receiver }
    if @talks.size + (if other is none { 1 } else { 2 }) > @capacity { fail :table_full }

    port = @talks.first_where(talk => talk.kind == kind and talk.host == letter.from)?.port else {
      if @ports().size == port_count { fail :out_of_ports }
      expect first_port <= picked_port < first_port + port_count and not @ports().has(picked_port)
      picked_port
    }

    @talks.push(Talk { kind, host: letter.from, port, peer: letter.to, is_started_by_host: true })
    if other is some(host) {
      @talks.push(Talk {
        kind,
        host,
        port: letter.to.port,
        peer: public(port),
        is_started_by_host: false,
      })
    }
  }

  index = @find(kind, letter.from, letter.to) else panic("it was just added")
  @talks[index].hear(letter, true, @now)
  sent = Letter { ..letter, from: public(@talks[index].port) }
  if receiver is none { sent } else { @incoming(sent) }
}

type Outcome = passed(Route) | refused(Refusal)

fn pass(edit gateway: Gateway, edit bytes: [u8], is_outgoing: Bool, now: Duration) -> Outcome {
  (if is_outgoing {
    Outcome.passed(gateway.from_inside(edit bytes, now))
  } else {
    Outcome.passed(:inside(gateway.from_outside(edit bytes, now)))
  }) catch refusal {
    :refused(refusal)
  }
}

// Most packets belong to a conversation that's going on, so that those get far enough to close.
fn random_letter(edit rng: random.Rng, model: Model, is_outgoing: Bool) -> Letter {
  any_flags = u8(rng.below(256))
  flags = [syn, syn, syn | ack, ack, ack, fin | ack, rst, any_flags][rng.below(8)]
  is_error = rng.below(8) == 0
  if rng.below(3) > 0
      and rng.choice(model.talks) is some(talk)
      and (is_outgoing or talk.peer.address != public_address) {
    (from, to) = if is_outgoing { (talk.host, talk.peer) } else { (talk.peer, public(talk.port)) }
    return Letter { kind: talk.kind, from, to, flags, is_error }
  }

  kind = Kind.all[rng.below(3)]
  mapped = public(u16(first_port + rng.below(port_count + 1)))
  var peer = if is_outgoing and rng.below(3) == 0 { mapped } else { peers[rng.below(3)] }
  if kind is :ping { peer.port = 0 }
  (from, to) = if is_outgoing { (hosts[rng.below(3)], peer) } else { (peer, mapped) }
  Letter { kind, from, to, flags, is_error }
}

type Room = Int where 1 <= it <= 8
type Limit = Int where 1 <= it <= 4

test "the gateway agrees with a plain list of conversations" (seed: u64, capacity: Room) {
  compare_with_model(seed, capacity, none)
}

test "it agrees when hosts have a limit too" (seed: u64, capacity: Room, host_limit: Limit) {
  compare_with_model(seed, capacity, host_limit)
}

fn compare_with_model(seed: u64, capacity: Room, host_limit: HostLimit?) {
  last_port = first_port + port_count - 1
  var gateway = Gateway.new(Config {
    ..config(),
    seed,
    first_port,
    last_port: u16(last_port),
    capacity,
    timeouts,
    host_limit,
  })

  var model = Model { capacity, host_limit }, rng = random.new(seed)
  for _ in 0..400 {
    if rng.below(6) == 0 { model.wait(rng.below(4) * 1s) }
    if rng.below(50) == 0 { model.wait(rng.below(22) * 1s) }

    // Now and then, a packet comes with a time that has already passed.
    is_late = rng.below(10) == 0
    if is_late { gateway.advance_to(model.now) }
    now = if is_late { model.now - rng.below(10) * 1s } else { model.now }

    is_outgoing = rng.below(3) > 0
    letter = random_letter(edit rng, model, is_outgoing)
    var bytes = letter.bytes(is_outgoing)
    outcome = pass(edit gateway, edit bytes, is_outgoing, now)

    picked_port = bytes.load_be16(if letter.kind is :ping { 24 } else { 20 })
    expected: Letter? = (if is_outgoing {
      model.outgoing(letter, picked_port)
    } else {
      model.incoming(letter)
    }) catch refusal {
      expect outcome == :refused(refusal) and bytes == letter.bytes(is_outgoing)
      none
    }

    if expected is some(sent) {
      expect outcome
        == :passed(if hosts.has(sent.to) { :inside(sent.to.address) } else { :outside })
      expect bytes == sent.bytes(is_outgoing)
    }

    expect gateway.conversation_count() == model.talks.size
    expect gateway.free_port_count() == port_count - model.ports().size
  }
}
