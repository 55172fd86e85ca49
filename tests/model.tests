// Runs the gateway beside a plain model, which is a list of conversations that's searched from the
// start. It's written from README.md and NOTES.md, and only learns from the gateway which free port
// was picked at random. Every packet that comes out has to equal one that's built from scratch.
import addr { Addr, Endpoint }
import random
import ../craft { ack, fin, rst, syn }
import ../helpers { at, config, forward, ip, public, public_address }
import ../nat {
  BadForward, Config, Forward, ForwardStatus, Gateway, HostLimit, Protocols, Refusal, Route,
  Timeouts,
}

// Two hosts want the same number, and one's number is just past the range.
const hosts = ["10.0.0.2:100", "10.0.0.2:103", "10.0.0.3:100", "10.0.0.3:102"].map(text => at(text))
const peers = ["192.0.2.7:1", "192.0.2.7:2", "192.0.2.8:1"].map(text => at(text))
const routers = ["192.0.2.254", "10.0.0.2", "10.200.0.1", "203.0.113.1"].map(text => ip(text))
const first_port = 100
const port_count = 3

// Time passes in steps of this size, so that a port's rest is about as long as a timeout.
const tick = 20s

const timeouts = Timeouts {
  udp_unanswered: 3 * tick,
  udp_answered: 6 * tick,
  ping: 2 * tick,
  tcp_opening: 4 * tick,
  tcp_open: 20 * tick,
  tcp_closed: 5 * tick,
}

type Kind = udp | tcp | ping

// One packet. If it's an error, it's about a packet that went from `to` to `from`, and a router may
// have sent it in place of `from`.
data Letter {
  kind: Kind,
  from: Endpoint,
  to: Endpoint,
  flags: u8,
  is_error: Bool,
  sequence: u32 = 0,
  router: Addr? = none,
}

// A ping is a request as it goes out, and a reply as it comes in.
fn Letter.bytes(self, is_outgoing: Bool) -> List<u8> {
  if @is_error {
    quote = Letter { ..self, from: @to, to: @from, is_error: false }.bytes(not is_outgoing)
    return craft.icmp_error(@router else @from.address, @to.address, :host_unreachable, quote)
  }

  match @kind {
    :udp => craft.udp(@from, @to, "abc")
    :tcp => craft.tcp(@from, @to, @flags, "abc", @sequence)
    :ping if is_outgoing => craft.echo_request(@from, @to.address, "abc")
    :ping => craft.echo_reply(@from.address, @to, "abc")
  }
}

// The sets say which sides have done something, where true is the inside.
data Talk {
  kind: Kind,
  host: Endpoint,
  port: u16,
  peer: Endpoint,
  is_started_by_host: Bool,
  is_client: Bool = false,
  last_heard: Duration = 0s,
  spoke: Set<Bool> = Set(),
  finished: Set<Bool> = Set(),
  reset_by: Set<Bool> = Set(),
  syn_numbers: Map<Bool, u32> = Map(),
  fin_numbers: Map<Bool, u32> = Map(),
  renumbered: Set<Bool> = Set(),      // Its SYN's number has changed since its FIN.
  requests: Map<Bool, Bool> = Map(),  // Those with no answer yet, and whether each seemed a copy
}

fn Talk.is_closed(self) -> Bool { @finished.size == 2 or not @reset_by.is_empty() }

fn Talk.is_in_handshake(self) -> Bool { not @is_closed() and @spoke.size < 2 }

fn Talk.timeout(self) -> Duration {
  tick * match @kind {
    :ping => 2
    :udp => if @spoke.size == 2 { 6 } else { 3 }
    :tcp => if @is_closed() { 5 } else if @spoke.size == 2 { 20 } else { 4 }
  }
}

// The flags other than these four make no difference.
fn Letter.is_opening(self) -> Bool { @flags & (fin | syn | rst | ack) == syn }

fn Letter.is_syn_without_ack(self) -> Bool {
  @kind is :tcp and not @is_error and @flags & (syn | ack) == syn
}

fn Letter.can_start(self) -> Bool { not @is_error and (@kind is not :tcp or @is_opening()) }

fn Talk.hear(edit self, letter: Letter, side: Bool, now: Duration) {
  if letter.is_error { return }
  if @kind is :tcp { @hear_flags(@flags_that_count(letter, side), side) } else { @spoke.add(side) }
  @last_heard = now
}

fn Talk.hear_flags(edit self, flags: u8, side: Bool) {
  if flags & rst != 0 {
    @reset_by.add(side)
    return
  }

  if flags & (fin | syn | ack) == syn and @is_closed() {
    self = Talk { ..self, spoke: Set(), finished: Set(), reset_by: Set() }
  }

  _ = @reset_by.swap_remove(side)
  if flags & syn != 0 and @finished.size < 2 { _ = @finished.swap_remove(side) }
  if flags & ack != 0 { @spoke.add(side) }
  if flags & fin != 0 and flags & ack != 0 { @finished.add(side) }
}

// A copy's SYN or FIN doesn't count.
fn Talk.flags_that_count(edit self, letter: Letter, side: Bool) -> u8 {
  flags = letter.flags
  number = letter.sequence
  start = @syn_numbers.get(side) else 0
  last_fin = @fin_numbers.get(side)
  if flags & rst != 0 {
    _ = @requests.swap_remove(side)
  } else if flags & syn != 0 {
    answered = if flags & (fin | ack) == ack { @requests.swap_remove(not side) } else { none }
    if answered == true { @hear_flags(syn, not side) }

    has_ended = @finished.has(side) and not @renumbered.has(side) and (last_fin else start) != start
    is_copy = number == start and has_ended and answered is none and @reset_by.is_empty()
    if letter.is_opening() { @requests[side] = is_copy }
    if is_copy { return flags & ~syn }
    if number != start { @renumbered.add(side) }
    @syn_numbers[side] = number
  } else if flags & fin != 0
      and number != start
      and (1 <= start -% number <= 1 << 31 or (@renumbered.has(side) and last_fin == number)) {
    return flags & ~fin
  } else if flags & (fin | ack) == fin | ack and not @finished.has(side) {
    @fin_numbers[side] = number
    _ = @renumbered.swap_remove(side)
    _ = @requests.swap_remove(side)
  }

  flags
}

// A port, and one of the protocols in which a host holds it
data Hold { kind: Kind, host: Endpoint, port: u16 }

fn holds_of(wanted: Forward) -> List<Hold> {
  kinds: List<Kind> = match wanted.protocols {
    :tcp => [:tcp]
    :udp => [:udp]
    :both => [:tcp, :udp]
  }

  kinds.map(kind => Hold { kind, host: wanted.server, port: wanted.public_port })
}

data Model {
  capacity: Int,
  host_limit: Int?,
  keeps_ports: Bool,
  talks: List<Talk> = [],
  forwards: Map<u16, Forward> = Map(),
  holds: Set<Hold> = Set(),
  last_freed: Map<u16, (Addr, Duration)> = Map(),  // Who let each port go, and when
  now: Duration = 0s,
}

// Unlike the gateway, the model sees each expiry as it happens.
fn Model.wait(edit self, ticks: Int) {
  for _ in 0..ticks {
    @now += tick
    now = @now
    @talks.retain(talk => now < talk.last_heard + talk.timeout())
    @free_unused_ports()
  }
}

fn Model.free_unused_ports(edit self) {
  used = Set.of(@talks.map(talk => talk.port) + @forwards.keys())
  for hold in @holds {
    if not used.has(hold.port) { @last_freed[hold.port] = (hold.host.address, @now) }
  }

  @holds.retain(hold => used.has(hold.port))
}

fn Model.find(self, kind: Kind, host: Endpoint, peer: Endpoint) -> Int? {
  @talks.find_where(talk => talk.kind == kind and talk.host == host and talk.peer == peer)
}

fn Model.owner(self, kind: Kind, port: u16) -> Endpoint? {
  @holds.keys().first_where(hold => hold.kind == kind and hold.port == port)?.host
}

fn Model.port_of(self, kind: Kind, host: Endpoint) -> u16? {
  @holds.keys().first_where(hold => hold.kind == kind and hold.host == host)?.port
}

fn Model.free_ports(self) -> List<u16> {
  List
    .filled_by(port_count, i => u16(first_port + i))
    .filter(port => @holds.all(hold => hold.port != port))
}

// The ports that an endpoint may be given
fn Model.choices_for(self, sender: Endpoint) -> List<u16> {
  free = @free_ports()
  if not @keeps_ports or not free.has(sender.port) { return free }

  others = free.filter(port => port != sender.port)
  is_resting = @last_freed.get(sender.port) is some((host, since))
    and host != sender.address
    and @now < since + 2m
  if is_resting and not others.is_empty() { others } else { [sender.port] }
}

fn Model.clients_of(self, port: u16) -> Int {
  @talks.count(talk => talk.is_client and talk.port == port)
}

fn Model.add_forward(edit self, wanted: Forward) -> BadForward? {
  if not hosts.has(wanted.server) { return :not_a_host }

  needed = holds_of(wanted)
  present = @holds.keys().filter(hold => hold.port == wanted.public_port)
  if not present.is_empty() and Set.of(present) != Set.of(needed) { return :port_taken }
  if needed.any(hold => @port_of(hold.kind, hold.host) is some(port) and port != hold.port) {
    return :server_has_port
  }

  @holds.extend(needed)
  @forwards[wanted.public_port] = wanted
  none
}

fn Model.remove_forward(edit self, port: u16) -> Bool {
  was_there = @forwards.swap_remove(port) is not none
  @free_unused_ports()
  was_there
}

fn Model.count_against(self, host: Addr) -> Int {
  @talks.count(talk => talk.is_started_by_host and talk.host.address == host)
}

fn Model.incoming(edit self, letter: Letter) -> Letter fails Refusal {
  port = letter.to.port
  host = @owner(letter.kind, port) else fail :no_conversation
  index = @find(letter.kind, host, letter.from) else {
    limit = @forwards.get(port)?.client_limit else fail :no_conversation
    if not letter.can_start() { fail :no_conversation }
    if @clients_of(port) + 1 > limit { fail :port_at_limit }
    if @talks.size + 1 > @capacity { fail :table_full }

    @talks.push(Talk {
      kind: letter.kind,
      host,
      port,
      peer: letter.from,
      is_started_by_host: false,
      is_client: true,
    })

    @talks.size - 1
  }

  edit talk = @talks[index]
  if talk.is_client
      and not @forwards.has(port)
      and letter.is_syn_without_ack()
      and not talk.is_in_handshake() {
    fail :no_conversation
  }

  talk.hear(letter, false, @now)
  Letter { ..letter, to: host }
}

fn Model.outgoing(edit self, letter: Letter, picked_port: u16) -> Letter fails Refusal {
  kind = letter.kind
  var receiver: Endpoint? = none
  if letter.to.address == public_address {
    receiver = @owner(kind, letter.to.port) else fail :no_conversation
  }

  if @find(kind, letter.from, letter.to) is none {
    if not letter.can_start() { fail :no_conversation }
    if @host_limit is some(limit) and @count_against(letter.from.address) + 1 > limit {
      fail :host_at_limit
    }

    other = if receiver == letter.from { none } else { receiver }
    if @talks.size + (if other is none { 1 } else { 2 }) > @capacity { fail :table_full }

    port = @port_of(kind, letter.from) else {
      if @free_ports().is_empty() { fail :out_of_ports }
      expect @choices_for(letter.from).has(picked_port)
      @holds.add(Hold { kind, host: letter.from, port: picked_port })
      picked_port
    }

    @talks.push(Talk { kind, host: letter.from, port, peer: letter.to, is_started_by_host: true })
    if other is some(host) {
      @talks.push(Talk {
        kind,
        host,
        port: letter.to.port,
        peer: public(port),
        is_started_by_host: false,
      })
    }
  }

  index = @find(kind, letter.from, letter.to) else panic("it was just added")
  @talks[index].hear(letter, true, @now)
  sent = Letter { ..letter, from: public(@talks[index].port) }
  if receiver is none { sent } else { @incoming(sent) }
}

type Outcome = passed(Route) | refused(Refusal)

fn pass(edit gateway: Gateway, edit bytes: [u8], is_outgoing: Bool, now: Duration) -> Outcome {
  (if is_outgoing {
    Outcome.passed(gateway.from_inside(edit bytes, now))
  } else {
    Outcome.passed(:inside(gateway.from_outside(edit bytes, now)))
  }) catch refusal {
    :refused(refusal)
  }
}

// Most packets belong to a conversation that's going on, so that those get far enough to close.
fn random_letter(edit rng: random.Rng, model: Model, is_outgoing: Bool) -> Letter {
  any_flags = u8(rng.below(256))
  flags = [syn, syn, syn | ack, ack, ack, fin | ack, rst, any_flags][rng.below(8)]
  is_error = rng.below(8) == 0
  if rng.below(3) > 0
      and rng.choice(model.talks) is some(talk)
      and (is_outgoing or talk.peer.address != public_address) {
    (from, to) = if is_outgoing { (talk.host, talk.peer) } else { (talk.peer, public(talk.port)) }
    return Letter { kind: talk.kind, from, to, flags, is_error }
  }

  kind = Kind.all[rng.below(3)]
  mapped = public(u16(first_port + rng.below(port_count + 1)))
  var peer = if is_outgoing and rng.below(3) == 0 { mapped } else { peers[rng.below(3)] }
  if kind is :ping { peer.port = 0 }
  (from, to) = if is_outgoing { (hosts[rng.below(hosts.size)], peer) } else { (peer, mapped) }
  Letter { kind, from, to, flags, is_error }
}

// Adds or removes a forward, on a port in the range or the one after it.
fn change_a_forward(edit gateway: Gateway, edit model: Model, edit rng: random.Rng) {
  gateway.advance_to(model.now)
  port = u16(first_port + rng.below(port_count + 1))
  if rng.below(3) == 0 {
    was_removed = {
      gateway.remove_forward(port)
      true
    } catch _ {
      false
    }

    expect was_removed == model.remove_forward(port)
    return
  }

  // Half the time, the server is one that holds the port already.
  anyone = if rng.below(10) == 0 { peers[0] } else { hosts[rng.below(hosts.size)] }
  to = if rng.below(2) == 0 {
    anyone
  } else {
    model.owner(:tcp, port) else model.owner(:udp, port) else anyone
  }

  wanted = forward(Protocols.all[rng.below(3)], port, to, 1 + rng.below(3))
  objection: BadForward? = {
    gateway.add_forward(wanted)
    none
  } catch reason {
    reason
  }

  expect objection == model.add_forward(wanted)
}

type Room = Int where 1 <= it <= 8
type Limit = Int where 1 <= it <= 4

test "the gateway agrees with a plain list of conversations" (seed: u64, capacity: Room) {
  compare_with_model(seed, capacity, none)
}

test "it agrees when hosts have a limit too" (seed: u64, capacity: Room, host_limit: Limit) {
  compare_with_model(seed, capacity, host_limit)
}

test "it agrees as forwards come and go" (seed: u64, capacity: Room, host_limit: Limit?) {
  compare_with_model(seed, capacity, host_limit, has_forwards: true)
}

test "it agrees when hosts keep their ports" (seed: u64, capacity: Room, host_limit: Limit?) {
  compare_with_model(seed, capacity, host_limit, has_forwards: each(false, true), keeps_ports: true)
}

test "it agrees when segments have sequence numbers" (seed: u64, capacity: Room) {
  compare_with_model(seed, capacity, none, has_forwards: true, numbers: [0, 9, 0x8000_0005])
}

fn compare_with_model(
  seed: u64,
  capacity: Room,
  host_limit: HostLimit?,
  has_forwards: Bool = false,
  keeps_ports: Bool = false,
  numbers: [u32] = [0],
) {
  last_port = first_port + port_count - 1
  var gateway = Gateway.new(Config {
    ..config(),
    seed,
    first_port,
    last_port: u16(last_port),
    capacity,
    timeouts,
    host_limit,
    keeps_ports,
  })

  var model = Model { capacity, host_limit, keeps_ports }, rng = random.new(seed)
  for _ in 0..400 {
    if rng.below(6) == 0 { model.wait(rng.below(4)) }
    if rng.below(50) == 0 { model.wait(rng.below(22)) }
    if has_forwards and rng.below(5) == 0 { change_a_forward(edit gateway, edit model, edit rng) }

    // Now and then, a packet comes with a time that has already passed.
    is_late = rng.below(10) == 0
    if is_late { gateway.advance_to(model.now) }
    now = if is_late { model.now - rng.below(10) * tick } else { model.now }

    is_outgoing = rng.below(if has_forwards { 2 } else { 3 }) > 0
    var letter = random_letter(edit rng, model, is_outgoing)
    letter.sequence = numbers[rng.below(numbers.size)]
    if not is_outgoing and rng.below(2) == 0 { letter.router = routers[rng.below(routers.size)] }

    var bytes = letter.bytes(is_outgoing)
    outcome = pass(edit gateway, edit bytes, is_outgoing, now)

    picked_port = bytes.load_be16(if letter.kind is :ping { 24 } else { 20 })
    expected: Letter? = (if is_outgoing {
      model.outgoing(letter, picked_port)
    } else {
      model.incoming(letter)
    }) catch refusal {
      expect outcome == :refused(refusal) and bytes == letter.bytes(is_outgoing)
      none
    }

    if expected is some(sent) {
      expect outcome
        == :passed(if hosts.has(sent.to) { :inside(sent.to.address) } else { :outside })
      expect bytes == sent.bytes(is_outgoing)
    }

    expect gateway.conversation_count() == model.talks.size
    expect gateway.free_port_count() == model.free_ports().size
    for port in u16(first_port)..=u16(first_port + port_count) {
      expect gateway.forward_at(port) == model.forwards.get(port)
        .map(found => ForwardStatus { forward: found, client_count: model.clients_of(port) })
    }
  }
}
