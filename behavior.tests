// In a script, > is a packet from the inside and < is one from the outside. The letters after it
// are its TCP flags.
fn phase_after(protocol: Protocol, script: Str) -> Phase? {
  var history = History.new(), phase: Phase? = none
  for word in script.words() {
    var flags: u8 = 0
    for (letter, flag) in [("F", fin), ("S", syn), ("R", rst), ("A", ack)] {
      if word.contains(letter) { flags |= flag }
    }

    phase = history.record(protocol, if word.starts_with(">") { :inside } else { :outside }, flags)
  }

  phase
}

test phase_after {
  :icmp, "> <"                 => :ping
  :udp, "> > >"                => :udp_unanswered
  :udp, "< <"                  => :udp_unanswered
  :udp, "> < >"                => :udp_answered

  :tcp, ">S >S >A"             => :tcp_opening
  :tcp, ">S <SA"               => :tcp_opening
  :tcp, ">S <SA >A"            => :tcp_open
  :tcp, ">S <S >SA <SA"        => :tcp_open
  :tcp, ">S <RA"               => :tcp_closed
  :tcp, ">S <SA >A >FA <A >A"  => :tcp_open
  :tcp, ">S <SA >A >FA <FA >A" => :tcp_closed
}

test "a reset is forgotten only if the side that seemed to send it carries on" {
  expect phase_after(:tcp, ">S <SA >A <R >A") == :tcp_closed
  expect phase_after(:tcp, ">S <SA >A <R >A <A") == :tcp_open
  expect phase_after(:tcp, ">S <SA >A >R <A") == :tcp_closed
  expect phase_after(:tcp, ">S <SA >A <R >R >A") == :tcp_closed
  expect phase_after(:tcp, ">S <SA >A <R >R >A <A") == :tcp_open
}

test "a stray SYN or a FIN without an ACK doesn't shorten an open connection's life" {
  expect phase_after(:tcp, ">S <SA >A <S") == :tcp_open
  expect phase_after(:tcp, ">S <SA >A >FA <S") == :tcp_open
  expect phase_after(:tcp, ">S <SA >A >FA <F") == :tcp_open
}

test "a new connection between the same endpoints starts afresh" {
  expect phase_after(:tcp, ">S <SA >A >FA <FA >S") == :tcp_opening
  expect phase_after(:tcp, ">S <RA >S <SA >A") == :tcp_open
  expect phase_after(:tcp, ">S <SA >A <FA >S <SA >A >FA") == :tcp_open
}

test "a phase has its own timeout" {
  timeouts = Timeouts {
    udp_unanswered: 1s,
    udp_answered: 2s,
    ping: 3s,
    tcp_opening: 4s,
    tcp_open: 5s,
    tcp_closed: 6s,
  }

  phases = [Phase.udp_unanswered, :udp_answered, :ping, :tcp_opening, :tcp_open, :tcp_closed]
  expect phases.map(phase => timeouts.of_phase(phase)) == [1s, 2s, 3s, 4s, 5s, 6s]
}
