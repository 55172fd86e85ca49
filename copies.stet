// Tells a late copy of a SYN or a FIN from a new one by its sequence number, so that a copy neither
// reopens a connection nor closes one. Most segments have neither flag, and leave the numbers
// unread, which spares them a trip to memory.

must not panic

import ./behavior { History, Phase, Side, ack, fin, is_opening, rst, syn }
import ./packet { Protocol, Segment }
import ./wire { has_fin, has_rst, has_syn, is_acceptance, syn_alone, without_fin }

// The number of a side's latest FIN, and whether that came before its latest SYN
type LastFin = unsent | current(u32) | earlier(u32)

// Whether a side's request for a connection has yet to be answered. One that looks like a copy is
// withheld from the history until then, since a host may start two connections from one number.
type Request = settled | waiting | withheld

type Sender { syn_number: u32 = 0, last_fin: LastFin = :unsent, request: Request = :settled }

pub type Numbers { inside: Sender = Sender {}, outside: Sender = Sender {} }

pub fn Numbers.new() -> Numbers {
  claim result.are_all_zero()

  Numbers {}
}

// Takes note of a packet, as `History.record` does, but leaves out the flag of a copy.
pub inline fn Numbers.record(
  edit self,
  edit history: History,
  protocol: Protocol,
  from: Side,
  segment: Segment,
) -> Phase {
  spec own = (old self).sender(from)
  spec unscreened = heard(old history, protocol, from, segment.flags)
  spec is_syn = has_syn(segment.flags) and not has_rst(segment.flags)
  spec is_fin = has_fin(segment.flags) and not has_syn(segment.flags) and not has_rst(segment.flags)
  spec behind = (Int(own.syn_number) - Int(segment.sequence)).floor_mod(1 << 32)
  claim @sender(from).syn_number == if is_syn { segment.sequence } else { own.syn_number }
  claim @sender(from.other()).syn_number == (old self).sender(from.other()).syn_number

  // Numbers make no difference to a reset, to data or to a connection where they're all 0.
  claim if not is_syn and not is_fin { (history, result) == unscreened }
  claim if (old self).are_all_zero() and segment.sequence == 0 {
    @are_all_zero() and (history, result) == unscreened
  }

  // A FIN counts unless it's up to 2 GB before its side's SYN, or ended an earlier connection.
  claim if is_fin {
    if behind != 0 and (behind <= 1 << 31 or own.last_fin == :earlier(segment.sequence)) {
      (history, result) == heard(old history, protocol, from, without_fin(segment.flags))
    } else {
      (history, result) == unscreened
    }
  }

  // A SYN counts unless it repeats that of a side that has finished since. An answer always counts,
  // and so then does the request that it answers.
  spec others_request = (old self).sender(from.other()).request
  spec is_answer = is_acceptance(segment.flags) and others_request is not :settled
  spec is_repeat = behind == 0
    and (old history).has_finished(from)
    and own.last_fin is :current(ended)
    and ended != segment.sequence
  spec is_old_syn = is_syn and is_repeat and not is_answer and not (old history).is_reset()
  spec is_withheld = is_answer and others_request is :withheld
  claim if is_syn and not is_old_syn and not is_withheld { (history, result) == unscreened }
  claim if is_old_syn and protocol is :tcp {
    history == old history and result == heard(old history, protocol, from, 0).1
  }

  claim if is_withheld {
    asked = heard(old history, protocol, from.other(), syn_alone()).0
    (history, result) == heard(asked, protocol, from, segment.flags)
  }

  var flags = segment.flags
  if flags & (syn | fin | rst) != 0 { flags = @screen(edit history, protocol, from, segment) }
  history.record(protocol, from, flags)
}

// Takes note of a SYN, a FIN or a reset, and returns the flags that count. If this is inlined,
// every packet loads and stores the numbers, which costs a quarter more in a large table.
fn Numbers.screen(
  edit self,
  edit history: History,
  protocol: Protocol,
  from: Side,
  segment: Segment,
) -> u8 {
  flags = segment.flags
  is_answering = is_accepting(flags) and @settle(edit history, protocol, from.other())
  has_finished = history.has_finished(from)
  edit sender = if from is :inside { @inside } else { @outside }
  if flags & rst != 0 {
    sender.request = :settled
  } else if flags & syn != 0 {
    can_be_old = has_finished and not is_answering and not history.is_reset()
    is_copy = can_be_old and sender.is_old_syn(segment.sequence)
    sender.note_syn(segment, is_copy)
    if is_copy { return flags & ~syn }
  } else if sender.is_old_fin(segment.sequence) {
    return flags & ~fin
  } else if flags & ack != 0 and not has_finished {
    sender.last_fin = :current(segment.sequence)
    sender.request = :settled
  }

  flags
}

// Whether a TCP segment agrees to a new connection.
inline fn is_accepting(flags: u8) -> Bool { flags & (fin | syn | rst | ack) == syn | ack }

// Answers a side's request, which then counts after all if it was withheld. Returns false if there
// was none.
inline fn Numbers.settle(
  edit self,
  edit history: History,
  protocol: Protocol,
  asker: Side,
) -> Bool {
  edit sender = if asker is :inside { @inside } else { @outside }
  request = replace(edit sender.request, :settled)
  if request is :withheld { _ = history.record(protocol, asker, syn) }
  request is not :settled
}

inline fn Sender.note_syn(edit self, segment: Segment, is_copy: Bool) {
  if is_opening(segment.flags) {
    @request = if is_copy { :withheld } else { :waiting }
  }

  if segment.sequence != @syn_number and @last_fin is :current(ended) {
    @last_fin = :earlier(ended)
  }

  @syn_number = segment.sequence
}

// No real FIN has its SYN's number, so one that does is from a host that doesn't number its
// segments. Nothing of that host's can be told to be old.
inline fn Sender.is_old_syn(self, number: u32) -> Bool {
  number == @syn_number and @last_fin is :current(ended) and ended != @syn_number
}

// Numbers wrap, so half of them count as coming before the SYN's.
inline fn Sender.is_old_fin(self, number: u32) -> Bool {
  number != @syn_number and (number -% @syn_number >= 1 << 31 or @last_fin == :earlier(number))
}

spec fn heard(history: History, protocol: Protocol, from: Side, flags: u8) -> (History, Phase) {
  var after = history
  phase = after.record(protocol, from, flags)
  (after, phase)
}

spec fn Numbers.sender(self, side: Side) -> Sender {
  if side is :inside { @inside } else { @outside }
}

spec fn Numbers.are_all_zero(self) -> Bool {
  [@inside, @outside].all(
    sender => sender.syn_number == 0
      and sender.last_fin is :unsent | :current(0)
      and sender.request is not :withheld
  )
}

// Whether these are what the same packets leave behind, seen from opposite sides.
pub spec fn Numbers.mirror(self, other: Numbers) -> Bool {
  @inside == other.outside and @outside == other.inside
}
