// Tells a late copy of a SYN or a FIN from a new one by its sequence number, so that a copy neither
// reopens a connection nor closes one. Most segments have neither flag, and leave the numbers
// unread, which spares them a trip to memory.

must not panic

import ./behavior { History, Phase, Side, ack, fin, is_opening, rst, syn }
import ./packet { Protocol, Segment }
import ./wire { has_fin, has_rst, has_syn, is_acceptance, syn_alone, without_fin }

// The number of a side's latest FIN, and whether that came before its latest SYN
type LastFin = unsent | current(u32) | earlier(u32)

// One side's latest sequence numbers
type Numbers { syn: u32 = 0, last_fin: LastFin = :unsent }

// Whether a side's request for a connection has yet to be answered. One that looks like a copy is
// withheld from the history until then, since a host may start two connections from one number.
type Request = settled | waiting | withheld

type Sender { numbers: Numbers = Numbers {}, request: Request = :settled }

// What a conversation remembers of each side, to know that side's copies
pub type CopyFilter { inside: Sender = Sender {}, outside: Sender = Sender {} }

// What a SYN, a FIN or a reset is taken for. An answer to a withheld request shows that the request
// was no copy, so both of them count.
type Verdict = genuine | old_syn | old_fin | answer_to_withheld

pub fn CopyFilter.new() -> CopyFilter {
  claim result.has_only_zeros()

  CopyFilter {}
}

// Records a packet in its conversation's history, without the SYN or the FIN of a copy. Returns the
// phase that it leaves the conversation in.
pub inline fn follow_packet(
  edit history: History,
  edit filter: CopyFilter,
  protocol: Protocol,
  from: Side,
  segment: Segment,
) -> Phase {
  spec own = (old filter).sender_on(from).numbers
  spec other = (old filter).sender_on(from.other())
  spec unscreened = heard(old history, protocol, from, segment.flags)
  spec is_syn = has_syn(segment.flags) and not has_rst(segment.flags)
  spec is_fin = has_fin(segment.flags) and not has_syn(segment.flags) and not has_rst(segment.flags)
  spec behind = (Int(own.syn) - Int(segment.sequence)).floor_mod(1 << 32)
  claim filter.sender_on(from).numbers.syn == if is_syn { segment.sequence } else { own.syn }
  claim filter.sender_on(from.other()).numbers.syn == other.numbers.syn

  // Numbers make no difference to a reset, to data or to a connection where they're all 0.
  claim if not is_syn and not is_fin { (history, result) == unscreened }
  claim if (old filter).has_only_zeros() and segment.sequence == 0 {
    filter.has_only_zeros() and (history, result) == unscreened
  }

  // A FIN counts unless it's up to 2 GB before its side's SYN, or ended an earlier connection.
  claim if is_fin {
    if behind != 0 and (behind <= 1 << 31 or own.last_fin == :earlier(segment.sequence)) {
      (history, result) == heard(old history, protocol, from, without_fin(segment.flags))
    } else {
      (history, result) == unscreened
    }
  }

  // A SYN counts unless it repeats that of a side that has finished since. An answer always counts,
  // and so then does the request that it answers.
  spec is_answer = is_acceptance(segment.flags) and other.request is not :settled
  spec is_repeat = behind == 0
    and (old history).has_finished(from)
    and own.last_fin is :current(ended)
    and ended != segment.sequence
  spec is_old_syn = is_syn and is_repeat and not is_answer and not (old history).is_reset()
  spec is_withheld = is_answer and other.request is :withheld
  claim if is_syn and not is_old_syn and not is_withheld { (history, result) == unscreened }
  claim if is_old_syn and protocol is :tcp {
    history == old history and result == heard(old history, protocol, from, 0).1
  }

  claim if is_withheld {
    asked = heard(old history, protocol, from.other(), syn_alone()).0
    (history, result) == heard(asked, protocol, from, segment.flags)
  }

  var flags = segment.flags
  if flags & (syn | fin | rst) != 0 {
    flags = apply_filter(edit history, edit filter, protocol, from, segment)
  }

  history.record(protocol, from, flags)
}

// Returns the flags of a segment that count, after recording any withheld request that it answers.
// If this is inlined, every packet loads and stores the filter, which costs a quarter more in a
// large table.
fn apply_filter(
  edit history: History,
  edit filter: CopyFilter,
  protocol: Protocol,
  from: Side,
  segment: Segment,
) -> u8 {
  verdict = filter.screen(history, from, segment)
  match verdict {
    :genuine => segment.flags
    :old_syn => segment.flags & ~syn
    :old_fin => segment.flags & ~fin
    :answer_to_withheld => {
      _ = history.record(protocol, from.other(), syn)
      segment.flags
    }
  }
}

// Takes note of a reset, a SYN or a FIN. A segment with several of those flags is the first of
// them.
inline fn CopyFilter.screen(edit self, history: History, from: Side, segment: Segment) -> Verdict {
  if segment.flags & rst != 0 {
    @sender(from).request = :settled
    :genuine
  } else if segment.flags & syn != 0 {
    @screen_syn(history, from, segment)
  } else {
    @screen_fin(history, from, segment)
  }
}

inline fn CopyFilter.screen_syn(
  edit self,
  history: History,
  from: Side,
  segment: Segment,
) -> Verdict {
  var answered = Request.settled
  if is_accepting(segment.flags) {
    answered = replace(edit @sender(from.other()).request, :settled)
  }

  edit sender = @sender(from)
  can_be_old = history.has_finished(from) and answered is :settled and not history.is_reset()
  is_copy = can_be_old and sender.numbers.is_old_syn(segment.sequence)
  if is_opening(segment.flags) {
    sender.request = if is_copy { :withheld } else { :waiting }
  }

  sender.numbers.note_syn(segment.sequence)

  if is_copy { :old_syn } else if answered is :withheld { :answer_to_withheld } else { :genuine }
}

inline fn CopyFilter.screen_fin(
  edit self,
  history: History,
  from: Side,
  segment: Segment,
) -> Verdict {
  edit sender = @sender(from)
  if sender.numbers.is_old_fin(segment.sequence) { return :old_fin }

  // Only the FIN that finishes its side is remembered.
  if segment.flags & ack != 0 and not history.has_finished(from) {
    sender.numbers.last_fin = :current(segment.sequence)
    sender.request = :settled
  }

  :genuine
}

inline fn CopyFilter.sender(self, side: Side) -> edit Sender {
  if side is :inside { @inside } else { @outside }
}

// Whether a TCP segment agrees to a new connection.
inline fn is_accepting(flags: u8) -> Bool { flags & (fin | syn | rst | ack) == syn | ack }

inline fn Numbers.note_syn(edit self, number: u32) {
  if number != @syn and @last_fin is :current(ended) { @last_fin = :earlier(ended) }
  @syn = number
}

// No real FIN has its SYN's number, so one that does is from a host that doesn't number its
// segments. Nothing of that host's can be told to be old.
inline fn Numbers.is_old_syn(self, number: u32) -> Bool {
  number == @syn and @last_fin is :current(ended) and ended != @syn
}

// Numbers wrap, so half of them count as coming before the SYN's.
inline fn Numbers.is_old_fin(self, number: u32) -> Bool {
  number != @syn and (number -% @syn >= 1 << 31 or @last_fin == :earlier(number))
}

spec fn heard(history: History, protocol: Protocol, from: Side, flags: u8) -> (History, Phase) {
  var after = history
  phase = after.record(protocol, from, flags)
  (after, phase)
}

spec fn CopyFilter.sender_on(self, side: Side) -> Sender {
  if side is :inside { @inside } else { @outside }
}

spec fn CopyFilter.has_only_zeros(self) -> Bool {
  [@inside, @outside].all(
    sender => sender.numbers.syn == 0
      and sender.numbers.last_fin is :unsent | :current(0)
      and sender.request is not :withheld
  )
}

// Whether these are what the same packets leave behind, seen from opposite sides.
pub spec fn CopyFilter.mirrors(self, other: CopyFilter) -> Bool {
  @inside == other.outside and @outside == other.inside
}
