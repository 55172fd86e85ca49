// Tells a late copy of a FIN from a new one by its sequence number, so that a copy can't close a
// connection. Only SYNs and FINs are looked at, which spares other packets a read from memory.

must not panic

import ./behavior { History, Phase, Side, ack, fin, rst, syn }
import ./packet { Protocol, Segment }

// The number of a side's latest FIN, and whether that came before its latest SYN
type LastFin = unsent | current(u32) | earlier(u32)

type Sender { syn_number: u32 = 0, last_fin: LastFin = :unsent }

pub type Numbers { inside: Sender = Sender {}, outside: Sender = Sender {} }

pub fn Numbers.new() -> Numbers {
  claim result.are_all_zero()

  Numbers {}
}

// Takes note of a packet, as `History.record` does, but leaves out the flag of a copy.
pub inline fn Numbers.record(
  edit self,
  edit history: History,
  protocol: Protocol,
  from: Side,
  segment: Segment,
) -> Phase {
  spec own = (old self).sender(from)
  spec unscreened = heard(old history, protocol, from, segment.flags)

  // A FIN that's up to 2 GB before its side's SYN, or that an earlier connection ended with, counts
  // as an ACK. Any other segment counts for all that it says.
  spec behind = (Int(own.syn_number) - Int(segment.sequence)).floor_mod(1 << 32)
  spec is_old_fin = segment.flags & 0x17 == 0x11
    and behind != 0
    and (behind <= 1 << 31 or own.last_fin == :earlier(segment.sequence))
  claim (history, result)
    == if is_old_fin {
      heard(old history, protocol, from, segment.flags & 0xfe)
    } else {
      unscreened
    }

  // A connection whose numbers are all 0 has no copies.
  claim if (old self).are_all_zero() and segment.sequence == 0 {
    @are_all_zero() and (history, result) == unscreened
  }

  var flags = segment.flags
  if flags & (syn | fin) != 0 and flags & rst == 0 {
    edit sender = if from is :inside { @inside } else { @outside }
    if flags & syn != 0 {
      sender.note_syn(segment.sequence)
    } else if sender.is_old_fin(segment.sequence) {
      if flags & ack != 0 { flags &= ~fin }
    } else if flags & ack != 0 and not history.has_finished(from) {
      sender.last_fin = :current(segment.sequence)
    }
  }

  history.record(protocol, from, flags)
}

inline fn Sender.note_syn(edit self, number: u32) {
  if number != @syn_number and @last_fin is :current(ended) { @last_fin = :earlier(ended) }
  @syn_number = number
}

// Numbers wrap, so half of them count as coming before the SYN's. No real FIN has the SYN's own
// number, so one that does is from a host that doesn't number its segments.
inline fn Sender.is_old_fin(self, number: u32) -> Bool {
  number != @syn_number and (number -% @syn_number >= 1 << 31 or @last_fin == :earlier(number))
}

spec fn heard(history: History, protocol: Protocol, from: Side, flags: u8) -> (History, Phase) {
  var after = history
  phase = after.record(protocol, from, flags)
  (after, phase)
}

spec fn Numbers.sender(self, side: Side) -> Sender {
  if side is :inside { @inside } else { @outside }
}

spec fn Numbers.are_all_zero(self) -> Bool {
  [@inside, @outside].all(
    sender => sender.syn_number == 0 and sender.last_fin is :unsent | :current(0)
  )
}

// Whether these are what the same packets leave behind, seen from opposite sides.
pub spec fn Numbers.mirror(self, other: Numbers) -> Bool {
  @inside == other.outside and @outside == other.inside
}
