// Follows how a conversation has behaved, which decides how long it may stay quiet.

must not panic

import ./packet { Packet, Protocol }
import ./wire { has_ack, has_fin, has_rst, has_syn, is_request }

pub type Side = inside | outside

pub inline fn Side.other(self) -> Side {
  if self is :inside { :outside } else { :inside }
}

pub type Phase = udp_unanswered | udp_answered | ping | tcp_opening | tcp_open | tcp_closed

pub type Timeout = Duration where it > 0s

// How long a conversation may be quiet before it expires. The defaults follow RFCs 4787 (UDP), 5382
// (TCP) and 5508 (ICMP).
pub data Timeouts {
  udp_unanswered: Timeout = 2m,  // Only one side has sent anything.
  udp_answered: Timeout = 5m,
  ping: Timeout = 1m,
  tcp_opening: Timeout = 4m,  // The handshake isn't complete.
  tcp_open: Timeout = 124m,   // This includes a connection that only one side has finished with.
  tcp_closed: Timeout = 4m,   // Both sides have sent a FIN, or one has sent a reset.
}

internal fn Timeouts.of_phase(self, phase: Phase) -> Timeout {
  match phase {
    :udp_unanswered => @udp_unanswered
    :udp_answered => @udp_answered
    :ping => @ping
    :tcp_opening => @tcp_opening
    :tcp_open => @tcp_open
    :tcp_closed => @tcp_closed
  }
}

// In TCP, a side is silent until it has acknowledged something.
type Progress = silent | talking | finished

// A reset's sequence number isn't checked, so it may be forged. It therefore only shortens the
// timeout, and is forgotten if the side that seemed to send it carries on (RFC 7857).
table Resets | by_inside: Bool | by_outside: Bool {
  neither    | false           | false
  inside     | true            | false
  outside    | false           | true
  both       | true            | true
}

inline fn Resets.of(by_inside: Bool, by_outside: Bool) -> Resets {
  Resets.all[Int(by_inside) + 2 * Int(by_outside)]
}

pub type History {
  inside: Progress = :silent,
  outside: Progress = :silent,
  resets: Resets = :neither,
}

pub fn History.new() -> History {
  claim result.inside is :silent and result.outside is :silent and not result.is_reset()

  History {}
}

pub const fin: u8 = 0x01
pub const syn: u8 = 0x02
pub const rst: u8 = 0x04
pub const ack: u8 = 0x10

pub fn can_start_conversation(packet: Packet) -> Bool {
  not packet.is_error() and (packet.headers.message is not :tcp or is_opening(packet.segment.flags))
}

// Some hosts take such a segment as a request to connect, whatever other flags it has.
pub inline fn is_syn_without_ack(packet: Packet) -> Bool {
  claim result == wire.is_syn_without_ack(packet.segment.flags)

  packet.segment.flags & (syn | ack) == syn
}

// Whether a TCP segment asks for a new connection.
pub inline fn is_opening(flags: u8) -> Bool {
  claim result == is_request(flags)

  flags & (fin | syn | rst | ack) == syn
}

// Takes note of a packet, and returns the phase that it leaves the conversation in.
pub inline fn History.record(edit self, protocol: Protocol, from: Side, tcp_flags: u8) -> Phase {
  spec own = (old self).progress_of(from)
  spec other_side = from.other()
  spec other = (old self).progress_of(other_side)
  spec is_tcp = protocol is :tcp
  spec acknowledges = is_tcp and has_ack(tcp_flags) and not has_rst(tcp_flags)
  claim match protocol {
    :icmp => result is :ping
    :udp => result == if other is :silent { Phase.udp_unanswered } else { :udp_answered }
    :tcp => result is :tcp_opening | :tcp_open | :tcp_closed
  }

  claim if is_tcp { (result is :tcp_opening) == @is_in_handshake() }

  // One side can't earn a long timeout by itself, whatever it sends.
  claim if other is :silent {
    @progress_of(other_side) is :silent and result is not :udp_answered | :tcp_open
  }

  // Both sides together do earn it, by a datagram or an ACK from each.
  claim if acknowledges and other is :talking {
    result is :tcp_open or (old self).is_reset_by(other_side)
  }

  claim if acknowledges { @progress_of(from) is not :silent }
  claim if protocol is :udp { @progress_of(from) is :talking }
  claim every side: Side {
    if @progress_of(side) is :silent {
      (old self).progress_of(side) is :silent or (old self).is_closed()
    }
  }

  // An open connection keeps its long timeout until there's a reset, or a FIN from both sides.
  claim if is_tcp and own is not :silent and other is not :silent and not (old self).is_reset() {
    is_ended =
      has_rst(tcp_flags) or (other is :finished and (own is :finished or has_fin(tcp_flags)))
    is_ended or result is :tcp_open
  }

  claim if result is :tcp_open {
    not @is_reset() and @inside is not :silent and @outside is not :silent
  }

  claim every side: Side {
    if @progress_of(side) is :finished {
      (old self).progress_of(side) is :finished or (side == from and has_fin(tcp_flags))
    }
  }

  claim if is_tcp and has_rst(tcp_flags) { result is :tcp_closed }

  // A reset stands until its own side carries on. All that the other side can do is to start again,
  // as if it had never been answered.
  claim if is_tcp { @is_reset_by(from) == has_rst(tcp_flags) }
  claim if (old self).is_reset_by(other_side) {
    @is_reset_by(other_side) or @progress_of(other_side) is :silent
  }

  // The second side's FIN closes a connection. After that, only a request for a new one changes its
  // phase, and both sides then have to acknowledge something again.
  claim if acknowledges and has_fin(tcp_flags) {
    @progress_of(from) is :finished and (other is not :finished or result is :tcp_closed)
  }

  claim @progress_of(other_side) == other or (is_request(tcp_flags) and self == History.new())
  claim if is_tcp and own is :finished and not has_syn(tcp_flags) {
    @progress_of(from) is :finished
  }

  claim if is_tcp and own is :finished and other is :finished {
    if is_request(tcp_flags) {
      result is :tcp_opening and self == History.new()
    } else {
      result is :tcp_closed and @progress_of(from) is :finished
    }
  }

  match protocol {
    :icmp => :ping
    :udp => {
      if from is :inside { @inside = :talking } else { @outside = :talking }
      if @is_mutual() { :udp_answered } else { :udp_unanswered }
    }
    :tcp => {
      @record_segment(from, tcp_flags)
      if @is_closed() { :tcp_closed } else if @is_mutual() { :tcp_open } else { :tcp_opening }
    }
  }
}

inline fn History.record_segment(edit self, from: Side, flags: u8) {
  // The same endpoints are being used for another connection.
  if is_opening(flags) and @is_closed() { self = History {} }

  is_reset = flags & rst != 0
  @resets = match from {
    :inside => Resets.of(is_reset, @resets.by_outside)
    :outside => Resets.of(@resets.by_inside, is_reset)
  }

  if is_reset or @is_finished() { return }

  edit progress = if from is :inside { @inside } else { @outside }

  // A FIN from before a side's SYN belonged to an earlier connection.
  if flags & syn != 0 and progress is :finished { progress = :talking }
  if flags & ack == 0 { return }
  if flags & fin != 0 { progress = :finished } else if progress is :silent { progress = :talking }
}

pub inline fn History.is_in_handshake(self) -> Bool { not @is_closed() and not @is_mutual() }

pub inline fn History.has_finished(self, side: Side) -> Bool {
  (if side is :inside { @inside } else { @outside }) is :finished
}

inline fn History.is_mutual(self) -> Bool { @inside is not :silent and @outside is not :silent }

pub inline fn History.is_reset(self) -> Bool { @resets.by_inside or @resets.by_outside }

inline fn History.is_finished(self) -> Bool { @inside is :finished and @outside is :finished }

inline fn History.is_closed(self) -> Bool { @is_reset() or @is_finished() }

spec fn History.progress_of(self, side: Side) -> Progress {
  if side is :inside { @inside } else { @outside }
}

spec fn History.is_reset_by(self, side: Side) -> Bool {
  if side is :inside { @resets.by_inside } else { @resets.by_outside }
}

// Whether these are what the same packets leave behind, seen from opposite sides.
pub spec fn History.mirrors(self, other: History) -> Bool {
  @inside == other.outside
    and @outside == other.inside
    and @resets.by_inside == other.resets.by_outside
    and @resets.by_outside == other.resets.by_inside
}
