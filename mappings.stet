// The two-way table between inside endpoints and public ports. A port's holder is kept in its
// own slot, and a hash table that's chained through those slots leads from an owner to its port.

import ./hashing { Dice, Hasher }
import ./packet { Endpoint, Protocol }
import ./ranks { Rank }

// Port 0 is reserved, and here it ends a chain.
pub type Port = u16 where it >= 1

pub const max_port: Port = 0xffff
const no_port: u16 = 0

pub data Owner { protocol: Protocol, endpoint: Endpoint }

pub type ProtocolSet = only(Protocol) | tcp_and_udp

// Whoever holds a port. It's the port's owner in each of its protocols.
pub data Holder { protocols: ProtocolSet, endpoint: Endpoint }

pub inline fn Holder.of(owner: Owner) -> Holder {
  Holder { protocols: :only(owner.protocol), endpoint: owner.endpoint }
}

pub inline fn Holder.owner_in(self, protocol: Protocol) -> Owner? {
  has_protocol = match @protocols {
    :only(own) => own == protocol
    :tcp_and_udp => protocol is :tcp | :udp
  }

  if has_protocol { Owner { protocol, endpoint: @endpoint } } else { none }
}

pub inline fn Holder.includes(self, owner: Owner) -> Bool { @owner_in(owner.protocol) == owner }

// Whether these are the same endpoint, and have a protocol in common.
pub spec fn Holder.overlaps(self, other: Holder) -> Bool {
  @endpoint == other.endpoint and match (@protocols, other.protocols) {
    (:only(own), :only(its)) => own == its
    (own, its) => own != :only(:icmp) and its != :only(:icmp)
  }
}

// A port is held for as long as it has users, which are its conversations and any forward. Its
// holder means nothing otherwise.
type Slot {
  holder: Holder,
  users: u32,
  next_in_bucket: u16,
  free_at: u16,  // Its place in the free list, if it's there
  rank: ProofOnly<Rank>,
}

pub type Mappings {
  slots: List<Slot>,  // Indexed by port
  buckets: List<u16>,
  hasher: Hasher,
  first: Port,  // The range that ports are picked from
  last: Port,
  free: List<Port>,  // Only the first free_count of these are free.
  pub readonly free_count: Size,
  dice: Dice,
}
  claim @slots.size == max_port + 1 and @buckets.size == @hasher.bucket_count()
  claim @first <= @last and @free.size == @last - @first + 1
  // The free list has just the ports in the range that nobody holds, and has none twice.
  claim @free_count + @slots[@first..@last + 1].count(slot => slot.users > 0) == @free.size
  claim every i in 0..@free_count {
    @first <= @free[i] <= @last and @slots[@free[i]].users == 0 and @slots[@free[i]].free_at == i
  }
  claim every port, slot in @slots {
    if @first <= port <= @last and slot.users == 0 {
      slot.free_at < @free_count and @free[slot.free_at] == port
    }
  }
  claim @slots[no_port].users == 0
  // Nobody holds two ports in one protocol.
  claim every port, slot in @slots {
    every other, its in @slots {
      if slot.users > 0 and its.users > 0 and slot.holder.overlaps(its.holder) { port == other }
    }
  }
  // A chain has just the held ports that belong in its bucket, from the highest rank down.
  claim @slots[no_port].rank.value == 0
  claim every bucket, first in @buckets { is_link_in(@slots, @hasher, first, bucket) }
  claim every port, slot in @slots {
    if slot.users > 0 { is_chained(@slots, @buckets, @hasher, port) }
  }
  claim every port, slot in @slots {
    every other, its in @slots {
      if slot.users > 0
          and its.users > 0
          and port != other
          and bucket_of(@hasher, slot.holder.endpoint) == bucket_of(@hasher, its.holder.endpoint)
          and its.rank.value <= slot.rank.value {
        its.rank.value <= rank_of(@slots, slot.next_in_bucket)
      }
    }
  }
  claim every method {
    @first_port() == (old self).first_port() and @last_port() == (old self).last_port()
  }

spec fn rank_of(slots: [Slot], port: Int) -> Int { slots.get(port)?.rank.value else 0 }

spec fn is_link_in(slots: [Slot], hasher: Hasher, port: u16, bucket: Int) -> Bool {
  port == no_port
    or (port < slots.size
      and slots[port].users > 0
      and bucket_of(hasher, slots[port].holder.endpoint) == bucket)
}

spec fn is_chained(slots: [Slot], buckets: [u16], hasher: Hasher, port: Int) -> Bool {
  slot = slots.get(port) else return false
  bucket = bucket_of(hasher, slot.holder.endpoint)
  first = buckets.get(bucket) else return false
  is_link_in(slots, hasher, slot.next_in_bucket, bucket)
    and 0 <= rank_of(slots, slot.next_in_bucket) < slot.rank.value <= rank_of(slots, first)
}

pub spec fn Mappings.first_port(self) -> Int { @first }

pub spec fn Mappings.last_port(self) -> Int { @last }

pub spec fn Mappings.users_of(self, port: u16) -> Int { @slots.get(port)?.users else 0 }

pub spec fn Mappings.is_as_in(self, earlier: Mappings, port: u16) -> Bool {
  @holder_of(port) == earlier.holder_of(port) and @users_of(port) == earlier.users_of(port)
}

spec fn Mappings.differs_only_in_dice(self, earlier: Mappings) -> Bool {
  identical(self, Mappings { ..earlier, dice: @dice })
}

pub spec fn Mappings.is_owned_by(self, port: u16, owner: Owner) -> Bool {
  @owner_of(port, owner.protocol) == owner
}

pub spec fn Mappings.has_owner(self, owner: Owner) -> Bool {
  any port: u16 { @is_owned_by(port, owner) }
}

// Whether this endpoint holds a port in any of these protocols.
pub spec fn Mappings.overlaps(self, holder: Holder) -> Bool {
  any port: u16 { @holder_of(port) is some(other) and other.overlaps(holder) }
}

pub proof fn Mappings.gives_one_port(self, owner: Owner, port: u16, other: u16) {
  claim if @is_owned_by(port, owner) and @is_owned_by(other, owner) { port == other }
}

// No port is ever lost: the ports only run out when all of them are held.
pub proof fn Mappings.runs_out_when_all_are_held(self) {
  claim if @free_count == 0 {
    every port: u16 {
      if @first_port() <= port <= @last_port() { @users_of(port) > 0 }
    }
  }
}

pub fn Mappings.new(first: Port, last: Port, take dice: Dice) -> Mappings {
  require first <= last
  claim result.first_port() == first and result.last_port() == last
  claim every port: u16 { result.users_of(port) == 0 }

  count = Int(last) - Int(first) + 1
  hasher = Hasher.new(max_port, dice.roll())
  nobody = Owner { protocol: :udp, endpoint: Endpoint { address: 0, port: 0 } }
  unheld = Slot {
    holder: Holder.of(nobody),
    users: 0,
    next_in_bucket: no_port,
    free_at: 0,
    rank: proof_only(Rank { value: 0 }),
  }

  Mappings {
    slots: List.filled_by(Int(max_port) + 1, port => {
      if port < first { unheld } else { Slot { ..unheld, free_at: u16(port - first) } }
    }),
    buckets: List.filled(hasher.bucket_count(), no_port),
    hasher,
    first,
    last,
    free: List.filled_by(count, i => Port(Int(first) + i)),
    free_count: count,
    dice,
  }
}

pub inline fn Mappings.holder_of(self, port: u16) -> Holder? {
  slot = try @slots.get(port)
  if slot.users > 0 { slot.holder } else { none }
}

pub inline fn Mappings.is_free(self, port: u16) -> Bool {
  @first <= port <= @last and @holder_of(port) is none
}

pub inline fn Mappings.owner_of(self, port: u16, protocol: Protocol) -> Owner? {
  (try @holder_of(port)).owner_in(protocol)
}

pub inline fn Mappings.port_of(self, owner: Owner) -> u16? {
  claim if result is some(port) { @is_owned_by(port, owner) }
  claim every port: u16 {
    if @is_owned_by(port, owner) { result == port }
  }

  claim terminates

  var port = @buckets[bucket_of(@hasher, owner.endpoint)]
  while port != no_port {
    invariant is_link_in(@slots, @hasher, port, bucket_of(@hasher, owner.endpoint))
    invariant every slot in @slots {
      if slot.users > 0 and slot.holder.includes(owner) { slot.rank.value <= rank_of(@slots, port) }
    }

    decreases rank_of(@slots, port)

    if @slots[port].holder.includes(owner) { return port }
    port = @slots[port].next_in_bucket
  }

  none
}

pub fn Mappings.has_port_for(self, holder: Holder) -> Bool {
  claim result == @overlaps(holder)

  Protocol.all.any(
    protocol => holder.owner_in(protocol) is some(owner) and @port_of(owner) is not none
  )
}

// Picks a free port at random, which makes a reply harder to forge (RFC 6056).
pub inline fn Mappings.draw_port(edit self) -> Port {
  require @free_count > 0
  claim @is_free(result) and @differs_only_in_dice(old self)

  @free[Int(@dice.roll() % u64(@free_count))]
}

// The same, among all the free ports but one. The last of them is drawn in that one's place.
pub inline fn Mappings.draw_port_except(edit self, excluded: u16) -> Port {
  require @free_count > 1
  claim @is_free(result) and result != excluded and @differs_only_in_dice(old self)

  drawn = @free[Int(@dice.roll() % u64(@free_count - 1))]
  if drawn == excluded { @free[@free_count - 1] } else { drawn }
}

// Gives a port that nobody holds to a holder that has none, for its first user. The port may be
// outside the range.
pub inline fn Mappings.open_at(edit self, port: Port, holder: Holder) {
  proved require @holder_of(port) is none and not @overlaps(holder)
  claim @holder_of(port) == holder and @users_of(port) == 1
  claim every other: u16 { other == port or @is_as_in(old self, other) }

  if @first <= port <= @last {
    free_at = @slots[port].free_at
    @free_count -= 1
    moved = @free[@free_count]
    @free[free_at] = moved
    @slots[moved].free_at = free_at
  }

  bucket = bucket_of(@hasher, holder.endpoint)
  next_in_bucket = @buckets[bucket]
  rank: ProofOnly<Rank> = proof_only(Rank { value: rank_of(@slots, next_in_bucket) + 1 })
  @slots[port] = Slot { holder, users: 1, next_in_bucket, free_at: 0, rank }
  @buckets[bucket] = port
}

// Counts another user of a port that's held.
pub fn Mappings.share(edit self, port: u16) {
  require @holder_of(port) is not none
  proved require @users_of(port) < u32.max_value()
  claim @users_of(port) == (old self).users_of(port) + 1
  claim @holder_of(port) == (old self).holder_of(port)
  claim every other: u16 { other == port or @is_as_in(old self, other) }

  @slots[port].users += 1
}

// Counts one user fewer, and frees the port if that was its last.
pub fn Mappings.release(edit self, port: u16) {
  require @holder_of(port) is not none
  claim @holder_of(port)
    == if (old @slots)[port].users > 1 { (old self).holder_of(port) } else { none }
  claim every other: u16 { other == port or @is_as_in(old self, other) }
  claim @users_of(port) == (old self).users_of(port) - 1
  claim terminates

  slot = @slots[port]
  if slot.users > 1 {
    @slots[port].users -= 1
    return
  }

  bucket = bucket_of(@hasher, slot.holder.endpoint)
  var before = @buckets[bucket]
  if before == port {
    @buckets[bucket] = slot.next_in_bucket
  } else {
    while @slots[before].next_in_bucket != port {
      invariant is_link_in(@slots, @hasher, before, bucket)
      invariant rank_of(@slots, before) > slot.rank.value
      decreases rank_of(@slots, before)

      before = @slots[before].next_in_bucket
    }

    @slots[before].next_in_bucket = slot.next_in_bucket
  }

  @slots[port].users = 0
  if @first <= port <= @last {
    @slots[port].free_at = u16(@free_count)
    @free[@free_count] = port
    @free_count += 1
  }
}

// The protocol is left out, so that a holder can be found by either of its two.
inline fn bucket_of(hasher: Hasher, endpoint: Endpoint) -> Size {
  hasher.bucket((u64(endpoint.port) << 32) | u64(endpoint.address))
}
