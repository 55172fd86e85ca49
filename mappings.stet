// The two-way table between inside endpoints and public ports. A port's owner is kept in the port's
// own slot, and a hash table that's chained through those slots leads from an owner to its port.

import ./hashing { Dice, Hasher }
import ./packet { Endpoint, Protocol }

// Port 0 is reserved, and here it ends a chain.
pub type Port = u16 where it >= 1

const no_port: u16 = 0

pub data Owner { protocol: Protocol, endpoint: Endpoint }

// A port is held for as long as any conversation uses it, and its owner means nothing otherwise.
type Slot { owner: Owner, users: u32, next_in_bucket: u16 }

pub type Mappings {
  slots: List<Slot>,  // Indexed by port
  buckets: List<u16>,
  hasher: Hasher,
  free: List<Port>,  // Only the first free_count of these are free.
  pub readonly free_count: Size,
  dice: Dice,
}
  // The free list has only ports that nobody holds, and has none twice.
  claim @free_count <= @free.size
  claim every i in 0..@free_count { @free[i] < @slots.size and @slots[@free[i]].users == 0 }
  claim every j in 0..@free_count {
    every i in 0..j { @free[i] != @free[j] }
  }
  // A chain has only held ports that belong in its bucket, and no port is linked to twice.
  claim @slots.size > 0 and @slots[no_port].users == 0 and @slots[no_port].next_in_bucket == no_port
  claim every bucket, first in @buckets { is_link_in(@slots, @hasher, first, bucket) }
  claim every port, slot in @slots {
    slot.users == 0
      or (port <= 0xffff
        and is_link_in(@slots, @hasher, slot.next_in_bucket, bucket_of(@hasher, slot.owner)))
  }
  claim every port, slot in @slots {
    slot.users == 0
      or slot.next_in_bucket == no_port
      or (slot.next_in_bucket != port
        and not @buckets.has(slot.next_in_bucket)
        and every other, its_slot in @slots {
          other == port or its_slot.users == 0 or its_slot.next_in_bucket != slot.next_in_bucket
        })
  }

spec fn is_link_in(slots: [Slot], hasher: Hasher, port: u16, bucket: Int) -> Bool {
  port == no_port
    or (port < slots.size
      and slots[port].users > 0
      and bucket_of(hasher, slots[port].owner) == bucket)
}

pub fn Mappings.new(first: Port, last: Port, take dice: Dice) -> Mappings {
  require first <= last

  count = Int(last) - Int(first) + 1
  hasher = Hasher.new(count, dice.roll())
  nobody = Owner { protocol: :udp, endpoint: Endpoint { address: 0, port: 0 } }
  Mappings {
    slots: List.filled(Int(last) + 1, Slot { owner: nobody, users: 0, next_in_bucket: no_port }),
    buckets: List.filled(hasher.bucket_count(), no_port),
    hasher,
    free: List.filled_by(count, i => Port(Int(first) + i)),
    free_count: count,
    dice,
  }
}

pub inline fn Mappings.owner_of(self, port: u16) -> Owner? {
  slot = try @slots.get(port)
  if slot.users > 0 { slot.owner } else { none }
}

pub inline fn Mappings.port_of(self, owner: Owner) -> u16? {
  claim if result is some(port) { @owner_of(port) == owner }

  var port = @buckets[bucket_of(@hasher, owner)]
  while port != no_port {
    invariant port == no_port or @owner_of(port) is not none

    if @slots[port].owner == owner { return port }
    port = @slots[port].next_in_bucket
  }

  none
}

// Gives a free port to an owner that has none, for its first conversation. The port is picked at
// random, which makes a reply harder to forge (RFC 6056).
pub fn Mappings.open(edit self, owner: Owner) -> u16 {
  require @free_count > 0
  claim (old self).owner_of(result) is none and @owner_of(result) == owner
  claim every other: u16 {
    other == result or @owner_of(other) == (old self).owner_of(other)
  }

  pick = Int(@dice.roll() % u64(@free_count))
  port = @free[pick]
  @free_count -= 1
  @free[pick] = @free[@free_count]

  bucket = bucket_of(@hasher, owner)
  @slots[port] = Slot { owner, users: 1, next_in_bucket: @buckets[bucket] }
  @buckets[bucket] = port
  port
}

// Counts another conversation on a port that's held.
pub fn Mappings.share(edit self, port: u16) {
  require @owner_of(port) is not none
  claim every any_port: u16 { @owner_of(any_port) == (old self).owner_of(any_port) }

  @slots[port].users += 1
}

// Counts one conversation fewer, and frees the port if that was its last.
pub fn Mappings.release(edit self, port: u16) {
  require @owner_of(port) is not none
  claim @owner_of(port)
    == if (old @slots)[port].users > 1 { (old self).owner_of(port) } else { none }
  claim every other: u16 {
    other == port or @owner_of(other) == (old self).owner_of(other)
  }

  slot = @slots[port]
  if slot.users > 1 {
    @slots[port].users -= 1
    return
  }

  bucket = bucket_of(@hasher, slot.owner)
  var before = @buckets[bucket]
  if before == port {
    @buckets[bucket] = slot.next_in_bucket
  } else {
    while @slots[before].next_in_bucket != port {
      invariant is_link_in(@slots, @hasher, before, bucket)

      before = @slots[before].next_in_bucket
    }

    @slots[before].next_in_bucket = slot.next_in_bucket
  }

  @slots[port].users = 0
  @free[@free_count] = port
  @free_count += 1
}

inline fn bucket_of(hasher: Hasher, owner: Owner) -> Size {
  Owner { protocol, endpoint } = owner
  hasher.bucket((u64(Int(protocol)) << 48) | (u64(endpoint.port) << 32) | u64(endpoint.address))
}
