// A fixed table of the conversations that are going on.
//
// Each entry is on two lists, which are linked by index. One is its bucket's chain in a hash table.
// The other is the ring of the entries in its phase, ordered by when they were last active. Those
// share one timeout, so the next to expire is always the oldest in some ring, and nothing is ever
// scanned or sorted.

import ./behavior { History, Phase, Side, Timeouts }
import ./hashing { Hasher }
import ./packet { Endpoint, Protocol }

// The limit keeps every link within 32 bits.
pub type Capacity = Int where 1 <= it <= 1 << 30

// A public port belongs to one inside endpoint and one protocol, so it stands for both.
pub data Key { peer_address: u32, peer_port: u16, public_port: u16 }

pub inline fn Key.new(public_port: u16, peer: Endpoint) -> Key {
  Key { peer_address: peer.address, peer_port: peer.port, public_port }
}

// A conversation's place in the table, which is good until the conversation expires.
pub type Id = u32

// The first entries aren't conversations. Each is the anchor of one phase's ring, and comes between
// the newest and the oldest. So 0 is free to end a chain.
const anchor_count = Phase.all.size
const end_of_chain: Id = 0

// This is 32 bytes, or half a cache line.
type Entry {
  key: Key,
  last_active: Duration,
  next: Id,  // The next in the bucket, or for a vacant entry, the next vacant one
  older: Id,
  newer: Id,
  history: History,
}

pub type Conversations {
  pub readonly capacity: Capacity,
  pub readonly size: Size,
  entries: List<Entry>,
  buckets: List<Id>,
  hasher: Hasher,
  first_vacant: Id,
}

pub fn Conversations.new(capacity: Capacity, random: u64) -> Conversations {
  hasher = Hasher.new(capacity, random)
  entries = List.filled_by(anchor_count + capacity, i => Entry {
    key: Key { peer_address: 0, peer_port: 0, public_port: 0 },
    last_active: 0s,
    next: u32(i + 1),
    older: u32(i),
    newer: u32(i),
    history: History.new(),
  })

  buckets = List.filled(hasher.bucket_count(), end_of_chain)
  Conversations { capacity, size: 0, entries, buckets, hasher, first_vacant: u32(anchor_count) }
}

pub inline fn Conversations.find(self, key: Key) -> Id? {
  var id = @buckets[@bucket_of(key)]
  while id != end_of_chain {
    if @entries[id].key == key { return id }
    id = @entries[id].next
  }

  none
}

// Adds a conversation that isn't in the table. It's in no ring, and so can't expire, until its
// first packet is recorded.
pub fn Conversations.add(edit self, key: Key) -> Id {
  require @size < @capacity

  id = @first_vacant
  bucket = @bucket_of(key)
  edit entry = @entries[id]
  @first_vacant = entry.next
  entry.key = key
  entry.next = @buckets[bucket]
  entry.older = id
  entry.newer = id
  entry.history = History.new()
  @buckets[bucket] = id
  @size += 1
  id
}

// Takes note of a packet, and restarts the conversation's timer. The time must never go back.
pub inline fn Conversations.record(
  edit self,
  id: Id,
  protocol: Protocol,
  from: Side,
  tcp_flags: u8,
  now: Duration,
) {
  edit entry = @entries[id]
  phase = entry.history.record(protocol, from, tcp_flags)
  entry.last_active = now
  @leave_ring(id)

  anchor = anchor_of(phase)
  newest = @entries[anchor].older
  @entries[id].older = newest
  @entries[id].newer = anchor
  @entries[newest].newer = id
  @entries[anchor].older = id
}

// Removes a conversation in this phase that has been quiet for its whole timeout, if there is one,
// and returns its key.
pub fn Conversations.pop_expired(
  edit self,
  phase: Phase,
  timeout: Duration,
  now: Duration,
) -> Key? {
  id = try @oldest(phase)
  if now - @entries[id].last_active < timeout { return none }

  @leave_ring(id)
  @leave_bucket(id)
  @entries[id].next = @first_vacant
  @first_vacant = id
  @size -= 1
  @entries[id].key
}

// Returns a time before which nothing can expire, whatever packets come from now on.
pub fn Conversations.next_expiry(self, timeouts: Timeouts, now: Duration) -> Duration {
  var earliest = now + timeouts.of_phase(Phase.all[0])
  for phase in Phase.all {
    since = if @oldest(phase) is some(id) { @entries[id].last_active } else { now }
    earliest = min(earliest, since + timeouts.of_phase(phase))
  }

  earliest
}

fn Conversations.oldest(self, phase: Phase) -> Id? {
  id = @entries[anchor_of(phase)].newer
  if id == anchor_of(phase) { none } else { id }
}

inline fn Conversations.leave_ring(edit self, id: Id) {
  older = @entries[id].older
  newer = @entries[id].newer
  @entries[older].newer = newer
  @entries[newer].older = older
}

fn Conversations.leave_bucket(edit self, id: Id) {
  bucket = @bucket_of(@entries[id].key)
  var before = @buckets[bucket]
  if before == id {
    @buckets[bucket] = @entries[id].next
    return
  }

  while @entries[before].next != id { before = @entries[before].next }
  @entries[before].next = @entries[id].next
}

inline fn Conversations.bucket_of(self, key: Key) -> Size {
  @hasher.bucket((u64(key.public_port) << 48) | (u64(key.peer_port) << 32) | u64(key.peer_address))
}

inline fn anchor_of(phase: Phase) -> Id { u32(Int(phase)) }
