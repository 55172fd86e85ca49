// A fixed table of the conversations that are going on.
//
// Each entry is on two lists, which are linked by index. One is its bucket's chain in a hash table.
// The other is the ring of the entries in its phase, ordered by when they were last active. Those
// share one timeout, so the next to expire is always the oldest in some ring, and nothing is ever
// scanned or sorted.

part proofs/conversations

import ./behavior { History, Phase, Side, Timeouts }
import ./copies { CopyFilter, follow_packet }
import ./hashing { Hasher }
import ./packet { Endpoint, Protocol, Segment }
import ./ranks { Rank }

// The limit keeps every link within 32 bits.
pub type Capacity = Int where 1 <= it <= 1 << 30

// A public port belongs to one inside endpoint, so it stands for that.
pub data Key { peer_address: u32, peer_port: u16, public_port: u16, protocol: Protocol }

pub inline fn Key.new(protocol: Protocol, public_port: u16, peer: Endpoint) -> Key {
  Key { peer_address: peer.address, peer_port: peer.port, public_port, protocol }
}

// Who started a conversation: the owner of its port, an inside host that looped to it, or a peer
// that came through a forward.
pub type Starter = owner | neighbor | client

// A conversation's place in the table, which is good until the conversation expires.
pub type Id = u32

// The first entries aren't conversations. Each is the anchor of one phase's ring, and comes between
// the newest and the oldest. So 0 is free to end a chain.
const anchor_count = Phase.all.size
const end_of_chain: Id = 0

// This is 32 bytes, or half a cache line.
type Entry {
  key: Key,
  last_active: Duration,
  next: Id,  // The next in the bucket, or for a vacant entry, the next vacant one
  older: Id,
  newer: Id,
  history: History,
  phase: ProofOnly<Phase?>,  // The ring that it's in, if any
  chain_rank: ProofOnly<Rank>,
  ring_rank: ProofOnly<Rank>,
}

// What the table holds for a conversation. It has no phase until its first packet is recorded.
pub spec data Activity {
  phase: Phase?,
  history: History,
  filter: CopyFilter,
  last_active: Duration,
  starter: Starter,
}

pub type Conversations {
  pub readonly capacity: Capacity,
  pub readonly size: Size,
  entries: List<Entry>,
  // One of each for each entry. They're kept apart because an Entry is full, and few packets need
  // them.
  starters: List<Starter>,
  filters: List<CopyFilter>,
  buckets: List<Id>,
  hasher: Hasher,
  first_vacant: Id,
  pub readonly ids: ProofOnly<SpecMap<Key, Id>>,  // Where each conversation is
}
  claim @entries.size == anchor_count + @capacity and @buckets.size == @hasher.bucket_count()
  claim @starters.size == @entries.size and @filters.size == @entries.size
  claim @size == @ids.size() and @size <= @capacity
  claim every key, id in @ids {
    anchor_count <= id < @entries.size and @entries[id].key == key
  }
  claim @has_vacant_list()
  claim @has_chains()
  claim has_rings(@entries)
  claim every id, entry in @entries {
    if @is_vacant(id) { entry.phase is none }
  }
  claim every id, entry in @entries {
    if @is_used(id) and entry.phase is none { entry.older == id and entry.newer == id }
  }
  claim every method { @capacity == old @capacity }

pub spec fn Conversations.get(self, key: Key) -> Activity? {
  id = try @ids.get(key)
  entry = try @entries.get(id)
  starter = try @starters.get(id)
  filter = try @filters.get(id)
  Activity {
    phase: entry.phase,
    history: entry.history,
    filter,
    last_active: entry.last_active,
    starter,
  }
}

pub spec fn Conversations.count_on(self, port: u16) -> Int {
  claim 0 <= result <= @size
  claim every key, _ in @ids {
    if key.public_port == port { result > 0 }
  }

  @ids.keys().count(key => key.public_port == port)
}

pub spec fn Conversations.key_of(self, id: Id) -> Key {
  @entries.get(id)?.key else Key { peer_address: 0, peer_port: 0, public_port: 0, protocol: :udp }
}

pub spec fn Conversations.has_nothing_after(self, now: Duration) -> Bool {
  every key: Key {
    if @get(key) is some(activity) and activity.phase is not none { activity.last_active <= now }
  }
}

pub spec fn Activity.after_packet(
  self,
  protocol: Protocol,
  from: Side,
  segment: Segment,
  now: Duration,
) -> Activity {
  opaque

  claim result.last_active == now and result.starter == @starter
  claim result.phase is some(phase)
    and (protocol is not :tcp or (phase is :tcp_opening) == result.history.is_in_handshake())

  var history = @history, filter = @filter
  phase = follow_packet(edit history, edit filter, protocol, from, segment)
  Activity { phase, history, filter, last_active: now, starter: @starter }
}

pub fn Conversations.new(capacity: Capacity, random: u64) -> Conversations {
  claim result.capacity == capacity and result.ids.is_empty()

  hasher = Hasher.new(capacity, random)
  entries = List.filled_by(anchor_count + capacity, i => first_entry(u32(i), capacity))
  buckets = List.filled(hasher.bucket_count(), end_of_chain)
  Conversations {
    capacity,
    size: 0,
    entries,
    starters: List.filled(entries.size, Starter.owner),
    filters: List.filled(entries.size, CopyFilter.new()),
    buckets,
    hasher,
    first_vacant: u32(anchor_count),
    ids: proof_only(SpecMap<Key, Id>()),
  }
}

// An entry as it is in an empty table
inline fn first_entry(id: Id, capacity: Capacity) -> Entry {
  require id < anchor_count + capacity

  Entry {
    key: Key { peer_address: 0, peer_port: 0, public_port: 0, protocol: :udp },
    last_active: 0s,
    next: id + 1,
    older: id,
    newer: id,
    history: History.new(),
    phase: proof_only(Phase.all.get(id)),
    chain_rank: proof_only(
      Rank { value: if id < anchor_count { 0 } else { anchor_count + capacity - id } }
    ),
    ring_rank: proof_only(Rank { value: 0 }),
  }
}

pub inline fn Conversations.find(self, key: Key) -> Id? {
  claim result == @ids.get(key)
  claim terminates

  var id = @buckets[bucket_of(@hasher, key)]
  while id != end_of_chain {
    invariant @is_link_in(id, home_of(@hasher, key))
    invariant if @ids.get(key) is some(wanted) {
      chain_rank(@entries, wanted) <= chain_rank(@entries, id)
    }

    decreases chain_rank(@entries, id)

    if @entries[id].key == key { return id }
    id = @entries[id].next
  }

  none
}

pub fn Conversations.is_client_past_handshake(self, id: Id) -> Bool {
  proved require @ids.get(@key_of(id)) == id
  claim @get(@key_of(id)) is some(activity)
    and result == (activity.starter is :client and not activity.history.is_in_handshake())

  @starters[id] is :client and not @entries[id].history.is_in_handshake()
}

// Adds a conversation that isn't in the table. It's in no ring, and so can't expire, until its
// first packet is recorded.
pub fn Conversations.add(edit self, key: Key, starter: Starter) -> Id {
  require @size < @capacity
  proved require not @ids.has(key)
  claim identical(@ids, (old @ids).with_entry(key, result))
  claim @get(key) is some(added) and added.phase is none and added.history == History.new()
  claim @get(key)?.starter == starter and @get(key)?.filter == CopyFilter.new()
  claim every other: Key { other == key or @get(other) == (old self).get(other) }
  claim every port: u16 {
    @count_on(port) == (old self).count_on(port) + Int(port == key.public_port)
  }

  id = @first_vacant
  bucket = bucket_of(@hasher, key)
  prove bucket == home_of(@hasher, key)
  rank: ProofOnly<Rank> = proof_only(Rank { value: chain_rank(@entries, @buckets[bucket]) + 1 })
  edit entry = @entries[id]
  @first_vacant = entry.next
  entry.key = key
  entry.next = @buckets[bucket]
  entry.older = id
  entry.newer = id
  entry.history = History.new()
  entry.chain_rank = rank
  @starters[id] = starter
  @filters[id] = CopyFilter.new()
  @buckets[bucket] = id
  @size += 1
  @ids = proof_only(@ids.with_entry(key, id))
  id
}

// Takes note of a packet, and restarts the conversation's timer. The time must never go back.
pub inline fn Conversations.record(
  edit self,
  id: Id,
  protocol: Protocol,
  from: Side,
  segment: Segment,
  now: Duration,
) {
  proved require @ids.get(@key_of(id)) == id
  proved require @has_nothing_after(now)
  claim identical(@ids, old @ids)
  claim every key: Key {
    if (old self).get(key) is some(before) {
      @get(key)
        == if @ids.get(key) == id {
          before.after_packet(protocol, from, segment, now)
        } else {
          before
        }
    }
  }

  leave_ring(edit @entries, id)
  edit entry = @entries[id]
  phase = follow_packet(edit entry.history, edit @filters[id], protocol, from, segment)
  entry.last_active = now
  join_ring(edit @entries, id, phase)
}

// Removes a conversation in this phase that has been quiet for its whole timeout, if there is one,
// and returns its key, its starter and the time when it expired.
pub fn Conversations.pop_expired(
  edit self,
  phase: Phase,
  timeout: Duration,
  now: Duration,
) -> (Key, Starter, Duration)? {
  claim if result is some((key, starter, expired_at)) {
    (old self).get(key) is some(ended)
      and ended.phase == phase
      and ended.starter == starter
      and now - ended.last_active >= timeout
      and expired_at == ended.last_active + timeout
      and identical(@ids, (old @ids).without(key))
      and every other: Key { other == key or @get(other) == (old self).get(other) }
  }

  claim every port: u16 {
    @count_on(port)
      == (old self).count_on(port) - Int(result is some((key, _, _)) and key.public_port == port)
  }

  claim if result is none {
    identical(self, old self) and every key: Key {
      if @get(key) is some(left) and left.phase == phase { now - left.last_active < timeout }
    }
  }

  claim terminates

  id = try @oldest(phase)
  if now - @entries[id].last_active < timeout { return none }

  spec before = self
  key = @entries[id].key
  leave_ring(edit @entries, id)
  bucket = bucket_of(@hasher, key)
  prove bucket == home_of(@hasher, key)
  var previous = @buckets[bucket]
  if previous == id {
    @buckets[bucket] = @entries[id].next
  } else {
    while @entries[previous].next != id {
      invariant before.is_link_in(previous, bucket)
      invariant chain_rank(before.entries, previous) > chain_rank(before.entries, id)
      decreases chain_rank(before.entries, previous)

      previous = @entries[previous].next
    }

    @entries[previous].next = @entries[id].next
  }

  @entries[id].next = @first_vacant
  @first_vacant = id
  @size -= 1
  @entries[id].chain_rank = proof_only(Rank { value: @capacity - @size })
  @ids = proof_only(@ids.without(key))

  // Whatever led to the entry now leads to its successor, and the other links are as they were.
  spec successor = before.entries[id].next
  prove every i in 0..@entries.size { @is_used(i) == (before.is_used(i) and i != id) }
  prove every i, was in before.entries {
    if before.is_used(i) and i != id {
      @entries[i].key == was.key
        and @entries[i].chain_rank == was.chain_rank
        and @entries[i].next == if was.next == id { successor } else { was.next }
    }
  }

  (key, @starters[id], @entries[id].last_active + timeout)
}

// Returns a time before which nothing can expire, whatever packets come from now on.
pub fn Conversations.next_expiry(self, timeouts: Timeouts, now: Duration) -> Duration {
  proved require @has_nothing_after(now)
  claim every phase: Phase { result <= now + timeouts.of_phase(phase) }
  claim every key: Key {
    if @get(key) is some(activity) and activity.phase is some(phase) {
      result <= activity.last_active + timeouts.of_phase(phase)
    }
  }

  var earliest = now + timeouts.of_phase(Phase.all[0])
  for phase in Phase.all {
    since = if @oldest(phase) is some(id) { @entries[id].last_active } else { now }
    earliest = min(earliest, since + timeouts.of_phase(phase))
  }

  earliest
}

fn Conversations.oldest(self, phase: Phase) -> Id? {
  claim if result is some(id) {
    id < @entries.size and @is_used(id) and @entries[id].phase == phase
  }

  claim every key: Key {
    if @get(key) is some(activity) and activity.phase == phase {
      result is some(id) and @entries[id].last_active <= activity.last_active
    }
  }

  id = @entries[anchor_of(phase)].newer
  if id == anchor_of(phase) { none } else { id }
}

inline fn leave_ring(edit entries: [Entry], id: Id) {
  proved require has_rings(entries) and anchor_count <= id < entries.size
  proved require entries[id].phase is not none
    or (entries[id].older == id and entries[id].newer == id)
  claim has_rings(entries) and is_relinked(old entries, entries, id, none)

  older = entries[id].older
  newer = entries[id].newer
  entries[older].newer = newer
  entries[newer].older = older
  entries[id].phase = proof_only(none)
}

// Makes an entry the newest in its phase.
inline fn join_ring(edit entries: [Entry], id: Id, phase: Phase) {
  proved require has_rings(entries)
    and anchor_count <= id < entries.size
    and entries[id].phase is none
  proved require every i in anchor_count..entries.size {
    entries[i].phase is none or entries[i].last_active <= entries[id].last_active
  }

  claim has_rings(entries) and is_relinked(old entries, entries, id, phase)

  anchor = anchor_of(phase)
  newest = entries[anchor].older
  entries[id].older = newest
  entries[id].newer = anchor
  entries[newest].newer = id
  entries[anchor].older = id
  entries[id].phase = proof_only(phase)
  entries[id].ring_rank = proof_only(Rank { value: ring_rank(entries, newest) + 1 })
}

// The protocol is left out, since no port has more than two.
inline fn bucket_of(hasher: Hasher, key: Key) -> Size {
  hasher.bucket((u64(key.public_port) << 48) | (u64(key.peer_port) << 32) | u64(key.peer_address))
}

inline fn anchor_of(phase: Phase) -> Id { u32(Int(phase)) }
