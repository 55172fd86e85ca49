// Counts each host's conversations against a limit, in a fixed hash table. A host has a slot there
// for just as long as its count is above 0.

part proofs/quotas

import ./hashing { Hasher }
import ./ranks { Rank }

pub type HostLimit = Int where it >= 1

// Slot 0 is never used, so it can end a chain.
const no_slot: u16 = 0

type Slot { host: u32, count: u32, next_in_bucket: u16, rank: ProofOnly<Rank> }

pub type Quotas {
  pub readonly limit: HostLimit,
  slots: List<Slot>,
  buckets: List<u16>,
  hasher: Hasher,
  vacant: List<u16>,  // Only the first vacant_count of these are vacant.
  vacant_count: Size,
  pub readonly hosts: ProofOnly<SpecMap<u32, u16>>,  // The slot of each host that has one
}
  claim @slots.size == @vacant.size + 1 and @buckets.size == @hasher.bucket_count()
  claim @vacant_count + @hosts.size() == @vacant.size
  claim @has_slots_for_hosts()
  claim @has_vacant_list()
  claim @has_chains()
  claim every method {
    @limit == old @limit and @max_hosts() == (old self).max_hosts()
  }

pub spec fn Quotas.charged_to(self, host: u32) -> Int {
  if @hosts.get(host) is some(id) { @slots.get(id)?.count else 0 } else { 0 }
}

// The most hosts that can have a count at once
pub spec fn Quotas.max_hosts(self) -> Int { @vacant.size }

pub spec fn Quotas.has_slot_for(self, host: u32) -> Bool {
  @hosts.has(host) or @hosts.size() < @max_hosts()
}

pub fn Quotas.new(limit: HostLimit, max_hosts: u16, random: u64) -> Quotas {
  require max_hosts >= 1
  claim result.limit == limit and result.max_hosts() == max_hosts
  claim every host: u32 { result.charged_to(host) == 0 }

  hasher = Hasher.new(max_hosts, random)
  unused = Slot { host: 0, count: 0, next_in_bucket: no_slot, rank: proof_only(Rank { value: 0 }) }
  Quotas {
    limit,
    slots: List.filled(Int(max_hosts) + 1, unused),
    buckets: List.filled(hasher.bucket_count(), no_slot),
    hasher,
    vacant: List.filled_by(max_hosts, i => u16(i + 1)),
    vacant_count: max_hosts,
    hosts: proof_only(SpecMap<u32, u16>()),
  }
}

pub fn Quotas.count_of(self, host: u32) -> Int {
  claim result == @charged_to(host)

  if @slot_of(host) is some(id) { @slots[id].count } else { 0 }
}

// Counts another conversation against a host.
pub fn Quotas.charge(edit self, host: u32) {
  proved require @has_slot_for(host) and @charged_to(host) < u32.max_value()
  claim every other: u32 {
    @charged_to(other) == (old self).charged_to(other) + Int(other == host)
  }

  if @slot_of(host) is some(id) { @slots[id].count += 1 } else { @add(host) }
}

// Counts one conversation fewer.
pub fn Quotas.release(edit self, host: u32) {
  proved require @charged_to(host) > 0
  claim every other: u32 {
    @charged_to(other) == (old self).charged_to(other) - Int(other == host)
  }

  id = @slot_of(host) else panic("a host with a conversation has a count")
  if @slots[id].count > 1 { @slots[id].count -= 1 } else { @remove(host, id) }
}

inline fn Quotas.slot_of(self, host: u32) -> u16? {
  claim result == @hosts.get(host)
  claim terminates

  var id = @buckets[@hasher.bucket(host)]
  while id != no_slot {
    invariant @is_link_in(id, @hasher.bucket(host))
    invariant if @hosts.get(host) is some(wanted) { @rank_of(wanted) <= @rank_of(id) }
    decreases @rank_of(id)

    if @slots[id].host == host { return id }
    id = @slots[id].next_in_bucket
  }

  none
}

// Gives a host a slot, with a count of 1.
inline fn Quotas.add(edit self, host: u32) {
  proved require not @hosts.has(host) and @vacant_count > 0
  claim every other: u32 {
    @charged_to(other) == if other == host { 1 } else { (old self).charged_to(other) }
  }

  bucket = @hasher.bucket(host)
  next_in_bucket = @buckets[bucket]
  rank: ProofOnly<Rank> = proof_only(Rank { value: @rank_of(next_in_bucket) + 1 })
  @vacant_count -= 1
  id = @vacant[@vacant_count]
  @slots[id] = Slot { host, count: 1, next_in_bucket, rank }
  @buckets[bucket] = id
  @hosts = proof_only(@hosts.with_entry(host, id))
}

// Takes a host's slot out of its chain, and makes it vacant.
inline fn Quotas.remove(edit self, host: u32, id: u16) {
  proved require @hosts.get(host) == id
  claim every other: u32 {
    @charged_to(other) == if other == host { 0 } else { (old self).charged_to(other) }
  }

  claim terminates

  bucket = @hasher.bucket(host)
  var before = @buckets[bucket]
  if before == id {
    @buckets[bucket] = @slots[id].next_in_bucket
  } else {
    while @slots[before].next_in_bucket != id {
      invariant @is_link_in(before, bucket) and @rank_of(before) > @rank_of(id)
      decreases @rank_of(before)

      before = @slots[before].next_in_bucket
    }

    @slots[before].next_in_bucket = @slots[id].next_in_bucket
  }

  @slots[id].count = 0
  @vacant[@vacant_count] = id
  @vacant_count += 1
  @hosts = proof_only(@hosts.without(host))
}
