// What keeps the lists in a table of conversations sound.

part of conversations

spec fn Conversations.is_used(self, id: Int) -> Bool {
  0 <= id < @entries.size and @ids.get(@entries[id].key) is some(found) and found == id
}

spec fn Conversations.is_vacant(self, id: Int) -> Bool {
  anchor_count <= id < @entries.size and not @is_used(id)
}

spec fn chain_rank(entries: [Entry], id: Int) -> Int { entries.get(id)?.chain_rank.value else 0 }

spec fn ring_rank(entries: [Entry], id: Int) -> Int { entries.get(id)?.ring_rank.value else 0 }

// The vacant entries are on one list, where their ranks count down to 1.
spec fn Conversations.has_vacant_list(self) -> Bool {
  room = @capacity - @size
  (room == 0 or (@is_vacant(@first_vacant) and chain_rank(@entries, @first_vacant) == room))
    and every id, entry in @entries {
      if @is_vacant(id) and entry.chain_rank.value > 1 {
        @is_vacant(entry.next) and chain_rank(@entries, entry.next) == entry.chain_rank.value - 1
      }
    }
    and every id, entry in @entries {
      if @is_vacant(id) { 1 <= entry.chain_rank.value <= room }
    }
    and every id, entry in @entries {
      every other, its in @entries {
        if @is_vacant(id) and @is_vacant(other) and entry.chain_rank == its.chain_rank {
          id == other
        }
      }
    }
}

// A key's bucket, for proofs that have no need to know how it's worked out
spec fn home_of(hasher: Hasher, key: Key) -> Int {
  opaque

  claim 0 <= result < hasher.bucket_count()

  bucket_of(hasher, key)
}

spec fn Conversations.is_link_in(self, id: Id, bucket: Int) -> Bool {
  id == end_of_chain
    or (id < @entries.size and @is_used(id) and home_of(@hasher, @entries[id].key) == bucket)
}

// A chain has just the conversations that belong in its bucket, from the highest rank down.
spec fn Conversations.has_chains(self) -> Bool {
  chain_rank(@entries, end_of_chain) == 0
    and every bucket, first in @buckets { @is_link_in(first, bucket) }
    and every id, entry in @entries {
      if @is_used(id) {
        @is_link_in(entry.next, home_of(@hasher, entry.key))
          and 0 <= chain_rank(@entries, entry.next) < entry.chain_rank.value
          and @buckets.get(home_of(@hasher, entry.key)) is some(first)
          and entry.chain_rank.value <= chain_rank(@entries, first)
      }
    }
    and every id, entry in @entries {
      every other, its in @entries {
        if @is_used(id)
            and @is_used(other)
            and id != other
            and home_of(@hasher, entry.key) == home_of(@hasher, its.key)
            and its.chain_rank.value <= entry.chain_rank.value {
          its.chain_rank.value <= chain_rank(@entries, entry.next)
        }
      }
    }
}

// A ring has just its anchor and the conversations in its phase. Their ranks rise from the
// anchor's, and so do the times when they were last active.
spec fn has_rings(entries: [Entry]) -> Bool {
  entries.size >= anchor_count
    and every phase: Phase {
      entries[Int(phase)].phase == phase and ring_rank(entries, Int(phase)) == 0
    }
    and every id, entry in entries {
      if entry.phase is some(phase) {
        entry.newer < entries.size
          and entry.older < entries.size
          and entries[entry.newer].phase == phase
          and entries[entry.newer].older == id
          and entries[entry.older].phase == phase
          and entries[entry.older].newer == id
          and (id == Int(phase) or entry.ring_rank.value > 0)
          and (entry.newer == Int(phase) or ring_rank(entries, entry.newer) > entry.ring_rank.value)
      }
    }
    and every id, entry in entries {
      every other, its in entries {
        if entry.phase is not none
            and its.phase == entry.phase
            and id != other
            and entry.ring_rank.value <= its.ring_rank.value {
          entry.ring_rank.value < ring_rank(entries, entry.newer) <= its.ring_rank.value
            and (id < anchor_count or entry.last_active <= its.last_active)
        }
      }
    }
}

// Whether only the rings' links differ, and which ring one entry is in.
spec fn is_relinked(before: [Entry], after: [Entry], id: Id, phase: Phase?) -> Bool {
  after.size == before.size and every i, entry in after {
    entry.key == before[i].key
      and entry.next == before[i].next
      and entry.chain_rank == before[i].chain_rank
      and entry.history == before[i].history
      and entry.last_active == before[i].last_active
      and entry.phase == (if i == id { phase } else { before[i].phase })
      and (before[i].phase is not none
        or i == id
        or (entry.older == before[i].older and entry.newer == before[i].newer))
  }
}
