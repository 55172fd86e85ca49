// What keeps the lists in a table of quotas sound.

part of quotas

spec fn Quotas.is_used(self, id: Int) -> Bool { (@slots.get(id)?.count else 0) > 0 }

spec fn Quotas.rank_of(self, id: Int) -> Int { @slots.get(id)?.rank.value else 0 }

// The slots that have a count are just those of the hosts.
spec fn Quotas.has_slots_for_hosts(self) -> Bool {
  not @is_used(no_slot)
    and every host, id in @hosts { @is_used(id) and @slots[id].host == host }
    and every id, slot in @slots {
      if slot.count > 0 { @hosts.get(slot.host) is some(found) and found == id }
    }
}

// The vacant list has no slot that's used, and none twice.
spec fn Quotas.has_vacant_list(self) -> Bool {
  @vacant_count <= @vacant.size
    and every i in 0..@vacant_count {
      no_slot < @vacant[i] < @slots.size and not @is_used(@vacant[i])
    }
    and every i in 0..@vacant_count {
      every j in 0..i { @vacant[i] != @vacant[j] }
    }
}

spec fn Quotas.is_link_in(self, id: u16, bucket: Int) -> Bool {
  id == no_slot or (@is_used(id) and @hasher.bucket(@slots[id].host) == bucket)
}

// A chain has just the used slots that belong in its bucket, from the highest rank down.
spec fn Quotas.has_chains(self) -> Bool {
  @rank_of(no_slot) == 0
    and every bucket, first in @buckets { @is_link_in(first, bucket) }
    and every slot in @slots {
      if slot.count > 0 {
        @is_link_in(slot.next_in_bucket, @hasher.bucket(slot.host))
          and 0 <= @rank_of(slot.next_in_bucket) < slot.rank.value
          and @buckets.get(@hasher.bucket(slot.host)) is some(first)
          and slot.rank.value <= @rank_of(first)
      }
    }
    and every id, slot in @slots {
      every other, its in @slots {
        if slot.count > 0
            and its.count > 0
            and id != other
            and @hasher.bucket(slot.host) == @hasher.bucket(its.host)
            and its.rank.value <= slot.rank.value {
          its.rank.value <= @rank_of(slot.next_in_bucket)
        }
      }
    }
}
