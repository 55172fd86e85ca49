// Ends the conversations that have been quiet for their whole timeout.

part of tables

// Ends just the conversations that have expired, and frees each port that has no other use.
pub fn Tables.expire(edit self, timeouts: Timeouts, now: Duration) {
  claim every key: Key { @get(key) == (old self).unexpired(key, timeouts, now) }
  claim @is_thinned_from(old self, timeouts, now) and @has_rested_ports_of(old self, timeouts)
  claim terminates

  for done, phase in Phase.all {
    while @expire_one(phase, timeouts, now) {
      invariant @is_thinned_from(old self, timeouts, now)
        and @has_none_expired_before(done, timeouts, now)
      invariant @has_rested_ports_of(old self, timeouts)
      decreases @conversations.size
    }
  }
}

// Returns false if no conversation in this phase has expired.
inline fn Tables.expire_one(edit self, phase: Phase, timeouts: Timeouts, now: Duration) -> Bool {
  claim @is_thinned_from(old self, timeouts, now) and @has_rested_ports_of(old self, timeouts)
  claim @conversations.size == old @conversations.size - Int(result)
  claim result or every key: Key {
    if @conversations.get(key) is some(activity) and activity.phase == phase {
      not has_expired(activity, timeouts, now)
    }
  }

  (key, starter, expired_at) =
    @conversations.pop_expired(phase, timeouts.of_phase(phase), now) else return false
  host = @keeping.release_port(edit @mappings, key.public_port, expired_at)

  // The conversations that are left keep their ports held.
  prove every other: Key {
    if @conversations.ids.has(other) { @conversations.count_on(other.public_port) > 0 }
  }

  proof recount(old self, @mappings, @conversations, key)
  match starter {
    :owner => if edit @quotas is some(quotas) { quotas.release(host) }
    :neighbor => {}
    :client => @forwards.remove_client(key.public_port)
  }

  true
}
