type Small = Int where 0 <= it < 8
type Step = packet(Small, Side, Starter) | wait(Small)

const timeouts = Timeouts { udp_unanswered: 4s, udp_answered: 7s }

// The last two keys differ from the first two only in their protocol.
fn numbered(n: Int) -> Key {
  Key.new(if n < 6 { :udp } else { :tcp }, u16(n % 2), Endpoint {
    address: u32(n / 2 % 3),
    port: 53,
  })
}

data Plain { starter: Starter, senders: Set<Side> = Set(), deadline: Duration = 0s }

// There are only eight buckets, so keys often share one.
test "the table agrees with a map of deadlines" (steps: List<Step>, multiplier: u64) {
  var table = Conversations.new(4, multiplier), model = Map<Key, Plain>()
  var now = 0s, next_expiry = 0s
  for step in steps {
    match step {
      :packet(n, from, starter) => if model.has(numbered(n)) or model.size < 4 {
        id = table.find(numbered(n)) else table.add(numbered(n), starter)
        table.record(id, :udp, from, Segment {}, now)

        edit plain = model.get_or_insert(numbered(n), Plain { starter })
        plain.senders.add(from)
        plain.deadline = now + if plain.senders.size == 2 { 7s } else { 4s }
      }
      :wait(seconds) => {
        now += seconds * 1s
        for phase in Phase.all {
          while table.pop_expired(phase, timeouts.of_phase(phase), now)
              is some((key, starter, expired_at)) {
            expect model.swap_remove(key) is some(plain)
              and plain.deadline == expired_at <= now
              and plain.starter == starter
          }
        }

        next_expiry = table.next_expiry(timeouts, now)
      }
    }

    expect table.size == model.size
    expect model.all((_, plain) => plain.deadline > now and plain.deadline >= next_expiry)
    for n in 0..8 {
      expect (table.find(numbered(n)) is not none) == model.has(numbered(n))
    }
  }
}
