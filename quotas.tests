type Small = Int where 0 <= it < 6
type Step = charge(Small) | release(Small)

// These differ only in their highest bits.
fn numbered(n: Int) -> u32 { u32(n) << 29 }

// Six hosts take turns in four slots.
test "the counts agree with a list that has an item for each charge" (
  steps: List<Step>,
  seed: u64,
) {
  var quotas = Quotas.new(3, 4, seed), charges = List<Int>()
  for step in steps {
    match step {
      :charge(n) => if charges.count(host => host == n) < 3 and Set.of(charges + [n]).size <= 4 {
        quotas.charge(numbered(n))
        charges.push(n)
      }
      :release(n) => if n < charges.size { quotas.release(numbered(charges.remove(n))) }
    }

    for n in 0..6 {
      expect quotas.count_of(numbered(n)) == charges.count(host => host == n)
    }
  }
}
