// Spreads keys over a hash table's buckets by multiplying and shifting. Whatever two keys are, a
// random odd multiplier seldom puts them in one bucket, so hosts that don't know it can't build a
// long chain.

must not panic

import siphash

pub type Hasher { multiplier: u64, shift: Int } where 32 <= shift <= 63

// Makes a hasher with at least twice as many buckets as keys.
pub fn Hasher.new(max_keys: Int, random: u64) -> Hasher {
  require 1 <= max_keys <= 1 << 30

  Hasher { multiplier: random | 1, shift: 64 - u64(2 * max_keys - 1).bit_width() }
}

pub fn Hasher.bucket_count(self) -> Size { Int(u64.max_value() >> @shift) + 1 }

pub inline fn Hasher.bucket(self, key: u64) -> Size {
  claim result < @bucket_count()

  // Evenly spaced keys, such as a network's addresses, would pile up under a few multipliers. So
  // they're scrambled first, in a way that keeps different keys different.
  spread = key *% 0x9e37_79b9_7f4a_7c15
  Int(((spread ^ (spread >> 32)) *% @multiplier) >> @shift)
}

// Random numbers that the seed repeats, and that can't be guessed from the earlier ones.
pub type Dice { key: [u8; 16], rolls: u64 = 0 }

pub fn Dice.new(seed: u64) -> Dice {
  var key = [u8(0); 16]
  key.store_le64(0, seed)
  Dice { key }
}

pub fn Dice.roll(edit self) -> u64 {
  @rolls +%= 1
  siphash.siphash13(@key, @rolls, [])
}
