import random { Rng }
import ./shuffle { Count }

// Returns a number below `count`, each equally likely. `Rng.below` alone stops at the largest Int.
pub fn below(edit rng: Rng, count: Count) -> Count {
  require count > 0
  claim result < count

  if count <= Int.max_value() { return rng.below(Int(count)) }

  // Picks evenly from the whole blocks of 2^64 that cover the count, and tries again if that's too
  // large. About half of the tries succeed, at worst.
  last_block = Int((count - 1) >> 64)
  loop {
    block = if last_block == Int.max_value() {
      Int(rng.next() >> 1)
    } else {
      rng.below(last_block + 1)
    }

    candidate = (i128(block) << 64) + rng.next()
    if candidate < count { return candidate }
  }
}
