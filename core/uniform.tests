import random
import /tests/statistics { is_even }

test "the high and the low digits are both even, on each side of every boundary" {
  count = each(
    i128(144),
    i128(Int.max_value()),
    i128(1) << 63,
    i128(3) << 62,
    i128(1) << 64,
    i128(3) << 63,
    i128(5) << 100,
    i128.max_value(),
  )

  var rng = random.new(1), high = [0; 12], low = [0; 12]
  for _ in 0..12_000 {
    number = below(edit rng, count)
    high[Int(number / ((count - 1) / 12 + 1))] += 1
    low[Int(number % 12)] += 1
  }

  expect is_even(high) and is_even(low)
}
