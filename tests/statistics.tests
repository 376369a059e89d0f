// Whether the counts could well have come from equally likely outcomes, by Pearson's chi-squared
// test. The limit is five standard deviations above that statistic's mean.
pub fn is_even(tally: [Int]) -> Bool {
  expected = F64(tally.sum()) / F64(tally.size)
  var statistic = 0.0
  for seen in tally { statistic += (F64(seen) - expected).powi(2) / expected }
  freedom = F64(tally.size - 1)
  statistic < freedom + 5.0 * (2.0 * freedom).sqrt()
}

expect is_even([510, 490, 500]) and not is_even([560, 440, 500])
