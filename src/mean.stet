// The one way that the report's means are rounded, for both delays and waits.

// Rounds to the nearest tick, with halves going up. It's none if the count is 0.
pub fn rounded_mean(total: i128, count: Int) -> Int? {
  if count == 0 { return none }
  Int((total + count / 2) / count)
}
