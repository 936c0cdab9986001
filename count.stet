// Adds to a count of entries, bytes or stripes. This is the only panic in the package's own code,
// and it comes if the count passes 2^56. Memory runs out long before the entries or the bytes get
// there, and at a million new stripes a second, their numbers last for two thousand years.
//
// README.md gives the lower limit of 2^48. That's where std's SortedMap panics, and thin.stet
// counts stripes in one, so the claims that a call never panics make an exception for both.
pub fn add_to_count(edit count: Size, amount: Size) {
  claim count == old count + amount

  count = Size.of(count + amount) else panic("a count passed 2^56")
}
