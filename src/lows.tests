test "the least of the latest numbers agrees with a look at each of them" (numbers: List<Int>) {
  var lows = Lows()
  for at, number in numbers {
    lows.push(number)
    for count in 1..=at + 1 {
      expect lows.least_of_last(count) == numbers[..at + 1].last_items(count).min()
    }
  }
}
