test "the least of the latest numbers agrees with a look at each of them" (numbers: List<Int>) {
  var lows = Lows()
  for at, number in numbers {
    lows.push(number)
    for count in 1..=at + 1 {
      expect lows.least_of_last(count) == numbers[..at + 1].last_items(count).min()
    }
  }
}

test "the greatest of the latest numbers agrees with a look at each of them" (numbers: List<Size>) {
  var highs = Highs()
  for at, number in numbers {
    highs.push(number)
    for count in 1..=at + 1 {
      expect highs.greatest_of_last(count) == numbers[..at + 1].last_items(count).max()
    }
  }
}
