// Finds the least or the greatest of the latest numbers in a series, however many of them are asked
// about, without a look at each.

// Each number that's less than all of those after it, and how many came before it.
pub type Lows { count: Size = 0, kept: List<(Size, Int)> = [] }

pub fn Lows.new() -> Lows { Lows {} }

pub fn Lows.push(edit self, number: Int) {
  while @kept.last() is some((_, low)) and low >= number { _ = @kept.pop() }
  @kept.push((@count, number))
  @count += 1
}

pub fn Lows.least_of_last(self, count: Int) -> Int {
  require 1 <= count <= @count

  @kept[@kept.partition_point(((at, _)) => at < @count - count)].1
}

// The greatest of some numbers is the least of their negatives, so this needs no search of its own.
pub type Highs { negatives: Lows = Lows() }

pub fn Highs.new() -> Highs { Highs {} }

pub fn Highs.push(edit self, number: Size) { @negatives.push(-number) }

pub fn Highs.greatest_of_last(self, count: Int) -> Int { -@negatives.least_of_last(count) }
