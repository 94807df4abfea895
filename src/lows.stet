// Finds the least of the latest numbers in a series, however many of them are asked about.

// Each number that's less than all of those after it, and how many came before it.
pub type Lows { count: Size = 0, kept: List<(Size, Int)> = [] }

pub fn Lows.new() -> Lows { Lows {} }

pub fn Lows.push(edit self, number: Int) {
  while @kept.last() is some((_, low)) and low >= number { _ = @kept.pop() }
  @kept.push((@count, number))
  @count += 1
}

pub fn Lows.least_of_last(self, count: Int) -> Int {
  require 1 <= count <= @count

  @kept[@kept.partition_point(((at, _)) => at < @count - count)].1
}
