import random

// Tries every period from every position, shortest first.
fn slowly_found(row: [Size]) -> List<(Int, Int, Int)> {
  var found = List<(Int, Int, Int)>()
  for period in 1..=row.size / 2 {
    for start in 0..=row.size - 2 * period {
      if start > 0 and row[start - 1] == row[start - 1 + period] { continue }
      end = start + period + row[start..].common_prefix(row[start + period..]).size
      is_new = not found.any(each => each.0 == start and each.1 == end)
      if end - start >= 2 * period and is_new { found.push((start, end, period)) }
    }
  }

  found.sorted()
}

fn found_in(row: [Size]) -> List<(Int, Int, Int)> {
  of(row).map(stretch => (Int(stretch.start), Int(stretch.end), Int(stretch.period))).sorted()
}

test "stretches may overlap, nest and end partway through a copy" {
  expect found_in([1, 1, 2, 1, 1, 2, 1, 2, 3]) == [(0, 2, 1), (0, 7, 3), (3, 5, 1), (4, 8, 2)]
}

test "finds just the stretches of any short row" {
  for count in 0..=11 {
    for bits in 0..1 << count {
      row = List.filled_by(count, at => Size((bits >> at) & 1))
      expect found_in(row) == slowly_found(row)
    }
  }
}

test "finds just the stretches of a long row that's made of copies of its own parts" (seed: u64) {
  var rng = random.new(seed), row = List<Size>()
  while row.size < 150 {
    row.push(rng.below(3))
    part = copy row.last_items(rng.between(1, 20))
    for _ in 0..rng.below(4) { row.extend(part) }
  }

  expect found_in(row) == slowly_found(row)
}
