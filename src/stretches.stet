// Finds every stretch of a row in which a pattern comes at least twice. This is Main and Lorentz's
// search, and takes n log n steps for any row.

// In `start..end`, the first `period` items come over and over, and the last copy may be cut short.
// That stops being so if either end is moved out, or for any shorter period.
pub data Stretch { start: Size, end: Size, period: Size } where 1 <= period <= (end - start) / 2

pub fn of(row: [Size]) -> List<Stretch> {
  var periods = Map<(Size, Size), Size>()
  search(row, 0, row.size, edit periods)
  periods.map(((start, end), period) => Stretch { start, end, period })
}

// Adds the ends and the period of each stretch within `low..high`. One that isn't in either half
// has a whole copy just before the middle or just after it, so the middle has a twin at that
// copy's other end.
fn search(row: [Size], low: Size, high: Size, edit periods: Map<(Size, Size), Size>) {
  if high - low < 2 { return }
  middle = (low + high) / 2
  search(row, low, middle, edit periods)
  search(row, middle, high, edit periods)

  ahead = match_lengths(row[low..high], middle - low)
  behind = match_lengths(row[low..high].reversed(), high - middle)
  for twin in low..=high {
    period = (twin - middle).abs()
    start = min(twin, middle) - behind[high - twin]
    end = max(twin, middle) + ahead[twin - low]
    if period == 0 or end - start < 2 * period { continue }

    // One that goes on past `low` or `high` is found in full by a wider search.
    if start > 0 and row[start - 1] == row[start - 1 + period] { continue }
    if end < row.size and row[end] == row[end - period] { continue }
    edit shortest = periods.get_or_insert((start, end), period)
    shortest = min(shortest, period)
  }
}

// For each position up to the row's end, how many items from there on match those from `anchor` on.
// This is the Z algorithm: `from..to` is the match that reaches furthest, and what's known of the
// anchor's items is so of those too.
fn match_lengths(row: [Size], anchor: Size) -> List<Size> {
  var lengths = List<Size>.filled(row.size + 1, 0)
  lengths[anchor] = row.size - anchor
  for (first, end) in [(anchor + 1, row.size), (0, anchor)] {
    var from = 0, to = 0
    for at in first..end {
      var length = if at < to { min(lengths[anchor + at - from], to - at) } else { 0 }
      while max(at, anchor) + length < row.size and row[at + length] == row[anchor + length] {
        length += 1
      }

      lengths[at] = length
      if at + length > to {
        from = at
        to = at + length
      }
    }
  }

  lengths
}
