test "a period is a plain decimal, in range, with at most three places" {
  (word, period): (Str, Period) =
    each(("8", 8), ("0.001", 0.001), ("100000.000", 100_000), ("004.50", 4.5))
  expect Periods.read(word) == :one(period)
}

test "a word that's malformed, out of range or has too many places isn't a period" {
  word = each(
    "",
    "0",
    "0.000",
    "0.0001",
    "8.0000",
    "100000.001",
    "-8",
    "+8",
    "1e1",
    ".5",
    "5.",
    "1.2.3",
    " 8",
    "8s",
    "inf",
    "٣",
    "99999999999999999999999",
  )
  expect Periods.read(word) is none
}

fn listed(text: Str) -> List<Period> {
  some(:sweep(sweep)) = Periods.read(text) else return []
  sweep.periods()
}

test "a sweep is counted in exact decimals, up to and including its last period" {
  expect listed("0.1:0.3:0.1") == [0.1, 0.2, 0.3]
  expect listed("4:9:4") == [4, 8]
  expect listed("100000:100000:100000") == [100_000]
  expect listed("0.001:10:0.001").size == 10_000 and listed("1:20000.999:2").size == 10_000
}

test "a sweep that runs backward, is too long or is malformed is refused" {
  text = each(
    "2:1.999:1",
    "0.001:10.001:0.001",
    "1:20001:2",
    "1:2:0",
    "0:2:1",
    "1:2:100001",
    "1:2",
    "1:2:",
    "1:2:1:1",
    "::",
  )
  expect Periods.read(text) is none
}

test "periods are read back as they're printed" (asked: Periods) {
  expect Periods.read("{asked}") == asked
}
