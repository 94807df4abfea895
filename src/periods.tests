test "a period is a plain decimal, in range, with at most three places" {
  (word, period): (Str, Period) =
    each(("8", 8), ("0.001", 0.001), ("100000.000", 100_000), ("004.50", 4.5))
  expect Periods.read(word) == :one(period)
}

test "anything else isn't a period" {
  word = each(
    "",
    "0",
    "0.000",
    "0.0001",
    "8.0000",
    "100000.001",
    "-8",
    "+8",
    "1e1",
    ".5",
    "5.",
    "1.2.3",
    " 8",
    "8s",
    "inf",
    "٣",
    "99999999999999999999999",
  )
  expect Periods.read(word) is none
}
