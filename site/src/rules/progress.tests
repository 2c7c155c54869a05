fn scoring(found: Size, attempts: Size) -> Split {
  Split { direct: found, roundabout: 0, wrong: attempts - found, abandoned: 0 }
}

test "pairs of counts on each side of the N−1 test and of 5 attempts get the right verdicts" {
  (a, m, b, n, expected) = each(
    (10, 20, 16, 20, Change.better),
    (9, 20, 15, 20, Change.chance),
    (3, 5, 0, 5, Change.worse),
    (0, 4, 20, 20, Change.too_few),
    (0, 20, 0, 20, Change.chance),
    (12_500, 25_000, 12_719, 25_000, Change.chance),
    (12_500, 25_000, 12_720, 25_000, Change.better),
    (25_000, 25_000, 0, 25_000, Change.worse),
  )

  expect change_between(scoring(a, m), scoring(b, n)) == expected
}

// The N−1 statistic is Pearson's, from the four cells of the table, times (N − 1) / N.
fn statistic(a: Int, m: Int, b: Int, n: Int) -> F64 {
  total = F64(m + n)
  share = F64(a + b) / total
  cells = [
    (a, F64(m) * share),
    (b, F64(n) * share),
    (m - a, F64(m) * (1.0 - share)),
    (n - b, F64(n) * (1.0 - share)),
  ]

  var sum = 0.0
  for (seen, expected) in cells {
    if expected > 0.0 {
      sum += (F64(seen) - expected) * (F64(seen) - expected) / expected
    }
  }

  sum * (total - 1.0) / total
}

test "every result of two small rounds agrees with the textbook's way to work out the test" {
  (m, n) = (each(5, 6, 11, 20, 40), each(5, 9, 40))
  for a in 0..=m {
    for b in 0..=n {
      is_clear = change_between(scoring(a, m), scoring(b, n)) != :chance
      expect is_clear == (statistic(a, m, b, n) > 3.84)
    }
  }
}

test "a roundabout attempt found the item, and an abandoned one didn't" {
  before = Split { direct: 0, roundabout: 0, wrong: 0, abandoned: 5 }
  after = Split { direct: 0, roundabout: 5, wrong: 0, abandoned: 0 }
  expect change_between(before, after) == :better and points_between(before, after) == 100
}

test "points are the difference of the rounded rates" {
  // These are 33% and 67%, though they're 33.3 apart.
  expect points_between(scoring(1, 3), scoring(2, 3)) == 34
  expect points_between(scoring(999, 1000), scoring(1, 1000)) == -98
  expect points_between(scoring(1, 3), scoring(0, 0)) is none
}
