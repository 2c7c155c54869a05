// Tells progress from luck, given how many people found an item in each of two rounds.
import ./traffic { Split, whole_percent }

// The test can't be trusted with fewer attempts than this in a round.
pub const fewest_attempts = 5

pub table Change | label: Str {
  better         | "Better"
  worse          | "Worse"
  chance         | "Could be chance"
  too_few        | "Too few"
}

// The N−1 test, for a of m and then b of n. Both sides are multiplied by 100, to keep them whole.
spec fn passes_test(a: Int, m: Int, b: Int, n: Int) -> Bool {
  opaque

  100 * (m + n - 1) * (a * n - b * m) * (a * n - b * m) > 384 * m * n * (a + b) * (m + n - (a + b))
}

pub fn change_between(before: Split, after: Split) -> Change {
  spec a = before.found()
  spec m = before.total()
  spec b = after.found()
  spec n = after.total()
  claim (result == :too_few) == (m < 5 or n < 5)
  claim (result == :better) == (m >= 5 and n >= 5 and passes_test(a, m, b, n) and b * m > a * n)
  claim (result == :worse) == (m >= 5 and n >= 5 and passes_test(a, m, b, n) and b * m < a * n)

  proof passing_takes_a_gap(a, m, b, n)
  if min(before.total(), after.total()) < fewest_attempts { return :too_few }

  gain = i128(after.found()) * before.total() - i128(before.found()) * after.total()
  if not is_beyond_luck(before.found(), before.total(), after.found(), after.total()) {
    return :chance
  }

  if gain > 0 { :better } else { :worse }
}

// With two files of 1 MB, the products are too large for an Int.
fn is_beyond_luck(a: i128, m: i128, b: i128, n: i128) -> Bool {
  claim result == passes_test(a, m, b, n)

  (attempts, found, gap) = (m + n, a + b, a * n - b * m)
  100 * (attempts - 1) * gap * gap > 384 * m * n * found * (attempts - found)
}

// The difference of the two rates as they're shown, so that it's what a reader would work out.
pub fn points_between(before: Split, after: Split) -> Int? {
  claim (result is none) == (before.total() == 0 or after.total() == 0)
  claim if result is some(points) {
    whole_percent(before.found(), before.total()) + points
      == whole_percent(after.found(), after.total())
  }

  if before.total() == 0 or after.total() == 0 { return none }
  whole_percent(after.found(), after.total()) - whole_percent(before.found(), before.total())
}

// Two rounds with the same rate never pass, however many people they had.
proof fn passing_takes_a_gap(a: Int, m: Int, b: Int, n: Int) {
  require 0 <= a <= m and 0 <= b <= n
  claim a * n != b * m or not passes_test(a, m, b, n)
}

proof fn test_is_even_handed(a: Int, m: Int, b: Int, n: Int) {
  claim passes_test(a, m, b, n) == passes_test(b, n, a, m)
}

// Which round is called Before decides which way a change went, and nothing else.
pub proof fn swapping_exchanges_better_and_worse(one: Split, other: Split) {
  claim if change_between(one, other) returns forward and change_between(other, one) returns back {
    back == match forward {
      :better => Change.worse
      :worse => Change.better
      :chance => Change.chance
      :too_few => Change.too_few
    }
  }

  test_is_even_handed(one.found(), one.total(), other.found(), other.total())
}

// The designer is never told that a task got better beside a fall in its rate, or the reverse.
pub proof fn verdict_never_opposes_points(before: Split, after: Split) {
  claim if change_between(before, after) returns change
      and points_between(before, after) returns some(points) {
    (change != :better or points >= 0) and (change != :worse or points <= 0)
  }

  if points_between(before, after) returns some(_) {
    rounding_keeps_order(before.found(), before.total(), after.found(), after.total())
    rounding_keeps_order(after.found(), after.total(), before.found(), before.total())
  }
}

// The higher of two rates is never shown as the lower.
proof fn rounding_keeps_order(a: Size, m: Size, b: Size, n: Size) {
  require a <= m and b <= n and m > 0 and n > 0
  claim if a * n < b * m { whole_percent(a, m) <= whole_percent(b, n) }
}
