// Tells progress from luck, given how many people found an item in each of two rounds.
import ./traffic { Split, whole_percent }

// The test can't be trusted with fewer attempts than this in a round.
pub const fewest_attempts = 5

pub table Change | label: Str {
  better         | "Better"
  worse          | "Worse"
  chance         | "Could be chance"
  too_few        | "Too few"
}

// The N−1 test, for a of m and then b of n. Both sides are multiplied by 100, to keep them whole.
spec fn passes_test(a: Int, m: Int, b: Int, n: Int) -> Bool {
  100 * (m + n - 1) * (a * n - b * m) * (a * n - b * m) > 384 * m * n * (a + b) * (m + n - (a + b))
}

pub fn change_between(before: Split, after: Split) -> Change {
  spec a = before.found()
  spec m = before.total()
  spec b = after.found()
  spec n = after.total()
  claim (result == :too_few) == (m < 5 or n < 5)
  claim (result == :better) == (m >= 5 and n >= 5 and passes_test(a, m, b, n) and b * m > a * n)
  claim (result == :worse) == (m >= 5 and n >= 5 and passes_test(a, m, b, n) and b * m < a * n)

  if min(before.total(), after.total()) < fewest_attempts { return :too_few }

  // With two files of 1 MB, these products are too large for an Int.
  attempts = i128(before.total()) + after.total()
  found = i128(before.found()) + after.found()
  gain = i128(after.found()) * before.total() - i128(before.found()) * after.total()
  spread = i128(before.total()) * after.total() * found * (attempts - found)
  if 100 * (attempts - 1) * gain * gain <= 384 * spread { return :chance }
  if gain > 0 { :better } else { :worse }
}

// The difference of the two rates as they're shown, so that it's what a reader would work out.
pub fn points_between(before: Split, after: Split) -> Int? {
  claim (result is none) == (before.total() == 0 or after.total() == 0)
  claim if result is some(points) {
    whole_percent(before.found(), before.total()) + points
      == whole_percent(after.found(), after.total())
  }

  if before.total() == 0 or after.total() == 0 { return none }
  whole_percent(after.found(), after.total()) - whole_percent(before.found(), before.total())
}

// Which round is called Before decides which way a change went, and nothing else.
pub proof fn swapping_exchanges_better_and_worse(one: Split, other: Split) {
  claim change_between(other, one) == match change_between(one, other) {
    :better => Change.worse
    :worse => Change.better
    :chance => Change.chance
    :too_few => Change.too_few
  }
}

// The designer is never told that a task got better beside a fall in its rate, or the reverse.
pub proof fn verdict_never_opposes_points(before: Split, after: Split) {
  claim if change_between(before, after) == :better {
    points_between(before, after) is some(points) and points >= 0
  }

  claim if change_between(before, after) == :worse {
    points_between(before, after) is some(points) and points <= 0
  }
}
