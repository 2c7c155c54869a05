import ./seasons { spring, summer }
import ./study_file { read_study }

fn counts(split: Split) -> Text { "{split.found()} of {split.total()}" }

fn rows(comparison: Comparison) -> List<Text> {
  comparison.pairs.map(it => {
    "{it.before.task_id}: {counts(it.before.split)}, {it.after.task_id}: {counts(it.after.split)}"
  })
}

fn pooled(comparison: Comparison) -> Text {
  overall = comparison.overall()
  "{overall.task_count}: {counts(overall.splits.before)}, {counts(overall.splits.after)}"
}

test "tasks pair by how their names read, in Before's order, and the rest are set apart" {
  later = summer().replace("Track an", each("Track an", "Track  an"))
  comparison = compare(read_study(spring()), read_study(later), none)
  expect rows(comparison)
    == ["0: 7 of 20, 1: 16 of 20", "1: 18 of 20, 2: 11 of 20", "2: 12 of 20, 0: 7 of 10"]
  expect comparison.unpaired.before.map(it => counts(it.split)) == ["20 of 20"]
  expect comparison.unpaired.after.map(it => counts(it.split)) == ["5 of 20"]
  expect pooled(comparison) == "3: 37 of 60, 34 of 50"
}

test "a kind narrows both rounds, however each spells it, and an untried task isn't pooled" {
  (before, after) =
    (read_study(spring()), read_study(summer().replace("Regular", "Regu\u{200b}lar")))
  expect kinds_of_both(before, after) == ["New", "Regular"]
  comparison = compare(before, after, "Regular")
  expect rows(comparison)
    == ["0: 7 of 10, 1: 10 of 10", "1: 10 of 10, 2: 10 of 10", "2: 10 of 10, 0: 0 of 0"]
  expect pooled(comparison) == "2: 17 of 20, 20 of 20"
}

test "a kind that only one round has leaves the other with no attempts" {
  (before, after) = (read_study(spring()), read_study(summer().replace("Regular", "Staff")))
  expect kinds_of_both(before, after) == ["New", "Regular", "Staff"]
  comparison = compare(before, after, "Staff")
  expect rows(comparison)[0] == "0: 0 of 0, 1: 10 of 10"
  expect pooled(comparison) == "0: 0 of 0, 0 of 0"
}
