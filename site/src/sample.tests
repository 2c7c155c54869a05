import ./rules/traffic { Split }

// These figures were worked out from sample.txt by a separate script.
test "forty volunteers each tried eight tasks" {
  study = sample_study()
  expect (study.volunteer_count(), study.tasks.size, study.kinds().size) == (40, 8, 3)
  expect Split(study.runs()) == Split { direct: 143, roundabout: 50, wrong: 78, abandoned: 49 }
  expect study.runs().count(run => run.verdict.wrong_turn() is none) == 157
}
