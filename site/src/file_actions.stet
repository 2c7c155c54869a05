// Opens, swaps and removes the tab's files. Each change also says what stays picked out.
import ./address
import ./dashboard
import ./rounds { Source }
import ./rules/study_file { read_study }
import ./sample

// A file that can't be read fails with its problem, and changes nothing.
pub fn open_study(text: Str) {
  claim before switch_to(opened) { opened is :file(checked) and read_study(checked) returned _ }

  _ = read_study(text)
  switch_to(:file(text))
}

pub fn open_sample() { switch_to(:sample) }

fn switch_to(source: Source) {
  address.go_to(:dashboard(:before), "")
  rounds.keep([source])
}

// It takes the place of any After. A file that can't be read changes nothing here either.
pub fn open_later_round(text: Str) {
  claim before add_round(opened) { opened is :file(checked) and read_study(checked) returned _ }

  _ = read_study(text)
  add_round(:file(text))
}

pub fn open_later_sample() { add_round(:file(sample.later_text)) }

fn add_round(source: Source) {
  dashboard.carry_selection_to(:comparison(:before))
  rounds.keep([rounds.sources[0], source])
}

pub fn remove_later_round() {
  dashboard.carry_selection_to(:dashboard(:before))
  rounds.keep(rounds.sources[..1])
}

// What's picked out stays with its own study.
pub fn swap_rounds() {
  dashboard.keep_selection_in(address.scene.swapped())
  rounds.keep(rounds.sources.reversed())
}

// What's showing stays, and so does what's picked out in it.
pub fn forget_refused_file() { rounds.keep(rounds.sources) }
