// The made-up study that the page starts with.
import ./rules/study { Study }
import ./rules/study_file { read_study }

pub const text: Str = embed "sample.txt"

// Its second round, on a revised menu.
pub const later_text: Str = embed "sample_later.txt"

pub fn sample_study() -> Study {
  read_study(text) catch _ { panic("the sample can be read") }
}
