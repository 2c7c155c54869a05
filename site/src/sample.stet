// The made-up study that the page starts with.
import ./rules/study { Study }
import ./rules/study_file { read_study }

pub const text: Str = embed "sample.txt"

pub fn sample_study() -> Study {
  read_study(text) catch _ { panic("the sample can be read") }
}
