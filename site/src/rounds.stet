// The files that the tab holds: a study, and perhaps a later round to compare it with.
import json { Json }
import storage
import ./rules/comparison { Both }
import ./rules/study { Study }
import ./rules/study_file { Problem, read_study }
import ./sample { sample_study }

// This stands for the sample in a list of files. No file of the designer's can be empty.
pub const the_sample = ""

// A tab may hold a file that an earlier version of the page accepted, and this one refuses.
type Held = opened(Study) | refused(Problem)

// The text of each file, Before's first. They're saved as one value, so that a save that fails
// can't leave half of a swap.
data Saved { files: List<Text> }
Saved is Json

live saved = storage.slot("study", Saved { files: [] }, from_text: decode_saved, area: :tab)
live first_text: Text = @saved.value.files.first() else the_sample
live second_text: Text? = @saved.value.files.get(1)
live first = read_held(@first_text)
live second: Held? = @second_text.map(text => read_held(text))

pub live refusal: Problem? = match (@first, @second) {
  (:refused(problem), _) | (_, some(:refused(problem))) => problem
  else => none
}

// A refused file is left out, and the other is then open alone.
pub live files: List<Text> = match (@first, @second) {
  (:opened(_), some(:opened(_))) => @saved.value.files[..2]
  (:opened(_), _) => [@first_text]
  (_, some(:opened(_))) => @saved.value.files[1..2]
  else => [the_sample]
}

pub live is_sample = @files == [the_sample]

pub live before: Study = match (@first, @second) {
  (:opened(study), _) | (_, some(:opened(study))) => study
  else => sample_study()
}

// This is none while one study is open alone.
pub live both: Both<Study>? = match (@first, @second) {
  (:opened(earlier), some(:opened(later))) => Both { before: earlier, after: later }
  else => none
}

pub fn keep(texts: List<Text>) { @saved.set(Saved { files: texts }) }

// The page used to save just the text of its one file.
fn decode_saved(saved_text: Str) -> Saved? {
  if json.try_decode<Text>(saved_text) is some(file) { return Saved { files: [file] } }
  json.try_decode<Saved>(saved_text)
}

fn read_held(text: Str) -> Held {
  if text == the_sample { return :opened(sample_study()) }
  :opened(read_study(text) catch problem { return :refused(problem) })
}
