// The files that the tab holds: a study, and perhaps a later round to compare it with.
import json { Json }
import storage
import ./rules/comparison { Both, Round }
import ./rules/study { Study }
import ./rules/study_file { Problem, read_study }
import ./sample { sample_study }

// Where a round's study comes from.
pub type Source = sample | file(Text)

data Opened { source: Source, study: Study }

// A tab may hold a file that an earlier version of the page accepted, and this one refuses.
type Held = opened(Opened) | refused(Problem)

// The text of each file, Before's first. They're saved as one value, so that a save that fails
// can't leave half of a swap.
data Saved { files: List<Text> }
Saved is Json

live saved = storage.slot("study", Saved { files: [] }, from_text: decode_saved, area: :tab)

// Each file has live values of its own, so that Before isn't read again when After changes.
live first_source: Source = @saved.value.files.first().map(text => from_saved(text)) else :sample
live second_source: Source? = @saved.value.files.get(1).map(text => from_saved(text))
live first = read_held(@first_source)
live second: Held? = @second_source.map(source => read_held(source))
live held: List<Held> = if @second is some(later) { [@first, later] } else { [@first] }

pub live refusal: Problem? =
  @held.filter_map(it => if it is :refused(problem) { some(problem) } else { none }).first()

// There are one or two. A refused file is left out, and the sample stands in if that leaves none.
live rounds: List<Opened> = {
  opened = @held.filter_map(it => if it is :opened(round) { some(round) } else { none })
  if opened.is_empty() { [opened_sample()] } else { opened }
}

pub live sources: List<Source> = @rounds.map(it => it.source)
pub live is_sample_alone = @sources == [:sample]
pub live is_sample_before = @sources[0] == :sample

pub live before: Study = @rounds[0].study

// This is none while one study is open alone.
pub live both: Both<Study>? =
  @rounds.get(1).map(after => Both { before: @before, after: after.study })

pub fn study_of(round: Round) -> Study {
  if @both is some(studies) { studies.of(round) } else { @before }
}

pub fn keep(kept: [Source]) { @saved.set(Saved { files: kept.map(it => to_saved(it)) }) }

// The sample is saved as empty text, which no study's file can be.
fn to_saved(source: Source) -> Text {
  if source is :file(text) { text } else { "" }
}

fn from_saved(text: Str) -> Source {
  if text.is_empty() { :sample } else { :file(text) }
}

// The page used to save just the text of its one file.
fn decode_saved(saved_text: Str) -> Saved? {
  if json.try_decode<Text>(saved_text) is some(file) { return Saved { files: [file] } }
  json.try_decode<Saved>(saved_text)
}

fn read_held(source: Source) -> Held {
  :file(text) = source else return :opened(opened_sample())
  :opened(Opened { source, study: read_study(text) catch problem { return :refused(problem) } })
}

fn opened_sample() -> Opened { Opened { source: :sample, study: sample_study() } }
