// A menu is nested as it looks in the designer's editor, however wide a tab is there.
import ./menu { Label, home }
import ./study_file { read_study }

table Space   | text: Str {
  plain       | " "
  tab         | "\t"
  no_break    | "\u{a0}"
  ideographic | "\u{3000}"
}

type Indent = List<Space> where 1 <= it.size <= 3
type Outline = List<Indent> where 1 <= it.size <= 5

fn column(indent: Indent, tab_width: Int) -> Int {
  var at = 0
  for space in indent {
    at += match space {
      :tab => tab_width - at % tab_width
      :ideographic => 2
      :plain | :no_break => 1
    }
  }

  at
}

// Each label is under the nearest one above it that starts further to the left. They're numbered
// from 2, after Home and the answer.
fn parents_as_shown(outline: Outline, tab_width: Int) -> List<Label?> {
  columns = outline.map(indent => column(indent, tab_width))
  List.filled_by(columns.size, i => {
    some(columns[..i].find_last_where(it => it < columns[i]).map(above => above + 2) else home)
  })
}

fn typed(spaces: [Space]) -> Text { spaces.map(it => Text(it.text)).join("") }

// The task's answer is an extra label, level with the first. So the others start on line 3.
fn lines_of(outline: Outline) -> List<Text> {
  labels = List.filled_by(outline.size, i => "{typed(outline[i])}{i}")
  ["Menu:", "{typed(outline[0])}Goal"] + labels + ["Task: T", "Answer: Goal"]
}

fn parents_in(lines: [Text]) -> List<Label?> {
  menu = read_study(lines.join("\n")).menu
  menu.labels()[2..].map(it => menu.parent(it))
}

// This is none if the file is refused.
fn parents_as_read(outline: Outline) -> List<Label?>? {
  parents_in(lines_of(outline)) catch _ { return none }
}

test "a menu that's accepted is nested as every editor shows it" (outline: Outline) {
  parents = parents_as_read(outline) else return
  for tab_width in [2, 4, 8] { expect parents == parents_as_shown(outline, tab_width) }
}

type Depth = Int where 1 <= it <= 3
type Depths = List<Depth> where 1 <= it.size <= 5

test "a menu is accepted if each level is always indented alike" (
  levels: [Space; 3],
  depths: Depths,
) {
  outline: Outline = depths.map(depth => levels[..depth].map(it => it))
  expect parents_as_read(outline) == parents_as_shown(outline, 4)
}

// These are from Unicode's own lists, and not from the library that the reader asks.
const unseen_ranges: List<(Int, Int)> = [
  (0x0, 0x8), (0xb, 0x1f), (0x7f, 0x9f), (0xad, 0xad), (0x34f, 0x34f), (0x61c, 0x61c),
  (0x115f, 0x1160), (0x17b4, 0x17b5), (0x180b, 0x180f), (0x200b, 0x200f), (0x2028, 0x202e),
  (0x2060, 0x206f), (0x2800, 0x2800), (0x3164, 0x3164), (0xfe00, 0xfe0f), (0xfeff, 0xfeff),
  (0xffa0, 0xffa0), (0xfff0, 0xfff8), (0x1bca0, 0x1bca3), (0x1d173, 0x1d17a), (0xe0000, 0xe0fff),
]

fn is_refused_for_indent(lines: [Text], line: Int) -> Bool {
  _ = parents_in(lines) catch problem {
    return problem.line == line and problem.message.contains("indent has an invisible character")
  }

  false
}

test "an invisible character never moves a label, and is refused unless it follows the indent" (
  levels: [Space; 3],
  depths: Depths,
  label: u8,
  place: u8,
) {
  unseen = each('\u{200b}', '\u{200e}', '\u{ad}', '\u{feff}', '\u{1}', '\u{c}', '\u{2028}')
  outline: Outline = depths.map(depth => levels[..depth].map(it => it))
  i = Int(label) % outline.size
  at = Int(place) % (outline[i].size + 1)
  var lines = lines_of(outline)
  lines[i + 2] = "{typed(outline[i][..at])}{unseen}{typed(outline[i][at..])}{i}"

  // One that's a kind of space, such as a form feed, can't start a name.
  if at < outline[i].size or unseen.is_space() {
    expect is_refused_for_indent(lines, i + 3)
  } else {
    expect parents_in(lines) == parents_as_shown(outline, 4)
  }
}

test "just the characters that can't be seen are refused in an indent" {
  for code in 0..0x3200 { check_in_indent(code) }
  for (first, last) in unseen_ranges {
    for code in max(first - 1, 0)..=last + 1 { check_in_indent(code) }
  }
}

fn check_in_indent(code: Int) {
  letter = Char.of(code) else panic("no surrogate is tried")
  lines: List<Text> = ["Menu:", " Goal", " {letter} A", "Task: T", "Answer: Goal"]
  expect is_refused_for_indent(lines, 3) == unseen_ranges.any(it => it.0 <= code <= it.1)
}

test "a line that looks blank never becomes a label, with others under it" {
  (unseen, after) = (each("\u{200b}", "\u{200e}", "\u{ad}", "\u{3164}"), each("", " "))
  lines: List<Text> = [
    "Menu:",
    " Goal",
    " Food",
    " {unseen}{after}",
    "  Figs",
    "Task: T",
    "Answer: Goal",
  ]
  if unseen.is_blank() {
    expect parents_in(lines) == [some(home), some(2)]
  } else {
    expect is_refused_for_indent(lines, 4)
  }
}
