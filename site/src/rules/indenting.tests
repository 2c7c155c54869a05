// A menu is nested as it looks in the designer's editor, however wide a tab is there.
import ./menu { Label, home }
import ./study_file { read_study }

table Space   | text: Str {
  plain       | " "
  tab         | "\t"
  no_break    | "\u{a0}"
  ideographic | "\u{3000}"
}

type Indent = List<Space> where 1 <= it.size <= 3
type Outline = List<Indent> where 1 <= it.size <= 5

fn column(indent: Indent, tab_width: Int) -> Int {
  var at = 0
  for space in indent {
    at += match space {
      :tab => tab_width - at % tab_width
      :ideographic => 2
      :plain | :no_break => 1
    }
  }

  at
}

// Each label is under the nearest one above it that starts further to the left. They're numbered
// from 2, after Home and the answer.
fn parents_as_shown(outline: Outline, tab_width: Int) -> List<Label?> {
  columns = outline.map(indent => column(indent, tab_width))
  List.filled_by(columns.size, i => {
    some(columns[..i].find_last_where(it => it < columns[i]).map(above => above + 2) else home)
  })
}

// This is none if the file is refused. The task's answer is an extra label, level with the first.
fn parents_as_read(outline: Outline) -> List<Label?>? {
  indents = outline.map(indent => indent.map(it => Text(it.text)).join(""))
  var text = "Menu:\n{indents[0]}Goal\n"
  for i, indent in indents { text.add("{indent}{i}\n") }
  menu = (read_study("{text}Task: T\nAnswer: Goal") catch _ { return none }).menu
  menu.labels()[2..].map(it => menu.parent(it))
}

test "a menu that's accepted is nested as every editor shows it" (outline: Outline) {
  parents = parents_as_read(outline) else return
  for tab_width in [2, 4, 8] { expect parents == parents_as_shown(outline, tab_width) }
}

type Depth = Int where 1 <= it <= 3
type Depths = List<Depth> where 1 <= it.size <= 5

test "a menu is accepted if each level is always indented alike" (
  levels: [Space; 3],
  depths: Depths,
) {
  outline: Outline = depths.map(depth => levels[..depth].map(it => it))
  expect parents_as_read(outline) == parents_as_shown(outline, 4)
}
