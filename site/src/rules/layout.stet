// Where each label and branch of the tree is drawn. The tree grows from left to right, with a
// column for each level and a row for each item. Sizes are in pixels, for the narrowest drawing
// that fits the words, and the page stretches it sideways to fill the room that it has.
import ./menu { Label, Menu, home }

pub const row_height = 23.0
const section_gap = 7.0
const column_gap = 58.0
const margin = 16.0
const tail_width = 62.0  // This is the room after the last column, for those who ended there.
const label_padding = 24.0
const digit_width = 6.2
pub const widest_label = 220.0
const widest_ribbon = 21.0

pub data Point { x: F64, y: F64 }

// `y` is the label's middle.
pub data Slot { left: F64, right: F64, y: F64 }

pub data Layout { width: F64, height: F64, slots: List<Slot> }

// `attempts` is the largest count that a label can show.
pub fn Layout.new(menu: Menu, attempts: Size) -> Layout {
  columns = columns_of(menu, attempts)
  var rows = List.filled(menu.size(), 0.0), bottom = margin
  place_rows(menu, home, edit rows, edit bottom)
  slots = menu.labels().map(label => {
    (left, right) = columns[menu.depth(label)]
    Slot { left, right, y: rows[label] }
  })

  Layout { width: columns[columns.size - 1].1 + tail_width, height: bottom + margin, slots }
}

// Each column's left and right edges. One is as wide as its longest label and a count, up to a
// limit.
fn columns_of(menu: Menu, attempts: Size) -> List<(F64, F64)> {
  var longest = List<F64>()
  for label in menu.labels() {
    depth = menu.depth(label)
    if depth == longest.size { longest.push(0.0) }
    longest[depth] = max(longest[depth], words_width(menu.name(label)))
  }

  count_width = digit_width * F64("{attempts}".size)
  var left = 0.0, columns = List<(F64, F64)>()
  for words in longest {
    right = left + min(label_padding + words + count_width, widest_label)
    columns.push((left, right))
    left = right + column_gap
  }

  columns
}

// This is a guess, since fonts differ. A label that needs a little more grows into the gap after
// it.
fn words_width(words: Str) -> F64 {
  var width = 0.0
  for letter in words.chars {
    width += match letter {
      ' ' | 'f' | 'i' | 'j' | 'l' | 'r' | 't' | 'I' => 3.7
      'm' | 'w' | 'M' | 'W' => 11.0
      'A'..='Z' | '\u{80}'..='\u{2e7f}' => 9.0
      '\u{2e80}'..='\u{10ffff}' => 14.0  // These are mostly East Asian scripts and emoji.
      else => 6.9
    }
  }

  width
}

// An item takes the next row, and a branch goes halfway between its first and last children.
fn place_rows(menu: Menu, label: Label, edit rows: List<F64>, edit bottom: F64) {
  children = menu.children(label)
  for i, child in children {
    if label == home and i > 0 { bottom += section_gap }
    place_rows(menu, child, edit rows, edit bottom)
  }

  if children.is_empty() {
    rows[label] = bottom + row_height / 2.0
    bottom += row_height
  } else {
    rows[label] = (rows[children[0]] + rows[children[children.size - 1]]) / 2.0
  }
}

pub fn Layout.widest_column(self) -> F64 {
  var widest = 0.0
  for slot in @slots { widest = max(widest, slot.right - slot.left) }
  widest
}

pub fn Layout.percent_across(self, x: F64) -> F64 { 100.0 * x / @width }

// An S-shaped curve that leaves and arrives level, and turns at `bend`.
pub data Branch { start: Point, end: Point, bend: F64 }

pub fn Layout.branch(self, parent: Label, child: Label) -> Branch {
  (from, to) = (@slots[parent], @slots[child])
  Branch {
    start: Point { x: from.right, y: from.y },
    end: Point { x: to.left, y: to.y },
    bend: (from.right + to.left) / 2.0,
  }
}

// A curve that runs beside this one, `distance` above it. Where it's steep, that means to one side.
pub fn Branch.raised(self, distance: F64) -> Branch {
  drop = @end.y - @start.y
  steepness = drop / (drop.abs() + column_gap)
  Branch {
    start: Point { ..@start, y: @start.y - distance },
    end: Point { ..@end, y: @end.y - distance },
    bend: @bend + 1.5 * steepness * distance,
  }
}

// `share` goes from 0 at the start to 1 at the end.
pub fn Branch.point_at(self, share: F64) -> Point {
  rest = 1.0 - share
  Point {
    x: rest * rest * rest * @start.x + 3.0 * rest * share * @bend + share * share * share * @end.x,
    y: mix(@start.y, @end.y, ease(share)),
  }
}

pub fn mix(from: F64, to: F64, share: F64) -> F64 { from + (to - from) * share }

pub fn ease(share: F64) -> F64 { share * share * (3.0 - 2.0 * share) }

pub fn Branch.svg_path(self) -> Text {
  "M{@start.x} {@start.y} C{@bend} {@start.y} {@bend} {@end.y} {@end.x} {@end.y}"
}

// A ribbon's width is in proportion to its attempts, except that one attempt is always wide enough
// to see. `busiest` is the most that any ribbon in the drawing has.
pub fn ribbon_width(attempts: Size, busiest: Size) -> F64 {
  if attempts == 0 { return 0.0 }
  max(1.2, widest_ribbon * F64(attempts) / F64(max(busiest, 4)))
}
