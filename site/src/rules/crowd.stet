// Where everyone is during a replay. Each attempt is a dot, and they all click in step. Choosing an
// item or giving up counts as one last click.
import ./layout { Layout, Point, ease, mix, row_height }
import ./menu { Label }
import ./study { Run, Study }
import ./verdict { Outcome, is_on_right_path }

// Dots wait in a block to the right of their label.
const block_width = 54.0
const widest_pitch = 9.0

// More dots than this would be too small to follow, and too slow to draw.
const max_dots = 600

// One in this many attempts gets a dot.
pub fn sample_step(attempts: Size) -> Int {
  claim result >= 1 and (result == 1) == (attempts <= 600)

  max(1, attempts.ceil_div(max_dots))
}

// The attempts that get a dot.
pub fn sampled(runs: [Run]) -> List<Run> {
  claim if runs.size <= 600 { result == runs } else { 300 < result.size <= 600 }

  // They're evenly spaced, and go on to the end.
  spec step = sample_step(runs.size)
  claim result.size * step >= runs.size
  claim every i, run in result { i * step < runs.size and run == runs[i * step] }

  every_so_often = sample_step(runs.size)
  List.filled_by(runs.size.ceil_div(every_so_often), i => runs[i * every_so_often])
}

pub type Status = on_path | astray | done(Outcome)

// `offset` is from the label's right edge.
pub data Seat { place: Label, status: Status, offset: Point, radius: F64 }

pub fn click_count(run: Run) -> Int { run.verdict.steps.size + 1 }

pub fn place_after(run: Run, clicks: Int) -> Label {
  run.verdict.steps.get(clicks)?.from else run.end
}

fn status_after(study: Study, run: Run, clicks: Int) -> Status {
  if clicks >= click_count(run) { return :done(run.verdict.outcome) }
  answers = study.tasks[run.task_id].destinations()
  if is_on_right_path(study.menu, answers, place_after(run, clicks)) { :on_path } else { :astray }
}

// Gives each run a seat of its own.
pub fn seating(study: Study, runs: [Run], clicks: Int) -> List<Seat> {
  claim result.size == runs.size
  claim every i, run in runs { result[i].place == place_after(run, clicks) }

  // A dot shows its outcome once its attempt has ended. Until then, it's astray only while it's at
  // a label that has none of its task's answers.
  claim every i, run in runs {
    match result[i].status {
      :done(outcome) => clicks > run.verdict.steps.size and outcome == run.verdict.outcome
      else => clicks <= run.verdict.steps.size
        and run.task_id < study.tasks.size
        and (result[i].status == :on_path)
          == is_on_right_path(study.menu, study.tasks[run.task_id].destinations(), result[i].place)
    }
  }

  var crowds = List.filled(study.menu.size(), 0)
  for run in runs { crowds[place_after(run, clicks)] += 1 }
  blocks = study.menu.labels().map(label => Block(crowds[label], study.menu.children(label).size))

  var taken = List.filled(study.menu.size(), 0), seats = List<Seat>()
  for run in runs {
    place = place_after(run, clicks)
    seats.push(Seat {
      place,
      status: status_after(study, run, clicks),
      offset: blocks[place].offset_of(taken[place]),
      radius: if runs.size == 1 { 7.0 } else { 0.46 * blocks[place].pitch },
    })

    taken[place] += 1
  }

  seats
}

data Block { rows: Int, pitch: F64 }

// A label has a row's height for each of its children, and its dots shrink until they fit in that.
fn Block.new(dots: Int, children: Size) -> Block {
  var pitch = widest_pitch
  loop {
    columns = (block_width / pitch).to_int_clamped(1, Int.max_value())
    rows = max(1, dots.ceil_div(columns))
    if F64(rows) * pitch <= row_height * F64(max(children, 1)) - 2.0 {
      return Block { rows, pitch }
    }

    pitch *= 0.95
  }
}

fn Block.offset_of(self, number: Int) -> Point {
  Point {
    x: 4.0 + @pitch * (F64(number / @rows) + 0.5),
    y: @pitch * (F64(number % @rows) - F64(@rows - 1) / 2.0),
  }
}

// `point` stretches with the drawing, and `offset` doesn't.
pub data Dot { point: Point, offset: Point, radius: F64, status: Status }

// Places the dot whose position in the crowd is `number`, when `phase` of a click has gone by. The
// dots set off at slightly different times, so that they stream along a branch and don't pile up.
pub fn dot_between(layout: Layout, from: Seat, to: Seat, number: Int, phase: F64) -> Dot {
  delay = 0.3 * F64(number * 37 % 100) / 100.0
  share = ease(((phase - delay) / 0.6).clamp(0.0, 1.0))

  // A dot leaves its block to follow the branch, and takes its new seat as it arrives.
  (seat, nearness) = if share < 0.5 { (from, 1.0 - 2.0 * share) } else { (to, 2.0 * share - 1.0) }
  pull = nearness * nearness
  offset = if from.place == to.place {
    Point { x: mix(from.offset.x, to.offset.x, share), y: mix(from.offset.y, to.offset.y, share) }
  } else {
    Point { x: seat.offset.x * pull, y: seat.offset.y * pull }
  }

  Dot {
    point: point_between(layout, from.place, to.place, share),
    offset,
    radius: mix(from.radius, to.radius, share),
    status: seat.status,
  }
}

// The way down follows the branch and then passes the child. The way back is its reverse.
fn point_between(layout: Layout, from: Label, to: Label, share: F64) -> Point {
  if to < from { return point_between(layout, to, from, 1.0 - share) }
  slot = layout.slots[to]
  if to == from { return Point { x: slot.right, y: slot.y } }
  if share < 0.7 { return layout.branch(from, to).point_at(share / 0.7) }
  Point { x: mix(slot.left, slot.right, (share - 0.7) / 0.3), y: slot.y }
}
