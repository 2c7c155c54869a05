// What's being replayed, and how far it has got.
import ./address
import ./dashboard
import ./rules/crowd { click_count, sample_step, sampled }
import ./rules/study { Run }

const milliseconds_per_click = 1100.0

pub var is_open = false
pub var is_playing = false

// This counts clicks, and is between two whole numbers while the dots are moving.
var playhead = 0.0

// This is none when everyone who passes the filters is replayed together.
pub var followed: Run? = none

pub live cast: List<Run> = if @followed is some(run) { [run] } else { dashboard.shown }
pub live attempts_per_dot = sample_step(@cast.size)
pub live drawn = sampled(@cast)

// A lone dot may be someone who's followed, or the only attempt that passes the filters.
pub live has_one_dot = @is_open and @cast.size == 1

pub live length = @cast.map(click_count).max() else 0
pub live clicks = @playhead.floor().to_int_clamped(0, @length)
pub live phase = @playhead - @playhead.floor()

pub fn start() {
  (@is_open, @is_playing, @playhead) = (true, true, 0.0)
  Window.scroll_into_view("stage")
}

pub fn follow(take run: Run) {
  // The attempt's panel goes where a label's would be.
  if dashboard.label is not none { dashboard.show_label(none) }
  @followed = run
  start()
}

pub fn stop() {
  (@is_open, @is_playing, @playhead, @followed) = (false, false, 0.0, none)
}

pub fn play_or_pause() {
  if @clicks == @length { @playhead = 0.0 }
  @is_playing = not @is_playing
}

pub fn seek(clicks: Int) {
  @is_playing = false
  @playhead = F64(clicks.clamp(0, @length))
}

task advance {
  run while @is_playing

  var last_frame = await Window.next_frame()
  while @clicks < @length {
    now = await Window.next_frame()

    // A hidden tab gets no frames, and shouldn't skip ahead when it's shown again.
    @playhead += min(now - last_frame, 100.0) / milliseconds_per_click
    last_frame = now
  }

  seek(@length)
}

// A new filter, study or scene asks for a new picture of the traffic, whether it came from a click
// or from Back.
task stop_when_outdated {
  restart on dashboard.filter, dashboard.study, address.scene

  stop()
}
