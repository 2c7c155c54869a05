// The controls of a replay.
import icons { Icon }
import ../replay
import ../rules/crowd { click_count }

pub view Transport() {
  live looking = replay.cast.count(run => click_count(run) > replay.clicks)
  live verb = if replay.is_playing {
    "Pause"
  } else if @looking == 0 {
    "Play again"
  } else {
    "Play"
  }

  <div class="transport" role="group" aria-label="Replay">
    <button
      class="primary icon small"
      autofocus
      aria-label={@verb}
      on.click={replay.play_or_pause()}
    >
      <Icon
        name={
          if replay.is_playing {
            icons.pause
          } else if @looking == 0 {
            icons.rotate_ccw
          } else {
            icons.play
          }
        }
      />
    </button>
    <input
      type="range"
      aria-label="Clicks made"
      min="0"
      max={replay.length}
      value={replay.clicks}
      on.input={replay.seek(value)}
    />
    <span class="progress">
      "Click {replay.clicks} of {replay.length}"
      if replay.followed is none { " · {@looking} still looking" }
    </span>
    <button class="ghost small" on.click={replay.stop()}>"End replay"</button>
  </div>
}
