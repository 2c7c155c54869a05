// The controls of a replay.
import icons { Icon }
import ../replay
import ../rules/crowd { click_count }

table play_button(is_playing: Bool, has_ended: Bool) -> (Text, icons.Drawing) {
  true  | _     => ("Pause", icons.pause)
  false | false => ("Play", icons.play)
  false | true  => ("Play again", icons.rotate_ccw)
}

pub view Transport() {
  live looking = replay.cast.count(run => click_count(run) > replay.clicks)
  live main_button = play_button(replay.is_playing, @looking == 0)

  <div class="transport" role="group" aria-label="Replay">
    <button
      class="primary icon small"
      autofocus
      aria-label={@main_button.0}
      on.click={replay.play_or_pause()}
    >
      <Icon name={@main_button.1}/>
    </button>
    <input
      type="range"
      aria-label="Clicks made"
      min="0"
      max={replay.length}
      value={replay.clicks}
      on.input={replay.seek(value)}
    />
    <span class="progress">
      "Click {replay.clicks} of {replay.length}"
      if replay.followed is none { " · {@looking} still looking" }
    </span>
    <button class="ghost small" on.click={replay.stop()}>"End replay"</button>
  </div>
}
