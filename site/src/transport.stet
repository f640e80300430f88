// The controls that start, stop and pace the crew.
import icons { Icon }
import ./player
import ./score

pub view Transport() {
  live thumps = player.pace / score.plan.meter.steps

  <div class="transport">
    <label class="pace">
      <span>"{@thumps} thumps a minute"</span>
      <input
        type="range"
        aria-label="Pace"
        aria-valuetext="{@thumps} thumps a minute"
        min="240"
        max="600"
        step="12"
        value={player.pace}
        on.input={player.set_pace(value)}
      />
    </label>
    <button disabled={player.run.rowed.is_empty()} on.click={player.restart()}>
      <Icon name={icons.skip_back}/>"Restart"
    </button>
    <button class="primary go" on.click={player.play_or_pause()}>
      if player.is_playing {
        <Icon name={icons.pause}/>"Pause"
      } else {
        <Icon name={icons.play}/>"Row"
      }
    </button>
  </div>
}
