// The choice of Practice or Race, and the controls that start, stop and pace the crew.
import icons { Icon }
import ./breath { Mode }
import ./player
import ./score
import ./timekeeper

pub view Modes() {
  <div class="modes" role="group" aria-label="Practice or race">
    for mode in Mode.all {
      <button
        class="ghost"
        aria-pressed={player.mode == mode}
        on.click={player.choose(player.water, mode)}
      >
        {mode.title}
      </button>
    }
  </div>
}

pub view Transport() {
  live thumps = player.pace / score.plan.meter.steps

  <div class="transport">
    <label class="pace">
      <span>"{@thumps} thumps a minute"</span>
      <input
        type="range"
        aria-label="Pace"
        aria-valuetext="{@thumps} thumps a minute"
        min="240"
        max="600"
        step="12"
        value={player.pace}
        on.input={player.set_pace(value)}
      />
    </label>
    <button disabled={player.run.rowed.is_empty()} on.click={player.restart()}>
      <Icon name={icons.skip_back}/>"Restart"
    </button>
    <button class="primary go" on.click={timekeeper.play_or_pause()}>
      if timekeeper.is_playing {
        <Icon name={icons.pause}/>"Pause"
      } else {
        <Icon name={icons.play}/>"Row"
      }
    </button>
  </div>
}
