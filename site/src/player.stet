// Rows the trial and logs it. It has no clock, and only follows the beats that the sequencer says
// it has sounded, which timekeeper.stet passes on.
import ./breath { Mode }
import ./channel { Channel }
import ./entry { Entry }
import ./logbook
import ./pulse { Pace }
import ./rhythm { Rhythm }
import ./rival { Rival, rival_on }
import ./score
import ./sequencer { Beat, Event }
import ./trial { Trial }

// A splash stays on the water for this many steps.
const splash_steps = 6

pub var pace: Pace = 408
pub var water = Channel.bend
pub var mode = Mode.practice

// How often the sequencer has been asked to go back to the start line.
pub var restarts = 0

// The rhythm as it would really be rowed.
pub live rowing = breath.as_rowed(score.plan, @mode)

// The trial that's being rowed, and the one that the rhythm as it now stands would make.
pub var run = Trial(:bend)
pub live forecast = trial.forecast(@water, @rowing)

// The trial as it stood at its verdict, which an edit after that doesn't change.
pub var decided: Entry? = none

pub live rival: Rival? = if @mode == :race { rival_on(@water) } else { none }

// The last few beats that were heard, oldest first.
pub var ringing: List<Beat> = []

// The rowers are drawn afresh when this changes, or one who had only just rowed wouldn't splash
// again.
pub var restarts_heard = 0

// How long a drawing of the boat takes to glide to the next step. It jumps back to the start line.
pub live glide_ms = if @run.rowed.size > 1 { 60_000 / @pace } else { 0 }

// The rhythm and the mode that the latest beat came from, which the trial is logged with.
var last_rowed = Rhythm(".", ".")
var last_mode = Mode.practice

pub fn set_pace(chosen: Pace) { @pace = chosen }

pub fn restart() { @restarts += 1 }

// Another channel or another mode ends the trial.
pub fn choose(water: Channel, mode: Mode) {
  if water == @water and mode == @mode { return }
  @water = water
  @mode = mode
  restart()

  // Until the first beat, there may be no sequencer to report the restart.
  if @run.rowed.is_empty() { begin_trial() }
}

pub fn follow(events: [Event]) {
  for event in events {
    match event {
      :beat(beat, plan, mode) => row(beat, plan, mode)
      :restarted => {
        @restarts_heard += 1
        @ringing.clear()
        begin_trial()
      }
    }
  }
}

// This is the one place where a stroke is shown and the hull is moved.
fn row(beat: Beat, plan: Rhythm, mode: Mode) {
  if @run.is_over() { begin_trial() }
  @last_rowed = plan
  @last_mode = mode
  was_open = @run.verdict == :open
  @run.row(beat.pair)
  if was_open and @run.verdict != :open {
    @decided = entry_so_far()
    log_trial()
  }

  @ringing.push(beat)
  if @ringing.size > splash_steps { _ = @ringing.remove(0) }
}

fn begin_trial() {
  if @run.verdict == :open { log_trial() }
  @run = Trial(@water)
  @decided = none
}

// The browser may bring the page back just as it was, so the trial isn't ended.
task log_on_leaving {
  loop {
    await Window.wait_for(["pagehide"])
    if @run.verdict == :open { log_trial() }
  }
}

fn entry_so_far() -> Entry { Entry(@run, @last_rowed, mode: @last_mode) }

fn log_trial() { logbook.note(@run.channel, entry_so_far()) }

// The pen and the pulse are always on the same step.
tested claim if @ringing.last() is some(beat) {
  @run.rowed.last() == beat.pair and (@run.rowed.size - 1) % rhythm.seat_count == beat.seat
}
