// Plays the rhythm. The page keeps no clock of its own. It sends its orders to the sequencer, and
// everything that moves here follows the beats that the sequencer says it has sounded.
import browser
import sound
import ./breath { Mode }
import ./channel { Channel }
import ./entry { Entry }
import ./logbook
import ./pulse { Pace }
import ./rhythm { Rhythm }
import ./rival { Rival, rival_on }
import ./score
import ./sequencer { Beat, Event, Orders, Sequencer }
import ./speakers { Speakers }
import ./synth { Synth }
import ./trial { Trial }

// A splash stays on the water for this many steps.
const splash_steps = 6

pub var is_playing = false
pub var pace: Pace = 408
pub var water = Channel.bend
pub var mode = Mode.practice

// The rhythm as it would really be rowed.
pub live rowing = breath.as_rowed(score.plan, @mode)

// The trial that's being rowed, and the one that the rhythm as it now stands would make.
pub var run = Trial(:bend)
pub live forecast = trial.forecast(@water, @rowing)

// The trial as it stood at its verdict, which an edit after that doesn't change.
pub var decided: Entry? = none

pub live rival: Rival? = if @mode == :race { rival_on(@water) } else { none }

// The last few beats that were heard, oldest first.
pub var ringing: List<Beat> = []

// The rowers are drawn afresh when this changes, or one who had only just rowed wouldn't splash
// again.
pub var restarts_heard = 0

// How long a drawing of the boat takes to glide to the next step. It jumps back to the start line.
pub live glide_ms = if @run.rowed.size > 1 { 60_000 / @pace } else { 0 }

pub table Silence | warning: Str {
  unable          | "This browser won't make sound here, so the crew rows in silence."
  unfetched       | "The sound couldn't be fetched, so the crew rows in silence. Row will try again."
}

// Why there was no sound, the last time that it was tried.
pub var silence: Silence? = none

// The rhythm and the mode that the latest beat came from, which the trial is logged with.
var last_rowed = Rhythm(".", ".")
var last_mode = Mode.practice

var restarts = 0
var audio: AudioContext? = none
var has_begun = false

live orders = Orders {
  rhythm: score.plan,
  mode: @mode,
  voices: score.voices,
  pace: @pace,
  is_playing: @is_playing,
  restarts: @restarts,
}

pub fn play_or_pause() {
  @is_playing = not @is_playing

  // A browser allows sound only after a click or a key press, so it has to be started from here.
  if @is_playing and @audio is none and @silence != :unable { @audio = Speakers.open() }
  @has_begun = true
  wake_audio()
}

// A phone suspends a page's sound for a call, and may leave it suspended.
action wake_audio() {
  restart if running

  context = @audio else return
  await context.resume() catch _ { @is_playing = false }
}

// The crew can't row while the sound is suspended, and only goes on when Row is pressed.
task pause_with_the_sound {
  run while @audio is not none

  context = @audio else return
  loop {
    _ = await context.next_statechange()
    if context.state != :running { @is_playing = false }
  }
}

pub fn set_pace(chosen: Pace) { @pace = chosen }

pub fn restart() { @restarts += 1 }

// Another channel or another mode ends the trial.
pub fn choose(water: Channel, mode: Mode) {
  if water == @water and mode == @mode { return }
  @water = water
  @mode = mode
  restart()

  // Until the first beat, there may be no sequencer to report the restart.
  if @run.rowed.is_empty() { begin_trial() }
}

task keep_time {
  run while @has_begun

  var silent = Sequencer(@orders, 4000)
  loop {
    @silence = if @audio is some(context) { await play_aloud(context, silent) } else { :unable }
    close_audio()
    await play_silently(edit silent)
  }
}

// A context may remember that its script failed, so each try has a new one.
action close_audio() {
  overlap if running

  wake_audio.stop()
  context = @audio.take() else return
  await context.close() catch _ {}  // The browser has closed it already.
}

// The synth goes on from where the silent sequencer has got to. This only returns if it can't.
fn play_aloud(context: AudioContext, silent: Sequencer) -> Silence {
  // A page that isn't served by https has no audio thread.
  if not context.supports("audioWorklet") { return :unable }
  rate = pulse.Rate.of(context.sample_rate.to_int() else return :unable) else return :unable

  // The synth starts paused, or its first beat could go by before it reaches the speakers.
  (first, seat) = (Orders { ..silent.orders, is_playing: false }, silent.pulse.seat)
  var (node, kept) = await sound.keep(
    context,
    () => Synth(first, rate, seat: seat),
    Synth.fill,
    channels: 2,
  ) else return :unfetched
  node.connect(context.destination)
  @silence = none
  loop {
    (sent, lag) = (@orders, frames_to_the_ear(context))
    (events, is_idle) = await kept.run((edit it) => it.exchange(sent, lag))
    follow(events)

    // New orders don't wait for the timer, which the browser holds up while the page is hidden.
    if is_idle {
      await until @orders != sent
    } else {
      await race(() => await until @orders != sent, () => await sleep(12ms))
    }
  }
}

// Wireless headphones can be a few steps behind, so the picture waits for them.
fn frames_to_the_ear(context: AudioContext) -> Size {
  if context.state != :running or not context.supports("outputLatency") { return 0 }
  (context.output_latency * context.sample_rate).to_int_clamped(0, Size.largest())
}

// With no sound, the same sequencer runs here, a slice of time at once, until Row tries again.
fn play_silently(edit silent: Sequencer) {
  began = Clock.monotonic()
  var last = 0
  while @audio is none {
    sent = @orders
    silent.obey(sent)
    now = (Clock.monotonic() - began).ms()
    for _ in 0..min(now - last, 1000) * 4 { _ = silent.tick() }
    last = now

    follow(silent.report(0))
    if silent.is_idle() {
      await until @orders != sent
      last = (Clock.monotonic() - began).ms()
    } else {
      await sleep(25ms)
    }
  }
}

fn follow(events: [Event]) {
  for event in events {
    match event {
      :beat(beat, plan, mode) => row(beat, plan, mode)
      :restarted => {
        @restarts_heard += 1
        @ringing.clear()
        begin_trial()
      }
    }
  }
}

// This is the one place where a stroke is shown and the hull is moved.
fn row(beat: Beat, plan: Rhythm, mode: Mode) {
  if @run.is_over() { begin_trial() }
  @last_rowed = plan
  @last_mode = mode
  was_open = @run.verdict == :open
  @run.row(beat.pair)
  if was_open and @run.verdict != :open {
    @decided = entry_so_far()
    log_trial()
  }

  @ringing.push(beat)
  if @ringing.size > splash_steps { _ = @ringing.remove(0) }
}

fn begin_trial() {
  if @run.verdict == :open { log_trial() }
  @run = Trial(@water)
  @decided = none
}

// The browser may bring the page back just as it was, so the trial isn't ended.
task log_on_leaving {
  loop {
    await Window.wait_for(["pagehide"])
    if @run.verdict == :open { log_trial() }
  }
}

fn entry_so_far() -> Entry { Entry(@run, @last_rowed, mode: @last_mode) }

fn log_trial() { logbook.note(@run.channel, entry_so_far()) }

// The pen and the pulse are always on the same step.
tested claim if @ringing.last() is some(beat) {
  @run.rowed.last() == beat.pair and (@run.rowed.size - 1) % rhythm.seat_count == beat.seat
}
