// Runs the sequencer, sends it the page's orders, and passes its beats on to the player. With
// sound, it runs on the audio thread and keeps that thread's time. In silence it runs here, by the
// page's own clock. So this is also where the sound is opened, woken, closed and tried again.
import browser
import sound
import ./player
import ./pulse
import ./score
import ./sequencer { Orders, Sequencer }
import ./speakers { Speakers }
import ./synth { Synth }

// The silent sequencer's rate. It makes no samples, so it needs no more than this.
const silent_frames_a_ms = 4

// In silence, no more than this much of a stall is made up.
const longest_stall_ms = 1000

pub var is_playing = false

pub table Silence | warning: Str {
  unable          | "This browser won't make sound here, so the crew rows in silence."
  unfetched       | "The sound couldn't be fetched, so the crew rows in silence. Row will try again."
}

// Why there was no sound, the last time that it was tried.
pub var silence: Silence? = none

var audio: AudioContext? = none
var has_begun = false

live orders = Orders {
  rhythm: score.plan,
  mode: player.mode,
  voices: score.voices,
  pace: player.pace,
  is_playing: @is_playing,
  restarts: player.restarts,
}

pub fn play_or_pause() {
  @is_playing = not @is_playing

  // A browser allows sound only after a click or a key press, so it has to be started from here.
  if @is_playing and @audio is none and @silence != :unable { @audio = Speakers.open() }
  @has_begun = true
  wake_audio()
}

// A phone suspends a page's sound for a call, and may leave it suspended.
action wake_audio() {
  restart if running

  context = @audio else return
  await context.resume() catch _ { @is_playing = false }
}

// The crew can't row while the sound is suspended, and only goes on when Row is pressed.
task pause_with_the_sound {
  run while @audio is not none

  context = @audio else return
  loop {
    _ = await context.next_statechange()
    if context.state != :running { @is_playing = false }
  }
}

// A context may remember that its script failed, so each try has a new one.
action close_audio() {
  overlap if running

  wake_audio.stop()
  context = @audio.take() else return
  await context.close() catch _ {}  // The browser has closed it already.
}

task keep_time {
  run while @has_begun

  var silent = Sequencer(@orders, silent_frames_a_ms * 1000)
  loop {
    @silence = if @audio is some(context) { await play_aloud(context, silent) } else { :unable }
    close_audio()
    await play_silently(edit silent)
  }
}

// The synth goes on from where the silent sequencer has got to. This only returns if it can't.
fn play_aloud(context: AudioContext, silent: Sequencer) -> Silence {
  // A page that isn't served by https has no audio thread.
  if not context.supports("audioWorklet") { return :unable }
  rate = pulse.Rate.of(context.sample_rate.to_int() else return :unable) else return :unable

  // The synth starts paused, or its first beat could go by before it reaches the speakers.
  (first, seat) = (Orders { ..silent.orders, is_playing: false }, silent.pulse.seat)
  var (node, kept) = await sound.keep(
    context,
    () => Synth(first, rate, seat: seat),
    Synth.fill,
    channels: 2,
  ) else return :unfetched
  node.connect(context.destination)
  @silence = none
  loop {
    (sent, lag) = (@orders, frames_to_the_ear(context))
    (events, is_idle) = await kept.run((edit it) => it.exchange(sent, lag))
    player.follow(events)

    // New orders don't wait for the timer, which the browser holds up while the page is hidden.
    if is_idle {
      await until @orders != sent
    } else {
      await race(() => await until @orders != sent, () => await sleep(12ms))
    }
  }
}

// Wireless headphones can be a few steps behind, so the picture waits for them.
fn frames_to_the_ear(context: AudioContext) -> Size {
  if context.state != :running or not context.supports("outputLatency") { return 0 }
  (context.output_latency * context.sample_rate).to_int_clamped(0, Size.largest())
}

// With no sound, the same sequencer runs here, a slice of time at once, until Row tries again.
fn play_silently(edit silent: Sequencer) {
  began = Clock.monotonic()
  var last = 0
  while @audio is none {
    sent = @orders
    silent.obey(sent)
    now = (Clock.monotonic() - began).ms()
    for _ in 0..min(now - last, longest_stall_ms) * silent_frames_a_ms { _ = silent.tick() }
    last = now

    player.follow(silent.report(0))
    if silent.is_idle() {
      await until @orders != sent
      last = (Clock.monotonic() - began).ms()
    } else {
      await sleep(25ms)
    }
  }
}
