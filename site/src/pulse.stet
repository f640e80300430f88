// The clock that runs from bow to stern. It counts frames of sound, and knows nothing of the
// rhythm.
import ./rhythm { Seat, seat_count }

// Steps a minute.
pub type Pace = Int where 240 <= it <= 600

// Frames a second. These are the limits of Web Audio.
pub type Rate = Int where 3000 <= it <= 768_000

// `wait` is the time to the next step. A frame takes `pace` from it and a step adds a minute's
// worth of frames, so nothing is ever rounded, and the beat can't drift.
pub type Pulse { pub readonly rate: Rate, pub readonly seat: Seat = 0, wait: Int = 0 }
  claim -600 <= @wait <= 60 * @rate

pub fn Pulse.new(rate: Rate) -> Pulse { Pulse { rate } }

pub fn Pulse.is_due(self) -> Bool { @wait <= 0 }

// The pulse one frame later. If a step was due, it has been taken.
pub fn Pulse.ticked(self, pace: Pace) -> Pulse {
  claim never panics

  if not @is_due() { return Pulse { ..self, wait: @wait - pace } }
  Pulse { rate: @rate, seat: (@seat + 1) % seat_count, wait: @wait + 60 * @rate - pace }
}

spec fn pulse_at(rate: Rate, pace: Pace, frame: Size) -> Pulse {
  if frame == 0 { Pulse(rate) } else { pulse_at(rate, pace, frame - 1).ticked(pace) }
}

spec fn steps_before(rate: Rate, pace: Pace, frame: Size) -> Int {
  if frame == 0 { return 0 }
  steps_before(rate, pace, frame - 1)
    + (if pulse_at(rate, pace, frame - 1).is_due() { 1 } else { 0 })
}

// However long it plays, the seats come in order, and step n falls on the first frame that isn't
// before n / pace minutes.
pub proof fn the_beat_never_drifts(rate: Rate, pace: Pace, frame: Size) {
  spec pulse = pulse_at(rate, pace, frame)
  spec step = steps_before(rate, pace, frame)
  claim pulse.rate == rate and pulse.seat == step % seat_count and step >= 0
  claim pulse.wait == step * 60 * rate - frame * pace
  claim pulse.is_due() == (step * 60 * rate <= frame * pace)
  claim (frame - 1) * pace < step * 60 * rate

  if frame > 0 { the_beat_never_drifts(rate, pace, frame - 1) }
}
