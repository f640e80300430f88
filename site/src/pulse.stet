// The clock that runs from bow to stern. It counts frames of sound, and knows nothing of the
// rhythm.
import ./rhythm { Seat, seat_count }

// Steps a minute.
pub type Pace = Int where 240 <= it <= 600

// Frames a second. These are the limits of Web Audio.
pub type Rate = Int where 3000 <= it <= 768_000

// `wait` is the time to the next step. A frame takes `pace` from it and a step adds a minute's
// worth of frames, so nothing is ever rounded, and the beat can't drift.
pub type Pulse { pub readonly rate: Rate, pub readonly seat: Seat = 0, wait: Int = 0 }
  claim -600 <= @wait <= 60 * @rate

pub fn Pulse.new(rate: Rate, seat: Seat = 0) -> Pulse { Pulse { rate, seat } }

pub fn Pulse.is_due(self) -> Bool { @wait <= 0 }

// The pulse one frame later. If a step was due, it has been taken.
pub fn Pulse.ticked(self, pace: Pace) -> Pulse {
  claim never panics

  if not @is_due() { return Pulse { ..self, wait: @wait - pace } }
  Pulse { rate: @rate, seat: (@seat + 1) % seat_count, wait: @wait + 60 * @rate - pace }
}

// The pulse after a frame at each of these paces, and how many steps it has taken.
spec fn pulse_after(rate: Rate, first: Seat, paces: [Pace]) -> (Pulse, Int) {
  pace = paces.last() else return (Pulse(rate, seat: first), 0)
  (pulse, steps) = pulse_after(rate, first, paces[..paces.size - 1])
  (pulse.ticked(pace), if pulse.is_due() { steps + 1 } else { steps })
}

// However long it plays and however the slider is moved, no seat is skipped, rushed or held back.
// Each frame is worth its own pace's share of a step, and step n falls on the first frame by which
// those add up to n. At a steady pace, that's the first frame that isn't before n / pace minutes.
pub proof fn a_change_of_pace_loses_no_time(rate: Rate, first: Seat, paces: [Pace]) {
  spec pulse = pulse_after(rate, first, paces).0
  spec step = pulse_after(rate, first, paces).1
  claim pulse.rate == rate and pulse.seat == (first + step) % seat_count and step >= 0
  claim pulse.wait == step * 60 * rate - paces.sum()
  claim pulse.is_due() == (step * 60 * rate <= paces.sum())
  claim if paces.last() is some(last) { paces.sum() - last < step * 60 * rate }

  if paces.size > 0 {
    a_change_of_pace_loses_no_time(rate, first, paces[..paces.size - 1])
  }
}
