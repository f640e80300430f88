// The few parts that every sound here is built from: noise, a filter, and ringing tones.
import math { pi, tau }
import random

// A sound that's being built up in layers. The first Row waits for every sound, so its usual voice
// and its high one are made together, and share all the work that they can.
pub data Wave { rate: F64, usual: List<F64>, high: List<F64> }

pub fn Wave.new(rate: Int, milliseconds: Int) -> Wave {
  silence = List.filled(rate * milliseconds / 1000, 0.0)
  Wave { rate: F64(rate), usual: silence, high: silence }
}

// Adds a layer that lasts for `seconds`. It's given the time since its own start, and returns a
// sample for the usual voice and one for the high.
pub fn Wave.add(edit self, start: F64, seconds: F64, layer: fn(F64) -> (F64, F64)) {
  first = (start * @rate).to_int_clamped(0, @usual.size)
  end = ((start + seconds) * @rate).to_int_clamped(0, @usual.size)
  rate = @rate
  for i in first..end {
    (usual, high) = layer(F64(i - first) / rate)
    @usual[i] += usual
    @high[i] += high
  }
}

// A tone that dies away over `decay` seconds, while its pitch goes up by the fraction `rise`. With
// no rise it's struck wood, and with one it's a bubble. A note is an octave up in the high voice.
pub fn Wave.ring(
  edit self,
  start: F64,
  pitch: F64,
  decay: F64,
  gain: F64,
  rise: F64 = 0.0,
  is_note: Bool = false,
) {
  @add(start, decay * 7.0, time => {
    phase = tau * pitch * time * (1.0 + rise * time / decay / 2.0)
    level = gain * envelope(time, 0.001, decay)
    usual = level * phase.sin()
    (usual, if is_note { level * (2.0 * phase).sin() } else { usual })
  })
}

// Scales the sound so that its loudest sample is `peak`, and fades its end so that it can't click.
// The high voice gets the same energy, since at the same peak it could be 3 dB louder.
pub fn Wave.finish(edit self, peak: F64) {
  var loudest = 0.0, usual_energy = 0.0, high_energy = 0.0
  for i, sample in @usual {
    loudest = max(loudest, sample.abs())
    usual_energy += sample * sample
    high_energy += @high[i] * @high[i]
  }

  balance = (usual_energy / high_energy).sqrt()
  for i in 0..@usual.size {
    fade = min(F64(@usual.size - 1 - i) / (0.03 * @rate), 1.0)
    @usual[i] = @usual[i] * fade * peak / loudest
    @high[i] = @high[i] * balance * fade * peak / loudest
  }
}

pub fn envelope(time: F64, attack: F64, decay: F64) -> F64 {
  if time < attack { time / attack } else { ((attack - time) / decay).exp() }
}

// Goes from one value to another as `progress` goes from 0 to 1, and stays there.
pub fn slide(from: F64, to: F64, progress: F64) -> F64 {
  from + (to - from) * progress.clamp(0.0, 1.0)
}

pub fn noise(edit dice: random.Rng) -> F64 { dice.float() * 2.0 - 1.0 }

// A state-variable band-pass filter, in the form that stays stable while its pitch is swept.
// Working out `step` is slow, so it's kept for as long as the pitch holds.
pub type Band { rate: F64, band: F64 = 0.0, low: F64 = 0.0, pitch: F64 = 0.0, step: F64 = 0.0 }

pub fn Band.new(rate: F64) -> Band { Band { rate } }

pub fn Band.pass(edit self, input: F64, pitch: F64, sharpness: F64) -> F64 {
  if pitch != @pitch {
    @pitch = pitch
    @step = (pi * min(pitch / @rate, 0.45)).tan()
  }

  step = @step
  band = (@band + step * (input - @low)) / (1.0 + step * (step + 1.0 / sharpness))
  @low += 2.0 * step * band
  @band = 2.0 * band - @band
  band / sharpness
}
