// The few parts that every sound here is built from: noise, a filter, and ringing tones.
import math { pi, tau }
import random

// A sound that's being built up in layers.
pub data Wave { rate: F64, samples: List<F64> }

pub fn Wave.new(rate: Int, milliseconds: Int) -> Wave {
  Wave { rate: F64(rate), samples: List.filled(rate * milliseconds / 1000, 0.0) }
}

// Adds a layer that lasts for `seconds`. It's given the time since its own start.
pub fn Wave.add(edit self, start: F64, seconds: F64, layer: fn(F64) -> F64) {
  first = (start * @rate).to_int_clamped(0, @samples.size)
  end = ((start + seconds) * @rate).to_int_clamped(0, @samples.size)
  rate = @rate
  for i in first..end { @samples[i] += layer(F64(i - first) / rate) }
}

// A tone that dies away over `decay` seconds, while its pitch goes up by the fraction `rise`. With
// no rise it's struck wood, and with one it's a bubble.
pub fn Wave.ring(edit self, start: F64, pitch: F64, decay: F64, gain: F64, rise: F64 = 0.0) {
  @add(start, decay * 7.0, time => {
    phase = tau * pitch * time * (1.0 + rise * time / decay / 2.0)
    gain * envelope(time, 0.001, decay) * phase.sin()
  })
}

// Scales the sound so that its loudest sample is `peak`, and fades its end so that it can't click.
pub fn Wave.finished(self, peak: F64) -> List<F64> {
  loudest = @samples.map(sample => sample.abs()).max() else 1.0
  List.filled_by(@samples.size, i => {
    fade = min(F64(@samples.size - 1 - i) / (0.03 * @rate), 1.0)
    @samples[i] * fade * peak / loudest
  })
}

// Scales a sound to have as much energy as another. Two with the same peak can be 3 dB apart.
pub fn as_loud_as(samples: [F64], other: [F64]) -> List<F64> {
  gain = (other.sum(sample => sample * sample) / samples.sum(sample => sample * sample)).sqrt()
  samples.map(sample => sample * gain)
}

pub fn envelope(time: F64, attack: F64, decay: F64) -> F64 {
  if time < attack { time / attack } else { ((attack - time) / decay).exp() }
}

// Goes from one value to another as `progress` goes from 0 to 1, and stays there.
pub fn slide(from: F64, to: F64, progress: F64) -> F64 {
  from + (to - from) * progress.clamp(0.0, 1.0)
}

pub fn noise(edit dice: random.Rng) -> F64 { dice.float() * 2.0 - 1.0 }

// A state-variable band-pass filter, in the form that stays stable while its pitch is swept.
pub type Band { rate: F64, band: F64 = 0.0, low: F64 = 0.0 }

pub fn Band.new(rate: F64) -> Band { Band { rate } }

pub fn Band.pass(edit self, input: F64, pitch: F64, sharpness: F64) -> F64 {
  step = (pi * min(pitch / @rate, 0.45)).tan()
  band = (@band + step * (input - @low)) / (1.0 + step * (step + 1.0 / sharpness))
  @low += 2.0 * step * band
  @band = 2.0 * band - @band
  band / sharpness
}
