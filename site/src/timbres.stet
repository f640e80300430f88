// The recipes for the splashes, the shouts and the thump. Only a stroke's note goes up in the high
// voice, so its water and its vowel still say which stroke it is.
import random
import ./waves { Band, Wave, envelope, noise, slide }

// Every sound has died away by then.
pub const milliseconds = 450

// The seats take these five notes in turn, so that a rhythm comes out with a little tune in it.
pub const scale: [F64] = [1.0, 1.5, 1.2, 1.8, 4.0 / 3.0]

// The tip of a paddle: a bright tick of spray, and one clear drop.
pub fn dip(rate: Int, note: Size) -> Wave {
  var wave = Wave(rate, milliseconds), dice = random.new(u64(note))
  spray(edit wave, edit dice, from: 4200.0, to: 2400.0, attack: 0.003, decay: 0.035)
  wave.ring(0.004, 587.0 * scale[note], 0.03, 0.35, rise: 0.12, is_note: true)
  droplets(edit wave, edit dice, count: 5, within: 0.14)
  wave.finish(0.3)
  wave
}

// The whole blade: a low gulp, a long wash, and the water that falls back after it.
pub fn pull(rate: Int, note: Size) -> Wave {
  var wave = Wave(rate, milliseconds), dice = random.new(u64(note) + 10)
  spray(edit wave, edit dice, from: 3000.0, to: 1800.0, attack: 0.002, decay: 0.02)
  spray(edit wave, edit dice, from: 1700.0, to: 450.0, attack: 0.03, decay: 0.1)
  wave.ring(0.003, 147.0 * scale[note], 0.065, 0.4, rise: 0.16, is_note: true)
  wave.ring(0.02, 294.0 * scale[note], 0.04, 0.18, rise: 0.2, is_note: true)
  droplets(edit wave, edit dice, count: 16, within: 0.3)
  wave.finish(0.55)
  wave
}

fn spray(edit wave: Wave, edit dice: random.Rng, from: F64, to: F64, attack: F64, decay: F64) {
  var band = Band(wave.rate)
  wave.add(0.0, attack + decay * 7.0, time => {
    hiss = envelope(time, attack, decay)
      * band.pass(noise(edit dice), slide(from, to, time / decay / 2.0), 1.1)
    (hiss, hiss)
  })
}

fn droplets(edit wave: Wave, edit dice: random.Rng, count: Int, within: F64) {
  for _ in 0..count {
    (lateness, pitch) = (dice.float(), slide(900.0, 3200.0, dice.float()))
    wave.ring(0.03 + lateness * within, pitch, 11.0 / pitch, slide(0.12, 0.03, lateness), rise: 0.1)
  }
}

// A vowel is its two lowest resonances.
data Vowel { lower: F64, upper: F64 }

// The crew shouts "hey", "ho" and "hai", each of which slides from one vowel to another.
const calls = [
  (Vowel { lower: 620.0, upper: 1800.0 }, Vowel { lower: 400.0, upper: 2200.0 }),
  (Vowel { lower: 600.0, upper: 980.0 }, Vowel { lower: 420.0, upper: 760.0 }),
  (Vowel { lower: 820.0, upper: 1250.0 }, Vowel { lower: 450.0, upper: 2050.0 }),
]

// Three shouters who don't quite agree, over the sweep of a paddle.
pub fn shout(rate: Int, note: Size) -> Wave {
  var wave = Wave(rate, milliseconds), dice = random.new(u64(note) + 20)
  pitch = if note % 2 == 0 { 220.0 } else { 196.0 }
  for (start, tuning) in [(0.0, 1.0), (0.008, 1.02), (0.014, 0.748)] {
    shouter(edit wave, edit dice, start, pitch * tuning, calls[note % calls.size])
  }

  spray(edit wave, edit dice, from: 2200.0, to: 1200.0, attack: 0.008, decay: 0.025)
  wave.finish(0.55)
  wave
}

// A buzz that starts as breath, leaps up to its pitch and sags, shaped by the mouth's resonances.
// It has a throat for the usual voice, and one for the high.
fn shouter(edit wave: Wave, edit dice: random.Rng, start: F64, pitch: F64, call: (Vowel, Vowel)) {
  (rate, (first, last)) = (wave.rate, call)
  var usual = Throat(rate), high = Throat(rate)
  wave.add(start, 0.36, time => {
    bend = slide(0.86, 1.02, time / 0.04) * slide(1.0, 0.8, (time - 0.09) / 0.18)
    speed = pitch * bend * (1.0 + 0.2 * noise(edit dice)) / rate
    (air, buzz) = (noise(edit dice), min(time / 0.03, 0.85))

    closing = (time - 0.07) / 0.13
    vowel = Vowel {
      lower: slide(first.lower, last.lower, closing),
      upper: slide(first.upper, last.upper, closing),
    }

    level = min(time / 0.015, 1.0) * min(((0.15 - time) / 0.035).exp(), 1.0)
    (usual.sing(speed, air, buzz, vowel) * level, high.sing(2.0 * speed, air, buzz, vowel) * level)
  })
}

type Throat { lower: Band, upper: Band, edge: Band, phase: F64 = 0.0 }

fn Throat.new(rate: F64) -> Throat {
  Throat { lower: Band(rate), upper: Band(rate), edge: Band(rate) }
}

// The next sample. `speed` is in cycles a sample, and `buzz` is the share of it that isn't air.
fn Throat.sing(edit self, speed: F64, air: F64, buzz: F64, vowel: Vowel) -> F64 {
  @phase += speed
  if @phase >= 1.0 { @phase -= 1.0 }
  breath = slide(air, 1.0 - 2.0 * @phase, buzz)
  @lower.pass(breath, vowel.lower, 5.0)
    - 1.1 * @upper.pass(breath, vowel.upper, 8.0)
    + 0.6 * @edge.pass(breath, 2750.0, 10.0)
}

// A pole brought down on a plank, whose overtones aren't in tune, and die sooner as they go up.
pub fn thump(rate: Int, pitch: F64, peak: F64) -> Wave {
  var wave = Wave(rate, milliseconds)
  for (overtone, decay, gain) in [
    (1.0, 0.07, 1.0), (2.32, 0.04, 0.7), (4.1, 0.024, 0.55), (6.7, 0.013, 0.4), (11.3, 0.007, 0.3),
    (19.1, 0.003, 0.2),
  ] {
    wave.ring(0.0, pitch * overtone, decay, gain)
  }

  wave.finish(peak)
  wave
}
