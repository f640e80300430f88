import math { tau }
import ./rhythm { Pair, Seat, Stroke }

const rate = 48_000

// The first fifth of a second of one stroke on the left, in the left ear.
fn sound_of(kit: Kit, stroke: Stroke, seat: Seat, voices: Voices) -> List<F64> {
  struck = Struck {
    beat: Beat { seat, pair: Pair { left: stroke }, thump: :silent },
    frame: 0,
    voices,
  }

  List.filled_by(rate / 5, now => F64(kit.level([struck], :left, now)) / full_scale)
}

fn energy(samples: [F64]) -> F64 { samples.sum(sample => sample * sample) }

// How much of a sound lies from this pitch to a minor third above it.
fn strength(samples: [F64], low: F64) -> F64 {
  var total = 0.0, pitch = low
  while pitch < 1.2 * low {
    var real = 0.0, imaginary = 0.0
    for i, sample in samples {
      angle = tau * pitch * F64(i) / F64(rate)
      real += sample * angle.cos()
      imaginary += sample * angle.sin()
    }

    total += real * real + imaginary * imaginary
    pitch += 5.0
  }

  total
}

// A bubble rises from its note, and a shout leaps up to its own from a little below.
fn lowest_pitch(stroke: Stroke, seat: Seat) -> F64 {
  match stroke {
    :dip => 587.0 * timbres.scale[seat]
    :pull => 147.0 * timbres.scale[seat]
    else => if seat % 2 == 0 { 198.0 } else { 176.0 }
  }
}

test "in the high voice, every stroke's note is an octave up, and as loud" {
  (kit, stroke) = (Kit(rate), each(Stroke.dip, Stroke.pull, Stroke.shout))
  for seat in 0..timbres.scale.size {
    (usual, high) = (sound_of(kit, stroke, seat, :alike), sound_of(kit, stroke, seat, :left_high))
    pitch = lowest_pitch(stroke, seat)
    note = strength(usual, pitch)
    expect strength(high, pitch) < note / 10.0 and strength(high, 2.0 * pitch) > note / 2.0
    expect 0.95 < energy(high) / energy(usual) < 1.05
  }
}

test "a high dip is still light and short, a pull heavy, and a shout held" {
  kit = Kit(rate)
  for seat in 0..timbres.scale.size {
    dip = sound_of(kit, :dip, seat, :left_high)
    pull = sound_of(kit, :pull, seat, :left_high)
    shout = sound_of(kit, :shout, seat, :left_high)
    expect min(energy(pull), energy(shout)) > 3.0 * energy(dip)
    expect max(late_share(dip), late_share(pull)) < 0.15 and late_share(shout) > 0.25
  }
}

// The share of a sound that comes after its first tenth of a second.
fn late_share(samples: [F64]) -> F64 { energy(samples[rate / 10..]) / energy(samples) }
