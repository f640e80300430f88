import ./rhythm { Rhythm, Stroke }
import ./voices { Voices }

// At this rate and the pace below, a step is 1,000 frames.
const rate = 8000

data Recording { left: List<F32>, right: List<F32> }

fn playing(plan: Rhythm) -> Orders { Orders { rhythm: plan, pace: 480, is_playing: true } }

fn listen(edit synth: Synth, frames: Size) -> Recording {
  var block = List.filled(2 * frames, F32(0.0))
  synth.fill(edit block)
  Recording {
    left: List.filled_by(frames, i => block[2 * i]),
    right: List.filled_by(frames, i => block[2 * i + 1]),
  }
}

fn record(plan: Rhythm, frames: Size, voices: Voices = :alike) -> Recording {
  var synth = Synth(Orders { ..playing(plan), voices }, rate)
  listen(edit synth, frames)
}

fn record_race(plan: Rhythm, frames: Size, voices: Voices = :alike) -> Recording {
  var synth = Synth(Orders { ..playing(plan), mode: :race, voices }, rate)
  listen(edit synth, frames)
}

fn energy(samples: [F32]) -> F64 { samples.sum(sample => F64(sample * sample)) }

// What's left when the thump is taken away.
fn over_the_thump(samples: [F32]) -> List<F32> {
  thump = record(Rhythm(".", "."), samples.size).left
  List.filled_by(samples.size, i => samples[i] - thump[i])
}

test "a stroke on the left begins on its own step, and is loudest in the left ear" {
  heard = record(Rhythm(each("..d.", "..P.", "..S."), "."), 4000)
  (left, right) = (over_the_thump(heard.left), over_the_thump(heard.right))
  expect left.find_where(sample => sample != 0.0) == 2001
  expect energy(left) > 20.0 * energy(right)
}

test "a deep pull is much louder than a light dip" {
  dip = over_the_thump(record(Rhythm("..d.", "."), 4000).left)
  pull = over_the_thump(record(Rhythm("..P.", "."), 4000).left)
  expect energy(pull) > 3.0 * energy(dip) > 0.0
}

test "a resting crew leaves just the thump, in the middle" {
  heard = record(Rhythm(".", "."), 8000)
  expect heard.left == heard.right
  expect energy(heard.left[..1000]) > energy(heard.left[4000..5000])
  expect energy(heard.left[4000..5000]) > 100.0 * energy(heard.left[3000..4000])
}

test "swapping the sides swaps the ears, sample for sample" {
  plan = Rhythm("P.dS..dP.SSd", ".SPd.P..dd.S", meter: each(:fours, :threes))
  voices = each(Voices.alike, Voices.left_high)
  plain = record(plan, 50_000, voices: voices)
  swapped = record(plan.swapped(), 50_000, voices: voices.swapped())
  expect plain.left != plain.right
  expect swapped == Recording { left: plain.right, right: plain.left }
}

test "in a race, a crew that never rests sounds like three pulls and 45 dips in every loop" {
  (winded, voices) = ("PPP" + "d".repeat(45), each(Voices.alike, Voices.left_high))
  expect record_race(Rhythm("P", "P"), 54_000, voices: voices)
    == record(Rhythm(winded, winded), 54_000, voices: voices)
}

test "in a race too, swapping the sides swaps the ears" {
  plan = Rhythm("PPPS.PSP", "PPP.SP.P", meter: each(:fours, :threes))
  (plain, swapped) = (record_race(plan, 20_000), record_race(plan.swapped(), 20_000))
  expect plain.left != plain.right and plain != record(plan, 20_000)
  expect swapped == Recording { left: plain.right, right: plain.left }
}

test "editing seats that the pulse isn't on changes nothing that's heard" {
  plan = Rhythm("P.dS", "d.SP")
  var synth = Synth(playing(plan), rate), edited = copy plan, left = List<F32>()
  for block in 0..100 {
    edited.give(rhythm.Rower { side: :left, seat: 40 }, Stroke.all[block % 4])
    _ = synth.exchange(playing(edited), 0)
    left.extend(listen(edit synth, 128).left)
  }

  expect left == record(plan, 12_800).left
}

test "each kind of stroke has a sound of its own, from every seat" {
  (kit, voices) = (Kit(rate), each(Voices.alike, Voices.left_high))
  for seat in 0..rhythm.seat_count {
    sounds = Stroke.all.map(left => {
      struck = Struck {
        beat: Beat { seat, pair: rhythm.Pair { left }, thump: :silent },
        frame: 0,
        voices,
      }

      List.filled_by(400, now => kit.level([struck], :left, now))
    })

    expect sounds.map(sound => sound.any(level => level.abs() > 3000)) == [false, true, true, true]
    expect Set.of(sounds).size == 4
  }
}

// The model plays each reported beat alone and to its end, at its proper time, and adds them up.
test "what's heard is just the beats that are reported, however the blocks and the edits fall" {
  (frames, lag) = (each(77, 128, 2500), each(0, 3000))
  var plan = Rhythm("P.dS..dP.SSd", ".SPd.P..dd.S")
  var synth = Synth(playing(plan), rate), heard = List<F32>(), events = List<Event>()
  while heard.size < 10_000 {
    heard.extend(listen(edit synth, frames).right)
    plan = plan.swapped().shifted(1)
    events.extend(synth.exchange(playing(plan), lag).0)
  }

  events.extend(synth.exchange(playing(plan), 0).0)
  expect events.size == heard.size.ceil_div(1000)

  var levels = List.filled(heard.size, 0.0)
  for step, event in events {
    :beat(beat, _, _) = event else panic("nobody asked for a restart")
    for now in 0..heard.size {
      levels[now] += F64(synth.kit.level([Struck { beat, frame: step * 1000 }], :right, now))
        / full_scale
    }
  }

  for now, level in levels {
    expect (F64(heard[now]) - level / (1.0 + level * level).sqrt()).abs() < 0.000001
  }
}

test "the loudest crew doesn't clip, at any usual rate, and a pause dies away to silence" {
  voices = each(Voices.alike, Voices.left_high)
  orders = Orders { rhythm: Rhythm("SP", "PS"), voices, pace: 600, is_playing: true }
  frames = each(16_000, 44_100, 48_000, 96_000)
  var synth = Synth(orders, frames)
  heard = listen(edit synth, frames)
  expect heard.left.all(sample => sample.abs() < 0.9) and heard.left.any(sample => sample > 0.3)

  _ = synth.exchange(Orders { ..orders, is_playing: false }, 0)
  expect energy(listen(edit synth, frames).left[frames / 2..]) == 0.0
}

fn fingerprint(heard: Recording) -> Int {
  var print = 0
  for sample in heard.left + heard.right {
    print = (print * 31 + (F64(sample) * full_scale).to_int_clamped(-32_767, 32_767)).floor_mod(
      1_000_000_007
    )
  }

  print
}

// Both sides row each kind of stroke on each note. The numbers were taken before there were voices.
test "with Voices alike, the sound hasn't changed" {
  plan = Rhythm("dPS", "PSd")
  expect [record(plan, 20_000), record_race(plan, 20_000)].map(fingerprint)
    == [683_845_052, 189_395_686]
}

test "a high side changes its own strokes, in both ears, and nothing else" {
  plan = Rhythm("dPS.", ".")
  (alike, high) = (record(plan, 20_000), record(plan, 20_000, voices: :left_high))
  expect record(plan, 20_000, voices: :right_high) == alike
  expect high.left != alike.left and high.right != alike.right
  expect record(Rhythm(".", "."), 20_000, voices: each(:left_high, :right_high))
    == record(Rhythm(".", "."), 20_000)
}

// How unlike two recordings are on one speaker, as a share of the first one's energy.
fn difference_in_mono(first: Recording, second: Recording) -> F64 {
  mono = List.filled_by(first.left.size, i => first.left[i] + first.right[i])
  energy(List.filled_by(mono.size, i => mono[i] - second.left[i] - second.right[i])) / energy(mono)
}

test "on one speaker, a high answer no longer sounds like one side rowing alone" {
  (answered, alone) = (Rhythm("P...", "..P."), record(Rhythm("P.P.", "."), 20_000))
  high = record(answered, 20_000, voices: :right_high)
  expect difference_in_mono(alone, record(answered, 20_000)) < 0.001
  expect difference_in_mono(alone, high) > 0.1
  for seat in [3, 7, 11] {
    (from, to) = ((seat - 1) * 1000, seat * 1000)
    expect energy(high.right[from..to]) > 4.0 * energy(high.left[from..to])
  }
}

// The model gives each beat the voices that were chosen as it began, and plays it to its end.
test "a change of voices is heard from the next stroke on, and leaves the ringing ones alone" {
  (plan, frames) = (Rhythm("PSd", "SdP"), each(77, 1000, 1001, 2500))
  var synth = Synth(playing(plan), rate), heard = List<F32>(), began = List<Struck>()
  for block in 0..10_000 / frames {
    voices = Voices.all[block % 3]
    _ = synth.exchange(Orders { ..playing(plan), voices }, 0)
    heard.extend(listen(edit synth, frames).right)
    for seat in began.size..heard.size.ceil_div(1000) {
      began.push(Struck {
        beat: sequencer.beat_at(plan, :practice, seat),
        frame: seat * 1000,
        voices,
      })
    }
  }

  for now, sample in heard {
    level = F64(synth.kit.level(began, :right, now)) / full_scale
    expect (F64(sample) - level / (1.0 + level * level).sqrt()).abs() < 0.000001
  }
}
