import ./rhythm { Rhythm, Stroke }

// At this rate and the pace below, a step is 1,000 frames.
const rate = 8000

data Recording { left: List<F32>, right: List<F32> }

fn playing(plan: Rhythm) -> Orders { Orders { rhythm: plan, pace: 480, is_playing: true } }

fn listen(edit synth: Synth, frames: Size) -> Recording {
  var block = List.filled(2 * frames, F32(0.0))
  synth.fill(edit block)
  Recording {
    left: List.filled_by(frames, i => block[2 * i]),
    right: List.filled_by(frames, i => block[2 * i + 1]),
  }
}

fn record(plan: Rhythm, frames: Size) -> Recording {
  var synth = Synth(playing(plan), rate)
  listen(edit synth, frames)
}

fn energy(samples: [F32]) -> F64 { samples.sum(sample => F64(sample * sample)) }

// What's left when the thump is taken away.
fn over_the_thump(samples: [F32]) -> List<F32> {
  thump = record(Rhythm(".", "."), samples.size).left
  List.filled_by(samples.size, i => samples[i] - thump[i])
}

test "a stroke on the left begins on its own step, and is loudest in the left ear" {
  heard = record(Rhythm(each("..d.", "..P.", "..S."), "."), 4000)
  (left, right) = (over_the_thump(heard.left), over_the_thump(heard.right))
  expect left.find_where(sample => sample != 0.0) == 2001
  expect energy(left) > 20.0 * energy(right)
}

test "a deep pull is much louder than a light dip" {
  dip = over_the_thump(record(Rhythm("..d.", "."), 4000).left)
  pull = over_the_thump(record(Rhythm("..P.", "."), 4000).left)
  expect energy(pull) > 3.0 * energy(dip) > 0.0
}

test "a resting crew leaves just the thump, in the middle" {
  heard = record(Rhythm(".", "."), 8000)
  expect heard.left == heard.right
  expect energy(heard.left[..1000]) > energy(heard.left[4000..5000])
  expect energy(heard.left[4000..5000]) > 100.0 * energy(heard.left[3000..4000])
}

test "swapping the sides swaps the ears, sample for sample" {
  plan = Rhythm("P.dS..dP.SSd", ".SPd.P..dd.S", meter: each(:fours, :threes))
  (plain, swapped) = (record(plan, 50_000), record(plan.swapped(), 50_000))
  expect plain.left != plain.right
  expect swapped == Recording { left: plain.right, right: plain.left }
}

test "editing seats that the pulse isn't on changes nothing that's heard" {
  plan = Rhythm("P.dS", "d.SP")
  var synth = Synth(playing(plan), rate), edited = copy plan, left = List<F32>()
  for block in 0..100 {
    edited.give(rhythm.Rower { side: :left, seat: 40 }, Stroke.all[block % 4])
    synth.sequencer.obey(playing(edited))
    left.extend(listen(edit synth, 128).left)
  }

  expect left == record(plan, 12_800).left
}

test "the loudest crew doesn't clip, at any usual rate, and a pause dies away to silence" {
  orders = Orders { rhythm: Rhythm("SP", "PS"), pace: 600, is_playing: true }
  frames = each(16_000, 44_100, 48_000, 96_000)
  var synth = Synth(orders, frames)
  heard = listen(edit synth, frames)
  expect heard.left.all(sample => sample.abs() < 0.9) and heard.left.any(sample => sample > 0.3)

  synth.sequencer.obey(Orders { ..orders, is_playing: false })
  expect energy(listen(edit synth, frames).left[frames / 2..]) == 0.0
}
