// At this pace and rate, a step is 500 frames.
fn playing(plan: Rhythm) -> Sequencer {
  Sequencer(Orders { rhythm: plan, pace: 480, is_playing: true }, 4000)
}

// The frame and the seat of each beat in the next so many frames.
fn beats_in(edit sequencer: Sequencer, frames: Int) -> List<(Int, Int)> {
  var beats = List<(Int, Int)>()
  for frame in 0..frames {
    if sequencer.tick() is some(beat) { beats.push((frame, beat.seat)) }
  }

  beats
}

test "the pulse runs from bow to stern, and comes round again" {
  var sequencer = playing(Rhythm("P", "."))
  expect beats_in(edit sequencer, 25_000) == List.filled_by(50, i => (i * 500, i % 48))
}

test "a pause holds the pulse where it is" {
  var sequencer = playing(Rhythm("P", "."))
  expect beats_in(edit sequencer, 700) == [(0, 0), (500, 1)]
  sequencer.obey(Orders { ..sequencer.orders, is_playing: false })
  expect beats_in(edit sequencer, 9000) == []
  sequencer.obey(Orders { ..sequencer.orders, is_playing: true })
  expect beats_in(edit sequencer, 400) == [(300, 2)]
}

test "a beat is reported as it sounded, even if its rower has been edited since" {
  var sequencer = playing(Rhythm("P", "."))
  _ = beats_in(edit sequencer, 10)
  sequencer.obey(Orders { ..sequencer.orders, rhythm: Rhythm(".", "S"), restarts: 1 })
  _ = beats_in(edit sequencer, 10)
  expect sequencer.report(0) == [
    :beat(Beat { seat: 0, pair: Pair { left: :pull }, thump: :heavy }, Rhythm("P", "."), :practice),
    :restarted,
    :beat(
      Beat { seat: 0, pair: Pair { right: :shout }, thump: :heavy },
      Rhythm(".", "S"),
      :practice,
    ),
  ]
}

test "the beats that are waiting outlast any orders that aren't a restart" {
  var sequencer = playing(Rhythm("Pd", "."))
  _ = beats_in(edit sequencer, 600)
  orders = copy sequencer.orders
  sequencer.obey(
    each(
      Orders { ..orders, rhythm: Rhythm(".", "S") },
      Orders { ..orders, pace: 240 },
      Orders { ..orders, is_playing: false },
    )
  )
  expect sequencer.report(0) == [
    :beat(
      Beat { seat: 0, pair: Pair { left: :pull }, thump: :heavy },
      Rhythm("Pd", "."),
      :practice,
    ),
    :beat(
      Beat { seat: 1, pair: Pair { left: :dip }, thump: :silent },
      Rhythm("Pd", "."),
      :practice,
    ),
  ]
}

test "a beat isn't reported until it reaches the ear, even across a pause" {
  var sequencer = playing(Rhythm("P", "."))
  _ = beats_in(edit sequencer, 100)
  sequencer.obey(Orders { ..sequencer.orders, is_playing: false })
  expect sequencer.report(100) == [] and not sequencer.is_idle()
  _ = sequencer.tick()
  expect sequencer.report(100).size == 1 and sequencer.is_idle()
}

test "breath is counted along the rhythm as it now stands, and not along what was rowed" {
  var sequencer = playing(Rhythm("P", "P"))
  sequencer.obey(Orders { ..sequencer.orders, mode: :race })
  _ = beats_in(edit sequencer, 1500)
  _ = sequencer.report(0)
  edited = Rhythm("P.PP", "P")
  sequencer.obey(Orders { ..sequencer.orders, rhythm: edited })
  expect beats_in(edit sequencer, 500) == [(0, 3)]
  expect sequencer.report(0) == [
    :beat(Beat { seat: 3, pair: Pair { left: :pull, right: :dip }, thump: :silent }, edited, :race),
  ]
}

test "the thump marks the meter" {
  expect [0, 3, 4, 12, 16].map(seat => thump_at(:fours, seat))
    == [:heavy, :silent, :light, :light, :heavy]
  expect [0, 3, 4, 12, 16].map(seat => thump_at(:threes, seat))
    == [:heavy, :light, :silent, :heavy, :silent]
}
