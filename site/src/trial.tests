// Each step pushes 0.3 lengths, and the hull soon lags 0.9 behind that. So it has gone 8.4 lengths
// after 31 steps, and passes the line at 8.5 on the next.
test "a full crew gets down the reach, and rows out the loop" {
  trial = forecast(:reach, Rhythm("P", "P"))
  expect trial.verdict == :home(32)
  expect trial.judged_steps() == 32 and trial.rowed.size == 48
}

test "one side alone runs into the other side's bank" {
  expect forecast(:reach, Rhythm("P.", ".")).verdict is :aground(_, :right)
  expect forecast(:reach, Rhythm(".", "P.")).verdict is :aground(_, :left)
}

test "going straight gets round no bend" {
  water = each(Channel.bend, Channel.hairpin, Channel.eel, Channel.corners)
  expect forecast(water, Rhythm("P.", "P.")).verdict is :aground(_, _)
}

test "a boat that crosses the line after cutting over the land is still aground" {
  trial = forecast(:eel, Rhythm("P", "P"))
  expect Channel.eel.spot(trial.hull().at) == :over_the_line
  expect trial.verdict is :aground(_, :left)
}

test "a boat that clips a bank between two strokes is aground" {
  (water, plan, verdict) = each(
    (Channel.bend, Rhythm(".S.SPP", "SPPPSP"), Verdict.aground(33, :left)),
    (Channel.hairpin, Rhythm(".SddSd", ".d..SP"), Verdict.aground(54, :right)),
  )
  trial = forecast(water, plan)
  expect trial.verdict == verdict
  expect water.spot(trial.hulls[trial.judged_steps()].at) == :afloat
}

test "a boat that crosses the line and hits the bank in the same step is home" {
  trial = forecast(:bend, Rhythm("P.P", "PSd"))
  expect trial.verdict == :home(51)
  expect Channel.bend.spot(trial.hulls[51].at) == :on_bank(:left)
}

test "a trial that's never decided ends after six loops" {
  trial = each(forecast(:lake, Rhythm("P", "d")), forecast(:bend, Rhythm(".", ".")))
  expect trial.verdict == :open and trial.rowed.size == 288
}
