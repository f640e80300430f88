test "each rival gets home in its own time, which is a dead heat, and stays there" {
  (water, steps) = each(
    (Channel.reach, 65),
    (Channel.bend, 68),
    (Channel.hairpin, 92),
    (Channel.eel, 73),
    (Channel.corners, 126),
  )
  rival = rival_on(water) else panic("there's no rival")
  run = forecast(water, breath.as_rowed(rival.rhythm, :race))
  expect rival.steps == steps and standing_of(water, run.verdict) == :dead_heat
  expect rival.hull_after(0) == Hull {} and rival.hull_after(30) == run.hulls[30]
  expect rival.hull_after(288) == run.hulls[steps]
}

expect rival_on(:lake) is none

test "fewer steps win" {
  (water, plan, steps, standing) = each(
    (Channel.reach, Rhythm("P", "P"), 77, "lost by 12"),
    (Channel.reach, Rhythm("P.S", "PS.", meter: :threes), 54, "won by 11"),
    (Channel.reach, Rhythm("P.Sd", "P.Sd"), 64, "won by 1"),
    (Channel.reach, Rhythm("P.", "P."), 60, "won by 5"),
    (Channel.bend, Rhythm("P...", "P..d"), 121, "lost by 53"),
  )
  verdict = forecast(water, breath.as_rowed(plan, :race)).verdict
  expect verdict == :home(steps) and standing_of(water, verdict)?.label() == standing
}

test "a boat that doesn't get home has no standing, however soon it stops" {
  expect standing_of(:reach, each(Verdict.open, Verdict.aground(10, :left))) is none
}
