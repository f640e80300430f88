// The rules of breath, said again for one side at a time, and that a swap mirrors them.
part of breath

spec fn price_of(plan: Rhythm, side: Side, seat: Seat) -> Int {
  discount = if seat % (if plan.meter == :fours { 4 } else { 3 }) == 0 { 1 } else { 0 }
  match plan.pair(seat).stroke(side) {
    :pull => 3 - discount
    :shout => 2 - discount
    :dip | :rest => 0
  }
}

// What a side has left after this many seats.
spec fn breath_before(plan: Rhythm, side: Side, seats: Int) -> Int {
  claim 0 <= result <= 8

  if seats <= 0 or seats > seat_count { return 8 }
  seat = seats - 1
  (held, price) = (breath_before(plan, side, seat), price_of(plan, side, seat))
  if plan.pair(seat).stroke(side) != :rest {
    return if price > held { held } else { held - price }
  }

  is_cheered = plan.pair(seat).stroke(side.other()) == :shout
    and price_of(plan, side.other(), seat) <= breath_before(plan, side.other(), seat)
  min(held + (if is_cheered { 5 } else { 3 }), 8)
}

spec fn stroke_due(plan: Rhythm, side: Side, seat: Seat) -> Stroke {
  is_winded = price_of(plan, side, seat) > breath_before(plan, side, seat)
  if is_winded { :dip } else { plan.pair(seat).stroke(side) }
}

spec fn goes_by_the_rules(plan: Rhythm, side: Side, seat: Seat, effort: Effort) -> Bool {
  effort.stroke == stroke_due(plan, side, seat)
    and effort.breath == breath_before(plan, side, seat + 1)
}

pub spec fn pair_due(plan: Rhythm, mode: Mode, seat: Seat) -> Pair {
  if mode == :practice { return plan.pair(seat) }
  Pair { left: stroke_due(plan, :left, seat), right: stroke_due(plan, :right, seat) }
}

// Swapping the sides swaps the breath and the winded seats.
pub proof fn swapping_mirrors_the_breath(plan: Rhythm, mode: Mode, seat: Seat) {
  spec twin = plan.swapped()
  claim breath_before(twin, :left, seat + 1) == breath_before(plan, :right, seat + 1)
  claim breath_before(twin, :right, seat + 1) == breath_before(plan, :left, seat + 1)
  claim pair_due(twin, mode, seat) == pair_due(plan, mode, seat).swapped()

  if seat > 0 { swapping_mirrors_the_breath(plan, mode, seat - 1) }
}

// So a swapped race is the swap of what was rowed, whose course trial.stet proves to be mirrored.
pub proof fn swapping_mirrors_what_is_rowed(plan: Rhythm, mode: Mode) {
  claim as_rowed(plan.swapped(), mode) == as_rowed(plan, mode).swapped()

  prove every seat in 0..seat_count {
    pair_due(plan.swapped(), mode, seat) == pair_due(plan, mode, seat).swapped()
  } by {
    swapping_mirrors_the_breath(plan, mode, seat)
  }
}
