import ./rhythm { Meter }

fn breaths(plan: Rhythm, side: Side, seats: Seat) -> List<Int> {
  List.filled_by(seats, seat => Int(effort_of(plan, Rower { side, seat }).breath))
}

// Seats are numbered from 1, as they are on the page.
fn winded(plan: Rhythm, side: Side) -> List<Int> {
  var seats = List<Int>()
  for seat in 0..seat_count {
    rower = Rower { side, seat }
    if effort_of(plan, rower).stroke != plan.stroke(rower) { seats.push(seat + 1) }
  }

  seats
}

test "a crew that never rests has three pulls in it" {
  (plan, side) = (Rhythm("P", "P"), each(Side.left, Side.right))
  expect breaths(plan, side, 3) == [6, 3, 0]
  expect winded(plan, side) == List.filled_by(45, i => i + 4)
  expect as_rowed(plan, :race) == Rhythm("PPP" + "d".repeat(45), "PPP" + "d".repeat(45))
}

test "a call and answer in threes is never winded" {
  plan = Rhythm("P.S", "PS.", meter: :threes)
  expect breaths(plan, :left, 6) == [6, 8, 6, 4, 8, 6]
  expect breaths(plan, :right, 6) == [6, 4, 8, 6, 4, 8]
  expect as_rowed(plan, :race) == plan
}

test "a winded shout helps nobody, whichever side it's on" {
  written = Rhythm("PPPS.PSP" + ".".repeat(40), "PPP.SP.P" + ".".repeat(40))
  (plan, side) = each((written, Side.left), (written.swapped(), Side.right))
  expect breaths(plan, side, 8) == [6, 3, 0, 0, 5, 2, 0, 0] and winded(plan, side) == [4, 8]
  expect breaths(plan, side.other(), 8) == [6, 3, 0, 3, 2, 2, 7, 4]
  expect winded(plan, side.other()) == [6]
}

test "the thump decides who is winded" {
  side = each(Side.left, Side.right)
  expect winded(Rhythm("P.Sd", "P.Sd"), side) == [25, 33, 41]
  expect winded(Rhythm("P.Sd", "P.Sd", meter: :threes), side) == [17, 29, 37, 41]
}

test "practice rows what's written, and a swap mirrors a race" (pairs: [Pair; 48], meter: Meter) {
  plan = Rhythm { left: pairs.map(it => it.left), right: pairs.map(it => it.right), meter }
  expect as_rowed(plan, :practice) == plan
  expect as_rowed(plan.swapped(), :race) == as_rowed(plan, :race).swapped()
  expect breaths(plan.swapped(), :left, 47) == breaths(plan, :right, 47)
}
