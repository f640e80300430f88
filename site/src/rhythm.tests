test "a click goes round the strokes" {
  expect Stroke.all.map(stroke => stroke.next()) == [:dip, :pull, :shout, :rest]
}

test "a phrase is repeated down the boat" {
  rhythm = Rhythm("P.d", "S.")
  expect rhythm.pair(0) == Pair { left: :pull, right: :shout }
  expect rhythm.pair(47) == Pair { left: :dip, right: :rest }
  expect write_row(rhythm.left) == "P.d".repeat(16)
}

test "a phrase that's misspelled or doesn't fill the boat is refused" {
  expect read_row(each("", "x", "p", "P.d.S", "é", "P".repeat(49), "P".repeat(96))) is none
}

test "a row reads back as it was written" (strokes: [Stroke; 48]) {
  row = strokes.map(stroke => stroke)
  expect read_row(write_row(row)) == row
}

test "a repeated edit reaches toward the bow as well as the stern" {
  var rhythm = Rhythm(".", "d")
  rhythm.give(Rower { side: :left, seat: 21 }, :shout, spacing: 8)
  expect rhythm == Rhythm(".....S..", "d")
}

test "a shift brings the last seat round to the bow" {
  expect Rhythm("P..d", ".S..").shifted(1) == Rhythm("dP..", "..S.")
  expect Rhythm("P..d", ".S..").shifted(47) == Rhythm("..dP", "S...")
}

test "clearing rests everyone, and keeps the thump" {
  expect Rhythm("P", "d", meter: :threes).cleared() == Rhythm(".", ".", meter: :threes)
  expect Rhythm(".", ".").is_silent()
  expect not Rhythm(".", ".".repeat(47) + "d").is_silent()
}
