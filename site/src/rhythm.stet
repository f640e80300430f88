// What the crew is told to row: a stroke for each rower, in two rows from the bow to the stern.
import json { Json }

// 48 divides into threes and into fours. With the four helmsmen, that's a crew of a hundred.
pub const seat_count = 48

// A bench with a pair of rowers on it, and so a step of the loop. Seat 0 is at the bow.
pub type Seat = Int where 0 <= it < seat_count

// The sides are the rowers' own, as they face the bow.
pub type Side = left | right
pub Side is Json

pub fn Side.other(self) -> Side {
  if self == :left { :right } else { :left }
}

pub data Rower { side: Side, seat: Seat }

pub table Stroke | label: Str  | letter: Str {
  rest           | "rest"      | "."
  dip            | "light dip" | "d"
  pull           | "deep pull" | "P"
  shout          | "shout"     | "S"
}

pub Stroke is Json

// The stroke that a click gives to a rower who has this one.
pub fn Stroke.next(self) -> Stroke { Stroke.all[(Int(self) + 1) % Stroke.all.size] }

// What the two rowers on one seat do.
pub data Pair { left: Stroke = :rest, right: Stroke = :rest }
pub Pair is Json

pub fn Pair.swapped(self) -> Pair { Pair { left: @right, right: @left } }

pub fn Pair.stroke(self, side: Side) -> Stroke {
  if side == :left { @left } else { @right }
}

pub fn Pair.is_rest(self) -> Bool { @left == :rest and @right == :rest }

// How many steps there are from one wooden thump to the next.
pub table Meter | steps: Int {
  fours         | 4
  threes        | 3
}

pub Meter is Json

pub type Row = List<Stroke> where it.size == seat_count

pub data Rhythm { left: Row, right: Row, meter: Meter = :fours }
pub Rhythm is Json

pub fn Rhythm.pair(self, seat: Seat) -> Pair { Pair { left: @left[seat], right: @right[seat] } }

pub fn Rhythm.stroke(self, rower: Rower) -> Stroke { @pair(rower.seat).stroke(rower.side) }

// The first `steps` pairs that the crew rows, going round the loop as often as it takes.
pub fn Rhythm.repeated(self, steps: Size) -> List<Pair> {
  List.filled_by(steps, step => @pair(step % seat_count))
}

pub fn Rhythm.is_silent(self) -> Bool { @repeated(seat_count).all(pair => pair.is_rest()) }

pub fn Rhythm.cleared(self) -> Rhythm {
  resting = List.filled(seat_count, Stroke.rest)
  Rhythm { left: resting, right: resting, meter: @meter }
}

pub fn Rhythm.swapped(self) -> Rhythm {
  claim every seat in 0..seat_count { result.pair(seat) == @pair(seat).swapped() }
  claim result.meter == @meter

  Rhythm { left: @right, right: @left, meter: @meter }
}

// Moves every stroke some seats toward the stern. Those that fall off come round to the bow.
pub fn Rhythm.shifted(self, seats: Seat) -> Rhythm {
  claim every seat in 0..seat_count { result.pair((seat + seats) % seat_count) == @pair(seat) }
  claim result.meter == @meter

  Rhythm { left: rotated(@left, seats), right: rotated(@right, seats), meter: @meter }
}

fn rotated(row: Row, seats: Seat) -> Row {
  List.filled_by(seat_count, seat => row[(seat + seat_count - seats) % seat_count])
}

// How many seats apart an edit is repeated. A whole boat apart means that it isn't.
pub type Spacing = Int where 1 <= it <= seat_count

// Gives a stroke to a rower, and to those on the same side who are a multiple of `spacing` away.
pub fn Rhythm.give(edit self, rower: Rower, stroke: Stroke, spacing: Spacing = seat_count) {
  claim @meter == old @meter
  claim every other: Rower {
    is_reached = other.side == rower.side and other.seat % spacing == rower.seat % spacing
    @stroke(other) == if is_reached { stroke } else { (old self).stroke(other) }
  }

  edit row = if rower.side == :left { @left } else { @right }
  row = List.filled_by(seat_count, seat => {
    if seat % spacing == rower.seat % spacing { stroke } else { row[seat] }
  })
}

pub fn write_row(row: Row) -> Text { row.map(stroke => stroke.letter).join("") }

// Reads a phrase such as "P.d.", and repeats it down the boat, which it has to fill exactly.
pub fn read_row(phrase: Str) -> Row? {
  var strokes = List<Stroke>()
  for letter in phrase.chars {
    strokes.push(try Stroke.all.first_where(stroke => stroke.letter == "{letter}"))
  }

  if strokes.is_empty() or seat_count % strokes.size != 0 { return none }
  List.filled_by(seat_count, seat => strokes[seat % strokes.size])
}

pub fn Rhythm.read(left: Str, right: Str, meter: Meter = :fours) -> Rhythm? {
  Rhythm { left: try read_row(left), right: try read_row(right), meter }
}

// This is for phrases that are written in the source, where a bad one is a bug.
pub fn Rhythm.new(left: Str, right: Str, meter: Meter = :fours) -> Rhythm {
  Rhythm.read(left, right, meter: meter) else panic("a phrase doesn't fill the boat")
}
