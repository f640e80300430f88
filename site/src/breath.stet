// In a race each side has only so much breath, and a stroke that it can't afford is rowed as a dip.
// Breath is counted from the bow along the written rhythm, so nothing carries over between loops.
import json { Json }
import ./rhythm { Pair, Rhythm, Rower, Seat, Side, Stroke, seat_count }

part proofs/breath

// `noun` is what one run down a channel is called.
pub table Mode | title: Str | noun: Str {
  practice     | "Practice" | "trial"
  race         | "Race"     | "race"
}

pub Mode is Json

pub const most_breath = 8

pub type Breath = Int where 0 <= it <= most_breath

// How one side comes out of a seat: the stroke that it really rows, and the breath that's left.
pub data Effort { stroke: Stroke = :rest, breath: Breath = most_breath }

data Efforts { left: Effort = Effort {}, right: Effort = Effort {} }

table cost(stroke: Stroke, has_thump: Bool) -> Int {
  :pull         | false => 3
  :pull         | true  => 2
  :shout        | false => 2
  :shout        | true  => 1
  :dip or :rest | _     => 0
}

fn spend(breath: Breath, stroke: Stroke, has_thump: Bool) -> Effort {
  price = cost(stroke, has_thump)
  if price > breath {
    Effort { stroke: :dip, breath }
  } else {
    Effort { stroke, breath: breath - price }
  }
}

// `other` is what the other side really rows, so a winded shout helps nobody.
fn Effort.rested(self, other: Stroke) -> Effort {
  if @stroke != :rest { return self }
  Effort { ..self, breath: min(@breath + (if other == :shout { 5 } else { 3 }), most_breath) }
}

fn efforts_at(plan: Rhythm, seat: Seat) -> Efforts {
  claim goes_by_the_rules(plan, :left, seat, result.left)
  claim goes_by_the_rules(plan, :right, seat, result.right)

  var last = Efforts {}
  for passed in 0..=seat {
    invariant last.left.breath == breath_before(plan, :left, passed)
    invariant last.right.breath == breath_before(plan, :right, passed)

    has_thump = passed % plan.meter.steps == 0
    left = spend(last.left.breath, plan.left[passed], has_thump)
    right = spend(last.right.breath, plan.right[passed], has_thump)
    last = Efforts { left: left.rested(right.stroke), right: right.rested(left.stroke) }
  }

  last
}

// How a rower fares in a race. They're winded if the stroke isn't the one that's written.
pub fn effort_of(plan: Rhythm, rower: Rower) -> Effort {
  claim goes_by_the_rules(plan, rower.side, rower.seat, result)

  both = efforts_at(plan, rower.seat)
  if rower.side == :left { both.left } else { both.right }
}

// What the two rowers on a seat really do.
pub fn rowed_at(plan: Rhythm, mode: Mode, seat: Seat) -> Pair {
  claim result == pair_due(plan, mode, seat)

  // Breath never silences a rower, or makes a resting one row.
  claim every side: Side {
    (written, rowed) = (plan.pair(seat).stroke(side), result.stroke(side))
    rowed == written or (mode == :race and written != :rest and rowed == :dip)
  }

  if mode == :practice { return plan.pair(seat) }

  both = efforts_at(plan, seat)
  Pair { left: both.left.stroke, right: both.right.stroke }
}

// The rhythm with a dip in the place of each winded stroke.
pub fn as_rowed(plan: Rhythm, mode: Mode) -> Rhythm {
  claim every seat in 0..seat_count { result.pair(seat) == pair_due(plan, mode, seat) }
  claim result.meter == plan.meter
  claim mode == :race or result == plan

  pairs = List.filled_by(seat_count, seat => rowed_at(plan, mode, seat))
  Rhythm { ..plan, left: pairs.map(pair => pair.left), right: pairs.map(pair => pair.right) }
}
