// What the margin says about a channel, a rhythm and a trial.
import ./channel { Channel }
import ./compass { degree, length }
import ./hull
import ./rhythm { Rhythm, seat_count }
import ./rival { Standing }
import ./trial { Trial }

pub table advice(water: Channel) -> Str {
  :reach   => "Straight and wide. The two sides needn't match, as long as they even out."
  :bend    => "A long curve to the left. Give the right side a little more of the work."
  :hairpin => "Half a circle to the right. Lean on the left side, and keep it steady."
  :eel     => "Right, left, right and left again. Let one side call, and the other answer."
  :corners => "Two sharp lefts. Run level, and then let the right side row alone."
  :lake    => "No banks and no finish. Six loops, to draw whatever you like."
}

pub const on_breath = "Each side begins every loop with 8 breath, the most it can hold. "
  + "A pull costs 3 and a shout 2, or 1 less on the thump, and a dip is free. "
  + "A rest gives back 3, or 5 if the other side shouts. "
  + "A stroke that costs more than its side has is winded: it's crossed out, and rowed as a dip."

pub fn each_loop(plan: Rhythm) -> Text {
  if plan.is_silent() { return "Only the thump is sounding." }

  pairs = plan.repeated(seat_count)
  lengths = F64(pairs.sum(hull.push_of)) / F64(length)
  "Each loop goes {lengths.to_fixed(2)} lengths and {turning(pairs.sum(hull.swing_of) / degree)}."
}

fn turning(degrees: Int) -> Text {
  if degrees == 0 { return "its turns cancel out" }
  if degrees < 0 { "turns {-degrees}° left" } else { "turns {degrees}° right" }
}

pub fn outlook(forecast: Trial, standing: Standing? = none) -> Text {
  match forecast.verdict {
    :home(step) if standing is some(race) => "This one gets home, in {step} steps: {race.label()}."
    :home(step) => "This one gets home, in {step} steps."
    :aground(step, bank) => "This one hits the {bank.name} bank {moment(step)}."
    :open if forecast.rowed.all(pair => pair.is_rest()) => "Nobody is rowing. Click a rower."
    :open if forecast.channel == :lake => "Nothing to hit out here."
    :open => "This one is still short of the line after {trial.max_loops} loops."
  }
}

fn moment(step: Int) -> Text {
  "in loop {(step - 1) / seat_count + 1}, at seat {(step - 1) % seat_count + 1}"
}
