// Which side, if either, sounds an octave up. It tells the sides apart on a single speaker.
import json { Json }
import ./rhythm { Side }

pub table Voices | title: Str {
  alike          | "Voices alike"
  left_high      | "Left side high"
  right_high     | "Right side high"
}

pub Voices is Json

pub table is_high(voices: Voices, side: Side) -> Bool {
  :left_high  | :left  => true
  :right_high | :right => true
  _           | _      => false
}

pub fn Voices.swapped(self) -> Voices {
  claim every side: Side { is_high(result, side) == is_high(self, side.other()) }

  match self {
    :alike => :alike
    :left_high => :right_high
    :right_high => :left_high
  }
}
