// What it takes to hear and see the same trial again, as it's saved and as it's put in a link.
import json { Json }
import ./breath { Mode }
import ./channel { Channel }
import ./pulse { Pace }
import ./rhythm { Meter, Rhythm, write_row }
import ./voices { Voices }

pub data Setup {
  water: Channel,
  plan: Rhythm,
  pace: Pace,
  mode: Mode = :practice,
  voices: Voices = :alike,
}

pub Setup is Json

// The marks come first, so that a link that's cut short can't pass for one without them.
const race_mark = "race/"

table mark_of(voices: Voices) -> Str {
  :alike      => ""
  :left_high  => "left-high/"
  :right_high => "right-high/"
}

// The pace comes last, since chat apps cut a full stop off the end of a link.
pub fn Setup.code(self) -> Text {
  mark = "{mark_of(@voices)}{if @mode == :race { race_mark } else { "" }}"
  "{mark}{@water.name}/{@plan.meter.name}/{write_row(@plan.left)}/{write_row(@plan.right)}/{@pace}"
}

pub fn Setup.read(code: Str) -> Setup? {
  voices = [Voices.left_high, Voices.right_high].first_where(it => code.starts_with(mark_of(it)))
    else :alike
  rest = try code.strip_prefix(mark_of(voices))
  unmarked = rest.strip_prefix(race_mark)
  [water, meter, left, right, pace] = (unmarked else rest).split('/').list() else return none
  Setup {
    water: try Channel.from_name(water),
    plan: try Rhythm.read(left, right, meter: try Meter.from_name(meter)),
    pace: try Pace.of(try pace.to_int()),
    mode: if unmarked is none { :practice } else { :race },
    voices,
  }
}

test "a code reads back" (
  water: Channel,
  pairs: [rhythm.Pair; 48],
  meter: Meter,
  pace: Pace,
  mode: Mode,
  voices: Voices,
) {
  plan = Rhythm { left: pairs.map(it => it.left), right: pairs.map(it => it.right), meter }
  setup = Setup { water, plan, pace, mode, voices }
  expect Setup.read(setup.code()) == setup
}

test "with Voices alike, a code is what it was before there were voices" {
  code = "{each("", "race/")}eel/fours/{"P".repeat(48)}/{"d".repeat(48)}/408"
  setup = Setup.read(code) else panic("an old link doesn't open")
  expect setup.voices == :alike and setup.code() == code
}

test "a code with any part wrong is refused" {
  expect Setup.read("eel/fours/P/d/408") is not none
  expect Setup.read(
    each(
      "",
      "eel/fours/P/d",
      "race/eel/fours/P/d",
      "race/race/eel/fours/P/d/408",
      "left-high/eel/fours/P/d",
      "left-high/right-high/eel/fours/P/d/408",
      "sea/fours/P/d/408",
      "eel/fives/P/d/408",
      "eel/fours//d/408",
      "eel/fours/P/d/0",
    )
  ) is none
}
