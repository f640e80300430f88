// What it takes to hear and see the same trial again, as it's saved and as it's put in a link.
import json { Json }
import ./breath { Mode }
import ./channel { Channel }
import ./pulse { Pace }
import ./rhythm { Meter, Rhythm, write_row }

pub data Setup { water: Channel, plan: Rhythm, pace: Pace, mode: Mode = :practice }
pub Setup is Json

// A race's mark comes first, so that a link that's cut short can't pass for one to Practice.
const race_mark = "race/"

// The pace comes last, since chat apps cut a full stop off the end of a link.
pub fn Setup.code(self) -> Text {
  mark = if @mode == :race { race_mark } else { "" }
  "{mark}{@water.name}/{@plan.meter.name}/{write_row(@plan.left)}/{write_row(@plan.right)}/{@pace}"
}

pub fn Setup.read(code: Str) -> Setup? {
  unmarked = code.strip_prefix(race_mark)
  [water, meter, left, right, pace] = (unmarked else code).split('/').list() else return none
  Setup {
    water: try Channel.from_name(water),
    plan: try Rhythm.read(left, right, meter: try Meter.from_name(meter)),
    pace: try Pace.of(try pace.to_int()),
    mode: if unmarked is none { :practice } else { :race },
  }
}

test "a code reads back" (
  water: Channel,
  pairs: [rhythm.Pair; 48],
  meter: Meter,
  pace: Pace,
  mode: Mode,
) {
  plan = Rhythm { left: pairs.map(it => it.left), right: pairs.map(it => it.right), meter }
  setup = Setup { water, plan, pace, mode }
  expect Setup.read(setup.code()) == setup
}

test "a code with any part wrong is refused" {
  expect Setup.read("eel/fours/P/d/408") is not none
  expect Setup.read(
    each(
      "",
      "eel/fours/P/d",
      "race/eel/fours/P/d",
      "race/race/eel/fours/P/d/408",
      "sea/fours/P/d/408",
      "eel/fives/P/d/408",
      "eel/fours//d/408",
      "eel/fours/P/d/0",
    )
  ) is none
}
