// What it takes to hear and see the same trial again, as it's saved and as it's put in a link.
import json { Json }
import ./channel { Channel }
import ./pulse { Pace }
import ./rhythm { Meter, Rhythm, write_row }

pub data Setup { water: Channel, plan: Rhythm, pace: Pace }
pub Setup is Json

// The pace comes last, since chat apps cut a full stop off the end of a link.
pub fn Setup.code(self) -> Text {
  "{@water.name}/{@plan.meter.name}/{write_row(@plan.left)}/{write_row(@plan.right)}/{@pace}"
}

pub fn Setup.read(code: Str) -> Setup? {
  [water, meter, left, right, pace] = code.split('/').list() else return none
  Setup {
    water: try Channel.from_name(water),
    plan: try Rhythm.read(left, right, meter: try Meter.from_name(meter)),
    pace: try Pace.of(try pace.to_int()),
  }
}

test "a code reads back" (water: Channel, pairs: [rhythm.Pair; 48], meter: Meter, pace: Pace) {
  plan = Rhythm { left: pairs.map(it => it.left), right: pairs.map(it => it.right), meter }
  setup = Setup { water, plan, pace }
  expect Setup.read(setup.code()) == setup
}

test "a code with any part wrong is refused" {
  expect Setup.read("eel/fours/P/d/408") is not none
  expect Setup.read(
    each(
      "",
      "eel/fours/P/d",
      "sea/fours/P/d/408",
      "eel/fives/P/d/408",
      "eel/fours//d/408",
      "eel/fours/P/d/0",
    )
  ) is none
}
