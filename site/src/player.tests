import test_tabs { BrowserTab, css, wait }
import ./helpers { NoSpeakers, lines, open_page, points_of, pulse_of, row_for, rower_at, step }
import ./speakers { Speakers }

with test_tabs, Speakers = NoSpeakers {}

test "the pulse runs from the bow, and those who have rowed make a splash" {
  tab = open_page()
  expect tab.count(css(".splash, .pulse")) == 0
  row_for(tab, 4)
  expect pulse_of(tab) == "rower-left-4"
  expect tab.count(css(".splash")) == 4
  for splash in ["left-1 .is-pull", "right-1 .is-pull", "right-3 .is-dip", "left-4 .is-dip"] {
    expect tab.count(css("#rower-{splash}.splash")) == 1
  }

  expect tab.is_visible("This browser won't make sound here, so the crew rows in silence.")
}

// The two phrases make all sixteen pairs of strokes, and run aground in their first loop.
test "every stroke makes a splash and a tick, past the verdict and into the next trial" {
  set_time_limit(120s)
  (left, right) = ("....ddddPPPPSSSS", ".dPS.dPS.dPS.dPS")
  tab = open_page(address: "/#bend/fours/{left}/{right}/480")
  row_for(tab, 1)
  for now in 0..56 {
    for (letter, kind) in [(u8('d'), "dip"), (u8('P'), "pull"), (u8('S'), "shout")] {
      var splashes = 0, ticks = 0
      for (side, phrase) in [("left", left), ("right", right)] {
        for rowed in 0..=now {
          if phrase[rowed % 16] != letter { continue }
          if rowed / 48 == now / 48 { ticks += 1 }
          if now - rowed >= 6 { continue }
          expect tab.is_visible(css("#rower-{side}-{rowed % 48 + 1} .splash.is-{kind}"))
          splashes += 1
        }
      }

      path = tab.attribute(css(".ticks.is-{kind}"), "d") else ""
      expect path.bytes.count(command => command == 'M') == ticks
      expect tab.count(css(".splash.is-{kind}")) == splashes
    }

    if now == 44 { expect tab.is_visible("Aground") }
    wait(step)
  }
}

test "an edit behind the pulse neither adds a splash nor changes one" {
  tab = open_page()
  row_for(tab, 2)
  tab.click(rower_at("left", 1))
  tab.click(rower_at("left", 2))
  expect tab.count(css(".splash")) == 2 and tab.count(css(".splash.is-pull")) == 2
}

test "the beat stays steady through an edit on every step" {
  set_time_limit(120s)
  tab = open_page()
  row_for(tab, 1)
  for steps in 0..60 {
    expect pulse_of(tab) == "rower-left-{steps % 48 + 1}"
    tab.click(rower_at("right", steps * 7 % 48 + 1))
    wait(step)
  }
}

test "the beat stays steady through every tool and shortcut" {
  set_time_limit(120s)
  tab = open_page()
  row_for(tab, 2)
  for tool in [
    "Swap sides", "Shift to the bow", "Shift to the stern", "Clear the boat", "Undo", "Redo",
    "Limping Egret", "shout",
  ] {
    keeps_the_beat(tab, () => tab.click(tool))
  }

  tab.focus(rower_at("left", 1))
  for key in ["d", "enter", "x", "[", "]", "ctrl+z", "ctrl+shift+z"] {
    keeps_the_beat(tab, () => tab.press(key))
  }

  keeps_the_beat(tab, () => tab.type("Thump", "Thump in fours"))
  keeps_the_beat(tab, () => tab.type("Voices", "Left side high"))
  keeps_the_beat(tab, () => tab.type("Pace", "492"))

  tab.press_in(rower_at("left", 1), "r")
  wait(step / 2)
  expect pulse_of(tab) == "rower-left-1"
}

fn keeps_the_beat(tab: BrowserTab, change: fn()) {
  next = points_of(tab, ".ink .line").size
  change()
  wait(step)
  expect pulse_of(tab) == "rower-left-{next}" and points_of(tab, ".ink .line").size == next + 1
}

test "a pause holds the pulse, and a restart takes it back to the bow" {
  tab = open_page()
  row_for(tab, 10)
  tab.click("Pause")
  wait(1m)
  expect pulse_of(tab) == "rower-left-10"
  tab.click("Row")
  wait(step)
  expect pulse_of(tab) == "rower-left-11"

  tab.click("Restart")
  wait(step / 2)
  expect pulse_of(tab) == "rower-left-1"
}

test "a restart while paused clears the water, and stays paused" {
  tab = open_page()
  row_for(tab, 10)
  tab.click("Pause")
  tab.click("Restart")
  wait(1s)
  expect tab.count(css(".splash, .pulse")) == 0 and tab.is_disabled("Restart")
}

test "the pace is what the slider says" {
  tab = open_page()
  tab.type("Pace", "240")
  expect tab.is_visible("60 thumps a minute")
  tab.click("Row")
  wait(5100ms)
  expect pulse_of(tab) == "rower-left-21"
}

test "the water slides past as the boat is pushed, and the bow swings away from a stroke" {
  tab = open_page()
  tab.right_click(rower_at("right", 1))
  row_for(tab, 1)

  // A quarter of one pull is 3.7 on the chart, and the water here moves three times as far.
  expect (tab.attribute(css(".wash"), "style") else "").contains(" -11.1")
  expect (tab.attribute(css(".boat"), "style") else "").contains("rotate: 0.09deg")
}

test "in a race, a winded stroke is a dip in the splash, the tick and the hull" {
  tab = open_page(address: "/#race/reach/fours/P/P/480")
  row_for(tab, 6)
  expect tab.count(css(".splash.is-pull")) == 6 and tab.count(css(".splash.is-dip")) == 6
  expect tab.count(css("#rower-left-4 .splash.is-dip")) == 1 and not tab.is_visible(css(".strayed"))

  dipped = "PPP" + "d".repeat(45)
  practice = open_page(address: "/#reach/fours/{dipped}/{dipped}/480")
  tab.click("Pause")
  row_for(practice, 6)
  for path in [".ink .line", ".ticks.is-pull", ".ticks.is-dip", ".forecast .judged"] {
    expect tab.attribute(css(path), "d") == practice.attribute(css(path), "d")
  }
}

test "the beat stays steady through edits that change who is winded" {
  tab = open_page(address: "/#race/lake/fours/P/P/480")
  row_for(tab, 2)
  for seat in 1..=8 {
    keeps_the_beat(tab, () => tab.right_click(rower_at("left", seat)))
  }

  for tool in ["Swap sides", "Race", "Undo"] { keeps_the_beat(tab, () => tab.click(tool)) }
  keeps_the_beat(tab, () => tab.type("Thump", "Thump in threes"))
}

test "switching ends the trial, which is logged as the kind that it was rowed as" {
  is_paused = each(false, true)
  tab = open_page(address: "/#reach/fours/P/P/480")
  row_for(tab, 12)
  if is_paused { tab.click("Pause") }
  tab.click("Race")
  if is_paused { tab.click("Row") }
  wait(step / 2)
  expect pulse_of(tab) == "rower-left-1" and lines(tab) == []

  wait(step * 9)
  for control in ["Pause", "Practice"] { tab.click(control) }
  wait(step)
  expect lines(tab) == ["1 called off 12 Load"] and tab.count(css(".pulse")) == 0
  tab.click("Race")
  expect lines(tab) == ["1 called off 10 Load"]
}
