import test_tabs { BrowserTab, css, role, wait }
import ./helpers { NoSpeakers, marks, open_page, pulse_of, rhythm_on, row_for, rower_at, step }
import ./rhythm { Rhythm }
import ./speakers { Speakers }

with test_tabs, Speakers = NoSpeakers {}

test "a rhythm can be typed, and the arrows move about the boat" {
  tab = open_page()
  tab.focus(rower_at("right", 1))
  for key in ["s", "d", ".", "p", "down", "left", "enter", "home", "left"] { tab.press(key) }
  expect marks(tab, "right", 4) == "Sd.P" and marks(tab, "left", 4) == "P..P"
  expect tab.is_focused(rower_at("left", 48))
  expect tab.attribute(css(".rower[tabindex='0']"), "id") == "rower-left-48"
}

test "Space rows without clicking the rower that has the focus, even if it's held" {
  tab = open_page()
  tab.click(rower_at("left", 2))
  tab.key_down("space")
  tab.key_repeat("space")
  tab.key_up("space")
  wait(step * 5 / 2)
  expect pulse_of(tab) == "rower-left-3" and marks(tab, "left", 2) == "Pd"
}

fn hold_through_three_repeats(tab: BrowserTab, key: Str) {
  tab.key_down(key)
  for _ in 0..3 { tab.key_repeat(key) }
  tab.key_up(key)
}

test "a held X swaps once, and a held ] goes on shifting" {
  tab = open_page(address: "/#lake/fours/P...../d...../408")
  hold_through_three_repeats(tab, "x")
  expect rhythm_on(tab) == Rhythm("d.....", "P.....")
  hold_through_three_repeats(tab, "]")
  expect rhythm_on(tab) == Rhythm("....d.", "....P.")
}

test "the shortcuts do what the help says" {
  tab = open_page()
  for (key, left) in [
    ("x", "P.d."), ("[", ".d.P"), ("]", "P.d."), ("ctrl+z", ".d.P"), ("ctrl+shift+z", "P.d."),
  ] {
    tab.press(key)
    expect marks(tab, "left", 4) == left
  }

  tab.press("?")
  expect tab.has_text(role(:dialog), "Row or pause")
  tab.click("Close")
  expect not tab.is_visible(role(:dialog))
}

test "undoing in the middle of a drag ends the drag" {
  tab = open_page()
  tab.hover(rower_at("left", 2))
  tab.pointer_down()
  tab.press("ctrl+z")
  tab.hover(rower_at("left", 6))
  tab.pointer_up()
  expect marks(tab, "left", 6) == "P..dP."
}

test "X and ? work while a drop-down has the focus" {
  tab = open_page(address: "/#bend/fours/P.../P..d/480")
  tab.type("Repeat edits", "Edit every 8th")
  tab.press_in("Repeat edits", "x")
  expect marks(tab, "left", 4) == "P..d" and marks(tab, "right", 4) == "P..."
  expect tab.value("Repeat edits") == "8"
  tab.press_in("Thump", "?")
  expect tab.has_text(role(:dialog), "Row or pause")
}

test "every shortcut works wherever Tab takes the focus" {
  set_time_limit(300s)
  tab = open_page(address: "/#lake/fours/PS../P..d/480")
  row_for(tab, 12)
  tab.click("Restart")
  tab.focus("Pace")
  for _ in 0..60 {
    wait(step)
    tab.press("r")
    wait(step / 2)
    expect pulse_of(tab) == "rower-left-1"
    for key in ["x", "["] { tab.press(key) }
    expect tab.name_of(rower_at("right", 1)) == "Seat 1, right: shout"
    for key in ["x", "]"] { tab.press(key) }
    expect marks(tab, "left", 2) == "PS"

    tab.press("?")
    tab.click("Close")
    expect tab.value("Repeat edits") == "48" and tab.value("Thump") == "fours"
    if tab.is_focused("Load trial 1") { break }
    tab.press("tab")
  }

  expect tab.is_focused("Load trial 1")
}

test "Space, Enter and the arrows belong to a drop-down" {
  (label, next) = each(("Repeat edits", "24"), ("Thump", "threes"), ("Voices", "left_high"))
  tab = open_page()
  tab.press_in(label, "down")
  expect tab.value(label) == next
  tab.press(each("space", "enter"))
  expect tab.is_visible("Row") and tab.is_focused(label)
}

test "the help explains breath" {
  tab = open_page()
  tab.press("?")
  expect tab.has_text(role(:dialog), "A pull costs 3 and a shout 2")
}

test "the help says what a high side is for" {
  tab = open_page()
  tab.press("?")
  expect tab.has_text(role(:dialog), "an octave up, and so tell which is rowing")
}

test "the voices can be chosen, swapped and undone by keyboard" {
  tab = open_page()
  tab.focus("Thump")
  tab.press("tab")
  for (key, voices) in [
    ("down", "left_high"), ("down", "right_high"), ("x", "left_high"), ("ctrl+z", "right_high"),
    ("ctrl+z", "left_high"),
  ] {
    tab.press(key)
    expect helpers.voices_on(tab) == voices and tab.is_focused("Voices")
  }
}

test "a race can be chosen, and the rival's rhythm taken, by keyboard" {
  tab = open_page()
  tab.focus("Pace")
  for key in ["shift+tab", "enter"] { tab.press(key) }
  expect tab.is_focused("Race") and tab.attribute("Race", "aria-pressed") == "true"
  tab.focus("Help")
  for key in ["tab", "enter", "space"] { tab.press(key) }
  wait(step * 3 / 2)
  expect marks(tab, "right", 4) == "S.Sd" and pulse_of(tab) == "rower-left-2"
}
