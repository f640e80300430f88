import test_tabs { css }
import ./helpers { marks, open_page, points_of, rhythm_on, rower_at, voices_on }
import ./rhythm { Rhythm }

with test_tabs

test "swapping sides mirrors the rowers and the course" {
  tab = open_page()
  tab.click("Open Lake")
  before = points_of(tab, ".forecast .judged")
  tab.click("Swap sides")
  expect marks(tab, "left", 4) == "P.d." and marks(tab, "right", 4) == "P..d"
  expect before.size == 289 and before[288].0 < -100.0
  expect points_of(tab, ".forecast .judged") == before.map(((x, y)) => (-x, y))
}

test "a brush gives its stroke, and takes it away again" {
  tab = open_page()
  tab.click("shout")
  tab.click(rower_at("left", 2))
  expect marks(tab, "left", 4) == "PS.d"
  tab.click(rower_at("left", 2))
  expect marks(tab, "left", 4) == "P..d"
  tab.click("In turn")
  tab.click(rower_at("left", 2))
  expect marks(tab, "left", 4) == "Pd.d"
}

test "an edit can be repeated down the boat" {
  tab = open_page()
  tab.click("Clear the boat")
  tab.type("Repeat edits", "Edit every 4th")
  tab.click(rower_at("right", 7))
  expect marks(tab, "right", 8) == "..d...d."
  expect tab.count(css(".rower .mark:not(.is-rest)")) == 12
}

test "shifts go the way that they say" {
  tab = open_page()
  tab.click("Shift to the stern")
  expect marks(tab, "left", 4) == ".P.."
  tab.click("Shift to the bow")
  tab.click("Shift to the bow")
  expect marks(tab, "left", 4) == "..dP"
}

test "clearing can be undone and redone" {
  tab = open_page()
  expect tab.is_disabled("Undo")
  tab.click("Clear the boat")
  expect tab.count(css(".rower .mark.is-rest")) == 96
  tab.click("Undo")
  expect marks(tab, "left", 4) == "P..d" and tab.is_disabled("Undo")
  tab.click("Redo")
  expect marks(tab, "left", 4) == "...." and tab.is_disabled("Redo")
}

test "a thump in threes comes more often at the same pace" {
  tab = open_page()
  expect tab.texts(css(".count"))[..3] == ["1", "5", "9"]
  tab.type("Thump", "Thump in threes")
  expect tab.texts(css(".count"))[..3] == ["1", "4", "7"]
  expect tab.is_visible("160 thumps a minute")
}

test "a high side says so on the boat, and leaves the course as it is" {
  tab = open_page(address: "/#{each("", "race/")}lake/fours/P.../..P./480")
  dots = points_of(tab, ".forecast .judged")
  expect voices_on(tab) == "alike"
  for (title, name) in [
    ("Right side high", "right_high"), ("Left side high", "left_high"), ("Voices alike", "alike"),
  ] {
    tab.type("Voices", title)
    expect voices_on(tab) == name and points_of(tab, ".forecast .judged") == dots
    expect tab.is_visible("Each loop goes 3.60 lengths and its turns cancel out.")
  }
}

test "a change of voices is undone in its turn, apart from the strokes" {
  tab = open_page()
  tab.type("Voices", "Left side high")
  tab.click(rower_at("left", 2))
  tab.type("Voices", "Right side high")
  for (tool, voices, left) in [
    ("Undo", "left_high", "Pd.d"), ("Undo", "left_high", "P..d"), ("Undo", "alike", "P..d"),
    ("Redo", "left_high", "P..d"), ("Redo", "left_high", "Pd.d"), ("Redo", "right_high", "Pd.d"),
  ] {
    tab.click(tool)
    expect voices_on(tab) == voices and marks(tab, "left", 4) == left
  }
}

test "a swap takes the high voice across in the same step, even if the sides row alike" {
  right = each("..P.", "P...")
  tab = open_page(address: "/#lake/fours/P.../{right}/480")
  tab.click("Swap sides")
  expect voices_on(tab) == "alike"
  tab.type("Voices", "Right side high")
  tab.click("Swap sides")
  expect voices_on(tab) == "left_high" and rhythm_on(tab) == Rhythm("P...", right)
  tab.click("Undo")
  expect voices_on(tab) == "right_high" and rhythm_on(tab) == Rhythm(right, "P...")
}
