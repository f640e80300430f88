import test_tabs { css }
import ./helpers { marks, open_page, points_of, rower_at }

with test_tabs

test "swapping sides mirrors the rowers and the course" {
  tab = open_page()
  tab.click("Open Lake")
  before = points_of(tab, ".forecast .judged")
  tab.click("Swap sides")
  expect marks(tab, "left", 4) == "P.d." and marks(tab, "right", 4) == "P..d"
  expect before.size == 289 and before[288].0 < -100.0
  expect points_of(tab, ".forecast .judged") == before.map(((x, y)) => (-x, y))
}

test "a brush gives its stroke, and takes it away again" {
  tab = open_page()
  tab.click("shout")
  tab.click(rower_at("left", 2))
  expect marks(tab, "left", 4) == "PS.d"
  tab.click(rower_at("left", 2))
  expect marks(tab, "left", 4) == "P..d"
  tab.click("In turn")
  tab.click(rower_at("left", 2))
  expect marks(tab, "left", 4) == "Pd.d"
}

test "an edit can be repeated down the boat" {
  tab = open_page()
  tab.click("Clear the boat")
  tab.type("Repeat edits", "Edit every 4th")
  tab.click(rower_at("right", 7))
  expect marks(tab, "right", 8) == "..d...d."
  expect tab.count(css(".rower .mark:not(.is-rest)")) == 12
}

test "shifts go the way that they say" {
  tab = open_page()
  tab.click("Shift to the stern")
  expect marks(tab, "left", 4) == ".P.."
  tab.click("Shift to the bow")
  tab.click("Shift to the bow")
  expect marks(tab, "left", 4) == "..dP"
}

test "clearing can be undone and redone" {
  tab = open_page()
  expect tab.is_disabled("Undo")
  tab.click("Clear the boat")
  expect tab.count(css(".rower .mark.is-rest")) == 96
  tab.click("Undo")
  expect marks(tab, "left", 4) == "P..d" and tab.is_disabled("Undo")
  tab.click("Redo")
  expect marks(tab, "left", 4) == "...." and tab.is_disabled("Redo")
}

test "a thump in threes comes more often at the same pace" {
  tab = open_page()
  expect tab.texts(css(".count"))[..3] == ["1", "5", "9"]
  tab.type("Thump", "Thump in threes")
  expect tab.texts(css(".count"))[..3] == ["1", "4", "7"]
  expect tab.is_visible("160 thumps a minute")
}
