import test_tabs { css, open_tab }
import ./helpers { marks, rower_at }

with test_tabs

test "the crew is a hundred" {
  tab = open_tab("/")
  expect tab.count(css(".rower")) == 96 and tab.count(css(".helmsman")) == 4
}

test "clicks take one rower through a dip, a pull, a shout and a rest" {
  tab = open_tab("/")
  for (row, label) in [
    ("Pd.d", "light dip"), ("PP.d", "deep pull"), ("PS.d", "shout"), ("P..d", "rest"),
  ] {
    tab.click(rower_at("left", 2))
    expect marks(tab, "left", 4) == row and marks(tab, "right", 4) == "P.d."
    expect tab.name_of(rower_at("left", 2)) == "Seat 2, left: {label}"
  }
}

test "a right click rests a rower, and a tap gives just one stroke" {
  tab = open_tab("/")
  tab.right_click(rower_at("left", 1))
  tab.tap(rower_at("left", 2))
  expect marks(tab, "left", 4) == ".d.d"
}

test "a drag paints along one side, and is undone in one step" {
  tab = open_tab("/")
  tab.hover(rower_at("left", 2))
  tab.pointer_down()
  tab.hover(rower_at("right", 6))
  tab.hover(rower_at("left", 2))
  tab.pointer_up()
  tab.hover(rower_at("left", 8))
  expect marks(tab, "left", 8) == "Pdddddd." and marks(tab, "right", 8) == "P.d.P..d"
  tab.click("Undo")
  expect marks(tab, "left", 8) == "P..dP.d." and tab.is_disabled("Undo")
}

test "a drag that's let go off the boat is over" {
  tab = open_tab("/")
  tab.hover(rower_at("right", 2))
  tab.pointer_down()
  tab.hover(css("h1"))
  tab.pointer_up()
  tab.hover(rower_at("right", 8))
  expect marks(tab, "right", 8) == "Pdd.P..d"
}
