import test_tabs { css, open_tab }
import ./helpers { marks, rower_at }

with test_tabs

test "the crew is a hundred" {
  tab = open_tab("/")
  expect tab.count(css(".rower")) == 96 and tab.count(css(".helmsman")) == 4
}

test "clicks take one rower through a dip, a pull, a shout and a rest" {
  tab = open_tab("/")
  for (row, label) in [
    ("Pd.d", "light dip"), ("PP.d", "deep pull"), ("PS.d", "shout"), ("P..d", "rest"),
  ] {
    tab.click(rower_at("left", 2))
    expect marks(tab, "left", 4) == row and marks(tab, "right", 4) == "P.d."
    expect tab.name_of(rower_at("left", 2)) == "Seat 2, left: {label}"
  }
}
