import test_tabs { BrowserTab, css, open_tab }
import ./helpers { marks, rhythm_on, rower_at }
import ./rhythm { Rhythm }

with test_tabs

test "the crew is a hundred" {
  tab = open_tab("/")
  expect tab.count(css(".rower")) == 96 and tab.count(css(".helmsman")) == 4
}

test "clicks take one rower through a dip, a pull, a shout and a rest" {
  tab = open_tab("/")
  for (row, label) in [
    ("Pd.d", "light dip"), ("PP.d", "deep pull"), ("PS.d", "shout"), ("P..d", "rest"),
  ] {
    tab.click(rower_at("left", 2))
    expect marks(tab, "left", 4) == row and marks(tab, "right", 4) == "P.d."
    expect tab.name_of(rower_at("left", 2)) == "Seat 2, left: {label}"
  }
}

test "a right click rests a rower, and a tap gives just one stroke" {
  tab = open_tab("/")
  tab.right_click(rower_at("left", 1))
  tab.tap(rower_at("left", 2))
  expect marks(tab, "left", 4) == ".d.d"
}

test "a drag paints along one side, and is undone in one step" {
  tab = open_tab("/")
  tab.hover(rower_at("left", 2))
  tab.pointer_down()
  tab.hover(rower_at("right", 6))
  tab.hover(rower_at("left", 2))
  tab.pointer_up()
  tab.hover(rower_at("left", 8))
  expect marks(tab, "left", 8) == "Pdddddd." and marks(tab, "right", 8) == "P.d.P..d"
  tab.click("Undo")
  expect marks(tab, "left", 8) == "P..dP.d." and tab.is_disabled("Undo")
}

test "a drag is repeated down the boat, and is still undone in one step" {
  tab = open_tab("/#lake/fours/././408")
  tab.click("deep pull")
  tab.type("Repeat edits", "Edit every 8th")
  tab.drag(rower_at("left", 10), rower_at("left", 12))
  expect rhythm_on(tab) == Rhythm(".PPP....", ".")
  expect tab.is_visible("Each loop goes 2.70 lengths and turns 108° right.")
  tab.click("Undo")
  expect rhythm_on(tab) == Rhythm(".", ".")
}

test "a drag whose first rowers don't change is undone in one step too" {
  tab = open_tab("/")
  tab.click("rest")
  tab.hover(rower_at("left", 2))
  tab.pointer_down()
  for seat in 3..=7 { tab.hover(rower_at("left", seat)) }
  tab.pointer_up()
  expect marks(tab, "left", 9) == "P.......P"
  tab.click("Undo")
  expect marks(tab, "left", 9) == "P..dP.d.P" and tab.is_disabled("Undo")
}

test "a drag that's let go off the boat is over" {
  tab = open_tab("/")
  tab.hover(rower_at("right", 2))
  tab.pointer_down()
  tab.hover(css("h1"))
  tab.pointer_up()
  tab.hover(rower_at("right", 8))
  expect marks(tab, "right", 8) == "Pdd.P..d"
}

// The breath that's shown after one side's first seats, with an x after each that's winded.
fn gauges(tab: BrowserTab, side: Str, seats: Int) -> Text {
  List
    .filled_by(seats, i => {
      rower = "#rower-{side}-{i + 1}"
      tab.texts(css("{rower} .gauge")).join("") + "x".repeat(tab.count(css("{rower} .struck")))
    })
    .join(" ")
}

test "a race shows each side's breath and its winded rowers, and a swap mirrors them" {
  rests = ".".repeat(40)
  tab = open_tab("/#race/lake/fours/PPPS.PSP{rests}/PPP.SP.P{rests}/480")
  for (first, second) in [("left", "right"), ("right", "left")] {
    expect gauges(tab, first, 8) == "6 3 0 0x 5 2 0 0x" and marks(tab, first, 8) == "PPPS.PSP"
    expect gauges(tab, second, 8) == "6 3 0 3 2 2x 7 4" and tab.count(css(".struck")) == 3
    expect tab.name_of(rower_at(first, 4)) == "Seat 4, {first}: shout, winded, breath 0"
    expect tab.name_of(rower_at(second, 4)) == "Seat 4, {second}: rest, breath 3"
    tab.click("Swap sides")
  }

  expect tab.count(css(".gauge")) == 96
  tab.click("Practice")
  expect tab.count(css(".gauge, .struck")) == 0
  expect tab.name_of(rower_at("left", 4)) == "Seat 4, left: shout"
}

fn winded_seats(tab: BrowserTab, side: Str) -> List<Int> {
  List
    .filled_by(48, i => i + 1)
    .filter(seat => tab.name_of(rower_at(side, seat)).contains("winded"))
}

test "the winded seats follow the thump" {
  tab = open_tab("/#race/reach/fours/P.Sd/P.Sd/480")
  for side in ["left", "right"] { expect winded_seats(tab, side) == [25, 33, 41] }
  tab.type("Thump", "Thump in threes")
  for side in ["left", "right"] { expect winded_seats(tab, side) == [17, 29, 37, 41] }
}
