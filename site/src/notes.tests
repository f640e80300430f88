import test_tabs { css, open_tab, wait }
import ./helpers { NoSpeakers, marks, open_page, points_of, rhythm_on, rower_at }
import ./rhythm { Rhythm }
import ./speakers { Speakers }

with test_tabs, Speakers = NoSpeakers {}

// The left has 9 pulls, 9 dips and 3 shouts, and the right has three more dips.
test "the notes follow the rhythm" {
  tab = open_page()
  expect tab.has_text(css(".outlook"), "This one hits the right bank in loop 2")
  expect tab.is_visible("Each loop goes 4.35 lengths and turns 9° left.")

  tab.click("shout")
  for seat in [2, 18, 34] { tab.click(rower_at("right", seat)) }
  expect tab.has_text(css(".outlook"), "This one gets home")
  expect tab.is_visible("Each loop goes 4.65 lengths and turns 36° left.")

  tab.click("Clear the boat")
  expect tab.is_visible("Nobody is rowing. Click a rower.")
}

test "an invention is put on the boat, and can be undone" {
  tab = open_page()
  tab.click("Even Keel")
  expect marks(tab, "left", 8) == "P.d.P.dd"
  expect points_of(tab, ".forecast .judged").all(((x, _)) => x == 0.0)
  tab.click("Undo")
  expect marks(tab, "left", 8) == "P..dP.d."
}

test "in a race, the figures and the sketches go by what would really be rowed" {
  rests = ".".repeat(40)
  tab = open_page(address: "/#race/lake/fours/PPPS.PSP{rests}/PPP.SP.P{rests}/480")
  expect tab.is_visible("Each loop goes 1.55 lengths and turns 3° right.")
  tab.click("Swap sides")
  expect tab.is_visible("Each loop goes 1.55 lengths and turns 3° left.")

  tab.click("Star Anise")
  sketch = ".shelf [aria-pressed=true] path"
  raced = points_of(tab, sketch)
  expect raced == points_of(tab, ".forecast .judged")
  tab.click("Practice")
  expect points_of(tab, sketch) != raced
}

test "the margin explains breath in a race, and gives the rival's time where there is one" {
  (link, has_breath, time) = each(
    ("race/bend", true, "The rival gets home in 68 steps, with an invented rhythm."),
    ("race/lake", true, ""),
    ("bend", false, ""),
  )
  tab = open_page(address: "/#{link}/fours/P/P/480")
  expect tab.has_text(css(".notes"), "A pull costs 3 and a shout 2") == has_breath
  expect tab.texts(css(".notes .rival p")).join("") == time
  expect tab.is_visible(css(".rival-boat")) == not time.is_empty()
}

test "the rival's rhythm can be taken, thump and all, and Undo brings mine back" {
  tab = open_page(address: "/#race/hairpin/fours/P/d/480")
  tab.click("Take the rival's rhythm")
  expect rhythm_on(tab) == Rhythm("SS.", "S.PP.d", meter: :threes)
  tab.click("Undo")
  expect rhythm_on(tab) == Rhythm("P", "d")
}

test "the forecast says how a race would come out" {
  tab = open_page(address: "/#race/reach/fours/P.Sd/P.Sd/480")
  expect tab.is_visible("This one gets home, in 64 steps: won by 1.")
}

// README.md gives this to a newcomer, so change the two together.
test "one click takes a first visit's boat home" {
  set_time_limit(120s)
  tab = open_tab("/")
  expect tab.is_visible("This one hits the right bank in loop 2, at seat 6.")
  tab.click("shout")
  tab.type("Repeat edits", "Edit every 16th")
  tab.click(rower_at("right", 2))
  expect marks(tab, "right", 48) == "PSd.P..dP.d.S.d.".repeat(3)
  expect tab.is_visible("This one gets home, in 109 steps.")
  tab.click("Row")
  wait(17s)
  expect tab.texts(css(".stamp")) == ["Home in 109"]
}
