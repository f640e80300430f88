// What a visit opens with, and what travels in a link.
import json
import test_tabs { BrowserTab, css, open_blank_tab, open_tab }
import ./helpers { copy_code, marks, open_page, points_of, rhythm_on, rower_at, voices_on }
import ./inventions
import ./rhythm { Rhythm }

with test_tabs

test "the rhythm, the channel and the pace outlast a reload" {
  tab = open_page()
  tab.click("The Eel")
  tab.click(rower_at("left", 2))
  tab.reload()
  expect marks(tab, "left", 4) == "Pd.d" and tab.value("Pace") == "480"
  expect tab.texts(css(".notes h2")) == ["The Eel"] and tab.is_disabled("Undo")
}

test "a link gives a friend the same course" {
  tab = open_page()
  tab.click("Bank to Bank")
  tab.click("Open Lake")
  friend = open_tab("/#{copy_code(tab)}", browser: "friend")
  expect points_of(friend, ".forecast .judged") == points_of(tab, ".forecast .judged")
  expect friend.is_visible("160 thumps a minute")
}

fn mode_on(tab: BrowserTab) -> List<Text> { tab.texts(css(".modes [aria-pressed=true]")) }

test "a first visit is in Practice, and a switch keeps the rhythm and outlasts a reload" {
  tab = open_page(address: "/#reach/fours/P/S/480")
  expect mode_on(tab) == ["Practice"] and mode_on(open_tab("/", browser: "new")) == ["Practice"]
  for title in ["Race", "Practice"] {
    tab.click(title)
    tab.reload()
    expect mode_on(tab) == [title] and rhythm_on(tab) == Rhythm("P", "S")
  }
}

test "what was saved before there were races opens in Practice" {
  tab = open_blank_tab()
  plan = Rhythm("P", "S")
  tab.store(:local, "setup", `{"water":"eel","pace":300,"plan":` + json.encode(plan) + "}")
  tab.visit("/")
  expect mode_on(tab) == ["Practice"] and rhythm_on(tab) == plan and tab.value("Pace") == "300"
  expect voices_on(tab) == "alike"
}

test "a race travels in a link, and an old link opens in Practice" {
  tab = open_page(address: "/#reach/threes/P.S/PS./480")
  tab.click("Race")
  friend = open_tab("/#{copy_code(tab)}", browser: "friend")
  expect mode_on(friend) == ["Race"] and friend.texts(css(".notes h2")) == ["Long Reach"]
  expect rhythm_on(friend) == Rhythm("P.S", "PS.", meter: :threes)

  friend.visit("/#bend/fours/P.../P..d/408")
  expect mode_on(friend) == ["Practice"]
  expect mode_on(open_tab("/#bend/fours/P.../P..d/408")) == ["Practice"]
}

test "the voices outlast Clear, an invention, an old trial, the rival's rhythm and a reload" {
  tab = open_blank_tab()
  plan = Rhythm("P", "P")
  trial = `{"number":1,"rhythm":`
    + json.encode(plan)
    + `,"rowed":`
    + json.encode(plan.repeated(20))
    + `,"verdict":"open"}`
  tab.store(:local, "logbook", `{"pages":[["bend",[` + trial + "]]]}")
  tab.visit("/")
  expect voices_on(tab) == "alike"
  tab.type("Voices", "Left side high")
  for control in [
    "Clear the boat",
    "Even Keel",
    "Race",
    "Take the rival's rhythm",
    "Practice",
    "Load trial 1",
  ] {
    tab.click(control)
    expect voices_on(tab) == "left_high"
  }

  tab.reload()
  expect voices_on(tab) == "left_high"
  tab.type("Voices", "Right side high")
  tab.click("Undo")
  expect voices_on(tab) == "left_high" and rhythm_on(tab) == plan
}

test "the voices travel in a link, and an old link has them alike until it's undone" {
  tab = open_page(address: "/#lake/fours/P.../..P./480")
  tab.type("Voices", "Right side high")
  friend = open_tab("/#{copy_code(tab)}", browser: "friend")
  expect voices_on(friend) == "right_high" and rhythm_on(friend) == Rhythm("P...", "..P.")

  friend.visit("/#race/bend/fours/P.../P..d/408")
  expect voices_on(friend) == "alike" and mode_on(friend) == ["Race"]
  expect friend.is_visible("This one gets home, in 121 steps: lost by 53.")
  friend.click("Undo")
  expect voices_on(friend) == "right_high" and rhythm_on(friend) == Rhythm("P...", "..P.")
  expect voices_on(open_tab("/#bend/fours/P.../P..d/408")) == "alike"
}

test "a link that's been cut short changes nothing, and says so" {
  tab = open_tab("/#lake/fours/SSS")
  expect tab.is_visible("That link's rhythm couldn't be read.") and marks(tab, "left", 4) == "P..d"
}

test "a link with a pace beyond the slider's ends is refused" {
  tab = open_tab("/#reach/fours/P/P/{each(239, 601)}")
  expect tab.is_visible("That link's rhythm couldn't be read.")
  expect tab.texts(css(".notes h2")) == ["Coconut Bend"]
    and rhythm_on(tab) == inventions.first_light
}

test "a link may have any pace from one end of the slider to the other" {
  (pace, thumps) = each((240, 60), (251, 62), (600, 150))
  tab = open_tab("/#reach/fours/P/P/{pace}")
  expect tab.texts(css(".notes h2")) == ["Long Reach"]
    and tab.is_visible("{thumps} thumps a minute")
}

test "Undo takes back a link's rhythm, but not its channel, its mode or its pace" {
  tab = open_tab("/#lake/fours/PS.d/d.SP/408")
  tab.visit("/#race/eel/threes/P.S/PS./600")
  expect tab.is_visible("200 thumps a minute")
  tab.click("Undo")
  expect rhythm_on(tab) == Rhythm("PS.d", "d.SP", meter: :fours)
  expect mode_on(tab) == ["Race"] and tab.texts(css(".notes h2")) == ["The Eel"]
  expect tab.is_visible("150 thumps a minute")
}
