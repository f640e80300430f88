// Whole races, as the forecast, the stamp, the log and the tabs tell them.
import test_tabs { BrowserTab, css, wait }
import ./helpers { NoSpeakers, call_off, lines, open_page, rhythm_on, row_for, rower_at, step }
import ./rhythm { Rhythm }
import ./speakers { Speakers }

with test_tabs, Speakers = NoSpeakers {}

fn stamp(tab: BrowserTab) -> Text { tab.texts(css(".stamp")).join("") }

test "a winded crew loses, isn't marked as edited, and is loaded as it was written" {
  set_time_limit(120s)
  tab = open_page(address: "/#race/reach/fours/P/P/480")
  expect tab.is_visible("This one gets home, in 77 steps: lost by 12.")
  expect tab.is_visible("Each loop goes 5.40 lengths and its turns cancel out.")
  row_for(tab, 77)
  expect stamp(tab) == "Home in 77 lost by 12" and not tab.is_visible(css(".strayed"))
  call_off(tab)
  tab.reload()
  expect lines(tab) == ["1 home best lost by 12 77 Load"]
  expect tab.count(css(".won")) == 1 and tab.count(css(".cup")) == 0

  for control in ["Clear the boat", "Load race 1"] { tab.click(control) }
  expect tab.count(css(".rower .mark.is-pull")) == 96
  tab.click("Practice")
  expect tab.is_visible("This one gets home, in 32 steps.") and tab.count(css(".won")) == 0
}

test "a win earns a cup while it's in the log, and wins by as much when it's loaded" {
  set_time_limit(120s)
  tab = open_page(address: "/#race/reach/threes/P.S/PS./480")
  expect tab.is_visible("This one gets home, in 54 steps: won by 11.")
  row_for(tab, 53)
  expect stamp(tab) == "" and tab.count(css(".cup")) == 0
  wait(step)
  expect tab.count(css(".cup")) == 1 and tab.count(css("[aria-selected=true] .cup")) == 1

  tab.click("Even Keel")
  wait(step * 3)
  expect stamp(tab) == "Home in 54 won by 11" and lines(tab) == ["1 home best won by 11 54 Load"]
  expect tab.is_visible("Edited since the finish. The next race will follow the dots.")
  tab.reload()
  tab.click("Load race 1")
  row_for(tab, 54)
  expect stamp(tab) == "Home in 54 won by 11" and lines(tab).size == 1

  for (control, cups) in [
    ("Pause", 1), ("Practice", 0), ("Race", 1), ("Rub out", 1), ("Rub them out", 0),
  ] {
    tab.click(control)
    expect tab.count(css(".cup")) == cups
  }
}

test "the rival's own rhythm is a dead heat, and earns no cup" {
  set_time_limit(240s)
  (water, steps) = each(("reach", 65), ("bend", 68), ("hairpin", 92), ("eel", 73), ("corners", 126))
  tab = open_page(address: "/#race/{water}/fours/P/d/480")
  tab.click("Take the rival's rhythm")
  expect tab.is_visible("This one gets home, in {steps} steps: dead heat.")
  row_for(tab, steps)
  expect stamp(tab) == "Home in {steps} dead heat" and tab.count(css(".cup")) == 0
  expect lines(tab) == ["1 home best dead heat {steps} Load"]
  tab.click("Undo")
  expect rhythm_on(tab) == Rhythm("P", "d")
}

test "a race that's edited on the way has no win, best or cup, and the untouched one has all three" {
  set_time_limit(120s)
  tab = open_page(address: "/#race/reach/fours/P./P./480")
  row_for(tab, 51)
  tab.click("Pause")
  for side in ["left", "right"] { tab.click(rower_at(side, 6)) }
  row_for(tab, 10)
  expect stamp(tab) == "Home in 59 edited on the way" and tab.count(css(".cup")) == 0
  expect lines(tab) == ["1 home edited on the way 59 Load"]

  call_off(tab)
  for control in ["Undo", "Undo"] { tab.click(control) }
  row_for(tab, 60)
  expect stamp(tab) == "Home in 60 won by 5" and tab.count(css(".cup")) == 1
  tab.reload()
  expect lines(tab) == ["2 home best won by 5 60 Load", "1 home edited on the way 59 Load"]
}

test "a change of voices on the way isn't an edit, and doesn't make a repeat into a new race" {
  set_time_limit(120s)
  tab = open_page(address: "/#race/reach/threes/P.S/PS./480")
  row_for(tab, 20)
  tab.type("Voices", "Right side high")
  wait(step * 34)
  expect stamp(tab) == "Home in 54 won by 11" and not tab.is_visible(css(".strayed"))
  expect lines(tab) == ["1 home best won by 11 54 Load"] and tab.count(css(".cup")) == 1

  call_off(tab)
  tab.type("Voices", "Voices alike")
  row_for(tab, 54)
  expect stamp(tab) == "Home in 54 won by 11" and lines(tab) == ["1 home best won by 11 54 Load"]
}

test "a winded crew with a high side loses by just as much" {
  set_time_limit(120s)
  tab = open_page(address: "/#race/reach/fours/P/P/480")
  breath = tab.texts(css(".gauge"))
  tab.type("Voices", "Left side high")
  row_for(tab, 77)
  expect stamp(tab) == "Home in 77 lost by 12"
  expect breath.size == 96 and tab.texts(css(".gauge")) == breath
}
