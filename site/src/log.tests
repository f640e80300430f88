import random
import test_tabs { BrowserTab, becomes_true, css, open_blank_tab, wait }
import ./helpers {
  NoSpeakers, any_rhythm, call_off, lines, link_to, marks, open_page, points_of, rhythm_on, row_for,
  step,
}
import ./rhythm { Rhythm }
import ./speakers { Speakers }

with test_tabs, Speakers = NoSpeakers {}

test "a trial is left in pencil once, however often it's rowed, and outlasts a reload" {
  tab = open_page()
  course = points_of(tab, ".forecast .judged")
  row_for(tab, 160)
  expect tab.texts(css(".stamp")) == ["Aground"]
  tab.reload()
  expect lines(tab) == ["1 aground 54 Load"] and course.size == 55
  tab.click("Swap sides")
  expect points_of(tab, ".pencil .line") == course
}

// Even Keel has pushed 8.7 lengths by step 91, and 0.2 of that is still to come a step later.
test "getting home is stamped, logged and flagged, on that channel alone" {
  tab = open_page()
  tab.click("Long Reach")
  tab.click("Even Keel")
  row_for(tab, 91)
  expect tab.count(css(".stamp, .won")) == 0
  wait(step)
  expect tab.texts(css(".stamp")) == ["Home in 92"]
  expect lines(tab) == ["1 home best 92 Load"]
  expect tab.count(css(".won")) == 1 and tab.count(css("[aria-selected=true] .won")) == 1

  tab.click("The Eel")
  wait(step)
  expect lines(tab) == [] and tab.count(css(".pencil")) == 0
}

test "the pencil keeps what was really rowed, when the rhythm was edited on the way" {
  tab = open_page()
  tab.click("Open Lake")
  row_for(tab, 30)
  tab.click("Swap sides")
  expect tab.is_visible(css(".strayed"))
  wait(step * 30)
  inked = points_of(tab, ".ink .line")
  call_off(tab)
  expect lines(tab) == ["1 called off edited on the way 60 Load"]
  expect points_of(tab, ".pencil .line") == inked and not tab.is_visible(css(".strayed"))
}

test "a trial that's still undecided after six loops is logged, and the next starts on the beat" {
  set_time_limit(120s)
  tab = open_page()
  tab.click("Open Lake")
  row_for(tab, 288)
  expect points_of(tab, ".ink .line") == points_of(tab, ".forecast .judged")
  wait(step)
  expect lines(tab) == ["1 rowed out 288 Load"] and points_of(tab, ".ink .line").size == 2
}

test "a trial that's left for another channel is logged where it was rowed" {
  tab = open_page()
  row_for(tab, 20)
  tab.click("Pause")
  tab.click("The Eel")
  wait(step)
  expect lines(tab) == []
  tab.click("Coconut Bend")
  expect lines(tab) == ["1 called off 20 Load"]
}

test "a drawing that's under way is left in pencil when the page is reloaded" {
  tab = open_page()
  tab.click("Open Lake")
  row_for(tab, 20)
  tab.reload()
  expect lines(tab) == ["1 called off 20 Load"]
}

type Ending = restart | channel | link | reload | close

test "however a trial ends, what the pen drew is left in pencil, once" {
  set_time_limit(120s)
  (ending, is_paused) = (Ending.all[each(0..Ending.all.size)], each(false, true))
  tab = open_page()
  tab.click("Open Lake")
  row_for(tab, 8)
  tab.click("Swap sides")
  wait(step * 8)
  if is_paused { tab.click("Pause") }
  inked = points_of(tab, ".ink .line")
  match ending {
    :restart => tab.click("Restart")
    :channel => tab.click("Long Reach")
    :link => tab.visit("/#reach/fours/P/P/480")
    :reload => tab.reload()
    :close => tab.close()
  }

  wait(step)
  next = open_page()
  next.click("Open Lake")
  expect lines(next).size == 1 and points_of(next, ".pencil .line") == inked
}

test "a trial can be pointed at, and its rhythm loaded" {
  tab = open_page()
  for name in ["Even Keel", "Rain on Tin"] {
    tab.click(name)
    row_for(tab, 20)
    call_off(tab)
  }

  row_for(tab, 3)
  tab.hover("Load trial 1")
  expect tab.texts(css(".numbers .pointed text")) == ["1"]
  tab.click("Load trial 1")
  expect marks(tab, "left", 8) == "P.d.P.dd"
  wait(step / 2)
  expect points_of(tab, ".ink .line").size == 2
}

test "the keyboard can point at a trial too" {
  tab = open_page()
  row_for(tab, 20)
  call_off(tab)
  tab.focus("Load trial 1")
  expect tab.texts(css(".numbers .pointed text")) == ["1"]
}

test "a short trial keeps its own rhythm when another is chosen before the restart" {
  tab = open_page()
  row_for(tab, 20)
  tab.click("Pause")
  tab.click("Rain on Tin")
  tab.click("Restart")
  wait(step)
  tab.click("Load trial 1")
  expect marks(tab, "left", 48) == "P..dP.d.P..dS...".repeat(3)
}

test "Load brings back the rhythm that was rowed, whatever has taken its place" {
  set_time_limit(120s)
  tool = each("Limping Egret", "Swap sides", "Shift to the bow", "Clear the boat", "Undo")
  steps = each(12, 40)
  var dice = random.new(u64(tool.size * steps))
  plan = any_rhythm(edit dice)
  tab = open_page(address: link_to(:lake, plan))
  row_for(tab, steps)
  tab.click(tool)
  call_off(tab)
  tab.click("Load trial 1")
  expect rhythm_on(tab) == plan
}

test "rubbing out asks first, and leaves the other channels alone" {
  tab = open_page()
  for title in ["Open Lake", "Long Reach"] {
    tab.click(title)
    row_for(tab, 20)
    call_off(tab)
  }

  tab.click("Rub out")
  tab.click("Cancel")
  expect tab.count(css(".pencil")) == 1
  tab.click("Rub out")
  tab.click("Rub them out")
  expect tab.count(css(".pencil")) == 0
  tab.click("Open Lake")
  expect tab.count(css(".pencil")) == 1
}

// Both sides row the phrase, in Practice on Long Reach.
fn row_home(tab: BrowserTab, phrase: Str) {
  tab.visit(link_to(:reach, Rhythm(phrase, phrase)))
  tab.click("Row")
  expect becomes_true(10s, () => tab.is_visible(css(".stamp.home")))
  call_off(tab)
}

fn open_three_home() -> BrowserTab {
  tab = open_page()
  for phrase in ["P.", "P", "S"] { row_home(tab, phrase) }
  tab
}

test "sorting the log by steps keeps the best, and each Load, with its own trial" {
  set_time_limit(120s)
  tab = open_three_home()
  expect lines(tab) == ["3 home 46 Load", "2 home best 32 Load", "1 home 60 Load"]
  tab.click("Steps")
  expect lines(tab) == ["2 home best 32 Load", "3 home 46 Load", "1 home 60 Load"]
  tab.click(css(".log tbody tr:first-child .link"))
  expect rhythm_on(tab) == Rhythm("P", "P")
}

test "after a rubbing out, the numbers and the best go by the trials that are left" {
  set_time_limit(120s)
  tab = open_three_home()
  for control in ["Pin trial 1", "Rub out", "Rub them out"] { tab.click(control) }
  expect lines(tab) == ["1 home best pinned 60 Load"]
  row_home(tab, "S")
  expect lines(tab) == ["2 home best 46 Load", "1 home pinned 60 Load"]

  for control in ["Pin trial 1", "Rub out", "Rub them out"] { tab.click(control) }
  row_home(tab, "P")
  expect lines(tab) == ["1 home best 32 Load"]
}

test "two tabs that row at the same time share one book" {
  (first, second) = (open_page(), open_page())
  second.click("Even Keel")
  first.click("Row")
  row_for(second, 60)
  expect lines(first) == ["2 aground 54 Load", "1 aground 46 Load"]
  expect lines(second) == lines(first)
}

test "a damaged book doesn't stop the page" {
  tab = open_blank_tab()
  tab.store(:local, "logbook", `{"pages":[["bend",[{"number":1,"rhythm":{"left":[]}}]]]}`)
  tab.visit("/")
  expect lines(tab) == [] and tab.is_visible("Row")
}
