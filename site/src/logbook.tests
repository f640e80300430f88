// What the book keeps: verdicts that are judged again, pins, and each mode's own logs.
import random
import test_tabs { BrowserTab, css, wait }
import ./helpers {
  NoSpeakers, any_rhythm, call_off, lines, open_page, open_with, pulse_of, row_for,
}
import ./rhythm { Rhythm }
import ./speakers { Speakers }
import ./trial { Verdict, forecast }

with test_tabs, Speakers = NoSpeakers {}

fn open_log_of(water: Channel, saved: List<Entry>, is_phone: Bool = false) -> BrowserTab {
  tab = open_with(:practice, [(water, saved)], is_phone: is_phone)
  tab.click(css("[role=tab]:nth-child({Int(water) + 1})"))
  tab
}

test "a trial that clipped the bank isn't the record, though it was once saved as home" {
  rhythm = Rhythm(".S.SPP", "SPPPSP")
  tab = open_log_of(:bend, [
    Entry { number: 1, rhythm, rowed: rhythm.repeated(48), verdict: :home(48) },
  ])
  expect tab.texts(css(".log tbody tr")) == ["1 aground 33 Load"] and tab.count(css(".won")) == 0
}

test "whatever verdicts were saved, the log has those that the strokes earn" {
  water =
    each(Channel.reach, Channel.bend, Channel.hairpin, Channel.eel, Channel.corners, Channel.lake)
  var dice = random.new(u64(Int(water))), saved = List<Entry>(), earned = List<Text>()
  for number in 1..=6 {
    drawn = any_rhythm(edit dice)
    rhythm = if number > 3 { Rhythm { ..drawn, left: drawn.right } } else { drawn }
    verdict = [Verdict.open, Verdict.home(288), Verdict.aground(288, :left)][number % 3]
    saved.push(Entry { number, rhythm, rowed: rhythm.repeated(288), verdict })
    earned.push(match forecast(water, rhythm).verdict {
      :open => "{number} rowed out 288 Load"
      :home(step) => "{number} home {step} Load"
      :aground(step, _) => "{number} aground {step} Load"
    })
  }

  expect lines(open_log_of(water, saved)).map(line => line.replace("best ", ""))
    == earned.reversed()
}

fn open_full_lake() -> BrowserTab {
  var dice = random.new(1), saved = List<Entry>()
  for number in 1..=7 {
    rhythm = any_rhythm(edit dice)
    saved.push(Entry { number, rhythm, rowed: rhythm.repeated(20), verdict: :open })
  }

  open_log_of(:lake, saved)
}

test "the line that stands out is the trial's that the pointer or the focus is on" {
  var dice = random.new(2)
  tab = open_full_lake()
  has_mouse = each(true, false)
  for _ in 0..30 {
    number = dice.below(8)
    target = if number == 0 { "Rub out" } else { "Load trial {number}" }
    if has_mouse { tab.hover(target) } else { tab.focus(target) }
    expect tab.texts(css(".numbers .pointed text")).join(" ")
      == if number == 0 { "" } else { "{number}" }
    expect tab.count(css(".pencil.pointed")) == min(number, 1)
  }
}

test "a new trial takes the place of just one in a full log" {
  tab = open_full_lake()
  row_for(tab, 24)
  tab.reload()
  expect tab.texts(css(".numbers text")) == ["2", "3", "4", "5", "6", "7", "8"]
}

// The log's numbers from the oldest on, with a star for each row that says it's pinned.
fn numbers(tab: BrowserTab) -> Text {
  tab.texts(css(".log tbody tr"))
    .reversed()
    .map(line => "{line.cut(' ').0}{if line.contains("pinned") { "*" } else { "" }}")
    .join(" ")
}

test "pins hold in a tab that was already open, and after a reload" {
  (first, second) = (open_full_lake(), open_page())
  for number in [1, 3] { first.click("Pin trial {number}") }
  for name in ["Even Keel", "Rain on Tin"] {
    second.click(name)
    row_for(second, 20)
    call_off(second)
  }

  for tab in [first, second] {
    expect numbers(tab) == "1* 3* 5 6 7 8 9"
    tab.reload()
    expect numbers(tab) == "1* 3* 5 6 7 8 9"
  }
}

// Trial 1 got home in 121 steps, and the rest ran aground.
fn open_full_bend(is_phone: Bool = false) -> BrowserTab {
  var saved = List<Entry>()
  for right in ["P..d", "P...", "d...", "S...", "....", "PP..", "PPP."] {
    rhythm = Rhythm("P...", right)
    file(edit saved, Entry(forecast(:bend, rhythm), rhythm))
  }

  open_log_of(:bend, saved, is_phone: is_phone)
}

test "three pins and the best outlast a new trial, and only the pins outlast Rub out" {
  refusal = "Only 3 of a channel's trials can be pinned. Unpin one first."
  tab = open_full_bend()
  for number in 2..=4 { tab.click("Pin trial {number}") }
  expect not tab.is_visible(refusal)
  tab.click("Pin trial 5")
  expect tab.is_visible(refusal) and numbers(tab) == "1 2* 3* 4* 5 6 7"
  row_for(tab, 66)
  tab.click("Pause")
  expect numbers(tab) == "1 2* 3* 4* 6 7 8"

  tab.click("Rub out")
  expect tab.has_text(css("dialog"), "3 pinned trials will stay.")
  tab.click("Cancel")
  expect numbers(tab) == "1 2* 3* 4* 6 7 8" and tab.is_visible("best")
  tab.click("Rub out")
  tab.click("Rub them out")
  expect numbers(tab) == "2* 3* 4*" and not tab.is_visible("best") and not tab.is_visible("Rub out")

  tab.click("Pin trial 3")
  expect numbers(tab) == "2* 3 4*" and tab.is_visible("Rub out")
}

test "a trial that another tab pins while Rub out is asking stays" {
  (first, second) = (open_full_lake(), open_page())
  first.click("Rub out")
  expect not first.has_text(css("dialog"), "pinned")
  second.click("Pin trial 6")
  first.click("Rub them out")
  expect numbers(first) == "6*" and numbers(second) == "6*"
}

test "Enter pins and unpins, and neither the focus nor the beat is disturbed" {
  tab = open_full_lake()
  tab.type("Pace", "480")
  row_for(tab, 1)
  tab.focus("Pin trial 1")
  for seat in 2..=7 {
    tab.press("enter")
    wait(helpers.step)
    expect tab.attribute("Pin trial 1", "aria-pressed") == "{seat % 2 == 0}"
    expect pulse_of(tab) == "rower-left-{seat}"
  }

  expect numbers(tab) == "1 2 3 4 5 6 7"
}

test "a finger pins and unpins, and the log still fits a phone" {
  set_time_limit(120s)
  tab = open_full_bend(is_phone: true)
  for number in [1, 2, 3, 2] { tab.tap("Pin trial {number}") }
  expect numbers(tab) == "1* 2 3* 4 5 6 7"
  expect tab.bounding_box(css(".log table")).width <= tab.bounding_box(css(".margin")).width
}

test "trials that were saved before there were pins are all kept, unpinned" {
  tab = open_full_bend()
  saved = (tab.stored(:local, "logbook") else "").replace(`,"is_pinned":false`, "")
  expect not saved.contains("pinned")
  tab.store(:local, "logbook", saved)
  tab.reload()
  expect numbers(tab) == "1 2 3 4 5 6 7"
}

test "the refusal of a fourth pin doesn't cover the other three" {
  set_time_limit(120s)
  tab = open_full_bend()
  tab.resize(1366, 650)
  for number in 1..=4 { tab.click("Pin trial {number}") }
  expect not tab.bounding_box(css(".toast")).overlaps(tab.bounding_box(css(".log")))
}

test "races have their own places, numbers and pins, and leave the older trials as they were" {
  set_time_limit(180s)
  tab = open_full_bend()
  for number in 2..=4 { tab.click("Pin trial {number}") }
  old_book = (tab.stored(:local, "logbook") else "").replace(`,"mode":"practice"`, "")
  expect not old_book.contains("mode")
  tab.store(:local, "logbook", old_book)
  tab.visit("/#bend/fours/P.../P..d/480")
  tab.reload()
  before = lines(tab)
  expect numbers(tab) == "1 2* 3* 4* 5 6 7" and tab.count(css(".won")) == 1

  tab.click("Race")
  expect lines(tab) == [] and tab.count(css(".pencil, .won")) == 0
  row_for(tab, 121)
  call_off(tab)
  expect lines(tab) == ["1 home best lost by 53 121 Load"] and tab.count(css(".won")) == 1
  tab.click("Pin race 1")
  for seat in 1..=8 {
    tab.click(helpers.rower_at("left", seat))
    row_for(tab, 16)
    call_off(tab)
  }

  expect numbers(tab) == "1* 4 5 6 7 8 9"
  tab.click("Rub out")
  expect tab.has_text(css("dialog"), "Rub out every unpinned race on Coconut Bend?")
  tab.click("Rub them out")
  expect numbers(tab) == "1*"

  tab.click("Practice")
  expect lines(tab) == before and tab.count(css(".pencil")) == 7
  tab.reload()
  expect lines(tab) == before and tab.stored(:local, "logbook") == old_book
  for control in ["Rub out", "Rub them out", "Race"] { tab.click(control) }
  expect numbers(tab) == "1*"
}

test "a tab that races and one that practises can row at the same time" {
  first = open_page(address: "/#reach/fours/P/P/480")
  second = open_page(address: "/#race/reach/fours/P/P/480")
  first.click("Row")
  row_for(second, 80)
  expect lines(first) == ["1 home best 32 Load"]
    and lines(second) == ["1 home best lost by 12 77 Load"]
}
