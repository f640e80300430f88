import random
import test_tabs { BrowserTab, css, open_blank_tab }
import ./helpers { NoSpeakers, any_rhythm, row_for }
import ./rhythm { Rhythm }
import ./speakers { Speakers }
import ./trial { Verdict, forecast }

with test_tabs, Speakers = NoSpeakers {}

fn open_with(water: Channel, take saved: List<Entry>) -> BrowserTab {
  var kept = Book {}
  kept.pages[water] = saved
  tab = open_blank_tab()
  tab.store(:local, "logbook", json.encode(kept))
  tab.visit("/")
  tab.click(css("[role=tab]:nth-child({Int(water) + 1})"))
  tab
}

test "a trial that clipped the bank isn't the record, though it was once saved as home" {
  rhythm = Rhythm(".S.SPP", "SPPPSP")
  tab = open_with(:bend, [
    Entry { number: 1, rhythm, rowed: rhythm.repeated(48), verdict: :home(48) },
  ])
  expect tab.texts(css(".log tbody tr")) == ["1 aground 33 Load"] and tab.count(css(".won")) == 0
}

test "whatever verdicts were saved, the log has those that the strokes earn" {
  water =
    each(Channel.reach, Channel.bend, Channel.hairpin, Channel.eel, Channel.corners, Channel.lake)
  var dice = random.new(u64(Int(water))), saved = List<Entry>(), earned = List<Text>()
  for number in 1..=6 {
    drawn = any_rhythm(edit dice)
    rhythm = if number > 3 { Rhythm { ..drawn, left: drawn.right } } else { drawn }
    verdict = [Verdict.open, Verdict.home(288), Verdict.aground(288, :left)][number % 3]
    saved.push(Entry { number, rhythm, rowed: rhythm.repeated(288), verdict })
    earned.push(match forecast(water, rhythm).verdict {
      :open => "{number} rowed out 288 Load"
      :home(step) => "{number} home {step} Load"
      :aground(step, _) => "{number} aground {step} Load"
    })
  }

  lines = open_with(water, saved).texts(css(".log tbody tr"))
  expect lines.map(line => line.replace("best ", "")) == earned.reversed()
}

fn open_full_lake() -> BrowserTab {
  var dice = random.new(1), saved = List<Entry>()
  for number in 1..=7 {
    rhythm = any_rhythm(edit dice)
    saved.push(Entry { number, rhythm, rowed: rhythm.repeated(20), verdict: :open })
  }

  open_with(:lake, saved)
}

test "the line that stands out is the trial's that the pointer or the focus is on" {
  var dice = random.new(2)
  tab = open_full_lake()
  has_mouse = each(true, false)
  for _ in 0..30 {
    number = dice.below(8)
    target = if number == 0 { "Rub out" } else { "Load trial {number}" }
    if has_mouse { tab.hover(target) } else { tab.focus(target) }
    expect tab.texts(css(".pencil.pointed text")).join(" ")
      == if number == 0 { "" } else { "{number}" }
  }
}

test "a new trial takes the place of just one in a full log" {
  tab = open_full_lake()
  row_for(tab, 24)
  tab.reload()
  expect tab.texts(css(".pencil text")) == ["2", "3", "4", "5", "6", "7", "8"]
}
