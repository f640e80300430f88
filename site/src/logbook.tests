import random
import test_tabs { BoundingBox, BrowserTab, css, open_tab, wait }
import ./compass { Point, length }
import ./helpers {
  NoSpeakers, any_rhythm, call_off, is_above_the_fold, is_inside, lines, open_page, open_with,
  pulse_of, race_of, row_for, store_logs,
}
import ./hull
import ./rhythm { Rhythm, Rower, Side, Stroke }
import ./rival
import ./speakers { Speakers }
import ./trial { Verdict, forecast }

with test_tabs, Speakers = NoSpeakers {}

fn open_log_of(water: Channel, saved: List<Entry>, is_phone: Bool = false) -> BrowserTab {
  tab = open_with(:practice, [(water, saved)], is_phone: is_phone)
  tab.click(css("[role=tab]:nth-child({Int(water) + 1})"))
  tab
}

test "a trial that clipped the bank isn't the record, though it was once saved as home" {
  rhythm = Rhythm(".S.SPP", "SPPPSP")
  tab = open_log_of(:bend, [
    Entry { number: 1, rhythm, rowed: rhythm.repeated(48), verdict: :home(48) },
  ])
  expect tab.texts(css(".log tbody tr")) == ["1 aground 33 Load"] and tab.count(css(".won")) == 0
}

test "whatever verdicts were saved, the log has those that the strokes earn" {
  water =
    each(Channel.reach, Channel.bend, Channel.hairpin, Channel.eel, Channel.corners, Channel.lake)
  var dice = random.new(u64(Int(water))), saved = List<Entry>(), earned = List<Text>()
  for number in 1..=6 {
    drawn = any_rhythm(edit dice)
    rhythm = if number > 3 { Rhythm { ..drawn, left: drawn.right } } else { drawn }
    verdict = [Verdict.open, Verdict.home(288), Verdict.aground(288, :left)][number % 3]
    saved.push(Entry { number, rhythm, rowed: rhythm.repeated(288), verdict })
    earned.push(match forecast(water, rhythm).verdict {
      :open => "{number} rowed out 288 Load"
      :home(step) => "{number} home {step} Load"
      :aground(step, _) => "{number} aground {step} Load"
    })
  }

  expect lines(open_log_of(water, saved)).map(line => line.replace("best ", ""))
    == earned.reversed()
}

fn open_full_lake() -> BrowserTab {
  var dice = random.new(1), saved = List<Entry>()
  for number in 1..=7 {
    rhythm = any_rhythm(edit dice)
    saved.push(Entry { number, rhythm, rowed: rhythm.repeated(20), verdict: :open })
  }

  open_log_of(:lake, saved)
}

test "the line that stands out is the trial's that the pointer or the focus is on" {
  var dice = random.new(2)
  tab = open_full_lake()
  has_mouse = each(true, false)
  for _ in 0..30 {
    number = dice.below(8)
    target = if number == 0 { "Rub out" } else { "Load trial {number}" }
    if has_mouse { tab.hover(target) } else { tab.focus(target) }
    expect tab.texts(css(".numbers .pointed text")).join(" ")
      == if number == 0 { "" } else { "{number}" }
    expect tab.count(css(".pencil.pointed")) == min(number, 1)
  }
}

test "a new trial takes the place of just one in a full log" {
  tab = open_full_lake()
  row_for(tab, 24)
  tab.reload()
  expect tab.texts(css(".numbers text")) == ["2", "3", "4", "5", "6", "7", "8"]
}

// The log's numbers from the oldest on, with a star for each row that says it's pinned.
fn numbers(tab: BrowserTab) -> Text {
  tab.texts(css(".log tbody tr"))
    .reversed()
    .map(line => "{line.cut(' ').0}{if line.contains("pinned") { "*" } else { "" }}")
    .join(" ")
}

test "pins hold in a tab that was already open, and after a reload" {
  (first, second) = (open_full_lake(), open_page())
  for number in [1, 3] { first.click("Pin trial {number}") }
  for name in ["Even Keel", "Rain on Tin"] {
    second.click(name)
    row_for(second, 20)
    call_off(second)
  }

  for tab in [first, second] {
    expect numbers(tab) == "1* 3* 5 6 7 8 9"
    tab.reload()
    expect numbers(tab) == "1* 3* 5 6 7 8 9"
  }
}

// Trial 1 got home in 121 steps, and the rest ran aground.
fn open_full_bend(is_phone: Bool = false) -> BrowserTab {
  var saved = List<Entry>()
  for right in ["P..d", "P...", "d...", "S...", "....", "PP..", "PPP."] {
    rhythm = Rhythm("P...", right)
    file(edit saved, Entry(forecast(:bend, rhythm), rhythm))
  }

  open_log_of(:bend, saved, is_phone: is_phone)
}

test "three pins and the best outlast a new trial, and only the pins outlast Rub out" {
  refusal = "Only 3 of a channel's trials can be pinned. Unpin one first."
  tab = open_full_bend()
  for number in 2..=4 { tab.click("Pin trial {number}") }
  expect not tab.is_visible(refusal)
  tab.click("Pin trial 5")
  expect tab.is_visible(refusal) and numbers(tab) == "1 2* 3* 4* 5 6 7"
  row_for(tab, 66)
  tab.click("Pause")
  expect numbers(tab) == "1 2* 3* 4* 6 7 8"

  tab.click("Rub out")
  expect tab.has_text(css("dialog"), "3 pinned trials will stay.")
  tab.click("Cancel")
  expect numbers(tab) == "1 2* 3* 4* 6 7 8" and tab.is_visible("best")
  tab.click("Rub out")
  tab.click("Rub them out")
  expect numbers(tab) == "2* 3* 4*" and not tab.is_visible("best") and not tab.is_visible("Rub out")

  tab.click("Pin trial 3")
  expect numbers(tab) == "2* 3 4*" and tab.is_visible("Rub out")
}

test "a trial that another tab pins while Rub out is asking stays" {
  (first, second) = (open_full_lake(), open_page())
  first.click("Rub out")
  expect not first.has_text(css("dialog"), "pinned")
  second.click("Pin trial 6")
  first.click("Rub them out")
  expect numbers(first) == "6*" and numbers(second) == "6*"
}

test "Enter pins and unpins, and neither the focus nor the beat is disturbed" {
  tab = open_full_lake()
  tab.type("Pace", "480")
  row_for(tab, 1)
  tab.focus("Pin trial 1")
  for seat in 2..=7 {
    tab.press("enter")
    wait(helpers.step)
    expect tab.attribute("Pin trial 1", "aria-pressed") == "{seat % 2 == 0}"
    expect pulse_of(tab) == "rower-left-{seat}"
  }

  expect numbers(tab) == "1 2 3 4 5 6 7"
}

test "a finger pins and unpins, and the log still fits a phone" {
  set_time_limit(120s)
  tab = open_full_bend(is_phone: true)
  for number in [1, 2, 3, 2] { tab.tap("Pin trial {number}") }
  expect numbers(tab) == "1* 2 3* 4 5 6 7"
  expect tab.bounding_box(css(".log table")).width <= tab.bounding_box(css(".margin")).width
}

test "trials that were saved before there were pins are all kept, unpinned" {
  tab = open_full_bend()
  saved = (tab.stored(:local, "logbook") else "").replace(`,"is_pinned":false`, "")
  expect not saved.contains("pinned")
  tab.store(:local, "logbook", saved)
  tab.reload()
  expect numbers(tab) == "1 2 3 4 5 6 7"
}

test "the refusal of a fourth pin doesn't cover the other three" {
  set_time_limit(120s)
  tab = open_full_bend()
  tab.resize(1366, 650)
  for number in 1..=4 { tab.click("Pin trial {number}") }
  expect not tab.bounding_box(css(".toast")).overlaps(tab.bounding_box(css(".log")))
}

test "races have their own places, numbers and pins, and leave the older trials as they were" {
  set_time_limit(180s)
  tab = open_full_bend()
  for number in 2..=4 { tab.click("Pin trial {number}") }
  old_book = (tab.stored(:local, "logbook") else "").replace(`,"mode":"practice"`, "")
  expect not old_book.contains("mode")
  tab.store(:local, "logbook", old_book)
  tab.visit("/#bend/fours/P.../P..d/480")
  tab.reload()
  before = lines(tab)
  expect numbers(tab) == "1 2* 3* 4* 5 6 7" and tab.count(css(".won")) == 1

  tab.click("Race")
  expect lines(tab) == [] and tab.count(css(".pencil, .won")) == 0
  row_for(tab, 121)
  call_off(tab)
  expect lines(tab) == ["1 home best lost by 53 121 Load"] and tab.count(css(".won")) == 1
  tab.click("Pin race 1")
  for seat in 1..=8 {
    tab.click(helpers.rower_at("left", seat))
    row_for(tab, 16)
    call_off(tab)
  }

  expect numbers(tab) == "1* 4 5 6 7 8 9"
  tab.click("Rub out")
  expect tab.has_text(css("dialog"), "Rub out every unpinned race on Coconut Bend?")
  tab.click("Rub them out")
  expect numbers(tab) == "1*"

  tab.click("Practice")
  expect lines(tab) == before and tab.count(css(".pencil")) == 7
  tab.reload()
  expect lines(tab) == before and tab.stored(:local, "logbook") == old_book
  for control in ["Rub out", "Rub them out", "Race"] { tab.click(control) }
  expect numbers(tab) == "1*"
}

test "a tab that races and one that practises can row at the same time" {
  first = open_page(address: "/#reach/fours/P/P/480")
  second = open_page(address: "/#race/reach/fours/P/P/480")
  first.click("Row")
  row_for(second, 80)
  expect lines(first) == ["1 home best 32 Load"]
    and lines(second) == ["1 home best lost by 12 77 Load"]
}

// Every rival can be beaten by changing one stroke of its own rhythm.
fn open_with_every_cup(is_phone: Bool = false) -> BrowserTab {
  var logs = List<(Channel, List<Entry>)>()
  for (water, side, seat, stroke) in [
    (Channel.reach, Side.left, 1, Stroke.dip),
    (Channel.bend, Side.right, 5, Stroke.pull),
    (Channel.hairpin, Side.right, 0, Stroke.pull),
    (Channel.eel, Side.right, 10, Stroke.pull),
    (Channel.corners, Side.right, 6, Stroke.shout),
  ] {
    var plan = copy rival.rival_on(water)?.rhythm else panic("there's no rival")
    plan.give(Rower { side, seat }, stroke)
    logs.push((water, [Entry { ..race_of(water, plan, 1), is_pinned: true }]))
  }

  open_with(:race, logs, address: "/#race/reach/threes/P.S/PS./480", is_phone: is_phone)
}

test "with a cup on every tab, the boat and the chart still fit the window" {
  set_time_limit(120s)
  tab = open_with_every_cup()
  expect tab.count(css(".cup")) == 5
  for (width, height) in [
    (1366, 650), (1200, 650), (1180, 650), (1024, 650), (900, 700), (861, 700),
  ] {
    tab.resize(width, height)
    expect is_above_the_fold(tab, ".modes, .gauge, .chart, .chart button", height)
  }
}

test "a race can be rowed and pinned on a phone" {
  set_time_limit(180s)
  tab = open_with_every_cup(is_phone: true)
  for control in ["Practice", "Race", "Take the rival's rhythm", "Undo"] { tab.tap(control) }
  row_for(tab, 54)
  for control in ["Pause", "Pin race 2"] { tab.tap(control) }
  expect lines(tab)[0] == "2 home best pinned won by 11 54 Load"
  for width in [390, 340] {
    tab.resize(width, 800)
    expect not tab.overflows_horizontally(css("html"))
    expect not tab.overflows_horizontally(css(".margin")) and tab.count(css(".cup")) == 5
  }
}

// Each has a dip on a different seat, so none repeats another, and they all end close together.
fn seven_races_home() -> List<Entry> {
  List.filled_by(7, i => {
    var plan = Rhythm("P.", "P.")
    for side in Side.all { plan.give(Rower { side, seat: 2 * i + 1 }, :dip) }
    race_of(:reach, plan, i + 1)
  })
}

const winning_link = "/#race/reach/threes/P.S/PS./480"

test "on a phone, the stamp is clear of Long Reach's finish and of seven numbers" {
  set_time_limit(180s)
  tab = open_with(:race, [(:reach, seven_races_home())], address: winning_link, is_phone: true)
  expect lines(tab).count(line => line.contains("home")) == 7
  row_for(tab, 53)
  height = tab.bounding_box(css(".chart")).height
  wait(helpers.step)
  tab.click("Pause")
  wait(1s)
  expect tab.texts(css(".stamp")) == ["Home in 54 won by 11"]
  expect tab.bounding_box(css(".chart")).height == height

  for (width, tall) in [(390, 800), (340, 700), (430, 900), (667, 375), (844, 390)] {
    tab.resize(width, tall)
    (stamp, sheet) = (tab.bounding_box(css(".stamp")), tab.bounding_box(css(".sheet")))
    marks = tab.bounding_boxes(css(".finish, .numbers circle"))
    expect marks.size == 8 and not marks.any(mark => mark.overlaps(stamp))
    expect is_inside(stamp, sheet) and not stamp.overlaps(tab.bounding_box(css(".chart")))
  }
}

// Each number is on the chart, and touches no other, nor the finish, a buoy or the stamp.
fn expect_seven_clear_numbers(tab: BrowserTab) {
  (chart, discs) = (tab.bounding_box(css(".chart")), tab.bounding_boxes(css(".numbers circle")))
  marks = tab.bounding_boxes(css(".finish, .stamp"))
  expect discs.size == 7 and not marks.is_empty()
  for i, disc in discs {
    expect not marks.any(mark => mark.overlaps(disc))
    expect not discs[..i].any(other => other.overlaps(disc))
    expect is_inside(disc, chart)
  }
}

test "with seven races home on Long Reach, their numbers leave the finish clear" {
  set_time_limit(180s)
  phrases = ["P", "P.", "PP.d", "P.Sd", "P.P.P.dd", "S", "Pd"]
  seven = List.filled_by(7, i => race_of(:reach, Rhythm(phrases[i], phrases[i]), i + 1))
  tab = open_with(:race, [(:reach, seven)], address: winning_link)
  row_for(tab, 54)
  tab.click("Pause")
  wait(1s)
  expect tab.texts(css(".stamp")) == ["Home in 54 won by 11"]
  expect tab.texts(css(".numbers text")) == ["2", "3", "4", "5", "6", "7", "8"]
  for (width, height) in [(390, 844), (1366, 650)] {
    tab.resize(width, height)
    expect_seven_clear_numbers(tab)
  }
}

fn end_of(race: Entry) -> Point { hull.course(race.rowed)[race.rowed.size].at }

// A race that gets home, runs aground or is called off within a boat and a half of the finish.
fn any_race_near(finish: Point, water: Channel, number: Int, edit dice: random.Rng) -> Entry {
  loop {
    var plan = copy rival.rival_on(water)?.rhythm else panic("there's no rival")
    for _ in 0..2 {
      plan.give(
        Rower { side: Side.all[dice.below(2)], seat: dice.below(48) },
        Stroke.all[dice.below(4)],
      )
    }

    var race = race_of(water, plan, number)
    if dice.below(2) == 0 { race.rowed.truncate(race.rowed.size - dice.below(10)) }
    if end_of(race).distance_squared(finish) < (length * 3 / 2).pow(2) { return race }
  }
}

fn middle_of(box: BoundingBox) -> (F64, F64) { (box.x + box.width / 2.0, box.y + box.height / 2.0) }

test "on every channel, numbers that crowd round the finish are clear of it, and near their lines" {
  set_time_limit(180s)
  water = each(Channel.reach, Channel.bend, Channel.hairpin, Channel.eel, Channel.corners)
  finish = water.finish()?.from else panic("there's no finish")
  var dice = random.new(u64(Int(water)))
  tab = open_tab("/#race/{water.name}/fours/P/d/480")
  for (width, height) in [(390, 844), (1366, 650), (340, 700), (1920, 1080)] {
    crowd = List.filled_by(7, i => any_race_near(finish, water, 93 + i, edit dice))
    store_logs(tab, :race, [(water, crowd)])
    tab.resize(width, height)
    wait(1s)
    expect_seven_clear_numbers(tab)

    // The buoys give the chart's scale.
    [port, starboard] =
      tab.bounding_boxes(css(".finish circle")).map(middle_of) else panic("no buoys")
    scale = (port.0 - starboard.0).hypot(port.1 - starboard.1) / F64(2 * water.half_width)
    for i, disc in tab.bounding_boxes(css(".numbers circle")) {
      (end, (x, y)) = (end_of(crowd[i]), middle_of(disc))
      across = (port.0 + starboard.0) / 2.0 + F64(end.x - finish.x) * scale - x
      down = (port.1 + starboard.1) / 2.0 - F64(end.y - finish.y) * scale - y
      expect across.hypot(down) < 4.0 * disc.width
    }
  }
}
