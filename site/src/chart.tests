import random
import test_tabs { BoundingBox, BrowserTab, css, open_tab, wait }
import ./entry { Entry }
import ./helpers {
  NoSpeakers, call_off, is_inside, lines, open_page, open_with, points_of, pulse_of, race_of,
  row_for, rower_at, step, store_logs,
}
import ./rhythm { Rhythm, Rower, Side }
import ./rival
import ./speakers { Speakers }

with test_tabs, Speakers = NoSpeakers {}

test "the pen inks over the forecast, a step for each beat, with the little boat at its tip" {
  tab = open_page()
  row_for(tab, 2)
  expect points_of(tab, ".ink .line") == [(0.0, 0.0), (0.0, -7.5), (0.0, -13.1)]
  expect (tab.attribute(css(".little-boat"), "style") else "").contains("0px -13.1px")

  wait(step * 28)
  expect points_of(tab, ".ink .line") == points_of(tab, ".forecast .judged")[..31]
  ticks = tab.attribute(css(".ticks.is-shout"), "d") else ""
  expect ticks.bytes.count(letter => letter == 'M') == 4
}

test "an edit moves the forecast at once, but leaves what the pen has drawn" {
  tab = open_page()
  row_for(tab, 20)
  inked = points_of(tab, ".ink .line")
  tab.click(rower_at("left", 2))
  expect points_of(tab, ".ink .line") == inked
  expect points_of(tab, ".forecast .judged")[20].0 > inked[20].0
}

test "after running aground, the next trial starts on the beat" {
  tab = open_page()
  row_for(tab, 96)
  expect tab.attribute(css(".ink .cross"), "d") == tab.attribute(css(".forecast .cross"), "d")
  expect points_of(tab, ".ink .line").size == 97
  wait(step)
  expect points_of(tab, ".ink .line").size == 2 and pulse_of(tab) == "rower-left-1"
}

test "another channel begins a new trial, but the same one doesn't" {
  tab = open_page()
  row_for(tab, 20)
  tab.click("Coconut Bend")
  wait(step)
  expect pulse_of(tab) == "rower-left-21"

  tab.click("Long Reach")
  wait(step / 2)
  expect points_of(tab, ".ink .line").size == 2 and pulse_of(tab) == "rower-left-1"
  expect tab.attribute(css(".water"), "stroke-width") == "160"
  expect tab.attribute(css(".finish"), "transform") == "translate(0 -850) rotate(0)"
}

// One pull on the left goes 0.15 lengths and turns 6 degrees, which takes it 0.009 to the right.
// The chart rounds both distances down.
test "the little boat moves and turns the way that the hull does" {
  tab = open_page(address: "/#lake/fours/P{".".repeat(47)}/./480")
  row_for(tab, 40)
  style = tab.attribute(css(".little-boat"), "style") else ""
  expect style.contains("translate: 0.8px -14.9px") and style.contains("rotate: 6deg")
}

test "every channel's start and finish are on the chart, and its water goes on past the line" {
  tab = open_page()
  for title in ["Coconut Bend", "Heron Point", "The Eel", "Paddy Corners", "Long Reach"] {
    tab.click(title)
    chart = tab.bounding_box(css(".chart"))
    expect chart.overlaps(tab.bounding_box(css(".little-boat")))
    expect tab.bounding_boxes(css(".finish circle")).all(buoy => chart.overlaps(buoy))
  }

  expect points_of(tab, ".water") == [(0.0, 6000.0), (0.0, 0.0), (0.0, -850.0), (0.0, -6850.0)]
}

test "a long trial's number is on the chart" {
  set_time_limit(120s)
  tab = open_page(address: "/#lake/fours/P/P/480")
  row_for(tab, 96)
  for control in ["Pause", "Restart", "Clear the boat"] { tab.click(control) }
  wait(1s)
  expect tab.bounding_box(css(".numbers text")).y > tab.bounding_box(css(".chart")).y
}

test "a number stays just beyond its line's end as the chart is zoomed and moved" {
  set_time_limit(120s)
  tab = open_page(address: "/#reach/fours/P/P/480")
  row_for(tab, 16)
  call_off(tab)
  for key in ["0", "+", "left", "up", "+", "right", "down"] {
    tab.press_in("The chart", key)
    wait(1s)
    (line, number) =
      (tab.bounding_box(css(".pencil .line")), tab.bounding_box(css(".numbers circle")))
    expect (line.x + line.width / 2.0 - number.x - number.width / 2.0).abs() < 1.0
    expect number.height < line.y - number.y < 2.2 * number.height
  }
}

fn framing(tab: BrowserTab) -> Text? { tab.attribute(css(".world"), "style") }

fn is_on_the_chart(tab: BrowserTab, selector: Str) -> Bool {
  wait(1s)
  is_inside(tab.bounding_box(css(selector)), tab.bounding_box(css(".chart")))
}

test "a long pencil line only shrinks the lake while it's picked out" {
  set_time_limit(240s)
  tab = open_page(address: "/#lake/fours/PS/SP/480")
  tab.click("Star Anise")
  alone = framing(tab)
  tab.click("Undo")
  row_for(tab, 288)
  call_off(tab)
  tab.click("Star Anise")
  expect framing(tab) == alone
  expect is_on_the_chart(tab, ".numbers text") and not is_on_the_chart(tab, ".pencil .line")

  tab.focus("Load trial 1")
  expect is_on_the_chart(tab, ".numbers text") and is_on_the_chart(tab, ".pencil .line")
  tab.focus("Row")
  expect framing(tab) == alone
}

test "a picked line on the lake is seen whole through any zoom, which then comes back" {
  set_time_limit(120s)
  tab = open_page(address: "/#lake/fours/P/P/480")
  row_for(tab, 24)
  call_off(tab)
  for control in ["Clear the boat", "Zoom in"] { tab.click(control) }
  for (control, is_whole) in [("Row", false), ("Pin trial 1", true), ("Row", false)] {
    tab.hover(control)
    expect is_on_the_chart(tab, ".pencil .line") == is_whole
  }

  tab.click("Long Reach")
  expect is_on_the_chart(tab, ".finish") and is_on_the_chart(tab, ".start")
}

test "a trial that goes while it's picked out doesn't hand that on to the next with its number" {
  (first, second) = (open_page(address: "/#lake/fours/P/P/480"), open_page())
  row_for(second, 8)
  call_off(second)
  first.focus("Load trial 1")
  expect first.count(css(".pencil.pointed")) == 1
  for control in ["Rub out", "Rub them out"] { second.click(control) }
  row_for(second, 8)
  call_off(second)
  expect first.count(css(".pencil")) == 1 and first.count(css(".pencil.pointed")) == 0
}

test "a channel's frame still takes in its pencil lines" {
  set_time_limit(120s)
  tab = open_page(address: "/#bend/fours/P/d/480")
  row_for(tab, 16)
  call_off(tab)
  with_line = framing(tab)
  tab.click("Clear the boat")
  expect framing(tab) == with_line
  for control in ["Rub out", "Rub them out"] { tab.click(control) }
  expect framing(tab) != with_line
}

fn pose_of(tab: BrowserTab, boat: Str) -> Text {
  style = tab.attribute(css(boat), "style") else ""
  style.split(';').list().filter(rule => not rule.contains("transition")).join(";")
}

test "the rival keeps step with my trial, whatever I row, and starts again when I do" {
  set_time_limit(120s)
  twin = open_page(address: "/#race/bend/fours/PP.d/S.Sd/480")
  start = pose_of(twin, ".little-boat")
  row_for(twin, 30)
  twin.click("Pause")

  tab = open_page(address: "/#race/bend/fours/P/d/480")
  expect pose_of(tab, ".rival-boat") == start
  row_for(tab, 30)
  tab.click("Pause")
  wait(1s)
  expect pose_of(tab, ".rival-boat") == pose_of(twin, ".little-boat")
  expect pose_of(tab, ".rival-boat") != start
  tab.click("Restart")
  wait(step)
  expect pose_of(tab, ".rival-boat") == start
}

test "the rival stops once it's home, until the next race begins" {
  set_time_limit(120s)
  tab = open_page(address: "/#race/reach/fours/P.P.P.dd/P.P.P.dd/480")
  row_for(tab, 65)
  home = pose_of(tab, ".little-boat")
  wait(step * 31)
  expect pose_of(tab, ".rival-boat") == home and pose_of(tab, ".little-boat") != home
  wait(step)
  expect pose_of(tab, ".rival-boat") == pose_of(tab, ".little-boat")
  expect pose_of(tab, ".rival-boat") != home
}

// Each has a dip on a different seat, so none repeats another, and they all end close together.
fn seven_races_home() -> List<Entry> {
  List.filled_by(7, i => {
    var plan = Rhythm("P.", "P.")
    for side in Side.all { plan.give(Rower { side, seat: 2 * i + 1 }, :dip) }
    race_of(:reach, plan, i + 1)
  })
}

const winning_link = "/#race/reach/threes/P.S/PS./480"

test "on a phone, the stamp is clear of Long Reach's finish and of seven numbers" {
  set_time_limit(180s)
  tab = open_with(:race, [(:reach, seven_races_home())], address: winning_link, is_phone: true)
  expect lines(tab).count(line => line.contains("home")) == 7
  row_for(tab, 53)
  height = tab.bounding_box(css(".chart")).height
  wait(step)
  tab.click("Pause")
  wait(1s)
  expect tab.texts(css(".stamp")) == ["Home in 54 won by 11"]
  expect tab.bounding_box(css(".chart")).height == height

  for (width, tall) in [(390, 800), (340, 700), (430, 900), (667, 375), (844, 390)] {
    tab.resize(width, tall)
    (stamp, sheet) = (tab.bounding_box(css(".stamp")), tab.bounding_box(css(".sheet")))
    marks = tab.bounding_boxes(css(".finish, .numbers circle"))
    expect marks.size == 8 and not marks.any(mark => mark.overlaps(stamp))
    expect is_inside(stamp, sheet) and not stamp.overlaps(tab.bounding_box(css(".chart")))
  }
}

// Each number is on the chart, and touches no other, nor the finish, a buoy or the stamp.
fn expect_seven_clear_numbers(tab: BrowserTab) {
  (chart, discs) = (tab.bounding_box(css(".chart")), tab.bounding_boxes(css(".numbers circle")))
  marks = tab.bounding_boxes(css(".finish, .stamp"))
  expect discs.size == 7 and not marks.is_empty()
  for i, disc in discs {
    expect not marks.any(mark => mark.overlaps(disc))
    expect not discs[..i].any(other => other.overlaps(disc))
    expect is_inside(disc, chart)
  }
}

test "with seven races home on Long Reach, their numbers leave the finish clear" {
  set_time_limit(180s)
  phrases = ["P", "P.", "PP.d", "P.Sd", "P.P.P.dd", "S", "Pd"]
  seven = List.filled_by(7, i => race_of(:reach, Rhythm(phrases[i], phrases[i]), i + 1))
  tab = open_with(:race, [(:reach, seven)], address: winning_link)
  row_for(tab, 54)
  tab.click("Pause")
  wait(1s)
  expect tab.texts(css(".stamp")) == ["Home in 54 won by 11"]
  expect tab.texts(css(".numbers text")) == ["2", "3", "4", "5", "6", "7", "8"]
  for (width, height) in [(390, 844), (1366, 650)] {
    tab.resize(width, height)
    expect_seven_clear_numbers(tab)
  }
}

fn end_of(race: Entry) -> Point { hull.course(race.rowed)[race.rowed.size].at }

// A race that gets home, runs aground or is called off within a boat and a half of the finish.
fn any_race_near(finish: Point, water: Channel, number: Int, edit dice: random.Rng) -> Entry {
  loop {
    var plan = copy rival.rival_on(water)?.rhythm else panic("there's no rival")
    for _ in 0..2 {
      plan.give(
        Rower { side: Side.all[dice.below(2)], seat: dice.below(48) },
        Stroke.all[dice.below(4)],
      )
    }

    var race = race_of(water, plan, number)
    if dice.below(2) == 0 { race.rowed.truncate(race.rowed.size - dice.below(10)) }
    if end_of(race).distance_squared(finish) < (length * 3 / 2).pow(2) { return race }
  }
}

fn middle_of(box: BoundingBox) -> (F64, F64) { (box.x + box.width / 2.0, box.y + box.height / 2.0) }

test "on every channel, numbers that crowd round the finish are clear of it, and near their lines" {
  set_time_limit(180s)
  water = each(Channel.reach, Channel.bend, Channel.hairpin, Channel.eel, Channel.corners)
  finish = water.finish()?.from else panic("there's no finish")
  var dice = random.new(u64(Int(water)))
  tab = open_tab("/#race/{water.name}/fours/P/d/480")
  for (width, height) in [(390, 844), (1366, 650), (340, 700), (1920, 1080)] {
    crowd = List.filled_by(7, i => any_race_near(finish, water, 93 + i, edit dice))
    store_logs(tab, :race, [(water, crowd)])
    tab.resize(width, height)
    wait(1s)
    expect_seven_clear_numbers(tab)

    // The buoys give the chart's scale.
    [port, starboard] =
      tab.bounding_boxes(css(".finish circle")).map(middle_of) else panic("no buoys")
    scale = (port.0 - starboard.0).hypot(port.1 - starboard.1) / F64(2 * water.half_width)
    for i, disc in tab.bounding_boxes(css(".numbers circle")) {
      (end, (x, y)) = (end_of(crowd[i]), middle_of(disc))
      across = (port.0 + starboard.0) / 2.0 + F64(end.x - finish.x) * scale - x
      down = (port.1 + starboard.1) / 2.0 - F64(end.y - finish.y) * scale - y
      expect across.hypot(down) < 4.0 * disc.width
    }
  }
}
