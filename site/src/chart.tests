import test_tabs { BrowserTab, css, wait }
import ./helpers {
  NoSpeakers, call_off, is_inside, open_page, points_of, pulse_of, row_for, rower_at, step,
}
import ./speakers { Speakers }

with test_tabs, Speakers = NoSpeakers {}

test "the pen inks over the forecast, a step for each beat, with the little boat at its tip" {
  tab = open_page()
  row_for(tab, 2)
  expect points_of(tab, ".ink .line") == [(0.0, 0.0), (0.0, -7.5), (0.0, -13.1)]
  expect (tab.attribute(css(".little-boat"), "style") else "").contains("0px -13.1px")

  wait(step * 28)
  expect points_of(tab, ".ink .line") == points_of(tab, ".forecast .judged")[..31]
  ticks = tab.attribute(css(".ticks.is-shout"), "d") else ""
  expect ticks.bytes.count(letter => letter == 'M') == 4
}

test "an edit moves the forecast at once, but leaves what the pen has drawn" {
  tab = open_page()
  row_for(tab, 20)
  inked = points_of(tab, ".ink .line")
  tab.click(rower_at("left", 2))
  expect points_of(tab, ".ink .line") == inked
  expect points_of(tab, ".forecast .judged")[20].0 > inked[20].0
}

test "after running aground, the next trial starts on the beat" {
  tab = open_page()
  row_for(tab, 96)
  expect tab.attribute(css(".ink .cross"), "d") == tab.attribute(css(".forecast .cross"), "d")
  expect points_of(tab, ".ink .line").size == 97
  wait(step)
  expect points_of(tab, ".ink .line").size == 2 and pulse_of(tab) == "rower-left-1"
}

test "another channel begins a new trial, but the same one doesn't" {
  tab = open_page()
  row_for(tab, 20)
  tab.click("Coconut Bend")
  wait(step)
  expect pulse_of(tab) == "rower-left-21"

  tab.click("Long Reach")
  wait(step / 2)
  expect points_of(tab, ".ink .line").size == 2 and pulse_of(tab) == "rower-left-1"
  expect tab.attribute(css(".water"), "stroke-width") == "160"
  expect tab.attribute(css(".finish"), "transform") == "translate(0 -850) rotate(0)"
}

// One pull on the left goes 0.15 lengths and turns 6 degrees, which takes it 0.009 to the right.
// The chart rounds both distances down.
test "the little boat moves and turns the way that the hull does" {
  tab = open_page(address: "/#lake/fours/P{".".repeat(47)}/./480")
  row_for(tab, 40)
  style = tab.attribute(css(".little-boat"), "style") else ""
  expect style.contains("translate: 0.8px -14.9px") and style.contains("rotate: 6deg")
}

test "every channel's start and finish are on the chart, and its water goes on past the line" {
  tab = open_page()
  for title in ["Coconut Bend", "Heron Point", "The Eel", "Paddy Corners", "Long Reach"] {
    tab.click(title)
    chart = tab.bounding_box(css(".chart"))
    expect chart.overlaps(tab.bounding_box(css(".little-boat")))
    expect tab.bounding_boxes(css(".finish circle")).all(buoy => chart.overlaps(buoy))
  }

  expect points_of(tab, ".water") == [(0.0, 6000.0), (0.0, 0.0), (0.0, -850.0), (0.0, -6850.0)]
}

test "a long trial's number is on the chart" {
  set_time_limit(120s)
  tab = open_page(address: "/#lake/fours/P/P/480")
  row_for(tab, 96)
  for control in ["Pause", "Restart", "Clear the boat"] { tab.click(control) }
  wait(1s)
  expect tab.bounding_box(css(".numbers text")).y > tab.bounding_box(css(".chart")).y
}

test "a number stays just beyond its line's end as the chart is zoomed and moved" {
  set_time_limit(120s)
  tab = open_page(address: "/#reach/fours/P/P/480")
  row_for(tab, 16)
  call_off(tab)
  for key in ["0", "+", "left", "up", "+", "right", "down"] {
    tab.press_in("The chart", key)
    wait(1s)
    (line, number) =
      (tab.bounding_box(css(".pencil .line")), tab.bounding_box(css(".numbers circle")))
    expect (line.x + line.width / 2.0 - number.x - number.width / 2.0).abs() < 1.0
    expect number.height < line.y - number.y < 2.2 * number.height
  }
}

fn framing(tab: BrowserTab) -> Text? { tab.attribute(css(".world"), "style") }

fn is_on_the_chart(tab: BrowserTab, selector: Str) -> Bool {
  wait(1s)
  is_inside(tab.bounding_box(css(selector)), tab.bounding_box(css(".chart")))
}

test "a long pencil line only shrinks the lake while it's picked out" {
  set_time_limit(240s)
  tab = open_page(address: "/#lake/fours/PS/SP/480")
  tab.click("Star Anise")
  alone = framing(tab)
  tab.click("Undo")
  row_for(tab, 288)
  call_off(tab)
  tab.click("Star Anise")
  expect framing(tab) == alone
  expect is_on_the_chart(tab, ".numbers text") and not is_on_the_chart(tab, ".pencil .line")

  tab.focus("Load trial 1")
  expect is_on_the_chart(tab, ".numbers text") and is_on_the_chart(tab, ".pencil .line")
  tab.focus("Row")
  expect framing(tab) == alone
}

test "a picked line on the lake is seen whole through any zoom, which then comes back" {
  set_time_limit(120s)
  tab = open_page(address: "/#lake/fours/P/P/480")
  row_for(tab, 24)
  call_off(tab)
  for control in ["Clear the boat", "Zoom in"] { tab.click(control) }
  for (control, is_whole) in [("Row", false), ("Pin trial 1", true), ("Row", false)] {
    tab.hover(control)
    expect is_on_the_chart(tab, ".pencil .line") == is_whole
  }

  tab.click("Long Reach")
  expect is_on_the_chart(tab, ".finish") and is_on_the_chart(tab, ".start")
}

test "a trial that goes while it's picked out doesn't hand that on to the next with its number" {
  (first, second) = (open_page(address: "/#lake/fours/P/P/480"), open_page())
  row_for(second, 8)
  call_off(second)
  first.focus("Load trial 1")
  expect first.count(css(".pencil.pointed")) == 1
  for control in ["Rub out", "Rub them out"] { second.click(control) }
  row_for(second, 8)
  call_off(second)
  expect first.count(css(".pencil")) == 1 and first.count(css(".pencil.pointed")) == 0
}

test "a channel's frame still takes in its pencil lines" {
  set_time_limit(120s)
  tab = open_page(address: "/#bend/fours/P/d/480")
  row_for(tab, 16)
  call_off(tab)
  with_line = framing(tab)
  tab.click("Clear the boat")
  expect framing(tab) == with_line
  for control in ["Rub out", "Rub them out"] { tab.click(control) }
  expect framing(tab) != with_line
}

fn pose_of(tab: BrowserTab, boat: Str) -> Text {
  style = tab.attribute(css(boat), "style") else ""
  style.split(';').list().filter(rule => not rule.contains("transition")).join(";")
}

test "the rival keeps step with my trial, whatever I row, and starts again when I do" {
  set_time_limit(120s)
  twin = open_page(address: "/#race/bend/fours/PP.d/S.Sd/480")
  start = pose_of(twin, ".little-boat")
  row_for(twin, 30)
  twin.click("Pause")

  tab = open_page(address: "/#race/bend/fours/P/d/480")
  expect pose_of(tab, ".rival-boat") == start
  row_for(tab, 30)
  tab.click("Pause")
  wait(1s)
  expect pose_of(tab, ".rival-boat") == pose_of(twin, ".little-boat")
  expect pose_of(tab, ".rival-boat") != start
  tab.click("Restart")
  wait(step)
  expect pose_of(tab, ".rival-boat") == start
}

test "the rival stops once it's home, until the next race begins" {
  set_time_limit(120s)
  tab = open_page(address: "/#race/reach/fours/P.P.P.dd/P.P.P.dd/480")
  row_for(tab, 65)
  home = pose_of(tab, ".little-boat")
  wait(step * 31)
  expect pose_of(tab, ".rival-boat") == home and pose_of(tab, ".little-boat") != home
  wait(step)
  expect pose_of(tab, ".rival-boat") == pose_of(tab, ".little-boat")
  expect pose_of(tab, ".rival-boat") != home
}
