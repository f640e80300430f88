import test_tabs { BrowserTab, css, open_tab }
import ./channel { Channel }
import ./entry { Entry }
import ./helpers {
  NoSpeakers, is_above_the_fold, is_inside, lines, marks, open_phone, open_with, race_of, row_for,
  rower_at,
}
import ./rhythm { Rower, Side, Stroke }
import ./rival

with test_tabs, Speakers = NoSpeakers {}

test "the page fits its window" {
  tab = open_tab("/")
  for width in [340, 390, 768, 900, 1280, 1920] {
    tab.resize(width, 800)
    expect not tab.overflows_horizontally(css("html"))
  }
}

test "on a phone the boat runs down the page, and the chart stays in view" {
  set_time_limit(120s)
  tab = open_phone()
  tab.tap(rower_at("left", 34))
  expect marks(tab, "left", 36).ends_with("Pd.d")
  expect tab.bounding_box(rower_at("left", 34)).x < tab.bounding_box(rower_at("right", 34)).x
  expect 0.0 < tab.bounding_box(css(".chart")).y < 400.0

  tab.press_in(rower_at("left", 34), "down")
  tab.press("right")
  expect tab.is_focused(rower_at("right", 35))

  row_for(tab, 70)
  expect tab.is_visible("Load trial 1") and not tab.overflows_horizontally(css(".margin"))
}

test "in a narrow window, the Up key doesn't take the focus under the top bar" {
  set_time_limit(120s)
  tab = open_tab("/")
  tab.resize(800, 600)
  tab.focus(rower_at("left", 48))
  for seat in reverse 24..48 {
    tab.press("up")
    expect not tab.bounding_box(rower_at("left", seat))
      .overlaps(tab.bounding_box(css(".transport")))
  }
}

test "whatever has the focus can be seen, at any size" {
  set_time_limit(180s)
  (width, height) = each((340, 600), (640, 400), (860, 700), (1280, 700))
  tab = open_tab("/")
  tab.resize(width, height)
  tab.focus(rower_at("left", 48))
  to_bow = if width <= 860 { "up" } else { "left" }
  for (key, times) in [(to_bow, 24), ("tab", 22), ("shift+tab", 22)] {
    for _ in 0..times {
      tab.press(key)
      (focused, bar) = (tab.bounding_box(css(":focus")), tab.bounding_box(css(".transport")))
      expect max(bar.y + bar.height, 0.0) < focused.y + focused.height / 2.0 < F64(height)
    }
  }
}

test "random use breaks nothing" {
  set_time_limit(180s)
  tab = open_tab("/")
  tab.click("Row")
  tab.run_random_steps(60)
  expect tab.count(css(".rower")) == 96
}

test "at 1366 by 650, the rowers, the chart and its buttons are in view as the boat gets home" {
  set_time_limit(180s)
  tab = open_tab("/#bend/fours/P.../P..d/480")
  tab.resize(1366, 650)
  row_for(tab, 121)
  tab.click("Pause")
  expect tab.is_visible("Home in 121")
  for selector in [".rower", ".chart", ".chart button", ".chart text"] {
    expect is_above_the_fold(tab, selector, 650)
  }
}

test "the boat and the chart fit any wide window, with or without the warning above them" {
  set_time_limit(120s)
  tab = open_tab("/")
  if each(false, true) { row_for(tab, 1) }
  for width in [1200, 1280, 1366, 1536, 1920, 2560] {
    for height in [650, 720, 800, 950, 1300] {
      tab.resize(width, height)
      expect is_above_the_fold(tab, ".rower, .chart, .chart button", height)
      expect tab.bounding_box(css(".chart")).height > 0.3 * F64(height)
    }
  }
}

test "the boat and the chart fit a middling window, where the tools take two rows" {
  set_time_limit(120s)
  tab = open_tab("/")
  for (width, height) in [(900, 700), (1024, 650), (1180, 650), (1180, 820)] {
    tab.resize(width, height)
    expect is_above_the_fold(tab, ".rower, .chart, .chart button", height)
  }
}

test "on a phone, the choice of voices and the high side's caption can be read" {
  set_time_limit(120s)
  tab = open_phone()
  for width in [340, 390, 430, 667] {
    tab.resize(width, 800)
    for title in ["Left side high", "Right side high"] {
      tab.type("Voices", title)
      (words, berth) = (tab.bounding_box(css(".caption strong")), tab.bounding_box(css(".berth")))
      expect tab.is_visible("high voice") and words.width > words.height
      expect is_inside(words, berth)
      expect (words.x < berth.x + berth.width / 2.0) == (title == "Left side high")
      expect tab.bounding_box("Voices").width > 130.0
        and not tab.overflows_horizontally(css("html"))
    }
  }
}

test "the tools keep to one row in a wide window" {
  tab = open_tab("/")
  for width in [1200, 1280, 1351, 1366] {
    tab.resize(width, 650)
    expect tab.bounding_box(css(".toolbar")).height < 1.5 * tab.bounding_box("Voices").height
  }
}

// Every rival can be beaten by changing one stroke of its own rhythm.
fn open_with_every_cup(is_phone: Bool = false) -> BrowserTab {
  var logs = List<(Channel, List<Entry>)>()
  for (water, side, seat, stroke) in [
    (Channel.reach, Side.left, 1, Stroke.dip),
    (Channel.bend, Side.right, 5, Stroke.pull),
    (Channel.hairpin, Side.right, 0, Stroke.pull),
    (Channel.eel, Side.right, 10, Stroke.pull),
    (Channel.corners, Side.right, 6, Stroke.shout),
  ] {
    var plan = copy rival.rival_on(water)?.rhythm else panic("there's no rival")
    plan.give(Rower { side, seat }, stroke)
    logs.push((water, [Entry { ..race_of(water, plan, 1), is_pinned: true }]))
  }

  open_with(:race, logs, address: "/#race/reach/threes/P.S/PS./480", is_phone: is_phone)
}

test "with a cup on every tab, the boat and the chart still fit the window" {
  set_time_limit(120s)
  tab = open_with_every_cup()
  expect tab.count(css(".cup")) == 5
  for (width, height) in [
    (1366, 650), (1200, 650), (1180, 650), (1024, 650), (900, 700), (861, 700),
  ] {
    tab.resize(width, height)
    expect is_above_the_fold(tab, ".modes, .gauge, .chart, .chart button", height)
  }
}

test "a race can be rowed and pinned on a phone" {
  set_time_limit(180s)
  tab = open_with_every_cup(is_phone: true)
  for control in ["Practice", "Race", "Take the rival's rhythm", "Undo"] { tab.tap(control) }
  row_for(tab, 54)
  for control in ["Pause", "Pin race 2"] { tab.tap(control) }
  expect lines(tab)[0] == "2 home best pinned won by 11 54 Load"
  for width in [390, 340] {
    tab.resize(width, 800)
    expect not tab.overflows_horizontally(css("html"))
    expect not tab.overflows_horizontally(css(".margin")) and tab.count(css(".cup")) == 5
  }
}
