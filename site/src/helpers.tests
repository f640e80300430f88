// Ways for the page tests to open the page, to find things, and to read them back.
import browser
import json
import random
import test_tabs { BoundingBox, BrowserTab, css, open_blank_tab, open_tab, wait }
import ./breath { Mode }
import ./channel { Channel }
import ./entry { Entry }
import ./rhythm { Meter, Rhythm, Stroke }
import ./setup { Setup }
import ./speakers { Speakers }
import ./trial { forecast }

// A test's audio thread stands still, so the tests row without sound, on the same sequencer.
pub data NoSpeakers {}

pub NoSpeakers is Speakers {
  fn open(self) -> AudioContext? { none }
}

pub const step = 125ms

// Opens the page, and sets the pace at which a step takes `step`.
pub fn open_page(address: Str = "/") -> BrowserTab {
  tab = open_tab(address)
  tab.type("Pace", "480")
  tab
}

fn open_blank_phone() -> BrowserTab {
  tab = open_blank_tab()
  tab.add_touch_screen()
  tab.resize(390, 800)
  tab
}

pub fn open_phone() -> BrowserTab {
  tab = open_blank_phone()
  tab.visit("/")
  tab
}

// Stores these channels' logs in place of all that the mode has, as another tab might.
pub fn store_logs(tab: BrowserTab, mode: Mode, logs: List<(Channel, List<Entry>)>) {
  key = if mode == :race { "races" } else { "logbook" }
  tab.store(:local, key, `{"pages":` + json.encode(Map.of(logs, log => log)) + "}")
}

// Opens the page in a browser that already has these logs.
pub fn open_with(
  mode: Mode,
  logs: List<(Channel, List<Entry>)>,
  address: Str = "/",
  is_phone: Bool = false,
) -> BrowserTab {
  tab = if is_phone { open_blank_phone() } else { open_blank_tab() }
  store_logs(tab, mode, logs)
  tab.visit(address)
  tab
}

// The entry for a race that's rowed untouched.
pub fn race_of(water: Channel, plan: Rhythm, number: Int) -> Entry {
  Entry { ..Entry(forecast(water, breath.as_rowed(plan, :race)), plan, mode: :race), number }
}

// Presses Row, and waits until halfway through the last of these steps.
pub fn row_for(tab: BrowserTab, steps: Int) {
  tab.click("Row")
  wait(step * steps - step / 2)
}

pub fn call_off(tab: BrowserTab) {
  tab.click("Pause")
  tab.click("Restart")
  wait(step)
}

// The seat that the pulse is on, as the id of its left rower.
pub fn pulse_of(tab: BrowserTab) -> Text? { tab.attribute(css(".pulse .left"), "id") }

// Seats are numbered from 1, as they are on the page.
pub fn rower_at(side: Str, seat: Int) -> Text { css("#rower-{side}-{seat}") }

// The marks that are drawn beside one side's first rowers, as in "P.dS".
pub fn marks(tab: BrowserTab, side: Str, seats: Int) -> Text {
  var letters = ""
  for seat in 1..=seats {
    letters.add(match tab.attribute(css("#rower-{side}-{seat} .mark"), "class") else "" {
      name if name.contains("is-dip") => "d"
      name if name.contains("is-pull") => "P"
      name if name.contains("is-shout") => "S"
      name if name.contains("is-rest") => "."
      else => "?"
    })
  }

  letters
}

// The rows of the log, from the newest down.
pub fn lines(tab: BrowserTab) -> List<Text> { tab.texts(css(".log tbody tr")) }

// Copies a link, and returns what follows its #.
pub fn copy_code(tab: BrowserTab) -> Text {
  tab.click("Copy a link")
  link = tab.copied() else panic("no link was copied")
  link.cut('#').1 else panic("the link has no code")
}

// Copying a link is much quicker than reading every rower.
pub fn rhythm_on(tab: BrowserTab) -> Rhythm {
  Setup.read(copy_code(tab))?.plan else panic("the link can't be read")
}

pub fn link_to(water: Channel, plan: Rhythm) -> Text {
  "/#{Setup { water, plan, pace: 480 }.code()}"
}

pub fn any_rhythm(edit dice: random.Rng) -> Rhythm {
  Rhythm {
    left: List.filled_by(48, _ => Stroke.all[dice.below(4)]),
    right: List.filled_by(48, _ => Stroke.all[dice.below(4)]),
    meter: Meter.all[dice.below(2)],
  }
}

// The corners of a line that's drawn on the chart, where a boat is 100 long and y runs down.
pub fn points_of(tab: BrowserTab, selector: Str) -> List<(F64, F64)> {
  corners_of(tab.attribute(css(selector), "d") else panic("that isn't a path"))
}

pub fn corners_of(path: Str) -> List<(F64, F64)> {
  path.replace("M", "").split('L').list().map(point => {
    (x, y) = point.cut(' ')
    (x.to_float() else panic("no x"), y?.to_float() else panic("no y"))
  })
}

pub fn is_inside(box: BoundingBox, outer: BoundingBox) -> Bool {
  outer.x <= box.x <= outer.x + outer.width - box.width
    and outer.y <= box.y <= outer.y + outer.height - box.height
}

pub fn is_above_the_fold(tab: BrowserTab, selector: Str, height: Int) -> Bool {
  boxes = tab.bounding_boxes(css(selector))
  not boxes.is_empty() and boxes.all(box => box.y >= 0.0 and box.y + box.height <= F64(height))
}

// The choice of voices, which has to agree with the captions on the boat.
pub fn voices_on(tab: BrowserTab) -> Text {
  chosen = tab.value("Voices")
  for side in ["left", "right"] {
    expect tab.has_text(css(".caption.{side}:not(.breath)"), "high voice")
      == (chosen == "{side}_high")
  }

  chosen
}
