// Which rhythms Undo can reach, from tab to tab and from visit to visit.
import json
import random
import test_tabs { BrowserTab, css, open_blank_tab, open_tab }
import ./helpers { any_rhythm, link_to, marks, open_page, rhythm_on, rower_at, voices_on }
import ./inventions
import ./rhythm { Rhythm }

with test_tabs

test "going back to an earlier visit's rhythm leaves the voices as they are" {
  tab = open_page()
  for control in [rower_at("left", 2), "Clear the boat"] { tab.click(control) }
  tab.type("Voices", "Left side high")
  tab.reload()
  tab.click("Undo")
  expect marks(tab, "left", 4) == "Pd.d" and voices_on(tab) == "left_high"
}

test "choosing voices in an older tab doesn't save its rhythm over a newer one" {
  (older, newer) = (open_page(), open_page())
  newer.click(rower_at("left", 2))
  older.type("Voices", "Left side high")
  expect voices_on(newer) == "alike"
  newer.reload()
  expect marks(newer, "left", 4) == "Pd.d" and voices_on(newer) == "left_high"
}

test "Undo brings back the rhythm that a link replaced, and a reload leaves it so" {
  open_page().click(rower_at("left", 2))
  tab = open_tab("/#lake/fours/S/d/300")
  expect marks(tab, "left", 4) == "SSSS" and tab.address() == "/"
  tab.click("Undo")
  tab.reload()
  expect marks(tab, "left", 4) == "Pd.d"
}

test "the rhythm that a link replaced can be had back on the next visit" {
  open_page().click(rower_at("left", 2))
  tab = open_tab("/#lake/fours/S/d/300")
  tab.reload()
  expect marks(tab, "left", 4) == "SSSS"
  tab.press("ctrl+z")
  expect marks(tab, "left", 4) == "Pd.d"
}

test "choosing a channel in an older tab doesn't save its rhythm over a newer one" {
  (older, newer) = (open_page(), open_page())
  newer.click(rower_at("left", 2))
  older.click("The Eel")
  newer.reload()
  expect marks(newer, "left", 4) == "Pd.d" and newer.texts(css(".notes h2")) == ["The Eel"]
}

test "editing goes on when nothing can be saved" {
  tab = open_page()
  tab.set_storage_full(true)
  tab.click(rower_at("left", 2))
  expect marks(tab, "left", 4) == "Pd.d"
}

test "editing in a second tab leaves the first tab's rhythm for Undo" {
  first = open_tab("/#lake/fours/././408")
  for seat in [1, 4, 7, 12] { first.click(rower_at("left", seat)) }
  second = open_tab("/")
  for seat in [1, 2, 3] { second.click(rower_at("right", seat)) }
  if each(false, true) { second.close() }

  first.reload()
  left = "d..d..d....d".pad_end(48, fill: '.')
  expect rhythm_on(first) == Rhythm(left, "ddd".pad_end(48, fill: '.'))
  first.click("Undo")
  expect rhythm_on(first) == Rhythm(left, ".")
}

const first_link = Rhythm("PS.d", "d.SP")
const second_link = Rhythm("P...", "..P.")

fn open_two_links() -> BrowserTab {
  tab = open_tab("/#lake/fours/PS.d/d.SP/408")
  tab.visit("/#lake/fours/P.../..P./408")
  tab
}

test "clicks that were undone don't come back on the next visit, or push out a rhythm" {
  set_time_limit(240s)
  (is_reloaded, clicks) = each((false, 1), (true, 1), (false, 120), (true, 120))
  tab = open_two_links()
  if is_reloaded {
    tab.reload()
  } else {
    for control in ["Even Keel", "Undo"] { tab.click(control) }
  }

  for i in 1..=clicks {
    if i == 97 { tab.type("Repeat edits", "Edit every 24th") }
    tab.click(rower_at(["left", "right"][i / 48 % 2], i % 48 + 1))
    tab.press("ctrl+z")
  }

  tab.reload()
  expect undo_all(tab) == [second_link, first_link]
}

test "Redo brings back a click that was undone" {
  tab = open_two_links()
  for control in [rower_at("left", 2), "Even Keel", "Undo", "Undo", "Redo"] { tab.click(control) }
  expect marks(tab, "left", 8) == "Pd..P..."
  tab.click("Redo")
  tab.reload()
  tab.click("Undo")
  expect marks(tab, "left", 8) == "Pd..P..."
}

test "a link's rhythm that's left by Undo is kept for the next visit" {
  tab = open_two_links()
  tab.click("Undo")
  tab.reload()
  expect undo_all(tab) == [first_link, second_link]
}

test "neither an invention nor an empty boat is kept" {
  tab = open_tab("/#lake/fours/PS.d/d.SP/408")
  for control in ["Even Keel", "Clear the boat"] { tab.click(control) }
  tab.visit("/#lake/fours/P.../..P./408")
  tab.reload()
  expect undo_all(tab) == [second_link, first_link]
}

// What's stored under a key, with a # for each id, since those are random.
fn stored_without_ids(tab: BrowserTab, key: Str) -> Text {
  (tab.stored(:local, key) else "").split_text(`"owner":`)
    .list()
    .map(piece => piece[piece.bytes.skip(0, ascii_set("0123456789"))..])
    .join(`"owner":#`)
}

test "the setup and the spares are stored as older pages stored them" {
  tab = open_tab("/#lake/fours/PS.d/d.SP/408")
  tab.visit("/#left-high/race/eel/fours/P.../..P./300")
  setup = `{"water":"eel","plan":`
    + json.encode(second_link)
    + `,"pace":300,"mode":"race","voices":"left_high"`
  expect stored_without_ids(tab, "setup") == setup + `,"owner":#}`
  expect stored_without_ids(tab, "spares")
    == "[" + json.encode(first_link).replace("}", `,"owner":#}]`)

  tab.reload()
  expect tab.stored(:local, "setup") == setup + "}"
}

// There are two random walkers, since they look for different faults. Moves make rhythms that are
// hardly ever made twice, so a lost one can't hide behind a twin. `wander` makes twins on purpose.
type Move = compose | link | invention | clear | channel | reload | reload_and_undo

fn make_move(move: Move, tab: BrowserTab, edit dice: random.Rng) {
  match move {
    :compose => tab.click(rower_at("left", 1 + dice.below(48)))
    :link => tab.visit(link_to(:lake, any_rhythm(edit dice)))
    :invention => tab.click("Rain on Tin")
    :clear => if not tab.is_disabled("Clear the boat") { tab.click("Clear the boat") }
    :channel => tab.click(["The Eel", "Long Reach"][dice.below(2)])
    :reload => tab.reload()
    :reload_and_undo => {
      tab.reload()
      tab.press("ctrl+z")
    }
  }
}

test "whatever two tabs do, the next visit can get back every rhythm that was composed" {
  set_time_limit(300s)
  var dice = random.new(u64(each(0..4))), composed = List<Rhythm>()
  tabs = [open_page(), open_page()]
  for _ in 0..20 {
    tab = tabs[dice.below(2)]
    move = if dice.below(3) == 0 { Move.compose } else { Move.all[dice.below(Move.all.size)] }

    // An edit takes the place of the rhythm that it was made from.
    if move == :compose {
      before = rhythm_on(tab)
      composed.retain(plan => plan != before)
    }

    make_move(move, tab, edit dice)
    if move == :compose { composed.push(rhythm_on(tab)) }
  }

  found = undo_all(open_tab("/"))
  expect composed.size > 1 and composed.count(plan => not found.has(plan)) == 0
}

// The rhythm on the boat, and then each one that Undo gives.
fn undo_all(tab: BrowserTab) -> List<Rhythm> {
  var found: List<Rhythm> = [rhythm_on(tab)]
  while not tab.is_disabled("Undo") {
    tab.click("Undo")
    found.push(rhythm_on(tab))
  }

  found
}

// A visit could itself keep a rhythm from being lost, so this looks without making one.
fn saved_rhythms(tab: BrowserTab) -> List<Rhythm> {
  json.decode<List<Rhythm>>(tab.stored(:local, "spares") else "[]")
    + [json.decode<Setup>(tab.stored(:local, "setup") else panic("nothing is saved")).plan]
}

// These steps make so few rhythms that tabs often come to the same one by different ways, and so
// share it.
fn wander(tab: BrowserTab, edit dice: random.Rng) {
  match dice.below(12) {
    0 | 1 => tab.click(rower_at("left", 2))
    2 | 3 => tab.click("Swap sides")
    4 | 5 | 6 => tab.press("ctrl+z")
    7 => tab.press("ctrl+shift+z")
    8 => tab.visit(["/#lake/fours/P./d./480", "/#eel/fours/d./P./300"][dice.below(2)])
    9 => tab.click("Even Keel")
    10 => tab.type("Voices", ["Left side high", "Voices alike"][dice.below(2)])
    else => tab.reload()
  }
}

test "whatever one tab does, the rhythm that each tab is showing stays saved" {
  set_time_limit(300s)
  var dice = random.new(u64(each(0..6)))
  tabs = [open_tab("/#lake/fours/P./d./480"), open_tab("/"), open_tab("/")]
  var showing = tabs.map(rhythm_on)
  for _ in 0..30 {
    busy = dice.below(3)
    wander(tabs[busy], edit dice)
    showing[busy] = rhythm_on(tabs[busy])
    safe = saved_rhythms(tabs[busy]) + inventions.all.map(invention => invention.rhythm)
    expect showing.count(plan => not safe.has(plan)) == 0
  }

  stored = saved_rhythms(tabs[0])
  expect Set.of(undo_all(open_tab("/"))) == Set.of(stored)
}

// Each of these is a change to the rhythm, and `number` makes it one that hasn't been seen before.
fn make_edits(tab: BrowserTab, number: Int, edit dice: random.Rng) -> List<Rhythm> {
  tab.click(rower_at("right", 10 + number))
  clicked = rhythm_on(tab)
  match dice.below(5) {
    0 => tab.click("Shift to the stern")
    1 => tab.click("Swap sides")
    2 => tab.type("Thump", "Thump in {if clicked.meter == :fours { "threes" } else { "fours" }}")
    else => return [clicked]
  }

  [clicked, rhythm_on(tab)]
}

test "edits that are undone leave nothing, whatever came between, and whole rhythms stay" {
  set_time_limit(300s)
  var dice = random.new(u64(each(0..6))), undone = List<Rhythm>()
  (tab, other) = (open_two_links(), open_tab("/"))
  for _ in 0..dice.below(4) { wander(tab, edit dice) }
  var whole = saved_rhythms(tab) + [rhythm_on(tab)]
  for number in 0..4 {
    undone += make_edits(tab, number, edit dice)
    match dice.below(4) {
      0 => {
        whole.push(any_rhythm(edit dice))
        tab.visit(link_to(:lake, whole[whole.size - 1]))
        tab.click("Undo")
      }
      1 => for control in ["Clear the boat", "Undo", "Redo", "Undo"] { tab.click(control) }
      2 => other.click(rower_at("left", 20 + number))
      else => for control in ["Undo", "Redo"] { tab.click(control) }
    }
  }

  for _ in undone { tab.click("Undo") }
  found = undo_all(open_tab("/"))
  expect undone.count(plan => found.has(plan)) == 0
  found_or_built_in = found + inventions.all.map(invention => invention.rhythm)
  expect whole.count(plan => not found_or_built_in.has(plan)) == 0
}

test "an older page's hundred spares outlast visits and undone edits, and Undo goes no further" {
  set_time_limit(300s)
  var dice = random.new(1)
  plans = List.filled_by(102, _ => any_rhythm(edit dice))
  tab = open_blank_tab()
  tab.store(:local, "spares", json.encode(plans[..100]))
  tab.store(:local, "setup", `{"water":"lake","pace":300,"plan":` + json.encode(plans[100]) + "}")
  tab.visit("/")
  for number in 0..3 {
    for _ in make_edits(tab, number, edit dice) { tab.click("Undo") }
    tab.reload()
  }

  is_one_replaced = each(false, true)
  if is_one_replaced {
    tab.visit(link_to(:lake, plans[101]))
    tab.reload()
  }

  for _ in 0..100 { tab.press("ctrl+z") }
  expect rhythm_on(tab) == plans[if is_one_replaced { 1 } else { 0 }] and tab.is_disabled("Undo")
}
