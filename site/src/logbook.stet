// The earlier trials on each channel, which are kept in this browser.
import json { Json }
import storage
import ./breath { Mode }
import ./channel { Channel }
import ./entry { Entry, file, is_news }

data Book { pages: Map<Channel, List<Entry>> = Map() }
Book is Json

// Races have a slot of their own, so a tab from before there were races can't save over them.
live trials = storage.slot("logbook", Book {}, from_text: read_book)
live races = storage.slot("races", Book {}, from_text: read_book)

// A saved verdict isn't trusted, since another version of the page may have given it.
fn read_book(text: Str) -> Book? {
  var found = try json.try_decode<Book>(text)
  for water, edit page in found.pages { page = page.map(saved => saved.judged_again(water)) }
  found
}

// The number of the trial that's being pointed at in the log, whose pencil line stands out.
pub var pointed: Int? = none

pub fn point_at(number: Int?) { @pointed = number }

pub fn entries(water: Channel, mode: Mode) -> List<Entry> {
  (if mode == :race { @races.value } else { @trials.value }).pages.get(water) else []
}

fn change_page<R: Owned>(water: Channel, mode: Mode, change: pure fn(edit List<Entry>) -> R) -> R {
  match mode {
    :practice => @trials.change(it => change(edit it.pages.get_or_insert(water, [])))
    :race => @races.change(it => change(edit it.pages.get_or_insert(water, [])))
  }
}

pub fn note(water: Channel, latest: Entry) {
  if is_news(entries(water, latest.mode), latest) {
    change_page(water, latest.mode, (edit page) => file(edit page, latest))
  }
}

// Returns false if the page has no pin to spare.
pub fn set_pin(water: Channel, mode: Mode, number: Int, is_pinned: Bool) -> Bool {
  change_page(water, mode, (edit page) => entry.set_pin(edit page, number, is_pinned))
}

pub fn rub_out(water: Channel, mode: Mode) {
  change_page(water, mode, (edit page) => entry.rub_out(edit page))
}
