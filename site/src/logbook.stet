// The earlier trials on each channel, which are kept in this browser.
import json { Json }
import storage
import ./breath { Mode }
import ./channel { Channel }
import ./entry { Entry, file, is_news }

// A book has a log for each channel.
data Book { logs: Map<Channel, List<Entry>> = Map() }
Book is Json { logs as "pages" }

// Races have a slot of their own, so a tab from before there were races can't save over them.
live trials = storage.slot("logbook", Book {}, from_text: read_book)
live races = storage.slot("races", Book {}, from_text: read_book)

// A saved verdict isn't trusted, since another version of the page may have given it.
fn read_book(text: Str) -> Book? {
  var found = try json.try_decode<Book>(text)
  for water, edit log in found.logs { log = log.map(saved => saved.judged_again(water)) }
  found
}

// The number of the trial that's being pointed at in the log, whose pencil line stands out.
pub var pointed: Int? = none

pub fn point_at(number: Int?) { @pointed = number }

pub fn entries(water: Channel, mode: Mode) -> List<Entry> {
  (if mode == :race { @races.value } else { @trials.value }).logs.get(water) else []
}

fn change_log<R: Owned>(water: Channel, mode: Mode, change: pure fn(edit List<Entry>) -> R) -> R {
  match mode {
    :practice => @trials.change(it => change(edit it.logs.get_or_insert(water, [])))
    :race => @races.change(it => change(edit it.logs.get_or_insert(water, [])))
  }
}

pub fn note(water: Channel, latest: Entry) {
  if is_news(entries(water, latest.mode), latest) {
    change_log(water, latest.mode, (edit log) => file(edit log, latest))
  }
}

// Returns false if the log has no pin to spare.
pub fn set_pin(water: Channel, mode: Mode, number: Int, is_pinned: Bool) -> Bool {
  change_log(water, mode, (edit log) => entry.set_pin(edit log, number, is_pinned))
}

pub fn rub_out(water: Channel, mode: Mode) {
  change_log(water, mode, (edit log) => entry.rub_out(edit log))
}
