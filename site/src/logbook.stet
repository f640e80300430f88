// The earlier trials on each channel, which are kept in this browser.
import json { Json }
import storage
import ./channel { Channel }
import ./entry { Entry, file, is_news }

data Book { pages: Map<Channel, List<Entry>> = Map() }
Book is Json

live book = storage.slot("logbook", Book {})

// The number of the trial that's being pointed at in the log, whose pencil line stands out.
pub var pointed: Int? = none

pub fn point_at(number: Int?) { @pointed = number }

pub fn entries(water: Channel) -> List<Entry> { @book.value.pages.get(water) else [] }

pub fn note(water: Channel, latest: Entry) {
  if is_news(entries(water), latest) {
    @book.change(it => file(edit it.pages.get_or_insert(water, []), latest))
  }
}

pub fn rub_out(water: Channel) { _ = @book.change(it => it.pages.swap_remove(water)) }
