// The earlier trials on each channel, which are kept in this browser.
import json { Json }
import storage
import ./channel { Channel }
import ./entry { Entry, file, is_news }

data Book { pages: Map<Channel, List<Entry>> = Map() }
Book is Json

live book = storage.slot("logbook", Book {}, from_text: read_book)

// A saved verdict isn't trusted, since another version of the page may have given it.
fn read_book(text: Str) -> Book? {
  var found = try json.try_decode<Book>(text)
  for water, edit page in found.pages { page = page.map(saved => saved.judged_again(water)) }
  found
}

// The number of the trial that's being pointed at in the log, whose pencil line stands out.
pub var pointed: Int? = none

pub fn point_at(number: Int?) { @pointed = number }

pub fn entries(water: Channel) -> List<Entry> { @book.value.pages.get(water) else [] }

pub fn note(water: Channel, latest: Entry) {
  if is_news(entries(water), latest) {
    @book.change(it => file(edit it.pages.get_or_insert(water, []), latest))
  }
}

// Returns false if the channel has no pin to spare.
pub fn set_pin(water: Channel, number: Int, is_pinned: Bool) -> Bool {
  @book.change(it => entry.set_pin(edit it.pages.get_or_insert(water, []), number, is_pinned))
}

pub fn rub_out(water: Channel) {
  @book.change(it => entry.rub_out(edit it.pages.get_or_insert(water, [])))
}
