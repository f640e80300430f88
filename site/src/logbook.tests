import test_tabs { BrowserTab, css, open_blank_tab }
import ./rhythm { Rhythm }

with test_tabs

fn open_with(water: Channel, take saved: List<Entry>) -> BrowserTab {
  var kept = Book {}
  kept.pages[water] = saved
  tab = open_blank_tab()
  tab.store(:local, "logbook", json.encode(kept))
  tab.visit("/")
  tab.click(css("[role=tab]:nth-child({Int(water) + 1})"))
  tab
}

test "a trial that clipped the bank isn't the record, though it was once saved as home" {
  rhythm = Rhythm(".S.SPP", "SPPPSP")
  tab = open_with(:bend, [
    Entry { number: 1, rhythm, rowed: rhythm.repeated(48), verdict: :home(48) },
  ])
  expect tab.texts(css(".log tbody tr")) == ["1 aground 33 Load"] and tab.count(css(".won")) == 0
}
