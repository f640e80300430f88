// Ways for the page tests to find things, and to read them back.
import test_tabs { BrowserTab, css }

// Seats are numbered from 1, as they are on the page.
pub fn rower_at(side: Str, seat: Int) -> Text { css("#rower-{side}-{seat}") }

// The marks that are drawn beside one side's first rowers, as in "P.dS".
pub fn marks(tab: BrowserTab, side: Str, seats: Int) -> Text {
  var letters = ""
  for seat in 1..=seats {
    letters.add(match tab.attribute(css("#rower-{side}-{seat} .mark"), "class") else "" {
      name if name.contains("is-dip") => "d"
      name if name.contains("is-pull") => "P"
      name if name.contains("is-shout") => "S"
      name if name.contains("is-rest") => "."
      else => "?"
    })
  }

  letters
}
