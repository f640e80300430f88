import test_tabs { css, open_tab }
import ./helpers { marks, open_page, points_of, rower_at }

with test_tabs

test "the rhythm, the channel and the pace outlast a reload" {
  tab = open_page()
  tab.click("The Eel")
  tab.click(rower_at("left", 2))
  tab.reload()
  expect marks(tab, "left", 4) == "Pd.d" and tab.value("Pace") == "480"
  expect tab.texts(css(".notes h2")) == ["The Eel"] and tab.is_disabled("Undo")
}

test "a link gives a friend the same course" {
  tab = open_page()
  tab.click("Bank to Bank")
  tab.click("Open Lake")
  tab.click("Copy a link")
  (_, code) = (tab.copied() else "").cut('#')
  friend = open_tab("/#{code else ""}", browser: "friend")
  expect points_of(friend, ".forecast .judged") == points_of(tab, ".forecast .judged")
  expect friend.is_visible("160 thumps a minute")
}

test "Undo brings back the rhythm that a link replaced, and a reload leaves it so" {
  open_page().click(rower_at("left", 2))
  tab = open_tab("/#lake/fours/S/d/300")
  expect marks(tab, "left", 4) == "SSSS" and tab.address() == "/"
  tab.click("Undo")
  tab.reload()
  expect marks(tab, "left", 4) == "Pd.d"
}

test "the rhythm that a link replaced can be had back on the next visit" {
  open_page().click(rower_at("left", 2))
  tab = open_tab("/#lake/fours/S/d/300")
  tab.reload()
  expect marks(tab, "left", 4) == "SSSS"
  tab.press("ctrl+z")
  expect marks(tab, "left", 4) == "Pd.d"
}

test "choosing a channel in an older tab doesn't save its rhythm over a newer one" {
  (older, newer) = (open_page(), open_page())
  newer.click(rower_at("left", 2))
  older.click("The Eel")
  newer.reload()
  expect marks(newer, "left", 4) == "Pd.d" and newer.texts(css(".notes h2")) == ["The Eel"]
}

test "a link that's been cut short changes nothing, and says so" {
  tab = open_tab("/#lake/fours/SSS")
  expect tab.is_visible("That link's rhythm couldn't be read.") and marks(tab, "left", 4) == "P..d"
}

test "editing goes on when nothing can be saved" {
  tab = open_page()
  tab.set_storage_full(true)
  tab.click(rower_at("left", 2))
  expect marks(tab, "left", 4) == "Pd.d"
}
