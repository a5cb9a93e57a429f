// The save: tabs that share it, a damaged one, and an older build's. For a browser that's killed,
// see test/killed_browser.py.
import test_tabs { BrowserTab, css, open_blank_tab, open_tab }
import ./helpers {
  bought_cashmere, choose_hat, first_evening, idle_through_season, store_save, three_changes, till,
  tonight, unraveled_merino, washed_lambswool,
}

with test_tabs

test "two tabs share one game" {
  first = open_tab("/")
  second = open_tab("/")
  first.press("4")
  second.press("3")
  for tab in [first, second] { tab.press("c") }
  for tab in [first, second] { tab.press("o") }
  for tab in [first, second] { expect till(tab) == "21" and tab.is_visible("Tuesday") }
}

test "an order that's made in one tab closes the form in another" {
  first = first_evening()
  second = open_tab("/")
  choose_hat(second, 2, "Merino")
  first.click("Order the size 7 lambswool bobble hat for 8")
  expect till(second) == "24" and second.count(css(".order button")) == 0
  expect second.is_checked("Size 7")
  first.press("u")
  expect second.is_checked("Size 2")
    and second.is_visible("Order the size 2 merino bobble hat for 5")
}

test "Take back works from either of two tabs, which share one list" {
  first = three_changes()
  second = open_tab("/")
  second.click("Take back: {bought_cashmere}")
  first.click("Take back: {washed_lambswool}")
  for tab in [first, second] {
    expect till(tab) == "32" and tonight(tab) == [unraveled_merino]
  }
}

test "a damaged save gives a game that can be played" {
  tab = open_tab("/")
  area: test_tabs.TabStorageArea = each(:unsent, :local)
  store_save(tab, each("moths", `{"season":0}`, `{"moves":["open"]}`), area: area)
  tab.reload()
  tab.press("4")
  expect till(tab) == "13"
}

// A tab that opens on what an older build saved: the three changes, and best takings of 15.
fn older_game() -> BrowserTab {
  moves = `[{"rent":[3,0]},{"rent":[1,2]},{"rent":[2,3]},{"rent":[3,1]},"close",`
    + `{"buy":1},{"wash":1},{"unravel":2}]`

  tab = open_blank_tab()
  store_save(tab, `{"season":1,"moves":` + moves + `,"best_takings":15}`, area: :local)
  tab.visit("/")
  tab
}

test "a game that an older build saved goes on in two tabs, and keeps its best takings" {
  set_time_limit(120s)
  tab = older_game()
  other = open_tab("/")
  expect till(tab) == "20" and tonight(tab) == [bought_cashmere, washed_lambswool, unraveled_merino]
  tab.press("u")
  other.press("u")
  tab.reload()
  for each_tab in [tab, other] {
    expect till(each_tab) == "21" and tonight(each_tab) == [bought_cashmere]
  }

  // Season 2 is idled away, so it ends with the 10 that it began with.
  other.close()
  idle_through_season(tab, 2)
  expect tab.texts(css(".accounts dd")) == ["10", "0", "0", "10", "15"]
}

test "an older build's game doesn't come back in place of a damaged save" {
  tab = older_game()
  store_save(tab, "moths")
  tab.reload()
  expect till(tab) == "10"
}
