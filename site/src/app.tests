// The page as a whole. Each of its subjects has a file of tests in page_tests/.
import test_tabs { BrowserTab, css, open_tab, wait }
import ./page_tests/helpers {
  bought_cashmere, choose_hat, first_evening, hold_key, morning_of, open_game, store_save,
  stored_diary, three_changes, till, tonight, unraveled_merino, washed_lambswool,
}
import ./rules/diary { Diary }
import ./rules/rival
import ./rules/season { Season }

with test_tabs

test "closing reports the day, and opening starts the next" {
  tab = first_evening()
  expect tab.is_visible("Monday evening") and till(tab) == "32"
  expect tab.texts(css(".day-report")) == ["You served 4 of 4 today, and took 22."]
  tab.click("Open the shop")
  expect tab.is_visible("Tuesday") and tab.is_visible("Day 2 of 15 · season 1")
}

test "a season ends with accounts that add up, and the next starts afresh" {
  set_time_limit(120s)
  tab = first_evening()
  tab.click("Buy the size 4 merino bobble hat for 6")
  for day in 2..=15 {
    tab.click("Open the shop")
    tab.click(if day == 15 { "End the season" } else { "Close and wash up" })
  }

  expect tab.texts(css(".takings")) == ["26"] and tab.is_visible("A Little Woolly")
  expect tab.texts(css(".accounts dd")) == ["10", "+22", "−6", "26", "26"]
  expect tab.is_visible("Rentals, to 4 of 80 visitors")
  aunts = rival.play_season(Season(1)).till
  expect tab.is_visible("Aunt Purl made {aunts} from the same season. She wins by {aunts - 26}.")

  // The chart goes up to 300 coins in 200 units, from a baseline at 210.
  points = tab.attribute(css(".yours polyline"), "points") else ""
  expect points.starts_with("34,204 62,193 ") and points.ends_with(" 454,193")

  tab.click("Next season")
  expect tab.is_visible("Day 1 of 15 · season 2") and till(tab) == "10"
}

test "a season is only given up for a valid number" {
  tab = first_evening()
  tab.click("New season")
  for number in ["", "0", "10000", "hat"] {
    tab.type("Season number", number)
    expect tab.is_disabled("Start")
  }

  tab.click("Cancel")
  expect till(tab) == "32"
  tab.click("New season")
  tab.type("Season number", "77")
  tab.click("Start")
  expect till(tab) == "10" and tab.is_visible("Day 1 of 15 · season 77")
  expect tab.texts(css(".target")) == ["To beat {rival.play_season(Season(77)).till}"]
}

test "Enter on New season keeps the season, until a number is typed" {
  tab = first_evening()
  tab.focus("New season")
  for _ in 0..6 { tab.press("enter") }
  tab.press("escape")
  expect tab.is_visible("Day 1 of 15 · season 1") and till(tab) == "32"

  tab.press("enter")
  expect tab.is_focused("Season number")
  tab.type("Season number", "77")
  tab.press("enter")
  expect tab.is_visible("Day 1 of 15 · season 77") and till(tab) == "10"
}

test "the suggested season begins by Start, or by Enter once it's typed or the last one is over" {
  set_time_limit(120s)
  way = each("click", "enter", "space", "type", "finish")
  tab = morning_of(if way == "finish" { 15 } else { 2 })
  if way == "finish" { tab.click("End the season") }
  tab.click("New season")
  suggested = tab.value("Season number")
  if way == "type" { tab.type("Season number", suggested) }
  match way {
    "click" => tab.click("Start")
    "enter" | "space" => tab.press_in("Start", way)
    else => tab.press("enter")
  }

  expect tab.is_visible("Day 1 of 15 · season {suggested}") and till(tab) == "10"
}

// What someone might do at the keyboard without choosing a season.
type Fumble = enter | shift_enter | held_enter | escape | arrow | tab | pause | type_and_cancel

test "no run of keys gives up a season, unless it picks Start or a number" {
  set_time_limit(180s)
  played = Diary { moves: if each(true, false) { [:rummage] } else { [:rummage, :close] } }
  tab = open_game(played)
  tab.focus("New season")
  for fumble in [Fumble.enter, each(Fumble.all), each(Fumble.all), :enter, :enter] {
    match fumble {
      :enter | :escape => tab.press(fumble.name)
      :shift_enter => tab.press("shift+enter")
      :held_enter => hold_key(tab, "enter")
      :arrow => tab.press("left")
      :tab => {
        tab.press("tab")
        if tab.count(css("dialog .primary:focus")) > 0 { tab.press("shift+tab") }
      }
      :pause => wait(1s)
      :type_and_cancel => if tab.is_visible("Season number") {
        tab.type("Season number", "77")
        tab.press("escape")
      }
    }

    saved = stored_diary(tab)
    expect saved.season == 1 and saved.moves.starts_with(played.moves)
  }
}

test "two tabs share one game" {
  first = open_tab("/")
  second = open_tab("/")
  first.press("4")
  second.press("3")
  for tab in [first, second] { tab.press("c") }
  for tab in [first, second] { tab.press("o") }
  for tab in [first, second] { expect till(tab) == "21" and tab.is_visible("Tuesday") }
}

test "a damaged save gives a game that can be played" {
  tab = open_tab("/")
  area: test_tabs.TabStorageArea = each(:unsent, :local)
  store_save(tab, each("moths", `{"season":0}`, `{"moves":["open"]}`), area: area)
  tab.reload()
  tab.press("4")
  expect till(tab) == "13"
}

test "a shop with no hats can carry on" {
  tab = open_tab("/")
  tab.press("c")
  for hat in Season(1).stock { tab.click("Unravel the {hat.description()}") }
  tab.press("o")
  tab.press("1")
  expect tab.is_visible("You have no hats. The knitter calls every evening.")
  expect tab.is_visible("Nothing in your hand fits. The pile is empty.")
}

test "nothing that's pressed at random breaks the page" {
  set_time_limit(180s)
  morning_of(each(1, 12)).run_random_steps(60)
}

test "a season can be replayed from its results" {
  tab = morning_of(15)
  tab.click("End the season")
  tab.click("Replay this season")
  expect tab.is_visible("Day 1 of 15 · season 1") and till(tab) == "10"
}

test "an order that's made in one tab closes the form in another" {
  first = first_evening()
  second = open_tab("/")
  choose_hat(second, 2, "Merino")
  first.click("Order the size 7 lambswool bobble hat for 8")
  expect till(second) == "24" and second.count(css(".order button")) == 0
  expect second.is_checked("Size 7")
  first.press("u")
  expect second.is_checked("Size 2")
    and second.is_visible("Order the size 2 merino bobble hat for 5")
}

test "the rules say what an order costs" {
  tab = open_tab("/")
  tab.click("Rules")
  expect tab.texts(css(".yarn-rules li"))[2]
    == "You pay 1 at once, plus each missing ball (lambswool 1, merino 2, cashmere 3), plus the "
      + "style (bobble hat 0, beret 2, top hat 2, wizard hat 3, deerstalker 1)."
}

test "the rules say how to take back a change" {
  tab = open_tab("/")
  tab.click("Rules")
  expect tab.has_text(css("dialog"), "you can take back any one for free, unless a later one needs")
}

test "Take back works from either of two tabs, which share one list" {
  first = three_changes()
  second = open_tab("/")
  second.click("Take back: {bought_cashmere}")
  first.click("Take back: {washed_lambswool}")
  for tab in [first, second] {
    expect till(tab) == "32" and tonight(tab) == [unraveled_merino]
  }
}

// A tab that opens on what an older build saved: the three changes, and best takings of 15.
fn older_game() -> BrowserTab {
  moves = `[{"rent":[3,0]},{"rent":[1,2]},{"rent":[2,3]},{"rent":[3,1]},"close",`
    + `{"buy":1},{"wash":1},{"unravel":2}]`

  tab = test_tabs.open_blank_tab()
  store_save(tab, `{"season":1,"moves":` + moves + `,"best_takings":15}`, area: :local)
  tab.visit("/")
  tab
}

test "a game that an older build saved goes on in two tabs, and keeps its best takings" {
  set_time_limit(120s)
  tab = older_game()
  other = open_tab("/")
  expect till(tab) == "20" and tonight(tab) == [bought_cashmere, washed_lambswool, unraveled_merino]
  tab.press("u")
  other.press("u")
  tab.reload()
  for each_tab in [tab, other] {
    expect till(each_tab) == "21" and tonight(each_tab) == [bought_cashmere]
  }

  // Season 2 is idled away, so it ends with the 10 that it began with.
  other.close()
  tab.click("New season")
  tab.type("Season number", "2")
  tab.click("Start")
  for key in ("co".repeat(14) + "c").chars { tab.press("{key}") }
  expect tab.texts(css(".accounts dd")) == ["10", "0", "0", "10", "15"]
}

test "an older build's game doesn't come back in place of a damaged save" {
  tab = older_game()
  store_save(tab, "moths")
  tab.reload()
  expect till(tab) == "10"
}
