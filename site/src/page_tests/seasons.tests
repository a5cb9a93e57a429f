// Ending a season and starting another, which a stray Enter must never do.
import test_tabs { css, wait }
import ../rules/diary { Diary }
import ../rules/rival
import ../rules/season { Season }
import ./helpers { first_evening, hold_key, morning_of, open_game, stored_diary, till }

with test_tabs

test "a season ends with accounts that add up, and the next starts afresh" {
  set_time_limit(120s)
  tab = first_evening()
  tab.click("Buy the size 4 merino bobble hat for 6")
  for day in 2..=15 {
    tab.click("Open the shop")
    tab.click(if day == 15 { "End the season" } else { "Close and wash up" })
  }

  expect tab.texts(css(".takings")) == ["26"] and tab.is_visible("A Little Woolly")
  expect tab.texts(css(".accounts dd")) == ["10", "+22", "−6", "26", "26"]
  expect tab.is_visible("Rentals, to 4 of 80 visitors")
  aunts = rival.play_season(Season(1)).till
  expect tab.is_visible("Aunt Purl made {aunts} from the same season. She wins by {aunts - 26}.")

  // The chart goes up to 300 coins in 200 units, from a baseline at 210.
  points = tab.attribute(css(".yours polyline"), "points") else ""
  expect points.starts_with("34,204 62,193 ") and points.ends_with(" 454,193")

  tab.click("Next season")
  expect tab.is_visible("Day 1 of 15 · season 2") and till(tab) == "10"
}

test "a season can be replayed from its results" {
  tab = morning_of(15)
  tab.click("End the season")
  tab.click("Replay this season")
  expect tab.is_visible("Day 1 of 15 · season 1") and till(tab) == "10"
}

test "a season is only given up for a valid number" {
  tab = first_evening()
  tab.click("New season")
  for number in ["", "0", "10000", "hat"] {
    tab.type("Season number", number)
    expect tab.is_disabled("Start")
  }

  tab.click("Cancel")
  expect till(tab) == "32"
  tab.click("New season")
  tab.type("Season number", "77")
  tab.click("Start")
  expect till(tab) == "10" and tab.is_visible("Day 1 of 15 · season 77")
  expect tab.texts(css(".target")) == ["To beat {rival.play_season(Season(77)).till}"]
}

test "Enter on New season keeps the season, until a number is typed" {
  tab = first_evening()
  tab.focus("New season")
  for _ in 0..6 { tab.press("enter") }
  tab.press("escape")
  expect tab.is_visible("Day 1 of 15 · season 1") and till(tab) == "32"

  tab.press("enter")
  expect tab.is_focused("Season number")
  tab.type("Season number", "77")
  tab.press("enter")
  expect tab.is_visible("Day 1 of 15 · season 77") and till(tab) == "10"
}

test "the suggested season begins by Start, or by Enter once it's typed or the last one is over" {
  set_time_limit(120s)
  way = each("click", "enter", "space", "type", "finish")
  tab = morning_of(if way == "finish" { 15 } else { 2 })
  if way == "finish" { tab.click("End the season") }
  tab.click("New season")
  suggested = tab.value("Season number")
  if way == "type" { tab.type("Season number", suggested) }
  match way {
    "click" => tab.click("Start")
    "enter" | "space" => tab.press_in("Start", way)
    else => tab.press("enter")
  }

  expect tab.is_visible("Day 1 of 15 · season {suggested}") and till(tab) == "10"
}

// What someone might do at the keyboard without choosing a season.
type Fumble = enter | shift_enter | held_enter | escape | arrow | tab | pause | type_and_cancel

test "no run of keys gives up a season, unless it picks Start or a number" {
  set_time_limit(180s)
  played = Diary { moves: if each(true, false) { [:rummage] } else { [:rummage, :close] } }
  tab = open_game(played)
  tab.focus("New season")
  for fumble in [Fumble.enter, each(Fumble.all), each(Fumble.all), :enter, :enter] {
    match fumble {
      :enter | :escape => tab.press(fumble.name)
      :shift_enter => tab.press("shift+enter")
      :held_enter => hold_key(tab, "enter")
      :arrow => tab.press("left")
      :tab => {
        tab.press("tab")
        if tab.count(css("dialog .primary:focus")) > 0 { tab.press("shift+tab") }
      }
      :pause => wait(1s)
      :type_and_cancel => if tab.is_visible("Season number") {
        tab.type("Season number", "77")
        tab.press("escape")
      }
    }

    saved = stored_diary(tab)
    expect saved.season == 1 and saved.moves.starts_with(played.moves)
  }
}
