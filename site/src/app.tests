// The page as a whole. Each of its subjects has a file of tests in page_tests/.
import test_tabs { BrowserTab, css, open_tab, wait }
import ./page_tests/helpers {
  basket, bought_cashmere, choose_hat, first_evening, hold_key, morning_of, open_game, open_phone,
  store_save, stored_diary, three_changes, till, tonight, unraveled_merino, washed_lambswool,
}
import ./rules/diary { Diary }
import ./rules/rival
import ./rules/season { Season }

with test_tabs

test "closing reports the day, and opening starts the next" {
  tab = first_evening()
  expect tab.is_visible("Monday evening") and till(tab) == "32"
  expect tab.texts(css(".day-report")) == ["You served 4 of 4 today, and took 22."]
  tab.click("Open the shop")
  expect tab.is_visible("Tuesday") and tab.is_visible("Day 2 of 15 · season 1")
}

test "a double click doesn't also rent out the card that's drawn" {
  tab = open_tab("/")
  tab.double_click("Card 4: size 7 lambswool bobble hat")
  expect till(tab) == "13"
}

test "a season ends with accounts that add up, and the next starts afresh" {
  set_time_limit(120s)
  tab = first_evening()
  tab.click("Buy the size 4 merino bobble hat for 6")
  for day in 2..=15 {
    tab.click("Open the shop")
    tab.click(if day == 15 { "End the season" } else { "Close and wash up" })
  }

  expect tab.texts(css(".takings")) == ["26"] and tab.is_visible("A Little Woolly")
  expect tab.texts(css(".accounts dd")) == ["10", "+22", "−6", "26", "26"]
  expect tab.is_visible("Rentals, to 4 of 80 visitors")
  aunts = rival.play_season(Season(1)).till
  expect tab.is_visible("Aunt Purl made {aunts} from the same season. She wins by {aunts - 26}.")

  // The chart goes up to 300 coins in 200 units, from a baseline at 210.
  points = tab.attribute(css(".yours polyline"), "points") else ""
  expect points.starts_with("34,204 62,193 ") and points.ends_with(" 454,193")

  tab.click("Next season")
  expect tab.is_visible("Day 1 of 15 · season 2") and till(tab) == "10"
}

test "a day can be played by the keys, and one that's held counts once" {
  tab = open_tab("/")
  hold_key(tab, "4")
  expect till(tab) == "13"
  tab.press("r")
  expect till(tab) == "11" and tab.count(css(".place", text: "Set aside")) == 2
  for key in ["o", "u", "c", "c", "2", "r", "o", "o"] { tab.press(key) }
  expect till(tab) == "11" and tab.is_visible("Tuesday")
}

test "the keys do nothing while the rules are open" {
  tab = open_tab("/")
  tab.click("Rules")
  expect tab.is_visible("Merino takes 2 nights, and rents for 5.")
  tab.press("4")
  tab.click("Back to the shop")
  expect till(tab) == "10"
}

test "a season is only given up for a valid number" {
  tab = first_evening()
  tab.click("New season")
  for number in ["", "0", "10000", "hat"] {
    tab.type("Season number", number)
    expect tab.is_disabled("Start")
  }

  tab.click("Cancel")
  expect till(tab) == "32"
  tab.click("New season")
  tab.type("Season number", "77")
  tab.click("Start")
  expect till(tab) == "10" and tab.is_visible("Day 1 of 15 · season 77")
  expect tab.texts(css(".target")) == ["To beat {rival.play_season(Season(77)).till}"]
}

test "Enter on New season keeps the season, until a number is typed" {
  tab = first_evening()
  tab.focus("New season")
  for _ in 0..6 { tab.press("enter") }
  tab.press("escape")
  expect tab.is_visible("Day 1 of 15 · season 1") and till(tab) == "32"

  tab.press("enter")
  expect tab.is_focused("Season number")
  tab.type("Season number", "77")
  tab.press("enter")
  expect tab.is_visible("Day 1 of 15 · season 77") and till(tab) == "10"
}

test "the suggested season begins by Start, or by Enter once it's typed or the last one is over" {
  set_time_limit(120s)
  way = each("click", "enter", "space", "type", "finish")
  tab = morning_of(if way == "finish" { 15 } else { 2 })
  if way == "finish" { tab.click("End the season") }
  tab.click("New season")
  suggested = tab.value("Season number")
  if way == "type" { tab.type("Season number", suggested) }
  match way {
    "click" => tab.click("Start")
    "enter" | "space" => tab.press_in("Start", way)
    else => tab.press("enter")
  }

  expect tab.is_visible("Day 1 of 15 · season {suggested}") and till(tab) == "10"
}

// What someone might do at the keyboard without choosing a season.
type Fumble = enter | shift_enter | held_enter | escape | arrow | tab | pause | type_and_cancel

test "no run of keys gives up a season, unless it picks Start or a number" {
  set_time_limit(180s)
  played = Diary { moves: if each(true, false) { [:rummage] } else { [:rummage, :close] } }
  tab = open_game(played)
  tab.focus("New season")
  for fumble in [Fumble.enter, each(Fumble.all), each(Fumble.all), :enter, :enter] {
    match fumble {
      :enter | :escape => tab.press(fumble.name)
      :shift_enter => tab.press("shift+enter")
      :held_enter => hold_key(tab, "enter")
      :arrow => tab.press("left")
      :tab => {
        tab.press("tab")
        if tab.count(css("dialog .primary:focus")) > 0 { tab.press("shift+tab") }
      }
      :pause => wait(1s)
      :type_and_cancel => if tab.is_visible("Season number") {
        tab.type("Season number", "77")
        tab.press("escape")
      }
    }

    saved = stored_diary(tab)
    expect saved.season == 1 and saved.moves.starts_with(played.moves)
  }
}

test "two tabs share one game" {
  first = open_tab("/")
  second = open_tab("/")
  first.press("4")
  second.press("3")
  for tab in [first, second] { tab.press("c") }
  for tab in [first, second] { tab.press("o") }
  for tab in [first, second] { expect till(tab) == "21" and tab.is_visible("Tuesday") }
}

test "a damaged save gives a game that can be played" {
  tab = open_tab("/")
  area: test_tabs.TabStorageArea = each(:unsent, :local)
  store_save(tab, each("moths", `{"season":0}`, `{"moves":["open"]}`), area: area)
  tab.reload()
  tab.press("4")
  expect till(tab) == "13"
}

test "a shop with no hats can carry on" {
  tab = open_tab("/")
  tab.press("c")
  for hat in Season(1).stock { tab.click("Unravel the {hat.description()}") }
  tab.press("o")
  tab.press("1")
  expect tab.is_visible("You have no hats. The knitter calls every evening.")
  expect tab.is_visible("Nothing in your hand fits. The pile is empty.")
}

test "the busiest days and the results fit a phone" {
  set_time_limit(180s)
  tab = morning_of(14)
  tab.resize(360, 740)
  for key in ["1", "c", "o", "c"] {
    tab.press(key)
    wait(1s)
    expect not tab.overflows_horizontally(css("html"))
  }
}

test "nothing that's pressed at random breaks the page" {
  set_time_limit(180s)
  morning_of(each(1, 12)).run_random_steps(60)
}

test "opening the shop moves the focus to the date" {
  tab = first_evening()
  tab.click("Open the shop")
  expect tab.is_focused(css("#date"))
}

test "a season can be replayed from its results" {
  tab = morning_of(15)
  tab.click("End the season")
  tab.click("Replay this season")
  expect tab.is_visible("Day 1 of 15 · season 1") and till(tab) == "10"
}

// The captions and tips that appear while Tab goes all the way round the page.
fn found_by_tabbing(tab: BrowserTab) -> Set<Text> {
  var found = Set<Text>()
  tab.focus("New season")
  for _ in 1..tab.count(css(`a, button:enabled, input:checked:enabled, [tabindex="0"]`)) {
    tab.press("tab")
    for text in tab.texts(css(`.caption, [role="tooltip"]`)) { found.add(text) }
  }

  found
}

test "the keyboard can follow a hat that's in the wash, and read its name and its trick" {
  set_time_limit(120s)
  found = found_by_tabbing(first_evening())
  expect found.has("The advice finds 1 visitor for the size 2 merino bobble hat.")
  expect found.has("Lambswool beret")
  expect found.has("+1 for each hat rented before it today.")
}

test "on every screen, the keyboard finds each tip and thread that the pointer does" {
  set_time_limit(180s)
  (day, is_closed) = each((3, false), (3, true), (15, true))
  tab = morning_of(day)
  if is_closed { tab.press("c") }

  // A browser only shows a title to the pointer.
  expect tab.count(css("[title]")) == 0
  expect tab.count(css(`[data-tip]:not(button, [tabindex="0"])`)) == 0

  found = found_by_tabbing(tab)
  for list in [".hand", ".offers", ".pattern", ".washing-line", "#deck tbody"] {
    for position in 1..=tab.count(css("{list} .picture")) {
      tab.hover(css("{list} > :nth-child({position}) .picture"))
      expect found.has(tab.texts(css(".caption"))[0])
    }
  }
}

test "a hat can be chosen, ordered, followed and taken back by the keys alone" {
  set_time_limit(180s)
  tab = first_evening()
  tab.focus("Buy the size 3 lambswool top hat for 5")
  for key in ["tab", "enter", "tab", "right", "tab", "left", "tab", "right", "tab", "tab"] {
    tab.press(key)
  }

  expect tab.is_focused("Order the size 2 merino beret for 7")
  tab.press("enter")
  expect till(tab) == "25" and tab.is_focused(css(".terms"))

  // The new hat's row comes after that of the other doll's hat.
  tab.focus(css("#deck tbody > :nth-child(7) [data-tip]"))
  tab.press("tab")
  expect tab.is_visible(
    "The advice finds 1 visitor for the size 2 merino beret. It's ready on Wed 3."
  )
  tab.press("u")
  expect till(tab) == "32"
  tab.press_in("Size 2", "o")
  expect tab.is_visible("Tuesday") and tab.count(css(".order")) == 0
}

test "on a phone, a hat can be ordered by touch, and nothing is cut off" {
  set_time_limit(180s)
  tab = open_phone()
  for target in [
    "Close and wash up",
    "Unravel the size 5 merino bobble hat",
    "Size 3",
    "Order the size 3 lambswool bobble hat for 4",
  ] {
    tab.tap(target)
    wait(1s)  // Two quick taps in one place would count as a double tap.
    for part in ["html", ".order", ".basket", "#deck div:has(> table)"] {
      expect not tab.overflows_horizontally(css(part))
    }
  }

  expect till(tab) == "6" and tab.is_visible("On the needles, ready Wed 3")
  expect basket(tab) == "0 lambswool, 5 merino, 0 cashmere"
}

test "an order that's made in one tab closes the form in another" {
  first = first_evening()
  second = open_tab("/")
  choose_hat(second, 2, "Merino")
  first.click("Order the size 7 lambswool bobble hat for 8")
  expect till(second) == "24" and second.count(css(".order button")) == 0
  expect second.is_checked("Size 7")
  first.press("u")
  expect second.is_checked("Size 2")
    and second.is_visible("Order the size 2 merino bobble hat for 5")
}

test "the rules say what an order costs" {
  tab = open_tab("/")
  tab.click("Rules")
  expect tab.texts(css(".yarn-rules li"))[2]
    == "You pay 1 at once, plus each missing ball (lambswool 1, merino 2, cashmere 3), plus the "
      + "style (bobble hat 0, beret 2, top hat 2, wizard hat 3, deerstalker 1)."
}

test "the rules say how to take back a change" {
  tab = open_tab("/")
  tab.click("Rules")
  expect tab.has_text(css("dialog"), "you can take back any one for free, unless a later one needs")
}

test "Take back counts once for a double click, or for a key that's held down" {
  set_time_limit(180s)
  tab = first_evening()
  for size in [4, 6] { tab.click("Unravel the size {size} lambswool bobble hat") }
  expect basket(tab) == "10 lambswool, 0 merino, 0 cashmere"
  button = "Take back: Unraveled the size 4 lambswool bobble hat"
  if each(true, false) {
    tab.double_click(button)
  } else {
    tab.focus(button)
    hold_key(tab, "enter")
  }

  expect tab.is_visible("Unravel the size 4 lambswool bobble hat")
  expect not tab.is_visible("Unravel the size 6 lambswool bobble hat")
  expect basket(tab) == "6 lambswool, 0 merino, 0 cashmere"
  expect tonight(tab) == ["Unraveled the size 6 lambswool bobble hat"]
}

test "Take back counts once for a double click, even if another line moves under the pointer" {
  set_time_limit(180s)
  tab = first_evening()
  for hat in ["4 lambswool", "5 merino", "6 lambswool"] {
    tab.click("Wash the size {hat} bobble hat")
  }

  tab.double_click("Take back: Washed the size 5 merino bobble hat")
  expect tonight(tab) == ["Washed the size 4 lambswool bobble hat", washed_lambswool]
}

test "Undo counts once for a double click or tap, and again for a click that comes later" {
  set_time_limit(180s)
  button = each("Undo", "Undo last change")
  is_phone = each(false, true)
  three_changes().close()
  tab = if is_phone { open_phone() } else { open_tab("/") }
  tab.focus(button)  // This scrolls it to the middle of the window.
  if is_phone {
    for _ in 0..2 { tab.tap(button) }
  } else {
    tab.double_click(button)
  }

  expect till(tab) == "20" and tab.is_visible("Your deck: 9 hats")
  expect basket(tab) == "0 lambswool, 0 merino, 0 cashmere"
  expect tonight(tab) == [bought_cashmere, washed_lambswool]

  wait(1s)
  if is_phone { tab.tap(button) } else { tab.click(button) }
  expect till(tab) == "21" and tonight(tab) == [bought_cashmere]
}

test "each quick press of U, or of Enter on Undo, takes back one change" {
  tab = three_changes()
  tab.focus("Undo")
  key = each("u", "enter")
  for _ in 0..2 { tab.press(key) }
  expect till(tab) == "21" and tonight(tab) == [bought_cashmere]
}

fn order_and_wash(tab: BrowserTab) {
  choose_hat(tab, 5, "Cashmere")
  tab.click("Order the size 5 cashmere bobble hat for 16")
  tab.click("Wash the size 4 lambswool bobble hat")
  expect tab.texts(css(".offer .verdict"))[1] == "Loss −11"
}

test "Take back works by the keys alone, and the focus stays nearby" {
  set_time_limit(180s)
  tab = first_evening()
  order_and_wash(tab)
  tab.focus(css("#deck tbody > :last-child [data-tip]"))
  for key in ["tab", "enter"] { tab.press(key) }
  expect till(tab) == "31" and tab.is_focused(css(".tonight"))
  expect tab.texts(css(".offer:nth-child(2):has(.rosette) .verdict")) == ["Profit +5"]
  for key in ["tab", "space"] { tab.press(key) }
  expect till(tab) == "32" and tab.is_focused(css("#deck"))
}

test "on a phone, Take back works by touch, and nothing is cut off" {
  set_time_limit(180s)
  first_evening().close()
  tab = open_phone()
  order_and_wash(tab)
  for part in ["html", ".tonight", ".tonight li:first-child", ".tonight li:first-child button"] {
    expect not tab.overflows_horizontally(css(part))
  }

  tab.tap("Take back: Ordered the size 5 cashmere bobble hat")
  expect till(tab) == "31" and tonight(tab) == ["Washed the size 4 lambswool bobble hat"]
  expect tab.texts(css(".offer:nth-child(2):has(.rosette) .verdict")) == ["Profit +5"]
}

test "Take back works from either of two tabs, which share one list" {
  first = three_changes()
  second = open_tab("/")
  second.click("Take back: {bought_cashmere}")
  first.click("Take back: {washed_lambswool}")
  for tab in [first, second] {
    expect till(tab) == "32" and tonight(tab) == [unraveled_merino]
  }
}

// A tab that opens on what an older build saved: the three changes, and best takings of 15.
fn older_game() -> BrowserTab {
  moves = `[{"rent":[3,0]},{"rent":[1,2]},{"rent":[2,3]},{"rent":[3,1]},"close",`
    + `{"buy":1},{"wash":1},{"unravel":2}]`

  tab = test_tabs.open_blank_tab()
  store_save(tab, `{"season":1,"moves":` + moves + `,"best_takings":15}`, area: :local)
  tab.visit("/")
  tab
}

test "a game that an older build saved goes on in two tabs, and keeps its best takings" {
  set_time_limit(120s)
  tab = older_game()
  other = open_tab("/")
  expect till(tab) == "20" and tonight(tab) == [bought_cashmere, washed_lambswool, unraveled_merino]
  tab.press("u")
  other.press("u")
  tab.reload()
  for each_tab in [tab, other] {
    expect till(each_tab) == "21" and tonight(each_tab) == [bought_cashmere]
  }

  // Season 2 is idled away, so it ends with the 10 that it began with.
  other.close()
  tab.click("New season")
  tab.type("Season number", "2")
  tab.click("Start")
  for key in ("co".repeat(14) + "c").chars { tab.press("{key}") }
  expect tab.texts(css(".accounts dd")) == ["10", "0", "0", "10", "15"]
}

test "an older build's game doesn't come back in place of a damaged save" {
  tab = older_game()
  store_save(tab, "moths")
  tab.reload()
  expect till(tab) == "10"
}
