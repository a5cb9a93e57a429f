// Double clicks and double taps.
import test_tabs { css, open_tab, wait }
import ./helpers {
  basket, bought_cashmere, first_evening, hold_key, idle_through_season, open_phone, three_changes,
  till, tonight, washed_lambswool,
}

with test_tabs

test "a double click doesn't also rent out the card that's drawn" {
  tab = open_tab("/")
  tab.double_click("Card 4: size 7 lambswool bobble hat")
  expect till(tab) == "13"
}

test "a double click on Rummage pays for one, but two quick clicks or taps pay for two" {
  set_time_limit(120s)
  (way, left) = each(("double click", "8"), ("clicks", "6"), ("taps", "6"))
  tab = if way == "taps" { open_phone() } else { open_tab("/") }
  tab.focus("Rummage 2")  // This scrolls it to the middle of the window.
  match way {
    "double click" => tab.double_click("Rummage 2")
    "clicks" => for _ in 0..2 { tab.click("Rummage 2") }
    else => for _ in 0..2 { tab.tap("Rummage 2") }
  }

  expect till(tab) == left
}

test "a double click buys, opens the shop or closes it just once" {
  set_time_limit(120s)
  tab = first_evening()
  tab.double_click("Buy the size 5 cashmere bobble hat for 11")
  expect till(tab) == "21" and tonight(tab) == [bought_cashmere]
  wait(1s)
  tab.double_click("Open the shop")
  expect tab.is_visible("Tuesday") and till(tab) == "21"
  wait(1s)
  tab.double_click("Close and wash up")
  expect tab.is_visible("Tuesday evening") and till(tab) == "21" and not tab.is_visible("Tonight")
}

test "a double click on Next season starts just one, and after the last comes the first" {
  set_time_limit(120s)
  tab = open_tab("/")
  idle_through_season(tab, 9999)
  expect tab.texts(css(".takings")) == ["10"]
  expect tab.is_visible("Aunt Purl made 293 from the same season. She wins by 283.")
  tab.double_click("Next season")
  expect tab.is_visible("Day 1 of 15 · season 1") and till(tab) == "10"
}

test "Take back counts once for a double click, or for a key that's held down" {
  set_time_limit(180s)
  tab = first_evening()
  for size in [4, 6] { tab.click("Unravel the size {size} lambswool bobble hat") }
  expect basket(tab) == "10 lambswool, 0 merino, 0 cashmere"
  button = "Take back: Unraveled the size 4 lambswool bobble hat"
  if each(true, false) {
    tab.double_click(button)
  } else {
    tab.focus(button)
    hold_key(tab, "enter")
  }

  expect tab.is_visible("Unravel the size 4 lambswool bobble hat")
  expect not tab.is_visible("Unravel the size 6 lambswool bobble hat")
  expect basket(tab) == "6 lambswool, 0 merino, 0 cashmere"
  expect tonight(tab) == ["Unraveled the size 6 lambswool bobble hat"]
}

test "Take back counts once for a double click, even if another line moves under the pointer" {
  set_time_limit(180s)
  tab = first_evening()
  for hat in ["4 lambswool", "5 merino", "6 lambswool"] {
    tab.click("Wash the size {hat} bobble hat")
  }

  tab.double_click("Take back: Washed the size 5 merino bobble hat")
  expect tonight(tab) == ["Washed the size 4 lambswool bobble hat", washed_lambswool]
}

test "Undo counts once for a double click or tap, and again for a click that comes later" {
  set_time_limit(180s)
  button = each("Undo", "Undo last change")
  is_phone = each(false, true)
  three_changes().close()
  tab = if is_phone { open_phone() } else { open_tab("/") }
  tab.focus(button)  // This scrolls it to the middle of the window.
  if is_phone {
    for _ in 0..2 { tab.tap(button) }
  } else {
    tab.double_click(button)
  }

  expect till(tab) == "20" and tab.is_visible("Your deck: 9 hats")
  expect basket(tab) == "0 lambswool, 0 merino, 0 cashmere"
  expect tonight(tab) == [bought_cashmere, washed_lambswool]

  wait(1s)
  if is_phone { tab.tap(button) } else { tab.click(button) }
  expect till(tab) == "21" and tonight(tab) == [bought_cashmere]
}
