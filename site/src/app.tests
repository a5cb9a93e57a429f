// The page as a whole. Each of its subjects has a file of tests in page_tests/.
import test_tabs { css, open_tab }
import ./page_tests/helpers { morning_of, till }
import ./rules/season { Season }

with test_tabs

test "README.md's first day and evening go as it says" {
  tab = open_tab("/")
  expect till(tab) == "10"
    and tab.texts(css(".hand .size-tag")) == [5, 2, 1, 7, 4].map(it => "size {it}")
  for (key, coins) in [("4", 13), ("2", 18), ("3", 26), ("4", 32), ("c", 32)] {
    tab.press(key)
    expect till(tab) == "{coins}"
  }

  expect tab.texts(css(".pegged"))[0] == "size 7 → size 6 tomorrow"
  expect tab.texts(css(".offer:has(.rosette) .slip li"))
    == ["Fri 5 size 5 human +16", "Price −11", "Profit +5"]
  tab.click("Buy the size 5 cashmere bobble hat for 11")
  tab.press("o")
  expect tab.is_visible("Tuesday") and till(tab) == "21"
}

test "closing reports the day, and opening starts the next" {
  tab = open_tab("/")
  tab.click("Card 4: size 7 lambswool bobble hat")
  tab.click("Card 2: size 2 merino bobble hat")
  tab.click("Card 3: size 1 cashmere bobble hat")
  tab.click("Card 4: size 3 lambswool beret")
  tab.click("Close and wash up")
  expect tab.is_visible("Monday evening") and till(tab) == "32"
  expect tab.texts(css(".day-report")) == ["You served 4 of 4 today, and took 22."]
  tab.click("Open the shop")
  expect tab.is_visible("Tuesday") and tab.is_visible("Day 2 of 15 · season 1")
}

test "a shop with no hats can carry on" {
  tab = open_tab("/")
  tab.press("c")
  for hat in Season(1).stock { tab.click("Unravel the {hat.description()}") }
  tab.press("o")
  tab.press("1")
  expect tab.is_visible("You have no hats. The knitter calls every evening.")
  expect tab.is_visible("Nothing in your hand fits. The pile is empty.")
}

test "nothing that's pressed at random breaks the page" {
  set_time_limit(180s)
  morning_of(each(1, 12)).run_random_steps(60)
}

test "the rules say what an order costs" {
  tab = open_tab("/")
  tab.click("Rules")
  expect tab.texts(css(".yarn-rules li"))[2]
    == "You pay 1 at once, plus each missing ball (lambswool 1, merino 2, cashmere 3), plus the "
      + "style (bobble hat 0, beret 2, top hat 2, wizard hat 3, deerstalker 1)."
}

test "the rules say how to take back a change" {
  tab = open_tab("/")
  tab.click("Rules")
  expect tab.has_text(css("dialog"), "you can take back any one for free, unless a later one needs")
}
