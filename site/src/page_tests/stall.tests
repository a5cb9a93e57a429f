// The knitter's stall: the day's report, the offers and their advice.
import test_tabs { css, open_tab }
import ./helpers { first_evening, store_save, till }

with test_tabs

test "the day's report leaves out those who went without, and what was spent" {
  tab = open_tab("/")
  for key in ["3", "r", "c"] { tab.press(key) }
  expect tab.texts(css(".day-report")) == ["You served 1 of 4 today, and took 8."]
}

test "a purchase is paid for, outlasts a reload, and can be undone" {
  tab = first_evening()
  expect tab.is_disabled("Undo")
  tab.click("Buy the size 7 cashmere top hat for 16")
  tab.click("Buy the size 5 cashmere bobble hat for 11")
  tab.reload()
  expect till(tab) == "5" and tab.count(css(".stamp")) == 2
  expect tab.is_disabled("Buy the size 4 merino bobble hat for 6")
  expect not tab.is_disabled("Buy the size 3 lambswool top hat for 5")
  tab.click("Undo")
  expect till(tab) == "16" and tab.count(css(".stamp")) == 1
}

test "each Buy button adds the hat that it's under" {
  set_time_limit(120s)
  (hat, price) = each(
    ("size 7 cashmere top hat", 16),
    ("size 5 cashmere bobble hat", 11),
    ("size 4 merino bobble hat", 6),
    ("size 3 lambswool top hat", 5),
  )

  tab = first_evening()
  tab.click("Buy the {hat} for {price}")
  expect till(tab) == "{32 - price}" and tab.is_visible("Your deck: 9 hats")
  expect tab.is_visible("Unravel the {hat}")
  tab.press("u")
  expect till(tab) == "32" and not tab.is_visible("Unravel the {hat}")
}

test "the advice shows each hat at the size that it will have on the day" {
  tab = first_evening()
  expect tab.texts(css(".offer:nth-child(1) .slip li"))
    == ["Thu 4 size 7 giant +8", "Wed 8 size 6 troll +8", "Price −16", "Profit 0"]
  expect tab.texts(css(".offer:nth-child(4) .slip li"))[..3]
    == ["Tue 2 size 3 gnome +3", "Mon 6 size 2 wash −1", "Tue 7 size 1 mouse +3"]
  expect tab.texts(css(".offer .verdict")) == ["Profit 0", "Profit +5", "Loss −4", "Profit 0"]
  expect tab.texts(css(".offer:has(.rosette) .verdict")) == ["Profit +5"]
  expect tab.attribute(css(".yarn"), "points") == "21,115 189,115 315,153 651,153"
}

test "the stall says when the plan needs a wash tonight" {
  tab = first_evening()
  tab.click("Buy the size 4 merino bobble hat for 6")
  expect tab.has_text(css(".reminder"), "washing 1 clean hat tonight")
  expect tab.texts(css(".due")) == ["Mon 1 wash"]
  tab.click("Wash the size 4 merino bobble hat")
  expect tab.count(css(".reminder")) == 0
}

test "the stall warns of an offer that would leave no coin for its soap" {
  (moves, warnings, rosettes) = each((`["close"]`, 0, 1), (`["rummage","close"]`, 1, 0))
  tab = open_tab("/")
  store_save(tab, `{"season":78,"moves":` + moves + "}")
  expect tab.count(css(".shortfall")) == warnings and tab.count(css(".rosette")) == rosettes
  expect tab.count(css(".offer:nth-child(3) .shortfall")) == warnings
}
