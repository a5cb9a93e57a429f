// The list of tonight's changes, and taking them back.
import json
import test_tabs { css }
import ./helpers {
  basket, bought_cashmere, choose_hat, first_evening, hoard_of, store_save, stored_diary,
  three_changes, till, tonight, unraveled_merino, washed_lambswool,
}

with test_tabs

test "a purchase that's taken back is for sale again, and the other changes outlast a reload" {
  tab = three_changes()
  tab.click("Take back: {bought_cashmere}")
  if each(false, true) { tab.reload() }
  expect till(tab) == "31" and tab.is_visible("Your deck: 7 hats")
  expect tab.texts(css(".pegged")).has("size 6 → size 5 tomorrow")
  expect basket(tab) == "0 lambswool, 5 merino, 0 cashmere"
  expect not tab.is_disabled("Buy the size 5 cashmere bobble hat for 11")
  expect tab.texts(css(".offer:nth-child(2):has(.rosette) .verdict")) == ["Profit +5"]
  expect tonight(tab) == [washed_lambswool, unraveled_merino]
}

test "after a wash is taken back, Undo takes back the rest of the list from its end" {
  tab = three_changes()
  tab.click("Take back: {washed_lambswool}")
  expect till(tab) == "21" and tab.is_visible("Wash the size 6 lambswool bobble hat")
  tab.click("Undo")
  expect tab.is_visible("Unravel the size 5 merino bobble hat")
    and tonight(tab) == [bought_cashmere]
  expect basket(tab) == "0 lambswool, 0 merino, 0 cashmere"
  tab.click("Undo")
  expect till(tab) == "32" and not tab.is_visible("Tonight") and tab.is_disabled("Undo")
}

test "an order that's taken back returns its coins and yarn, and another can be made" {
  tab = first_evening()
  tab.click("Unravel the size 5 merino bobble hat")
  choose_hat(tab, 7, "Merino")
  tab.click("Order the size 7 merino bobble hat for 5")
  tab.click("Buy the size 3 lambswool top hat for 5")
  expect tab.is_visible("On the needles, ready Wed 3")
  tab.click("Take back: Ordered the size 7 merino bobble hat")
  expect till(tab) == "27" and basket(tab) == "0 lambswool, 5 merino, 0 cashmere"
  expect not tab.is_visible("On the needles, ready Wed 3")
  expect tab.is_visible("Wash the size 3 lambswool top hat")
  expect not tab.is_disabled("Order the size 7 merino bobble hat for 5")
  expect tab.is_visible("Best order size 5 merino bobble hat for 1, profit +9")
}

test "Monday's changes aren't listed on Tuesday, and stay when Tuesday's is taken back" {
  tab = first_evening()
  tab.click("Buy the size 5 cashmere bobble hat for 11")
  tab.click("Wash the size 4 lambswool bobble hat")
  for key in ["o", "c"] {
    tab.press(key)
    expect not tab.is_visible("Tonight") and till(tab) == "20"
  }

  tab.click("Buy the size 2 lambswool beret for 4")
  expect tab.is_visible("Tonight") and tonight(tab) == ["Bought the size 2 lambswool beret"]
  tab.click("Take back: Bought the size 2 lambswool beret")
  expect till(tab) == "20" and tab.is_visible("Wash the size 5 cashmere bobble hat")
}

test "a line that a later change needs says which to take back first" {
  tab = first_evening()
  for target in [
    "Buy the size 5 cashmere bobble hat for 11",
    "Wash the size 5 cashmere bobble hat",
    "Buy the size 3 lambswool top hat for 5",
    "Unravel the size 3 lambswool top hat",
    "Order the size 7 lambswool bobble hat for 5",
  ] {
    tab.click(target)
  }

  expect tab.texts(css(".tonight li:has(:disabled) p")) == [
    bought_cashmere,
    "You've washed this hat. Take back the wash first.",
    "Bought the size 3 lambswool top hat",
    "You've unraveled this hat. Take back the unraveling first.",
    "Unraveled the size 3 lambswool top hat",
    "Your order needs this yarn. Take back the order first.",
  ]

  for line in [1, 0, 2, 1, 0] { tab.click("Take back: {tonight(tab)[line]}") }
  expect till(tab) == "32" and tonight(tab).is_empty()
}

test "a long list works, with a line for every clean hat of a large deck" {
  set_time_limit(180s)
  tab = hoard_of(51)
  var diary = stored_diary(tab)
  shop = diary.game()
  for id, card in shop.deck.cards {
    if card.place is :pile { diary.play(:unravel(id)) }
  }

  store_save(tab, json.encode(diary))
  lines = tonight(tab)
  purchases = shop.bought.size
  expect lines.size == purchases + shop.deck.hats_at(:pile).size
  tab.click(css(".tonight li:nth-child({purchases + 1}) button"))
  expect tonight(tab) == lines[..purchases] + lines[purchases + 1..]
}
