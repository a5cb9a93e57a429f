// The order form, and its advice.
import test_tabs { BrowserTab, css, role }
import ../rules/diary { Diary }
import ../rules/game { Move }
import ./helpers { basket, choose_hat, first_evening, open_game, till }

with test_tabs

fn order_slip(tab: BrowserTab) -> Text { tab.texts(css(".order .slip li")).join(", ") }

test "the order form shows the chosen hat's card, yarn, price, ready day, route and profit" {
  tab = first_evening()
  choose_hat(tab, 7, "Merino")
  expect tab.texts(css(".pattern :is(.size-tag, span.wool, .style)"))
    == ["size 7", "Merino", "bobble hat"]
  expect tab.texts(css(".terms > :is(p, button)"))
    == ["Ready on Wed 3", "0 balls from the basket, 7 bought at 2 each", "Order for 15"]
  expect order_slip(tab) == "Thu 4 size 7 giant +5, Mon 6 size 6 troll +5, Price −15, Loss −5"
  choose_hat(tab, 7, "Merino", style: "top hat")
  expect tab.is_visible("Order the size 7 merino top hat for 17")
  choose_hat(tab, 3, "Lambswool", style: "top hat")
  expect order_slip(tab)
    == "Fri 5 size 3 wash −1, Mon 6 size 2 wash −1, Tue 7 size 1 mouse +3, Price −6, Loss −5"
}

test "the order form keeps its choice from one evening to the next, until a reload" {
  tab = first_evening()
  button = "Order the size 3 merino beret for 9"
  choose_hat(tab, 3, "Merino", style: "beret")
  expect tab.texts(button) == ["Order for 9"]
  tab.click("Open the shop")
  tab.click("Close and wash up")
  expect tab.is_visible("Tuesday evening") and tab.is_visible("Ready on Thu 4")
  expect tab.is_checked("Size 3") and tab.texts(button) == ["Order for 9"]
  tab.reload()
  expect tab.texts("Order the size 7 lambswool bobble hat for 8") == ["Order for 8"]
}

test "one click selects the best order and draws its thread, without ordering it" {
  tab = first_evening()
  tab.click("Best order size 1 cashmere bobble hat for 4, profit +4")
  expect tab.is_checked("Size 1") and tab.is_checked(role(:radio, "Cashmere")) and till(tab) == "32"
  expect order_slip(tab) == "Wed 3 size 1 mouse +8, Price −4, Profit +4"
  expect tab.attribute(css(".yarn"), "points") == "105,267 105,267 231,305"
}

test "an order takes its yarn and coins, outlasts a reload, and can be undone" {
  set_time_limit(120s)
  tab = first_evening()
  button = "Order the size 7 merino bobble hat for 5"
  tab.click("Unravel the size 5 merino bobble hat")
  choose_hat(tab, 7, "Merino")
  expect tab.texts(css(".in-basket")) == ["0", "5", "0"]
  expect tab.is_visible("5 balls from the basket, 2 bought at 2 each")
  expect order_slip(tab) == "Thu 4 size 7 giant +5, Mon 6 size 6 troll +5, Price −5, Profit +5"
  tab.click(button)
  if each(false, true) { tab.reload() }
  expect till(tab) == "27" and basket(tab) == "0 lambswool, 0 merino, 0 cashmere"
  expect tab.count(css(".order :is(button, input):enabled")) == 0
  expect tab.texts(css(".pattern span.wool")) == ["Merino"]
  expect tab.is_visible("There's no best order to suggest.")
  expect tab.is_visible("It's on the needles. The knitter takes only one order each evening.")

  tab.click("Undo")
  choose_hat(tab, 7, "Merino")
  expect till(tab) == "32" and basket(tab) == "0 lambswool, 5 merino, 0 cashmere"
  expect not tab.is_disabled(button)
  tab.click("Undo")
  expect basket(tab) == "0 lambswool, 0 merino, 0 cashmere"
  expect tab.is_visible("Unravel the size 5 merino bobble hat")
}

test "the order form warns of running out of soap, and says when the till is too low" {
  tab = open_game(Diary { season: 29, moves: [:close] })
  choose_hat(tab, 3, "Cashmere")
  expect order_slip(tab) == "Thu 4 size 3 gnome +8, Tue 7 size 2 doll +8, Price −10, Profit +6"
  expect not tab.is_disabled("Order the size 3 cashmere bobble hat for 10")
  expect tab.texts(css(".order .notice")) == ["You'd run short of coins for soap."]
  choose_hat(tab, 3, "Cashmere", style: "deerstalker")
  expect tab.is_disabled("Order the size 3 cashmere deerstalker for 11")
  expect tab.texts(css(".order .notice")) == ["You can't pay: the till has 10."]
  tab.click("Best order size 4 lambswool bobble hat for 5, profit +4")
  expect tab.count(css(".order .notice")) == 0
}

test "the order form says when it's too late in the season" {
  set_time_limit(120s)
  moves = List.filled_by(25, turn => if turn % 2 == 0 { Move.close } else { Move.open })
  tab = open_game(Diary { moves })
  expect tab.is_visible("Ready on Fri 15") and tab.is_visible("There's no best order to suggest.")
  expect order_slip(tab) == "Fri 15 size 7 giant +6, Price −8, Loss −2"
  if each(false, true) { tab.click("Order the size 7 lambswool bobble hat for 8") }
  for key in ["o", "c"] { tab.press(key) }
  tab.hover(css(".order"))
  expect tab.texts(css(".order .notice"))
    == ["It's too late to order. A hat takes 2 nights, so it would come after the last day."]
  expect tab.count(css(".order button")) == 0 and tab.texts(css(".target")) == ["To beat 267"]
}
