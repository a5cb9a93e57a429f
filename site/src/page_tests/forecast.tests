// The forecast, and the thread that follows a hat across it.
import test_tabs { BrowserTab, css, open_tab }
import ./helpers { bought_cashmere, choose_hat, first_evening, morning_of, till }

with test_tabs

test "the forecast shows today and the next seven days" {
  tab = open_tab("/")
  expect tab.count(css(".column")) == 8 and tab.count(css(".hatless")) == 37
  friday = `.column[aria-label="Fri 5: 1 giant, 3 humans at a party, 1 doll"]`
  expect tab.attribute(css(friday), "transform") == "translate(189 0)"
  expect tab.attribute(css("{friday} .cell:has(.party)"), "transform") == "translate(0 115)"
  expect tab.count(css("{friday} .cell:has(.party) circle")) == 3
  tab.click("Card 4: size 7 lambswool bobble hat")
  expect tab.count(css(".met")) == 1
}

test "the last day's forecast stops at the end of the season" {
  tab = morning_of(15)
  expect tab.texts(css(".column:not(.past) .date")) == ["Fri 15"]
  expect tab.count(css(".ticket")) == 7
}

// The title of the deck's column of plans, and its cells for the mouse's hat and the human's
// merino.
fn plans(tab: BrowserTab) -> List<Text> {
  titles = tab.texts(css("#deck th")).filter(title => title is "Plan" | "Last night's plan")
  titles
    + tab.texts(css("#deck .wool-cashmere .plan"))
    + tab.texts(css("#deck tbody > :nth-child(3) .wool-merino .stop"))
}

test "the legend and the deck's plan are worded for the time of day" {
  morning = open_tab("/")
  expect morning.texts(css(".legend li")) == ["visitor", "served", "pays double"]
  expect plans(morning) == ["Last night's plan", "None yet"]
  expect morning.texts(css("#deck .plan")) == List.filled(8, "None yet")
  morning.close()

  tab = first_evening()
  expect tab.texts(css(".legend li")) == ["no hat", "hat planned", "pays double"]
  expect plans(tab) == ["Plan", "Not needed", "Fri 5 human", "Wed 8 fox"]
  tab.click("Open the shop")
  expect plans(tab) == ["Last night's plan", "Not needed", "Fri 5 human", "Wed 8 fox"]
}

test "pointing at a card draws its wash on the forecast" {
  tab = open_tab("/")
  tab.hover("Card 1: size 5 merino bobble hat")
  expect tab.is_visible(
    "Washed tonight, the size 5 merino bobble hat is back on Wed 3 as a size 4."
  )
  expect tab.attribute(css(".yarn"), "points") == "21,115 21,115 105,153 651,153"
}

test "the forecast follows an offer, or a hat that's already in the wash" {
  set_time_limit(120s)
  tab = first_evening()
  tab.hover(css(".offer:nth-child(1)"))
  expect tab.is_visible("The advice finds 2 visitors for the size 7 cashmere top hat.")
  expect tab.attribute(css(".yarn"), "points") == "21,39 147,39 273,77 315,77 441,115 651,115"

  // The doll's hat is a mouse's by Wednesday, and waits for the wedding on day 8.
  tab.hover(css("#deck .size-cell.wool-merino", text: "size 2"))
  expect tab.attribute(css(".yarn"), "points") == "21,229 21,229 105,267 315,267 399,305"
}

test "pointing at the chosen hat, or one on the needles, draws a thread from its ready day" {
  set_time_limit(120s)
  tab = first_evening()
  thread = "105,39 147,39 231,77 231,77 315,115 651,115"
  choose_hat(tab, 7, "Merino")
  tab.hover(css(".offer:nth-child(1)"))
  expect tab.attribute(css(".yarn"), "points") != thread
  tab.hover(css(".pattern"))
  expect tab.attribute(css(".yarn"), "points") == thread
  tab.click("Order the size 7 merino bobble hat for 15")
  tab.hover(css(".offer:nth-child(1)"))
  tab.hover(css(".place", text: "On the needles, ready Wed 3"))
  expect tab.attribute(css(".yarn"), "points") == thread
}

test "Take back leaves the thread on the hat that was last pointed at, if it's still there" {
  set_time_limit(120s)

  // This uses no mouse, which would point at other hats as the page scrolled under it.
  tab = first_evening()
  tab.press_in("Buy the size 5 cashmere bobble hat for 11", "enter")
  tab.press_in("Buy the size 3 lambswool top hat for 5", "enter")
  tab.press_in("Buy the size 4 merino bobble hat for 6", "enter")
  tab.focus("Wash the size 3 lambswool top hat")
  tab.press_in("Take back: {bought_cashmere}", "enter")
  expect tab.is_visible("The advice finds 2 visitors for the size 3 lambswool top hat.")
  tab.press_in("Take back: Bought the size 3 lambswool top hat", "enter")
  expect tab.is_visible("The advice finds 1 visitor for the size 5 cashmere bobble hat.")
}

test "taking back an order leaves the thread on a hat that was bought after it" {
  set_time_limit(120s)
  tab = first_evening()
  caption = "The advice finds 2 visitors for the size 3 lambswool top hat."
  tab.press_in("Order the size 7 lambswool bobble hat for 8", "enter")
  tab.press_in("Buy the size 3 lambswool top hat for 5", "enter")
  tab.press_in("Buy the size 4 merino bobble hat for 6", "enter")
  tab.focus("Wash the size 3 lambswool top hat")
  expect tab.is_visible(caption)
  tab.press_in("Take back: Ordered the size 7 lambswool bobble hat", "enter")
  expect till(tab) == "21" and tab.is_visible("Your deck: 10 hats") and tab.is_visible(caption)
}
