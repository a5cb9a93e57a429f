// The deck's table, the washing line and the basket.
import test_tabs { css, open_tab, role }
import ./helpers { basket, choose_hat, first_evening, hoard_of, till }

with test_tabs

test "the deck lists every hat, and where it is" {
  tab = open_tab("/")
  tab.click("Card 4: size 7 lambswool bobble hat")
  expect tab.texts(css("#deck .size-tag")) == [7, 6, 5, 5, 4, 3, 2, 1].map(it => "size {it}")
  expect tab.texts(css("#deck .place"))
    == ["Rented out", "Pile", "Hand", "Pile", "Hand", "Hand", "Hand", "Hand"]
}

test "the deck lists a hat on the needles with its ready day, and nothing can be done to it" {
  tab = first_evening()
  choose_hat(tab, 5, "Cashmere")
  tab.click("Order the size 5 cashmere bobble hat for 16")
  expect tab.texts(css("#deck .wool-cashmere .stop")) == ["Fri 5 human"]
  expect tab.texts(css(".offer .verdict"))[1] == "Loss −11" and tab.count(css(".rosette")) == 0
  for key in ["o", "c", "o"] {
    expect tab.texts(css("#deck .wool-cashmere .place"))
      == ["On the needles, ready Wed 3", "In the wash"]
    expect tab.count(css("#deck .wool-cashmere button, .hand .wool-cashmere")) == 0
    tab.press(key)
  }

  expect tab.texts(css("#deck .wool-cashmere .place"))[0] is "Hand" | "Pile"
}

test "a clean hat can be washed for a coin, or unraveled for nothing" {
  set_time_limit(120s)
  tab = first_evening()
  tab.double_click("Wash the size 5 merino bobble hat")
  tab.double_click("Unravel the size 5 lambswool top hat")
  expect till(tab) == "31" and tab.is_visible("Your deck: 7 hats")
  expect tab.texts(css(".pegged")).has("size 5 → size 4 on Wed 3")
  tab.click("Undo last change")
  tab.click("Undo")
  expect till(tab) == "32" and tab.is_visible("Your deck: 8 hats") and tab.is_disabled("Undo")
}

test "a deck that's sorted by name keeps its rows in place when a hat is washed" {
  tab = first_evening()
  (names, sizes) = (css("#deck .picture + span"), css("#deck .size-tag"))
  tab.click(role(:button, "Hat"))
  sorted = (tab.texts(names), tab.texts(sizes))
  expect tab.texts(names)[..2] == ["Cashmere bobble hat", "Lambswool beret"]
  expect tab.texts(names)[6..] == ["Merino bobble hat", "Merino bobble hat"]
  tab.click("Wash the size 5 merino bobble hat")
  expect till(tab) == "31" and tab.texts(css(".pegged")).has("size 5 → size 4 on Wed 3")
  expect (tab.texts(names), tab.texts(sizes)) == sorted
}

test "with an empty till, a hat can be unraveled but not washed" {
  tab = first_evening()
  tab.click("Buy the size 7 cashmere top hat for 16")
  tab.click("Buy the size 5 cashmere bobble hat for 11")
  tab.click("Buy the size 3 lambswool top hat for 5")
  expect till(tab) == "0" and tab.count(css(".rosette")) == 0
  expect tab.is_disabled("Wash the size 5 merino bobble hat")
  expect not tab.is_disabled("Unravel the size 5 merino bobble hat")
}

test "a large deck that's shown on one page can be put back in pages" {
  set_time_limit(120s)
  tab = hoard_of(26)
  tab.type("Rows per page", "50")
  expect tab.count(css("#deck .picture")) == 26
  tab.type("Rows per page", "25")
  expect tab.count(css("#deck .picture")) == 25
}

test "whatever page size is chosen for a large deck, that many rows show and the pager stays" {
  set_time_limit(180s)
  hats = each(26, 50, 51)
  tab = hoard_of(hats)
  for page_size in [10, 25, 50, 100] {
    tab.type("Rows per page", "{page_size}")
    expect tab.count(css("#deck .picture")) == min(hats, page_size)
    expect tab.value("Rows per page") == "{page_size}"
  }
}

test "the washing line says when each hat is back, and at what size" {
  tab = first_evening()
  expect tab.texts(css(".pegged")) == [
    "size 7 → size 6 tomorrow",
    "size 3 → size 2 tomorrow",
    "size 2 → size 1 on Wed 3",
    "size 1 → size 0 on Thu 4",
  ]

  tab.click("Open the shop")
  expect tab.texts(css(".pegged .when")) == ["back today", "back today", "tomorrow", "on Thu 4"]
  for _ in 0..2 {
    tab.click("Close and wash up")
    tab.click("Open the shop")
  }

  expect tab.texts(css(".pegged")) == ["size 1 → size 0 a pom-pom!"]
}

test "each Unravel button says what it gives, which goes in the basket" {
  tab = first_evening()
  button = "Unravel the size 5 merino bobble hat"
  expect basket(tab) == "0 lambswool, 0 merino, 0 cashmere"
  expect tab.texts(css(`[aria-label^="Unravel"]`)) == [6, 5, 5, 4].map(it => "Unravel +{it}")
  expect tab.attribute(button, "aria-description") == "Gives 5 balls of merino"
  tab.click(button)
  expect basket(tab) == "0 lambswool, 5 merino, 0 cashmere"
  expect tab.count(css(".basket .picture .ball")) == 5
  expect tab.count(css(".basket .picture .wool-merino .ball")) == 5
}

test "the basket shows by day, and gains a ball on the morning of a pom-pom" {
  tab = first_evening()
  for key in ["o", "c", "o", "c"] { tab.press(key) }
  expect basket(tab) == "0 lambswool, 0 merino, 0 cashmere"
  tab.press("o")
  expect tab.is_visible("Thursday") and basket(tab) == "0 lambswool, 0 merino, 1 cashmere"
}
