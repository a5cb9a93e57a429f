// The shop by day: the hand, the customers, and the hats that the plan would save.
import test_tabs { css, open_tab, wait }
import ./helpers { first_evening, morning_of, till }

with test_tabs

test "the hand shows what each hat would earn, and refills" {
  tab = open_tab("/")
  expect tab.texts(css(".hand .offer"))
    == ["Fits nobody", "Rent for 5", "Rent for 8", "Rent for 3", "Fits nobody"]
  tab.click("Card 3: size 1 cashmere bobble hat")
  expect tab.count(css(".hand-card")) == 5
  expect not tab.is_visible("Card 3: size 1 cashmere bobble hat")
}

test "a card gives its size, fee and pace, and what it would earn includes its trick" {
  tab = open_tab("/")
  tab.press("4")
  expect tab.texts(css(".hand .wearer")) == ["human", "doll", "mouse", "gnome", "fox"]
  expect tab.texts(css(".hand .size-tag")) == [5, 2, 1, 3, 4].map(it => "size {it}")
  expect tab.texts(css(".hand .corners .coins")) == ["5", "5", "8", "3", "3"]
  expect tab.texts(css(".hand .pace"))[1..4]
    == ["Shrinks in 2 nights", "Shrinks in 3 nights", "Shrinks in 1 night"]
  expect tab.texts(css(".hand .offer"))[3] == "Rent for 4"
}

test "the customer of a hat's size wears it and pays" {
  tab = open_tab("/")
  tab.click("Card 2: size 2 merino bobble hat")
  expect tab.texts(css(".ticket")) == ["giant size 7", "gnome size 3", "paid 5", "mouse size 1"]
  expect tab.count(css(".queue .hat")) == 1 and tab.count(css(".served .wool-merino")) == 1
}

test "a hat of the wrong size is tried on and handed back" {
  tab = open_tab("/")
  tab.click("Card 5: size 4 lambswool bobble hat")
  expect tab.is_visible("“It slips over my eyes. I take a size 3.”")
  expect tab.count(css(".queue .hat")) == 1
  wait(3s)
  expect tab.count(css(".queue .hat")) == 0 and tab.count(css(".complaint")) == 0
  expect tab.is_visible("Card 5: size 4 lambswool bobble hat")
}

test "a rental ends a complaint at once, and the welcome comes back" {
  tab = open_tab("/")
  announcement = css(".announcement p")
  welcome = "Exact sizes only. And mind: worn hats shrink in the wash!"
  expect tab.texts(announcement) == [welcome]
  tab.press("1")
  expect tab.texts(announcement) == ["“Is this an egg cozy? I take a size 7.”"]
    and till(tab) == "10"
  tab.press("4")
  expect tab.texts(announcement) == [welcome] and till(tab) == "13"
}

test "the hint gives the odds of a rummage, and a tip explains a fee" {
  tab = open_tab("/")
  expect tab.is_visible("Pick a hat to rent it out. The pile has 3 hats, and 1 would fit.")
  for key in ["4", "2", "3"] { tab.press(key) }
  expect tab.is_visible("Pick a hat to rent it out. The pile is empty.")
  expect tab.is_disabled("Rummage 2")
  expect tab.attribute("Card 4: size 3 lambswool beret", "data-tip")
    == "3 for the wool + 3 for tricks"
  tab.press("4")
  expect tab.is_visible("Every head has a hat!")
  tab.click("Close and wash up")
  expect tab.is_focused(css("#date"))
}

test "the Rummage button swaps the two hats that fit nobody, and keeps the rest" {
  tab = open_tab("/")
  tab.click("Rummage 2")
  expect till(tab) == "8" and tab.count(css(".place", text: "Set aside")) == 2
  expect tab.texts(css(".hand .size-tag"))[1..4] == ["size 2", "size 1", "size 7"]
}

test "a party is announced, and a card for its guests shows the double fee" {
  tab = first_evening()
  for key in ["o", "c", "o", "c", "o", "c", "o"] { tab.press(key) }
  expect tab.is_visible("Friday") and tab.is_visible("Day 5 of 15 · season 1")
  expect tab.is_visible("It's the Village Fair: humans pay double!")
  expect tab.is_visible("Card 2: size 5 merino bobble hat")
  expect tab.texts(css(".hand .offer"))[1] == "Rent for 10"
}

test "at a party the fee is doubled, and only a hat that the plan keeps back is flagged" {
  tab = morning_of(5)
  expect tab.attribute("Card 3: size 5 lambswool bobble hat", "data-tip")
    == "3 for the wool + 3 for the party"
  expect tab.count(css(".fits")) == 3 and tab.texts(css(".ribbon")) == ["Save for Tue 7?"]
  tab.click("Card 3: size 5 lambswool bobble hat")
  expect tab.texts(css(".ticket"))[1..4] == ["paid 6", "human size 5", "human size 5"]
}

test "a hat isn't to be saved if the plan would only pay to wash it" {
  // The troll's hat is to be washed on Thu 4, for a human on Fri 5. Renting it now does that job.
  tab = morning_of(3)
  expect tab.texts(css(".fits .wearer")).has("troll")
  expect tab.texts(css(".hand-card:has(.ribbon) .wearer")) == ["mouse"]
  expect tab.texts(css(".ribbon")) == ["Save for Wed 8?"]
}

test "a hat that was bought for a party is flagged when someone asks for it sooner" {
  tab = first_evening()
  party_dots = css(`.column[aria-label^="Fri 5"] .cell:has(.party) .hatless`)
  expect tab.count(party_dots) == 1
  tab.click("Buy the size 5 cashmere bobble hat for 11")
  expect tab.count(party_dots) == 0
  expect tab.texts(css("#deck .wool-cashmere .stop")) == ["Fri 5 human"]

  // This leaves five clean hats for the morning, so the new one is sure to be dealt.
  tab.click("Unravel the size 6 lambswool bobble hat")
  tab.click("Unravel the size 4 lambswool bobble hat")
  tab.click("Open the shop")
  expect tab.texts(css(".hand-card:has(.wool-cashmere) .ribbon")) == ["Save for Fri 5?"]
}
