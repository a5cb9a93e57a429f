// Season 1 opens with a giant, a gnome, a doll and a mouse, and a hand of sizes 5, 2, 1, 7 and 4.
import test_tabs { css, open_tab, wait }

with test_tabs

test "the hand shows what each hat would earn, and refills" {
  tab = open_tab("/")
  expect tab.texts(css(".hand .offer"))
    == ["Fits nobody", "Rent for 5", "Rent for 8", "Rent for 3", "Fits nobody"]
  tab.click("Card 3: size 1 cashmere bobble hat")
  expect tab.count(css(".hand-card")) == 5
  expect not tab.is_visible("Card 3: size 1 cashmere bobble hat")
}

test "the customer of a hat's size wears it and pays" {
  tab = open_tab("/")
  tab.click("Card 2: size 2 merino bobble hat")
  expect tab.texts(css(".ticket")) == ["giant size 7", "gnome size 3", "paid 5", "mouse size 1"]
  expect tab.count(css(".queue .hat")) == 1 and tab.count(css(".served .wool-merino")) == 1
}

test "a hat of the wrong size is tried on and handed back" {
  tab = open_tab("/")
  tab.click("Card 5: size 4 lambswool bobble hat")
  expect tab.is_visible("“It slips over my eyes. I take a size 3.”")
  expect tab.count(css(".queue .hat")) == 1
  wait(3s)
  expect tab.count(css(".queue .hat")) == 0 and tab.count(css(".complaint")) == 0
  expect tab.is_visible("Card 5: size 4 lambswool bobble hat")
}
