// Season 1 opens with a giant, a gnome, a doll and a mouse, and a hand of sizes 5, 2, 1, 7 and 4.
import test_tabs { css, open_tab }

with test_tabs

test "the hand shows what each hat would earn, and refills" {
  tab = open_tab("/")
  expect tab.texts(css(".hand .offer"))
    == ["Fits nobody", "Rent for 5", "Rent for 8", "Rent for 3", "Fits nobody"]
  tab.click("Card 3: size 1 cashmere bobble hat")
  expect tab.count(css(".hand-card")) == 5
  expect not tab.is_visible("Card 3: size 1 cashmere bobble hat")
}
