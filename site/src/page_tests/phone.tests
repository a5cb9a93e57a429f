// A narrow screen, and touch.
import test_tabs { css, wait }
import ./helpers { basket, first_evening, morning_of, open_phone, order_and_wash, till, tonight }

with test_tabs

test "the busiest days and the results fit a phone" {
  set_time_limit(180s)
  tab = morning_of(14)
  tab.resize(360, 740)
  for key in ["1", "c", "o", "c"] {
    tab.press(key)
    wait(1s)
    expect not tab.overflows_horizontally(css("html"))
  }
}

test "on a phone, a hat can be ordered by touch, and nothing is cut off" {
  set_time_limit(180s)
  tab = open_phone()
  for target in [
    "Close and wash up",
    "Unravel the size 5 merino bobble hat",
    "Size 3",
    "Order the size 3 lambswool bobble hat for 4",
  ] {
    tab.tap(target)
    wait(1s)  // Two quick taps in one place would count as a double tap.
    for part in ["html", ".order", ".basket", "#deck div:has(> table)"] {
      expect not tab.overflows_horizontally(css(part))
    }
  }

  expect till(tab) == "6" and tab.is_visible("On the needles, ready Wed 3")
  expect basket(tab) == "0 lambswool, 5 merino, 0 cashmere"
}

test "on a phone, Take back works by touch, and nothing is cut off" {
  set_time_limit(180s)
  first_evening().close()
  tab = open_phone()
  order_and_wash(tab)
  for part in ["html", ".tonight", ".tonight li:first-child", ".tonight li:first-child button"] {
    expect not tab.overflows_horizontally(css(part))
  }

  tab.tap("Take back: Ordered the size 5 cashmere bobble hat")
  expect till(tab) == "31" and tonight(tab) == ["Washed the size 4 lambswool bobble hat"]
  expect tab.texts(css(".offer:nth-child(2):has(.rosette) .verdict")) == ["Profit +5"]
}
