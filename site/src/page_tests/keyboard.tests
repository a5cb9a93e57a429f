// The shortcuts, the focus, and playing with no pointer.
import test_tabs { BrowserTab, css, open_tab }
import ./helpers {
  bought_cashmere, first_evening, hold_key, morning_of, order_and_wash, three_changes, till,
  tonight,
}

with test_tabs

test "a day can be played by the keys, and one that's held counts once" {
  tab = open_tab("/")
  hold_key(tab, "4")
  expect till(tab) == "13"
  tab.press("r")
  expect till(tab) == "11" and tab.count(css(".place", text: "Set aside")) == 2
  for key in ["o", "u", "c", "c", "2", "r", "o", "o"] { tab.press(key) }
  expect till(tab) == "11" and tab.is_visible("Tuesday")
}

test "the keys do nothing while the rules are open" {
  tab = open_tab("/")
  tab.click("Rules")
  expect tab.is_visible("Merino takes 2 nights, and rents for 5.")
  tab.press("4")
  tab.click("Back to the shop")
  expect till(tab) == "10"
}

test "each quick press of U, or of Enter on Undo, takes back one change" {
  tab = three_changes()
  tab.focus("Undo")
  key = each("u", "enter")
  for _ in 0..2 { tab.press(key) }
  expect till(tab) == "21" and tonight(tab) == [bought_cashmere]
}

test "opening the shop moves the focus to the date" {
  tab = first_evening()
  tab.click("Open the shop")
  expect tab.is_focused(css("#date"))
}

// The captions and tips that appear while Tab goes all the way round the page.
fn found_by_tabbing(tab: BrowserTab) -> Set<Text> {
  var found = Set<Text>()
  tab.focus("New season")
  for _ in 1..tab.count(css(`a, button:enabled, input:checked:enabled, [tabindex="0"]`)) {
    tab.press("tab")
    for text in tab.texts(css(`.caption, [role="tooltip"]`)) { found.add(text) }
  }

  found
}

test "the keyboard can follow a hat that's in the wash, and read its name and its trick" {
  set_time_limit(120s)
  found = found_by_tabbing(first_evening())
  expect found.has("The advice finds 1 visitor for the size 2 merino bobble hat.")
  expect found.has("Lambswool beret")
  expect found.has("+1 for each hat rented before it today.")
}

test "on every screen, the keyboard finds each tip and thread that the pointer does" {
  set_time_limit(180s)
  (day, is_closed) = each((3, false), (3, true), (15, true))
  tab = morning_of(day)
  if is_closed { tab.press("c") }

  // A browser only shows a title to the pointer.
  expect tab.count(css("[title]")) == 0
  expect tab.count(css(`[data-tip]:not(button, [tabindex="0"])`)) == 0

  found = found_by_tabbing(tab)
  for list in [".hand", ".offers", ".pattern", ".washing-line", "#deck tbody"] {
    for position in 1..=tab.count(css("{list} .picture")) {
      tab.hover(css("{list} > :nth-child({position}) .picture"))
      expect found.has(tab.texts(css(".caption"))[0])
    }
  }
}

test "a hat can be chosen, ordered, followed and taken back by the keys alone" {
  set_time_limit(180s)
  tab = first_evening()
  tab.focus("Buy the size 3 lambswool top hat for 5")
  for key in ["tab", "enter", "tab", "right", "tab", "left", "tab", "right", "tab", "tab"] {
    tab.press(key)
  }

  expect tab.is_focused("Order the size 2 merino beret for 7")
  tab.press("enter")
  expect till(tab) == "25" and tab.is_focused(css(".terms"))

  // The new hat's row comes after that of the other doll's hat.
  tab.focus(css("#deck tbody > :nth-child(7) [data-tip]"))
  tab.press("tab")
  expect tab.is_visible(
    "The advice finds 1 visitor for the size 2 merino beret. It's ready on Wed 3."
  )
  tab.press("u")
  expect till(tab) == "32"
  tab.press_in("Size 2", "o")
  expect tab.is_visible("Tuesday") and tab.count(css(".order")) == 0
}

test "Take back works by the keys alone, and the focus stays nearby" {
  set_time_limit(180s)
  tab = first_evening()
  order_and_wash(tab)
  tab.focus(css("#deck tbody > :last-child [data-tip]"))
  for key in ["tab", "enter"] { tab.press(key) }
  expect till(tab) == "31" and tab.is_focused(css(".tonight"))
  expect tab.texts(css(".offer:nth-child(2):has(.rosette) .verdict")) == ["Profit +5"]
  for key in ["tab", "space"] { tab.press(key) }
  expect till(tab) == "32" and tab.is_focused(css("#deck"))
}
