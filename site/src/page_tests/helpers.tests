// What the page's tests share. Season 1 opens with a giant, a gnome, a doll and a mouse, and a hand
// of sizes 5, 2, 1, 7 and 4.
import json
import test_tabs { BrowserTab, TabStorageArea, css, open_blank_tab, open_tab, role }
import ../rules/diary { Diary }
import ../rules/game { Game, Move }
import ../rules/rival
import ../rules/samples { played_until }

// The tests have their own copy of the key, since a change to it would lose every player's game.
const save_key = "shrinking-deck"

pub const bought_cashmere = "Bought the size 5 cashmere bobble hat"
pub const washed_lambswool = "Washed the size 6 lambswool bobble hat"
pub const unraveled_merino = "Unraveled the size 5 merino bobble hat"

// Where a test can start

// Serves all four for 3 + 5 + 8, and then 3 + 3 for the beret, which leaves 32 in the till.
pub fn first_evening() -> BrowserTab {
  tab = open_tab("/")
  for key in ["4", "2", "3", "4", "c"] { tab.press(key) }
  tab
}

// The first evening, after a purchase, a wash and an unraveling.
pub fn three_changes() -> BrowserTab {
  tab = first_evening()
  expect not tab.is_visible("Tonight")
  tab.click("Buy the size 5 cashmere bobble hat for 11")
  tab.click("Wash the size 6 lambswool bobble hat")
  tab.click("Unravel the size 5 merino bobble hat")
  expect tab.is_visible("Tonight") and till(tab) == "20"
  expect tonight(tab) == [bought_cashmere, washed_lambswool, unraveled_merino]
  tab
}

// Aunt Purl has played season 1 up to the morning of this day.
pub fn morning_of(day: Int) -> BrowserTab {
  open_game(played_until(1, shop => shop.day + 1 >= day))
}

// The player has bought all that they could, until the deck has this many hats.
pub fn hoard_of(hats: Int) -> BrowserTab {
  open_game(
    played_until(
      448,
      shop => shop.deck.cards.count(card => card.place is not :gone) >= hats,
      next_move: hoarders_move,
    )
  )
}

fn hoarders_move(shop: Game) -> Move {
  purchase = [Move.buy(3), :buy(2), :buy(1), :buy(0)].first_where(it => shop.allows(it))
  purchase else rival.next_move(shop)
}

pub fn open_game(diary: Diary) -> BrowserTab {
  tab = open_tab("/")
  store_save(tab, json.encode(diary))
  tab
}

// A narrow tab with a touch screen. It shows whatever game the test's other tabs have saved.
pub fn open_phone() -> BrowserTab {
  tab = open_blank_tab()
  tab.add_touch_screen()
  tab.resize(360, 740)
  tab.visit("/")
  tab
}

// The save

// The page hears this as another tab's move. Older builds saved in :local.
pub fn store_save(tab: BrowserTab, text: Str, area: TabStorageArea = :unsent) {
  tab.store(area, save_key, text)
}

pub fn stored_diary(tab: BrowserTab) -> Diary {
  json.decode<Diary>(tab.stored(:unsent, save_key) else "")
}

// What a player does

// Holds a key down until it has repeated.
pub fn hold_key(tab: BrowserTab, key: Str) {
  tab.key_down(key)
  tab.key_repeat(key)
  tab.key_up(key)
}

// Starts a season, and closes all fifteen days without renting or buying.
pub fn idle_through_season(tab: BrowserTab, number: Int) {
  tab.click("New season")
  tab.type("Season number", "{number}")
  tab.click("Start")
  for key in ("co".repeat(14) + "c").chars { tab.press("{key}") }
}

// Fills in the order form.
pub fn choose_hat(tab: BrowserTab, size: Int, wool: Str, style: Str = "bobble hat") {
  tab.click("Size {size}")
  tab.click(role(:radio, wool))
  tab.click(role(:radio, style))
}

// On the first evening, orders a hat that spoils the best buy, and then makes one more change.
pub fn order_and_wash(tab: BrowserTab) {
  choose_hat(tab, 5, "Cashmere")
  tab.click("Order the size 5 cashmere bobble hat for 16")
  tab.click("Wash the size 4 lambswool bobble hat")
  expect tab.texts(css(".offer .verdict"))[1] == "Loss −11"
}

// What the page shows

pub fn till(tab: BrowserTab) -> Text { tab.texts(css(".till .coins")).join("") }

pub fn basket(tab: BrowserTab) -> Text { tab.texts(css(".basket li")).join(", ") }

pub fn tonight(tab: BrowserTab) -> List<Text> { tab.texts(css(".tonight .deed")) }
