#!/usr/bin/env python3
"""What was done two seconds before the browser was killed is still there when it's opened again."""
from support.browser import BrowserTest, Tab, eventually, run_side_by_side

FIRST_EVENING = "Monday evening, Day 1 of 15 · season 1"
BOUGHT = "Bought the size 5 cashmere bobble hat"
WASHED = "Washed the size 6 lambswool bobble hat"
UNRAVELED = "Unraveled the size 5 merino bobble hat"

# Rents out a hat the moment that there's a hand on the page.
RENT_AT_ONCE = """new MutationObserver((_, observer) => {
  const card = document.querySelector(".hand-card.fits");
  if (card) { observer.disconnect(); card.click(); }
}).observe(document, { subtree: true, childList: true })"""

# One of each kind of step that changes the game.
STEPS = {
    "rent": lambda tab: tab.press("4"),
    "rummage": lambda tab: tab.press("r"),
    "close": lambda tab: tab.press("c"),
    "buy": lambda tab: tab.click("Buy the size 3 lambswool top hat for 5"),
    "unravel": lambda tab: tab.click("Unravel the size 6 lambswool bobble hat"),
    "order": lambda tab: tab.click("Order the size 7 lambswool bobble hat for 2"),
    "wash": lambda tab: tab.click("Wash the size 5 merino bobble hat"),
    "take back": lambda tab: tab.click("Take back: Bought the size 3 lambswool top hat"),
    "undo": lambda tab: tab.press("u"),
    "open": lambda tab: tab.press("o"),
    "new season": lambda tab: tab.start_season(77),
}


def game_in(tab):
    return tab.texts(".top-bar p, .hand, .queue, .offers, .wash, .basket, #deck, .tonight")


class KilledAfterEachStep(BrowserTest):
    """Whatever the player last did, the page is the same after a crash as it was before."""

    def test_every_kind_of_step_is_kept(self):
        tab = self.browser.open_tab()
        for name, step in STEPS.items():
            before = game_in(tab)
            step(tab)
            eventually(lambda: self.assertNotEqual(game_in(tab), before, name))
            after = game_in(tab)
            self.browser.crash()

            tab = self.browser.open_tab()
            eventually(lambda: self.assertEqual(game_in(tab), after, f"lost: {name}"))


class KnownGames(BrowserTest):
    """These games come back with the figures that were worked out by hand."""

    def expect(self, tab, date, till, hats, tonight):
        def check():
            self.assertEqual(", ".join(tab.texts(".top-bar .date > *")), date)
            self.assertEqual(tab.texts(".till .coins"), [str(till)])
            self.assertEqual(tab.texts("#stock-title"), [f"Your deck: {hats} hats"])
            self.assertEqual(tab.texts(".tonight .deed"), tonight)

        eventually(check)

    def test_a_purchase_is_kept_and_can_be_taken_back(self):
        tab = self.browser.open_tab()
        tab.press("4234c")
        tab.click("Buy the size 5 cashmere bobble hat for 11")
        self.browser.crash()

        tab = self.browser.open_tab()
        self.expect(tab, FIRST_EVENING, 21, 9, [BOUGHT])
        tab.click(f"Take back: {BOUGHT}")
        self.expect(tab, FIRST_EVENING, 32, 8, [])

    def test_a_take_back_and_a_new_season_win_over_a_longer_save_on_disk(self):
        tab = self.browser.open_tab()
        tab.press("4234c")
        tab.click("Buy the size 5 cashmere bobble hat for 11")
        tab.click("Wash the size 6 lambswool bobble hat")
        tab.click("Unravel the size 5 merino bobble hat")
        self.browser.restart()  # This does what a minute's wait would.

        tab = self.browser.open_tab()
        tab.click(f"Take back: {BOUGHT}")
        self.browser.crash()

        tab = self.browser.open_tab()
        self.expect(tab, FIRST_EVENING, 31, 7, [WASHED, UNRAVELED])
        self.assertEqual(tab.texts(".offer:nth-child(2) button:enabled"), ["Buy for 11"])
        tab.start_season(77)
        self.browser.crash()

        self.expect(self.browser.open_tab(), "Monday, Day 1 of 15 · season 77", 10, 8, [])

    def test_a_game_from_an_older_build_is_kept_and_so_is_its_next_move(self):
        save = '{"season":1,"moves":["close",{"wash":1},{"unravel":2}]}'
        self.browser.open_tab().run("save => localStorage.setItem('shrinking-deck', save)", save)
        self.browser.restart()
        self.expect(self.browser.open_tab(), FIRST_EVENING, 9, 7, [WASHED, UNRAVELED])
        self.browser.crash()

        self.browser.open_tab().press("u")
        self.browser.crash()

        for tab in [self.browser.open_tab(), self.browser.open_tab()]:
            self.expect(tab, FIRST_EVENING, 9, 8, [WASHED])

    def test_a_move_made_before_the_game_is_back_does_not_replace_it(self):
        self.browser.open_tab().press("4234c")
        self.browser.crash()

        tab = Tab(self.browser)
        tab.send("Page.addScriptToEvaluateOnNewDocument", source=RENT_AT_ONCE)
        tab.load()
        self.expect(tab, FIRST_EVENING, 32, 8, [])


# Most of their time goes in waiting for a crash, and in turn they would take over a minute.
run_side_by_side(KilledAfterEachStep, KnownGames)
