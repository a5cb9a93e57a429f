#!/usr/bin/env python3
"""Whatever the player last did, the page is the same after a crash as it was before."""
import unittest

from support.browser import BrowserTest, eventually

# One of each kind of step that changes the game.
STEPS = {
    "rent": lambda tab: tab.press("4"),
    "rummage": lambda tab: tab.press("r"),
    "close": lambda tab: tab.press("c"),
    "buy": lambda tab: tab.click("Buy the size 3 lambswool top hat for 5"),
    "unravel": lambda tab: tab.click("Unravel the size 6 lambswool bobble hat"),
    "order": lambda tab: tab.click("Order the size 7 lambswool bobble hat for 2"),
    "wash": lambda tab: tab.click("Wash the size 5 merino bobble hat"),
    "take back": lambda tab: tab.click("Take back: Bought the size 3 lambswool top hat"),
    "undo": lambda tab: tab.press("u"),
    "open": lambda tab: tab.press("o"),
    "new season": lambda tab: tab.start_season(77),
}


def game_in(tab):
    return tab.texts(".top-bar p, .hand, .queue, .offers, .wash, .basket, #deck, .tonight")


class KilledAfterEachStep(BrowserTest):
    def test_every_kind_of_step_is_kept(self):
        tab = self.browser.open_tab()
        for name, step in STEPS.items():
            before = game_in(tab)
            step(tab)
            eventually(lambda: self.assertNotEqual(game_in(tab), before, name))
            after = game_in(tab)
            self.browser.crash()

            tab = self.browser.open_tab()
            eventually(lambda: self.assertEqual(game_in(tab), after, f"lost: {name}"))


unittest.main()
