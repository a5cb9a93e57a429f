#!/usr/bin/env python3
"""What was done two seconds before the browser was killed is still there when it's opened again."""
import unittest

from support.browser import BrowserTest, eventually

FIRST_EVENING = "Monday evening, Day 1 of 15 · season 1"
BOUGHT = "Bought the size 5 cashmere bobble hat"
WASHED = "Washed the size 6 lambswool bobble hat"
UNRAVELED = "Unraveled the size 5 merino bobble hat"


class KilledBrowser(BrowserTest):
    def expect(self, tab, date, till, hats, tonight):
        def check():
            self.assertEqual(", ".join(tab.texts(".top-bar .date > *")), date)
            self.assertEqual(tab.texts(".till .coins"), [str(till)])
            self.assertEqual(tab.texts("#stock-title"), [f"Your deck: {hats} hats"])
            self.assertEqual(tab.texts(".tonight .deed"), tonight)

        eventually(check)

    def test_a_purchase_is_kept_and_can_be_taken_back(self):
        tab = self.browser.open_tab()
        tab.press("4234c")
        tab.click("Buy the size 5 cashmere bobble hat for 11")
        self.browser.crash()

        tab = self.browser.open_tab()
        self.expect(tab, FIRST_EVENING, 21, 9, [BOUGHT])
        tab.click(f"Take back: {BOUGHT}")
        self.expect(tab, FIRST_EVENING, 32, 8, [])

    def test_a_take_back_and_a_new_season_win_over_a_longer_save_on_disk(self):
        tab = self.browser.open_tab()
        tab.press("4234c")
        tab.click("Buy the size 5 cashmere bobble hat for 11")
        tab.click("Wash the size 6 lambswool bobble hat")
        tab.click("Unravel the size 5 merino bobble hat")
        self.browser.restart()  # This does what a minute's wait would.

        tab = self.browser.open_tab()
        tab.click(f"Take back: {BOUGHT}")
        self.browser.crash()

        tab = self.browser.open_tab()
        self.expect(tab, FIRST_EVENING, 31, 7, [WASHED, UNRAVELED])
        self.assertEqual(tab.texts(".offer:nth-child(2) button:enabled"), ["Buy for 11"])
        tab.start_season(77)
        self.browser.crash()

        self.expect(self.browser.open_tab(), "Monday, Day 1 of 15 · season 77", 10, 8, [])


unittest.main()
