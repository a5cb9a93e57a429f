#!/usr/bin/env python3
"""The forecast and the order form can be read in a dark or a light high-contrast theme."""
import unittest

from support.browser import BrowserTest, Tab
from support.pictures import contrast, faint, pictures

GIANTS_OF_THU_4 = '.column[aria-label^="Thu 4"] .cell:last-child .hatless'
TROLL_OF_WED_3 = '.column[aria-label^="Wed 3"] .cell:last-child .met'

# The keys that lead from each screen to the next.
SCREENS = {
    "the first day": "42",
    "the first evening": "34c",
    "an evening with past days in the forecast": "oc" * 10,
    "the last day": "oc" * 3 + "o",
    "the results": "c",
}


class DarkTheme(BrowserTest):
    theme, background = "dark", (0, 0, 0)

    def play(self, keys):
        tab = Tab(self.browser)
        tab.resize(1280, 1100, scale=2)
        tab.keep_still(self.theme)
        tab.load()
        tab.press(keys)
        return tab

    def is_inked(self, color):
        return contrast(color, self.background) >= 4.5

    def are_solid(self, tab, selector):
        return [self.is_inked(it.at(0.5, 0.5)) for it in pictures(tab, selector)]

    def test_the_first_evenings_forecast(self):
        tab = self.play("4234c")
        self.assertEqual(faint(tab, ".forecast :is(.date, .size)", 20), [])
        self.assertEqual(faint(tab, f"{GIANTS_OF_THU_4}, {TROLL_OF_WED_3}, .legend i", 7), [])
        self.assertEqual(self.are_solid(tab, f"{GIANTS_OF_THU_4}, .key-hatless"), [True] * 3)
        self.assertEqual(self.are_solid(tab, f"{TROLL_OF_WED_3}, .key-met"), [False] * 2)

    def test_every_chart_on_every_screen(self):
        tab = self.play("")
        for screen, keys in SCREENS.items():
            tab.press(keys)
            with self.subTest(screen, part="text"):
                self.assertEqual(faint(tab, "svg text", 7), [])
            if screen == "the results":
                continue

            with self.subTest(screen, part="marks"):
                self.assertEqual(faint(tab, ".cell circle, .legend i", 7), [])
                self.assertEqual(faint(tab, ".cell .party", 4.5), [])

            # This includes the dots that are on a party, or on the thread.
            with self.subTest(screen, part="dots"):
                self.assertEqual(set(self.are_solid(tab, ".hatless")), {True})
                self.assertEqual(set(self.are_solid(tab, ".met, .key-met")), {False})

    def test_each_mark_of_the_legend_looks_like_its_own_and_no_other(self):
        def look(selector):
            """The color of its rim and of its inside, and whether it reaches into its corners."""
            picture = pictures(tab, selector)[0]
            edge = [picture.at(0.5, step / 100) for step in range(15)]
            corner = [picture.at(step / 100, step / 100) for step in range(5)]
            rim = max(edge, key=lambda color: contrast(color, self.background))
            return rim, picture.at(0.5, 0.35), any(map(self.is_inked, corner))

        tab = self.play("4234c")
        tab.resize(1280, 800, scale=4)
        marks = [GIANTS_OF_THU_4, TROLL_OF_WED_3, '.column[aria-label^="Wed 8"] .party']
        keys = [look(key) for key in [".key-hatless", ".key-met", ".key-party"]]
        self.assertEqual(keys, [look(mark) for mark in marks])
        self.assertEqual(len(set(keys)), 3)

    def test_the_order_form_shows_what_is_chosen(self):
        def filled_choices():
            choices = zip(tab.texts(".choice"), pictures(tab, ".choice"))
            return [text for text, picture in choices if self.is_inked(picture.at(0.5, 0.12))]

        tab = self.play("4234c")
        self.assertEqual(filled_choices(), ["7", "Lambswool 0", "bobble hat"])
        tab.click("Size 4")
        self.assertEqual(filled_choices(), ["4", "Lambswool 0", "bobble hat"])


class LightTheme(DarkTheme):
    theme, background = "light", (255, 255, 255)


unittest.main()
