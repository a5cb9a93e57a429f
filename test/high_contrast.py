#!/usr/bin/env python3
"""The forecast and the order form can be read in a dark or a light high-contrast theme."""
import unittest

from support.browser import BrowserTest, Tab
from support.pictures import contrast, faint, pictures

GIANTS_OF_THU_4 = '.column[aria-label^="Thu 4"] .cell:last-child .hatless'
TROLL_OF_WED_3 = '.column[aria-label^="Wed 3"] .cell:last-child .met'


class DarkTheme(BrowserTest):
    theme, background = "dark", (0, 0, 0)

    def play(self, keys):
        tab = Tab(self.browser)
        tab.resize(1280, 1100, scale=2)
        tab.force_colors(self.theme)
        tab.load()
        tab.press(keys)
        return tab

    def is_inked(self, color):
        return contrast(color, self.background) >= 4.5

    def are_solid(self, tab, selector):
        return [self.is_inked(it.at(0.5, 0.5)) for it in pictures(tab, selector)]

    def test_the_first_evenings_forecast(self):
        tab = self.play("4234c")
        self.assertEqual(faint(tab, ".forecast :is(.date, .size)", 20), [])
        self.assertEqual(faint(tab, f"{GIANTS_OF_THU_4}, {TROLL_OF_WED_3}, .legend i", 7), [])
        self.assertEqual(self.are_solid(tab, f"{GIANTS_OF_THU_4}, .key-hatless"), [True] * 3)
        self.assertEqual(self.are_solid(tab, f"{TROLL_OF_WED_3}, .key-met"), [False] * 2)

    def test_the_order_form_shows_what_is_chosen(self):
        def filled_choices():
            choices = zip(tab.texts(".choice"), pictures(tab, ".choice"))
            return [text for text, picture in choices if self.is_inked(picture.at(0.5, 0.12))]

        tab = self.play("4234c")
        self.assertEqual(filled_choices(), ["7", "Lambswool 0", "bobble hat"])
        tab.click("Size 4")
        self.assertEqual(filled_choices(), ["4", "Lambswool 0", "bobble hat"])


class LightTheme(DarkTheme):
    theme, background = "light", (255, 255, 255)


unittest.main()
