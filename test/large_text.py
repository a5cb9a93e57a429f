#!/usr/bin/env python3
"""The page can be read at font sizes up to 24, in windows from 360 pixels wide."""
import unittest

from support.browser import BrowserTest
from support.words import crowded, cut_short, words_in

FONT_SIZES = [16, 18, 20, 22, 24]

# These include the narrowest window of each layout.
WIDTHS = [360, 420, 500, 641, 760, 860, 981, 1080, 1161, 1280, 1920]

# The keys that lead from each screen to the next. The later ones have longer dates, and more
# visitors and washing.
SCREENS = {
    "the first evening": "4234c",
    "a day with a hat to save, and hats back from the wash": "o",
    "a day with a pom-pom": "coco",
    "a late evening": "co" * 7 + "1234512345c",
    "a day with hats to save for a long date": "o",
    "a busy day": "co",
}


class LargeText(BrowserTest):
    def test_the_first_evenings_advice_and_washing_line(self):
        tab = self.browser.open_tab()
        tab.press("4234c")
        tab.set_font_size(24)
        self.assertEqual(tab.texts(".offer:nth-child(4) .what")[:3], ["gnome", "wash", "mouse"])
        self.assertEqual(tab.texts(".pegged .when"), ["tomorrow", "tomorrow", "on Wed 3", "on Thu 4"])
        for width in [1280, 360, 981]:
            tab.resize(width)
            with self.subTest("the advice", width=width):
                self.assertEqual(cut_short(words_in(tab, ".slip")), [])
            with self.subTest("the washing line", width=width):
                self.assertEqual(crowded(words_in(tab, ".pegged"), gap=18), [])

    def test_no_word_is_cut_short_or_runs_into_another(self):
        tab = self.browser.open_tab()
        tab.keep_still()
        for screen, keys in SCREENS.items():
            tab.press(keys)
            for width in WIDTHS:
                tab.resize(width)
                for size in FONT_SIZES:
                    tab.set_font_size(size)
                    with self.subTest(screen, size=size, width=width):
                        words = words_in(tab, ".top-bar, .play-area, .sidelines, .basket, .stock-cell")
                        self.assertEqual(cut_short(words) + crowded(words, gap=0), [])
                        self.assertEqual(crowded(words_in(tab, ".pegged"), gap=size / 2), [])

    def test_a_plan_that_is_squeezed_by_its_buttons(self):
        tab = self.browser.open_tab()
        tab.press("co" * 13 + "c")
        tab.resize(360)
        tab.set_font_size(19)
        self.assertIn("Not needed", tab.texts(".plan"))
        self.assertEqual(cut_short(words_in(tab, ".plan")), [])

    def test_takings_of_three_digits(self):
        tab = self.browser.open_tab()
        tab.press("1234512345co" * 15)
        tab.resize(360)
        tab.set_font_size(24)
        self.assertGreaterEqual(int(tab.texts(".takings")[0]), 100)
        self.assertEqual(cut_short(words_in(tab, ".results")), [])


unittest.main()
