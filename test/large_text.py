#!/usr/bin/env python3
"""The page can be read at font sizes up to 24, in windows from 360 pixels wide."""
import unittest

from support.browser import BrowserTest
from support.words import crowded, cut_short, words_in


class LargeText(BrowserTest):
    def test_the_first_evenings_advice_and_washing_line(self):
        tab = self.browser.open_tab()
        tab.press("4234c")
        tab.set_font_size(24)
        self.assertEqual(tab.texts(".offer:nth-child(4) .what")[:3], ["gnome", "wash", "mouse"])
        self.assertEqual(tab.texts(".pegged .when"), ["tomorrow", "tomorrow", "on Wed 3", "on Thu 4"])
        for width in [1280, 360, 981]:
            tab.resize(width)
            with self.subTest("the advice", width=width):
                self.assertEqual(cut_short(words_in(tab, ".slip")), [])
            with self.subTest("the washing line", width=width):
                self.assertEqual(crowded(words_in(tab, ".pegged"), gap=18), [])


unittest.main()
