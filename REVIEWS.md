# Reviews

## 2027-01-08, at 14b7941

**I found no bug.**

### What I tried

All but the last were on the built site, in Chromium.

- 26 whole seasons with random evenings, by double click, at four window sizes from 360 to 1920 pixels wide. After each change, including 560 take-backs, the till, basket, deck and "Tonight" agreed with a separate tally. Some 8,700 advice slips agreed with a separate search of the forecast that the page showed.
- Held keys, and some 1,600 double clicks and double taps on Wash and Unravel, where the page can move under the pointer. None made a second move.
- Reloads, two tabs, Back, full storage (which is announced), nine damaged saves and odd season numbers.
- Taking back a purchase from the deck's second page, so that the page goes, and taking back all of a list of 31 changes.
- All 9,999 seasons as Aunt Purl. She finishes each, and none of her advised purchases or washes upsets a route.

### For the owner to decide

"The first evening" is season 1's, reached from a new game by the keys 4, 2, 3, 4 and C.

1. **Should a double click on Undo take back only one change?** On the first evening, buy the size 5 cashmere hat, wash the size 6 and unravel the size 5 merino. Double-click or double-tap the stall's Undo. Both the unraveling and the wash go, and the till has 21. "Take back" counts a double click once. The ticket's "A double click takes back only one change" may mean Undo too, and README.md doesn't say. Both changes can be made again at no loss.
2. **Should later yarn let an unraveling be taken back?** On the first evening, unravel the size 4 lambswool, order a size 4 lambswool bobble hat, and unravel the size 6. The first line is refused with "Your order needs this yarn", though the basket has 6 balls to spare. With the order made last, it's allowed. This is part of README.md's open question.

These limits can also hurt a player. The owner has already accepted them, apart from the killed browser, and I saw each again.

- **A killed browser loses moves.** I played to the first evening, and killed Chromium two seconds later. The whole day was gone, without a word.
- **A damaged save isn't announced.** One that's cut short starts season 1 again.
- **The best buy can spoil a better order.** In season 6, close at once. The best buy has a profit of 3, and taking it turns the best order's profit of 9 into a loss of 7.
- **The best buy can lose money against perfect play.** On season 67's first evening it promises 2. A search of every plan confirms README.md's figures: 67 without it, and 65 with it.
- **The plan can call for a wash that you can't pay for.** In season 78, rummage, close, and buy the hat that has the soap warning. The till has 0, and the reminder to wash shows.

### Small things

- In a window 981 to about 1,000 pixels wide, the deck's table can scroll sideways. At 981, "ready Mon 11" reads "ready Mon 1" until it's scrolled.
- At 360 pixels, the second half of a double click on the first hat's Unravel button can open the deck's "Sort by" menu.
