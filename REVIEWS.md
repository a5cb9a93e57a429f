# Reviews

## 2027-01-08, at 14b7941

**I found no bug.**

### What I tried

All but the last were on the built site, in Chromium.

- 26 whole seasons with random evenings, by double click, at four window sizes from 360 to 1920 pixels wide. After each change, including 560 take-backs, the till, basket, deck and "Tonight" agreed with a separate tally. Some 8,700 advice slips agreed with a separate search of the forecast that the page showed.
- Held keys, and some 1,600 double clicks and double taps on Wash and Unravel, where the page can move under the pointer. None made a second move.
- Reloads, two tabs, Back, full storage (which is announced), nine damaged saves and odd season numbers.
- Taking back a purchase from the deck's second page, so that the page goes, and taking back all of a list of 31 changes.
- All 9,999 seasons as Aunt Purl. She finishes each, and none of her advised purchases or washes upsets a route.

### For the owner to decide

"The first evening" is season 1's, reached from a new game by the keys 4, 2, 3, 4 and C.

1. **Should a double click on Undo take back only one change?** On the first evening, buy the size 5 cashmere hat, wash the size 6 and unravel the size 5 merino. Double-click or double-tap the stall's Undo. Both the unraveling and the wash go, and the till has 21. "Take back" counts a double click once. The ticket's "A double click takes back only one change" may mean Undo too, and README.md doesn't say. Both changes can be made again at no loss.
2. **Should later yarn let an unraveling be taken back?** On the first evening, unravel the size 4 lambswool, order a size 4 lambswool bobble hat, and unravel the size 6. The first line is refused with "Your order needs this yarn", though the basket has 6 balls to spare. With the order made last, it's allowed. This is part of README.md's open question.

These limits can also hurt a player. The owner has already accepted them, apart from the killed browser, and I saw each again.

- **A killed browser loses moves.** I played to the first evening, and killed Chromium two seconds later. The whole day was gone, without a word.
- **A damaged save isn't announced.** One that's cut short starts season 1 again.
- **The best buy can spoil a better order.** In season 6, close at once. The best buy has a profit of 3, and taking it turns the best order's profit of 9 into a loss of 7.
- **The best buy can lose money against perfect play.** On season 67's first evening it promises 2. A search of every plan confirms README.md's figures: 67 without it, and 65 with it.
- **The plan can call for a wash that you can't pay for.** In season 78, rummage, close, and buy the hat that has the soap warning. The till has 0, and the reminder to wash shows.

### Small things

- In a window 981 to about 1,000 pixels wide, the deck's table can scroll sideways. At 981, "ready Mon 11" reads "ready Mon 1" until it's scrolled.
- At 360 pixels, the second half of a double click on the first hat's Unravel button can open the deck's "Sort by" menu.

## 2027-01-08, at c2eb40d

**I found no bug.** This review looks where the one above didn't. I didn't try README.md's limits again.

### What I tried

All but the scores to beat were on the built site, in Chromium.

- **The day and the results.** In 25 random seasons played by keys, some 7,000 cards' fees, the queue, the price of a rummage, the washing line, the final accounts, the best takings and the player's line on the chart agreed with a separate tally. The forecast never changed. Its dots agreed with the deck's plan, and 1,200 threads with their slips. On 118 evenings the page matched a freshly loaded one.
- **Real old saves.** I played 16 games on the builds from before yarn (b565ca8) and before "Take back" (3c1e6a5), and opened each in this one. All came back the same, and their last evening's changes could be taken back. A tab left open on the older build doesn't overwrite a newer save, and says that it couldn't save.
- **The scores to beat.** A checksum of all 9,999 is the same as before yarn.
- **Whether "Take back" can move Undo under the pointer,** since Undo counts both halves of a double click. In 1,490 tries, in windows from 360 to 2560 pixels wide and with decks down to one hat, it came no nearer than 190 pixels.
- **Keys:** Enter held on a card, Rummage, Buy, Order, Undo and New season; Ctrl, Alt, Caps Lock and the number pad; and keys in a dialog, a radio button and the "Sort by" menu. None made an unwanted move.
- **Browser settings:** blocked storage (which is announced), dark mode, high contrast, large text, a screen 320 pixels wide and a phone on its side.
- **The released site,** under its own security policy. With 37 hats on the last evening and the processor slowed six times, a move took about half a second at most.

### For the owner to decide

1. **Should the game work in a high-contrast theme?** Turn on forced colors with a dark theme (I used Chromium's emulation), and go to the first evening. The forecast's dates, sizes and "no hat" dots are dark brown on black, and can hardly be seen. Two of the legend's three marks vanish, and the order form's buttons don't show which are chosen. Neither the spec nor README.md promises this, but such a player can't buy against the forecast.
2. **Should two presses of Enter give up a season?** Tab to "New season" and press Enter twice. The dialog opens with a random number filled in and focused, so the second press starts that season, and the old one can't be got back. The dialog does warn of it, and neither a held Enter nor a double click gets past it.

### Small things

- With the browser's font size at 24, in a window 1280 pixels wide, the slips cut "wash" to "w…" and "gnome" to "g…". The washing line's labels also run together, so that "7 → 6" and "6 → 5" read as "7 → 66 → 5".
