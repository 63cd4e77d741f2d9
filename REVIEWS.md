# Reviews

The five bugs below have since been fixed. The owner chose to leave the other findings as they are, and README.md lists them as limits.

## 2027-01-08, at 1f5234e

Columns and lanes count from 1. Each finding was seen in the built page, in Chromium.

**Tried.** About 1,200 random steps in 40 games of the numbered valleys, with undos, reloads and 56 moves in flight, against a separate model of the rules. The hand, the route, its clearance and the painted numbers always agreed. Also: building in flight by mouse, touch and keyboard; a second tab, a killed browser, full storage and Start again in flight; keys under each dialog; odd run numbers; damaged saves, once and twice; a hint after 1,001 moves (0.8 s); all the mist filled at the 100th flag (0.3 s for an undo); and the signs along the known way in all 84 valleys and 100 runs. I found no fault in the canopy or the choice of route, and no lost or doubled tile.

### Bugs, worst first

**1. A sign that moves off a rock can end up on another tile.**
- Input: in run 5 of the Endless Valley, at 1280 by 800, lay these as (column, lane). Dark field (2, 3), meadows (3, 2) and (4, 3), and leap. Dark field (6, 5), meadow (7, 4), dark field (8, 3), meadow (9, 2), and leap. Dark field (11, 2), lake (12, 3), dark field (13, 4) and slope (14, 5). That's the run's own way. Look at the slope at (15, 4), behind the ▲6 cliff.
- Right: README.md says that the sign "moves to a part of its own tile that shows", and the ticket asks that it be plain which tile it belongs to. SPEC.md has height gained or lost "as each tile shows".
- Seen: its "+1 ▲1" is on the lake at (15, 2), touching the lake's own "−3", so the lake shows two lifts. Its white 10 is on the meadow at (16, 3), which is reached at 9. Pointing at those labels names the lake and the meadow. The dashes are drawn, but mostly over the cliff.
- It's common. In 21 of the first 100 runs, the middle of some sign leaves its tile on the known way to the sixth flag. In run 4, when the route to the fifth flag is ready, the "+1 ▲1" of the slope at (31, 4) is on the dark field at (32, 3), just under that field's "+2".

**2. In flight, the spoken description names a plume that has been caught.**
- Input: in run 1, lay the dark field at (2, 3) and meadows at (3, 2) and (4, 3). Reload, press L, then Right, Right and Up, and wait a second and a half.
- Right: no plume, since it has been caught, and the heading already counts it.
- Seen: "Column 3, lane 2. Meadow, −1. Out of reach. Plume at height 5.", beside "1 plume", until the landing.

**3. One bad move in a run's save stops the whole page.** It takes an edited save, so few players could meet it.
- Input: set the save ("stet-account/:unsent/journey" in local storage) to `{"endless":{"is_open":true,"moves":[{"lay":["meadow",{"column":9223372036854775807,"lane":2}]}]}}`, and load the page.
- Right: README.md says that the game stops before a refused move, with a notice. The same move in valley 1 does that.
- Seen: a panic. The page has only "Something went wrong.", at every reload, so no other valley can be opened.

### For the owner to decide

- **Should a landing change the chosen tile?** In a new game, open run 1, click (2, 3), (3, 2) and (4, 3) without choosing a card, and leap. The Lake card is lit in flight. Move to (6, 5) with the arrows, and press Enter just after the landing: a dark field is laid, since the choice has gone back to that card. It can be picked up again. If 4 was pressed in flight, the lake stays chosen.
- **May a lake or a cliff have to wait in flight?** The ticket says that the usual rules decide. Just after that same leap, the lake is refused at (3, 4), since it would cool the dark field ahead. README.md gives the rule and its reason.
- **Should moves that were left out be kept aside?** With the second of a run's 170 saved moves changed to a leap, the notice says that 169 were left out. The next tile then erases them, with no question and no copy, though an unreadable save does get a copy. The notice doesn't say that this will happen.
- **Should a route's tag move off a rock too?** Only signs do. Where the route crosses a tile behind a ▲6 cliff, its tag is painted on that cliff's top. I saw it with all the mist filled, and on no known way.

## 2027-01-08, a second look, at 93a8bb3

The code is the same as above, and those findings weren't tried again. Each of these was seen in the built page, in Chromium. A phone here is Chromium's emulation of one, with touch.

**Tried.** Eleven phone and tablet sizes, and the chapters' hints on two of them; odd pinches, a long press, a drag that ends off the canvas, double clicks and a held Enter; turning the phone, and leaving the page and coming back, in flight; a landing under a dialog; blocked storage; a notice among many refusals; dark mode, forced colors and other keyboard layouts. In 1,164 positions on the known ways of all 84 valleys and 30 runs, no label covered another, and the perched chick covered none. In 4,800 random clicks, keys, zooms and resizes over 80 games, nothing panicked, and a reload at the end of each gave the same hand and figures. I found no fault in the rules.

### Bugs, worst first

**1. On a small phone, the heading hides the chick and swallows taps on the land.**
- Input: open a new game at 320 by 568. Tap Hint, and then tap the marked cell, (4, 3).
- Right: a dark field is laid, as the hint says. The cell is in plain view, with no button on it, and the page's own tests use windows this narrow.
- Seen: nothing happens, and no reason is given. Lanes 1 to 4 take no taps, even where no button is drawn, and the chick is hidden under "0 feathers". For 43 of the seven chapters' 73 hinted tiles, a tap on the middle of the marked cell lays nothing. Dragging the valley down from a front lane gets round it.
- At 375 by 553, about what an iPhone SE leaves for a page, valley 1's chick is still hidden, and lanes 1 and 2 are blocked in valleys 1 and 5. In valley 5, a tap on the cell at (6, 1) opens the list of valleys. Neither had a blocked cell at 360 by 640 or 375 by 667, and run 1 had none on any upright phone.

**2. On a small phone that's on its side, a refusal's reason runs off the top of the screen.**
- Input: at 640 by 280, which is a 640 by 360 phone less the browser's bars, open valley 1 and tap the foot of the nest, (1, 4).
- Right: "You can only pick up tiles that you've laid since the last leap." The ticket says that a refusal gives its reason.
- Seen: only "laid since the last leap.", over the heading's buttons. At 568 by 250 none of it shows.
- A second refusal goes above the first. At 667 by 320, in run 1, tap (1, 4) and then the cloud at (12, 3). The cloud's reason is wholly off the screen, so the only one in view is the wrong one.

### For the owner to decide

- **Should a double click in the list of valleys make a move?** In a new game at 1280 by 800, double-click the middle of the button "3. Windward Slopes". The second click reaches the valley, and lays and saves a meadow at (8, 3). That can be undone. But if the valley's save had been cut short, the click also ends the notice before it can be read, and erases the moves that were left out: ten of eleven, with the second changed to a leap.
- **Should the spoken description name the eyrie?** The goal is "the red flag", but valley 1's is only "Column 10, lane 3. Ledge, land 5–6.", in the same words as its nest. At 1280 by 800 there's no marker to name it either. A run's flags are named.
- **Should L and H work on a keyboard that isn't Latin?** With the key events of a Russian layout, they do nothing, though Ctrl+Z works. The buttons can be used instead.
