# Reviews

## 2027-01-09, at a75eaf0

**No bug found.**

### What was tried

All of it was on the built page, in Chromium, with no test harness.

- 60 random books with every kind of entry, against a separate model in exact fractions. The balances, each plot's liters, cost and earnings, 211 wines' verdicts and 212 of the bench's ranges all agreed. Trials that were written and used left the vessel as the bench had shown it.
- Odd amounts, sums and readings (huge, `-0`, exponents, commas, a vessel listed twice), and names with punctuation, symbols, accents, full-width digits and the book's own keywords.
- Emptying a source and taking the pour back, all 12 sources at once, Escape from many places, replacing a book and canceling, a save from another tab, full storage, and widths from 320 to 1,400 pixels.
- The largest books. One with 150 pressings in one tank and 838 losses loads in a second, so the 145 s that was once seen for such a book in a test seems to be the harness's. The slowest, with 850 bottlings of that tank, took 2.4 s to save, and up to 1.1 s for a click.

### For the owner to decide

Each of these follows README.md, and could still hurt. The lines are added to the family's book, dated 2027.

1. **A point between the thousands empties a tank.** `measure 1.400 L in Tank 1` is taken as 1.4 L with no warning. 4,872.1 L evaporate, and the estate's profit falls by €34,190. `1,400 L` and `€1.400` are both refused. Should a reading that loses nearly all of a vessel to evaporation be questioned?
2. **A reading that agrees with the picture of the cellar can be refused.** That shows 4,874 L in Tank 1 and 999 L in the Old Cask, and measuring either figure is refused, since they hold 4,873.5 L and 998.756 L. No dip is that exact. This bears on README's open question.
3. **A two-digit vintage isn't checked.** `bottle all from Tank 1 as "Red '24" at €10` bottles only 2026 wine, and isn't marked, though the rack itself writes vintages as ’24.
4. **An entry that comes to nothing is dropped without a word.** `lose 100% from Tank 4 to lees` is accepted though Tank 4 is empty, so a mistyped vessel goes unnoticed. The note in `measure 600 L in Barrel 2 # Smells of vinegar` stays in the editor, but "Search the book" doesn't find it.
5. **A book can run out, and there's no way to carry its cellar into a new one.** Repeating the family's 2026 gives 951 steps by the end of 2037, with no measurements. A four-barrel solera, fed by all eight plots and measured and topped up twice a year, was refused as "too tangled" in its 27th year, well short of 1,000 entries.

Two blemishes: at 600 pixels wide the timeline cuts off "Measured 591.5 L in Barrel 2, with 8.5 L lost to evaporation", and in a book of 17 harvests its first two years are written over each other.

## 2027-01-09, a second look, at 82775a2

**One bug, which needs a rare start. No wrong liter, verdict or profit was found.**

### The bug

**After one failed save, a tab can stop saving for good, and not say so.** Start with the family's book, and add each line at its end.

1. Fill the site's `localStorage` with other keys. In tab A, use a book with `2027-09-01 press 100 L from Windmill into Tank 6 costing €5000`. The page rightly says that it couldn't be saved. Dismiss that.
2. Remove the other keys, so that there's room. Open tab B, use a book with `2027-09-20 write off €15900 on River Flat`, and close the tab.
3. In tab A, add `2027-09-01 press 200 L from Windmill into Tank 6 costing €5000`, and click "Use this book".

*The right answer* is to ask "Replace the book that another tab saved?", and to keep A's book if that's agreed. README.md says that your book is kept in your browser, that a save is refused if a different book has been saved meanwhile, and that you're asked before that one is replaced.

*What it did:* the editor closed with no question and no notice, and the page showed 84,120 L pressed, just as after a good save. But the browser still held B's book, and further saves in A didn't change that. A reload brought only the browser's own question about leaving, and after it both pressings were gone. Without tab B's save, A's next save is kept.

### What was tried

All of it was on the released page, in Chromium, and in places that the first review didn't list.

- 40 random books against a separate model in exact fractions, at 120 moments along their timelines, with the thresholds moved between 50% and 100%. The accounts of plots, grapes and years, losses by cause, the table of plots, the charts' shares, the count of misses and the pressings behind 271 journeys all agreed, apart from the trace of wine below.
- 2,500 random clicks, pours and timeline moves, while another tab kept replacing or damaging the book. Nothing panicked, and each typed pour came from the source that was shown.
- Full or blocked storage with a second tab and with retries, Back after another tab's save, and undo in the editor.
- Searching and sorting the tables, dates from the year 0 to 9999, pasted control characters, other time zones and languages, dark mode, high contrast and a phone on its side.

### For the owner to decide

1. **Only the first failed save is announced.** If the browser blocks site data or has no room, then once that notice is dismissed, every later save looks like a good one. The browser does ask before a reload, but README.md says that a phone may not. Should the page keep saying that the book isn't kept?
2. **A later pressing can turn a loss into a profit, with nothing more sold.** Press 750 L from Windmill costing €12000 and bottle it at €10, and Windmill has lost €2,000. Press 750 L more that year costing €0, as when the year's bill is on the first line, and it has made €4,000. This follows the rule that a harvest's cost is spread over its liters.
3. **A wine that's named after two plots always misses,** unless it's exactly half of each and the slider is at 50%. "Chapel Hill & Stone Terrace", made of just those two, is held to 95% of each. Should plots be judged together, as grapes are?

Four blemishes:

- Searching the book for "Tank 1" gives 206 of the 312 entries, since it matches "Tank" and any "1" apart.
- In high contrast, the chosen row of the plot chart is white on cream, and the bars of the years and of "Where its juice went" vanish.
- "A liter earns" is off for a plot that has only a trace in bottles: €60.00 for 1.2 mL that earned €46.56 a liter.
- A pasted no-break space in `100 L` is refused as "“100 L” isn't an amount", which shows nothing wrong.
