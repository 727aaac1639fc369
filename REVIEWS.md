# Reviews

## 2027-01-09, at a75eaf0

**No bug found.**

### What was tried

All of it was on the built page, in Chromium, with no test harness.

- 60 random books with every kind of entry, against a separate model in exact fractions. The balances, each plot's liters, cost and earnings, 211 wines' verdicts and 212 of the bench's ranges all agreed. Trials that were written and used left the vessel as the bench had shown it.
- Odd amounts, sums and readings (huge, `-0`, exponents, commas, a vessel listed twice), and names with punctuation, symbols, accents, full-width digits and the book's own keywords.
- Emptying a source and taking the pour back, all 12 sources at once, Escape from many places, replacing a book and canceling, a save from another tab, full storage, and widths from 320 to 1,400 pixels.
- The largest books. One with 150 pressings in one tank and 838 losses loads in a second, so the 145 s that was once seen for such a book in a test seems to be the harness's. The slowest, with 850 bottlings of that tank, took 2.4 s to save, and up to 1.1 s for a click.

### For the owner to decide

Each of these follows README.md, and could still hurt. The lines are added to the family's book, dated 2027.

1. **A point between the thousands empties a tank.** `measure 1.400 L in Tank 1` is taken as 1.4 L with no warning. 4,872.1 L evaporate, and the estate's profit falls by €34,190. `1,400 L` and `€1.400` are both refused. Should a reading that loses nearly all of a vessel to evaporation be questioned?
2. **A reading that agrees with the picture of the cellar can be refused.** That shows 4,874 L in Tank 1 and 999 L in the Old Cask, and measuring either figure is refused, since they hold 4,873.5 L and 998.756 L. No dip is that exact. This bears on README's open question.
3. **A two-digit vintage isn't checked.** `bottle all from Tank 1 as "Red '24" at €10` bottles only 2026 wine, and isn't marked, though the rack itself writes vintages as ’24.
4. **An entry that comes to nothing is dropped without a word.** `lose 100% from Tank 4 to lees` is accepted though Tank 4 is empty, so a mistyped vessel goes unnoticed. The note in `measure 600 L in Barrel 2 # Smells of vinegar` stays in the editor, but "Search the book" doesn't find it.
5. **A book can run out, and there's no way to carry its cellar into a new one.** Repeating the family's 2026 gives 951 steps by the end of 2037, with no measurements. A four-barrel solera, fed by all eight plots and measured and topped up twice a year, was refused as "too tangled" in its 27th year, well short of 1,000 entries.

Two blemishes: at 600 pixels wide the timeline cuts off "Measured 591.5 L in Barrel 2, with 8.5 L lost to evaporation", and in a book of 17 harvests its first two years are written over each other.
