# From Vineyard to Bottle

This is a winery's dashboard, which shows which plots pay their way. It replays a cellar book, and follows each plot's grapes through every pressing, blend, loss and bottling. It comes with a made-up family's book, which you can change or replace.

It's a page with no server, written in Stet, and has only been tried in Chromium. To start it, run this, and open http://127.0.0.1:8080.

    stet run --watch

## Follow a wine from its plots

Click **Edit the book**, replace all of its text with this, and click **Use this book**.

```
2027-09-01 press 1200 L from Chapel Hill into Tank 4 costing €6000
2027-09-02 press 300 L from Windmill into Keg costing €6000
2027-09-20 write off €900 on River Flat  # Frost.
2027-10-01 lose 50 L from Tank 4 to lees
2027-11-01 move 550 L from Tank 4 into Barrel 1
2028-02-01 measure 540 L in Barrel 1
2028-02-01 top up Barrel 1 from Keg
2028-06-01 bottle all from Barrel 1 as "Chapel Hill Syrah" at €12 naming 2027
```

1. The top of the page shows 1,500 L pressed, 600 L bottled, 60 L lost and 840 L in the cellar. The estate's details say "So far, Windmill and River Flat don't pay their way."
2. **Click the bottle** under "The wines". The charts reshape to its contents, and its journey leads back to both pressings. It has a "!", because the topping up made it a tenth Windmill. Its verdicts are "2027 100.00% meets 90%", "Chapel Hill 90.00% misses 95%" and "Syrah 90.00% meets 85%".
3. **Click Windmill** on the map to see where its juice went. It has earned €960 and cost €1,200 to grow, which is a loss of €240.

You can also click a grape, a year or a vessel, and Escape goes back to the whole estate. Press **Replay**, or drag the timeline, to see the cellar and the accounts after any entry. To get the first book back, use **Start from the family's book** in the editor.

### Write an entry

Each line has a date, such as `2027-09-01`, and then one of these seven entries. What's in brackets may be left out.

| Entry | What it does |
|-|-|
| `press LITERS from PLOT into VESSEL costing SUM` | It adds a plot's juice, with what that cost to grow. |
| `move AMOUNT from VESSELS into VESSEL` | It transfers or blends wine. |
| `top up VESSELS from VESSEL` | It fills each vessel to the brim. |
| `lose AMOUNT from VESSELS to CAUSE` | It records a loss. |
| `measure LITERS in VESSELS [after CAUSE]` | It records what a vessel really holds. |
| `bottle AMOUNT from VESSEL as "NAME" at SUM [naming NAMES]` | It fills bottles, at a price for each. |
| `write off SUM on PLOT` | It records the cost of a failed harvest. |

An amount is liters (`12.5 L`), a share of the vessel's wine (`2%`) or `all`. A cause is `evaporation`, `lees` or `spillage`. The names are plots, grapes or years, and a list has commas between its items. The plots and the vessels are fixed, and are those on the map and in the cellar.

### Try a blend

Click a vessel, and then **Try a blend**. The bench opens further down, and starts from the cellar at the timeline's entry. Tick what the label is to name, and read what each source may give. Pour a source's Least or Most, or type the liters. **Write it in the book** then opens your pours in the editor.

## The rules

A *harvest* is one plot's grapes of one year. Volumes are whole milliliters and mixtures are exact fractions, so no transfer rounds a mixture.

### What must always hold

1. Liters pressed always equal liters bottled, lost and still in the cellar.
2. Wine drawn from a vessel, even by evaporation, has that vessel's mixture at that moment.
3. Every labeling threshold, for one name or for several grapes together, is judged before any percentage is rounded.
4. A write-off raises the cost of its plot, its grape, its year and the estate by exactly its sum, and changes no other cost, and no liter, mixture, verdict or sale.
5. A saved book that stops replaying keeps its text.
6. An amount is in a source's range exactly when it can be moved and then leaves every verdict met, judged before any rounding.
7. Once a trial's lines are saved as written, the vessel has exactly the volume, mixture and verdicts that the bench showed.
8. Trying a blend changes no book, draft, liter or euro.
9. In a book that's accepted, a vessel holds exactly the measured volume just after its `measure` entry.
10. A measurement changes no mixture, no other vessel, and no wine that's already bottled.
11. No book that another tab saved is replaced without asking, even after a failed save.
12. After "Use this book" closes the editor, either the browser holds exactly that book, or the page warns that it doesn't.

### The book

- Entries go in order of date, and a pressing or a write-off belongs to its date's year. A # always begins a note, so a wine's name can't have one.
- An amount or a reading applies to each vessel in a list, so `move 100 L from Tank 4, Tank 5 into Old Cask` moves 200 L. A share is rounded down to a milliliter.
- A point is always a decimal point. A volume may have three decimals, so `1.400 L` is 1.4 L. A sum may have two, so `€10.850` is refused. A sum is at most €1,000,000.
- An entry is refused if there's too little wine or room for it, if it pours a vessel into itself, or if it's a move or a bottling that comes to nothing. A topping up may come to nothing. Whatever comes to nothing has no step on the timeline, but still counts as an entry.
- Only whole 0.75 L bottles are filled, so `bottle 100 L` fills 133 and leaves the rest. `bottle all` loses any dregs as lees, while `bottle 100%` leaves them for the vessel's next wine.
- A book needs a pressing or a write-off, and may have nothing but write-offs. It has at most 1,000 entries, where each vessel in a list counts as one, and `bottle all` as two. It's refused sooner if its fractions grow so long that they'd freeze the page.

### Losses and measurements

- A `lose` line is refused if all its vessels are empty as it begins. Otherwise a percentage or `all` passes over the empty ones, so a mistyped vessel in such a list isn't caught. A loss in liters has to find them in every vessel.
- A measurement's reading is in liters, and may be 0 L or agree with the book. The difference from the book's figure is a loss like any other, to evaporation unless `after` names another cause. It's worked out afresh if an earlier line changes.
- A reading above the book's figure is refused with that figure, even if it's over by a milliliter, or only because an earlier line has changed. The extra wine was never pressed, so it would break the balance.

### Labels

- A label is held only to what it names. That's what follows `naming`, and any plot, grape or year in the wine's name, whatever punctuation or numbers come between its words. Whatever is named twice counts once.
- A year in a name is a number from 2000 to 2099 with no letter or digit touching it, so "Cuvée 1892", "Lot 20270", "B2027" and "Red '24" name none. The bottle shows the first year in the name, and the wine's title is then its name alone.
- Each name gets a *verdict*, and a bottle has a "!" if any of them misses. A plot needs 95% of the wine, a grape 85% and a year 90%, and the sliders under the bottles change those thresholds. Exactly the threshold is enough, so the family's Viognier 2024 passes with 85%, while Viognier 2023 misses with 84.96%.
- Plots and years are judged one by one. Two or more grapes are judged together, by the sum of their shares against the grape threshold. Each then has its own verdict against 5%, which no slider changes.

### Money

- Every bottle counts as sold on the day that it's filled, and its price is what the family keeps. Plots share a wine's sales by volume.
- A harvest costs what all its pressings did. That's spread over its liters, and counts as they're bottled or lost, so wine in the cellar is neither a cost nor an earning yet.
- A write-off counts in full from its entry on, and is never spread over liters, even if the plot is also pressed that year. A plot, a grape or a year that has only write-offs shows 0 L and its loss.
- "A liter earns" is the average price of a liter of the plot's bottled wines, weighted by its exact liters in each, however faint a trace that is. It's rounded to the nearest cent, and half a cent goes up.

### Figures and searching

- A balance is rounded so that it adds up. That can move a figure by up to a liter and a half, or make it dip by a liter, as the family's "Bottled" does on June 12, 2022. Other figures are rounded one by one, so a column may not quite add up.
- A verdict's figure has two decimals, and is rounded down. Where a plot, a grape or a year has a verdict of its own, the charts, the map and the bench's blend give that figure.
- "Search the book" finds the entries that have all of your words. A vessel's name, in capitals or not, only matches that whole name, in an entry or its note. So "Tank 1" finds neither Tank 3 on the 1st, nor a note on "Tank 12".

### The bench

- The bench gives the verdicts that a bottle of the blend would get, and follows the sliders. An empty vessel has none. It offers every harvest year in the book, and any other that's still ticked.
- The rest of the page goes on showing the real cellar. While the bench is open, the vessel's charts and the map give verdicts' figures for whatever is ticked, from the wine that's really there.
- Each other vessel that holds wine is a *source*. Its *range* is the least and the most that it may give, to the milliliter, and comes with all that stops more going in: a verdict, a full vessel or the source running out. With nothing ticked, only room and supply count.
- The table of sources gives just the grapes that each one holds, in the grape chart's order. Whatever is ticked, their shares are rounded as that chart rounds one with no verdict, and a trace is "<0.1%". The list to pour from has only the sources' names.
- Liters are typed as in the book, with no commas. A pour may be outside the range, since a blend may take several, but one that the book would refuse is refused. The last pour can be taken back, again and again.
- Moving the timeline, changing the book or choosing something else drops the pours, and keeps the ticks. Closing the bench keeps both, and a reload loses both.
- "Write it in the book" opens an ordinary draft that ends with a `move` line for each pour, dated as the last entry that's written there. The limits on a book's size only apply once that's used. Writing needs a pour and the book's last entry, and doesn't work while a draft is put away or the saved book doesn't replay. The bench says which is in the way.

### Editing and saving

- Your book and your thresholds are kept in your browser. A draft is only saved by "Use this book", which goes back to the whole estate. If the book is refused, nothing is saved, and the editor scrolls to the line that's wrong.
- In the editor's text, Escape and then Tab moves on. Elsewhere in the editor, Escape puts a draft away, and Cancel throws it away. You're asked before anything else loses it.
- If your saved book stops replaying, the page says so and shows the family's. The editor opens your whole text, at the line that's wrong.
- If the browser's storage is full or blocked, a warning near the top says that the book isn't kept, and that its text can be copied from the editor. It can't be dismissed, each failed save scrolls to it, and the browser asks before you leave. It goes once the browser holds that book, or a later one is kept.
- A failed save never spoils the next, which is kept if there's room. If you agreed to replace another tab's book and that save failed, you aren't asked about the same book again.
- Thresholds that weren't kept have a warning of their own, under the sliders. Their next save keeps all three as the page shows them.
- A phone may not ask before a reload, and a browser that's killed can lose a draft, or a book that was saved in its last minute.

## What's proved, and what's only tested

`stet prove` proves these things of entries that have already been read.

- **The cellar.** The milliliters always balance, and so do a balance's rounded figures. Wine that's drawn has its vessel's mixture, and the vessel that receives it gains exactly that wine.
- **The replay.** An accepted book is replayed in order, and each entry moves what it asks for, in whole milliliters or bottles. A loss only comes to nothing on a line that began with wine. A measurement leaves just what it read, and changes no mixture and no other vessel.
- **Labels.** A verdict is met just when the exact share reaches its threshold, and a wine misses just when one of its verdicts does. A wine that's wholly of one plot, grape or year always earns that name.
- **The bench.** A pour works as a move does, and the ranges keep rule 6.
- **Money.** A wine's sales are shared among its harvests by volume, to about a cent each and with no cent lost. A plot, a grape or a year earns just its own harvests' part. A write-off's sum goes to its own four costs, and to no other.
- **Saving.** A save only replaces a book that it's told you knew of. Finding the browser's book, and telling it the right ones, are only tested.

The proofs rely on the tables of plots and vessels, and on Stet's libraries. They don't say that the page can never stop with an error. That a plot's, a grape's or a year's liters balance is checked on every call, to within 2 mL.

Take everything else as only tested, by `stet test`, which needs Chromium. That includes reading a book and what its labels name, accepting every sound book, the charts' shares, what a liter earns, the lines that a trial writes, the rest of saving, and all that's drawn on the page. It also includes each plot's liters and the spreading of its costs, and so the profits and which plots pay their way. The tests compare the page's working with a plain model that shares none of its code, after every line of the family's book and of random books.

A few blemishes are known. In high contrast, the plot chart's chosen row is hard to read, and some bars vanish. A pasted no-break space in `100 L` is refused with a reason that shows nothing wrong. The timeline can cut off a long sentence in a narrow window, and its years can overlap in a long book.

## The code

It's all in site/src, and `stet release` writes the site to site/dist. Each file's tests are beside it, and the page tests share page_helpers.tests and samples.tests. The code uses this page's words, except that a source's range is an `Allowance`, a plot, a grape or a year is an `Origin`, and the list of verdicts has the id `checks`.

| For | Files |
|-|-|
| The rules | estate, mixture, cellar, label |
| Trying a blend | trial, allowance |
| The book and its replay | verdier.txt, book, words, history, refuse |
| What's worked out from that | balance, bottling, account, liter_prices, tally, focus, trail, lanes, narration, mentions, figures |
| The page's state | open_book, replay, selection, house_rules, bench |
| What's drawn | app, and views/ |
| The longer proofs | proofs/ |
| The plain model, and the tests that use it | model, fraction, drawn_books, agreement |

It uses Stet's look, icons, tooltips, dialog, data_table and code_view. It leaves out these parts:

- zoomable, since the map and the cellar fit their frames, and a journey is made legible by choosing one wine.
- panes, since the page scrolls as one and the details need no resizing.
- tree_view, since a plot's wines are one level deep, which `<details>` covers.
- combobox's MultiSelect, since the bench's twenty or so names are quicker to tick when they're all in sight.
- shortcuts, since Escape is the only one.
