# From Vineyard to Bottle

A winery's dashboard. It replays six harvests from a made-up cellar book, and carries each vessel's mixture through every pressing, transfer, loss and bottling, to find which plots pay their way.

It's a page with no server, written in Stet. Stet's pages are experimental, and this one has only been tried in Chromium.

    stet run --watch    # serves it at http://127.0.0.1:8080
    stet prove          # proves the claims
    stet test           # runs the tests, which need Chromium
    stet release        # writes the site to site/dist

## Using it

- **Click a bottle,** and the charts of plot, grape and harvest year reshape to its contents. Its journey is drawn back to the pressings that it came from.
- **Click a plot** to see where its juice went and what it earned. A grape or a year in the charts does the same, and a tank or a barrel shows its mixture. Escape goes back to the whole estate.
- **Press Replay,** or drag the timeline, to see the cellar and the accounts as they stood after any entry.
- **A bottle with a "!" misses a labeling threshold.** Viognier 2023 is 84.96% Viognier and misses, while Viognier 2024 is exactly 85% and passes. The sliders under the bottles change the thresholds.
- **Click a vessel, and then Try a blend,** to see what may go into it before anything is poured. The next section has more.
- **Search the book** for entries that have all of your words. A vessel's name, in capitals or not, only matches that whole name, in an entry or its note. So "Tank 1" finds neither Tank 3 on the 1st, nor a note on "Tank 12".
- **Edit the book** to ask "what if?", or to write the next year. Its entries are plain sentences. Your book and your thresholds are kept in your browser. In the text, Escape and then Tab moves on. Elsewhere in the editor Escape puts a draft away, and Cancel throws it away. You're asked before anything else loses it, and before it replaces a book that another tab has saved. If a book is refused, the editor scrolls to the line that's wrong.

Where a plot, a grape or a year has a verdict of its own, the charts, the map and the bench give that verdict's figure, which has two decimals and is rounded down. The grapes of the bench's sources have no verdicts.

## The blending bench

The bench opens further down the page, and starts from the cellar at the timeline's entry. It's only a trial, so the rest of the page goes on showing the real cellar.

1. **Tick what the label is to name.** The bench gives the verdicts that a bottle of this wine would get, and follows the sliders. An empty vessel has none.
2. **Read what may go in.** Each other vessel that holds wine has the least and the most, to the milliliter, that would leave every verdict met. With them comes all that stops more going in: a verdict, a full vessel, or the source running out. With nothing ticked, only room and supply count. Each source also gives the grapes that it holds and their shares, in the grape chart's order, and rounded as that chart rounds a share with no verdict, whatever is ticked.
3. **Try pours,** by a source's Least or Most, or by typing liters with up to three decimals. A pour may be outside the range, since a blend may take several, but one that the book would refuse is refused. The last pour can be taken back, again and again. Moving the timeline, changing the book or choosing something else drops the pours, and keeps the ticks.
4. **Write it in the book.** The editor opens with a `move` line for each pour at the end, dated as the last entry that's written there. It's an ordinary draft, so nothing is saved until "Use this book". This needs a pour and the book's last entry, and doesn't work while a draft is put away or the saved book doesn't replay. The bench says which is in the way.

## The rules of the book

- **A point is always a decimal point.** A sum of euros with more than two digits after its point is refused, even if they're zeros, so write `€10850` or `€10.85`, and not `€10.850`. A volume keeps its three decimals, so `1.400 L` is 1.4 L.
- **While the page shows a book that the browser hasn't kept,** as when its storage is full or blocked, a warning near the top says so, and that the text can be copied from the editor. It can't be dismissed, each failed save scrolls to it, and the browser asks before you leave. It goes once the browser holds that book, or a later one is kept. Thresholds that weren't kept have a warning of their own, under the sliders.
- **A failed save never spoils a later one.** The next is kept if there's room. If another tab has saved a book meanwhile, you're asked first, unless you've already agreed to replace that one. After a failed save of the thresholds, the next keeps all three as the page shows them.
- **If your saved book stops replaying,** the page says so and shows the family's. The editor opens your whole text, at the line that's wrong.
- **A wine's name binds its label.** "Chapel Hill Syrah" is held to that plot and that grape, and "Red 2027" to that year. A year in a name is a number from 2000 to 2099 with no letter or digit touching it. No other number is one, so "Cuvée 1892", "Lot 20270", "B2027" and "Red '24" name no year. The bottle shows the first year in the name, and the wine's title is then its name alone.
- **Two or more different grapes on a label are judged together,** whether they're in the wine's name or after `naming`. Their shares are added and held to the grape threshold, in one verdict. Each also has its own verdict against 5%, which no slider changes. Plots and years are judged one by one, and whatever is named twice counts once.
- **A failed harvest is written off,** as in `2027-09-20 write off €15900 on River Flat`. From that entry on, the whole sum is a cost of that plot, its grape, the year of the date, and the estate. It's never spread over liters, even if the plot is also pressed that year. It's one entry, and moves no wine. A plot, a grape or a year that has only write-offs shows 0 L and its loss. A book may have nothing but write-offs.
- **A loss needs wine.** A `lose` line is refused if all the vessels that it lists are empty as it begins. If any of them holds wine, a percentage or `all` passes over the empty ones without a word, so a mistyped vessel in such a list isn't caught. A loss in liters has to find them in every vessel. A measurement, a topping up and the dregs of `bottle all` may all come to nothing.
- **A vessel can be measured,** as in `2027-02-14 measure 591.5 L in Barrel 1, Barrel 2` or `2027-03-01 measure 4800 L in Tank 1 after lees`. From that entry on, it holds that volume, with the mixture that it had. The difference from the book's figure is a loss like any other, and is worked out afresh if an earlier line changes. It's put down to evaporation, unless `after` names lees or spillage.
- **A reading is in liters, and may be 0 L.** In a list, it applies to each vessel. One that agrees with the book changes nothing and has no step on the timeline, but still counts as an entry.
- **A reading above the book's figure is refused,** even by a milliliter, at its line and with that figure. The extra wine was never pressed, so taking it would break the balance, or else count as a loss of less than nothing, and in an empty vessel it would have no mixture. This also holds when changing an earlier line leaves less wine than a later reading found.
- **"A liter earns"** is the average price of a liter of the plot's bottled wines, weighted by its exact liters in each, however faint a trace that is. It's rounded to the nearest cent, and half a cent goes up.
- **A balance is rounded to add up,** even if a figure then dips by a liter, as "Bottled" does on June 12, 2022.
- **`bottle 100%` leaves the dregs,** up to 0.749 L, which join the vessel's next wine. `bottle all` loses them.
- **A book has at most 1,000 entries.**

## The rules that it keeps

1. Liters pressed always equal liters bottled, lost and still in the cellar.
2. Wine drawn from a vessel has that vessel's mixture at that moment.
3. Every labeling threshold, for one name or for several grapes together, is judged before any percentage is rounded.
4. A write-off raises the cost of its plot, its grape, its year and the estate by exactly its sum, and changes no other cost, and no liter, mixture, verdict or sale.
5. A saved book that stops replaying keeps its text.
6. An amount is in a source's range exactly when it can be moved and then leaves every verdict met, judged before any rounding.
7. Once a trial's lines are saved as written, the vessel has exactly the volume, mixture and verdicts that the bench showed.
8. Trying a blend changes no book, draft, liter or euro.
9. In a book that's accepted, a vessel holds exactly the measured volume just after its `measure` entry.
10. A measurement changes no mixture, no other vessel, and no wine that's already bottled.
11. No book that another tab saved is replaced without asking, even after a failed save.
12. After "Use this book" closes the editor, either the browser holds exactly that book, or the page warns that it doesn't.

Volumes are whole milliliters, and mixtures are exact fractions of any length, so no transfer rounds a mixture.

### What's proved

The proofs are about the working out, from entries that have already been read. These steps on either side of it are only tested:

- Reading what's written: each entry's amount, vessels, cause and year, what a label names, and an amount typed on the bench. So is accepting every sound book, which includes every reading up to the book's figure.
- Using the entry, the wine, the ticks and the thresholds that you chose, and drawing or writing the answers on the page.

Here a *harvest* is one plot's grapes of one year.

- **The balance.** Milliliters pressed always equal those bottled, lost and held, and no vessel is over its capacity. Each total grows only by the wine that's pressed, bottled or lost. A balance's four rounded figures add up, and each is within a liter and a half of the figure that it was rounded from. For a plot, a grape or a year, that can be 2 mL more, and working out the liters before they're rounded is only tested.
- **The mixture.** Wine that's drawn, and the wine that's left, have exactly the mixture that the vessel had. The vessel that receives it gains exactly that wine, harvest by harvest, and no other vessel changes. Moving wine is refused just when there's too little wine or room, and then nothing changes.
- **The replay.** An accepted book is replayed in order, from an empty cellar. Every entry has a step, except a loss, a measurement or a topping up that came to nothing. A loss only comes to nothing on a line that found wine in one of its vessels. A write-off leaves the cellar as it was. Any other entry moves the amount that it asks for, rounded down to a milliliter, or to a whole bottle.
- **A measurement.** In an accepted book, a vessel holds exactly the measured volume just after its entry, and no reading is above the book's figure. Just the difference is lost, nothing is pressed or bottled, and no mixture or other vessel changes. That earlier bottlings keep their wine and earnings is only tested.
- **The verdicts.** A harvest counts toward its own plot, grape and year, and nothing else. Each thing that a label names gets a verdict, which is met just when the exact share reaches its threshold. Two or more grapes are judged by the sum of their shares, with none counted twice, and each against 5%. A wine misses just when one of its verdicts does. A verdict's figure is the share rounded down, and never contradicts it.
- **Honest labels.** A wine that's wholly of one plot, grape or year always earns that name. So does a blend of just the grapes that it names, with at least 5% of each. While a threshold is over 50%, no wine reaches it for two different plots, grapes or years.
- **The bench's ranges.** The sources are just the other vessels that hold wine. An amount is in a source's range just when it can be poured, and a bottle of the blend would then meet every verdict. With a range comes all that stops one more milliliter, and nothing else: a verdict, a full vessel or an empty source.
- **A trial.** Each pour works as a move in the book does, on a copy of the cellar. It's refused just when there's too little wine or room, and then changes nothing. Taking one back leaves the earlier pours as they were. Writing them down keeps all of the book's text in front of them. It's only tested that those lines give the blend that was tried, that pours are dropped when they should be, and that trying a blend leaves the book and the draft alone.
- **The charts' shares.** Each harvest's share of a wine is its exact fraction, rounded far more finely than the page shows. Adding those up by plot, grape or year is only tested.
- **The earnings.** Every bottling counts once, and its sales are its bottles times its price. They're shared among its harvests by volume, with no cent lost. Each gets its exact share to within a cent, plus a speck that the book's limits keep under a thousandth of a cent. Those limits are only tested. A plot, a grape or a year earns just its own harvests' part of the wines bottled so far, and between them the plots earn all the sales.
- **A harvest's cost** is the sum of all its pressings' costs. Spreading that over its liters is only tested, and so "Cost to grow", the profits and which plots pay their way are too.
- **A write-off** is added, to the cent, to the cost of its plot, its grape, its year and the estate, and to no other. It's no part of any harvest's cost. That it leaves each plot's liters, sales and other costs as they were is only tested.
- **A save** replaces only a book that it's told you knew of. If it finds a different one, it's refused and changes nothing. The rest of saving is only tested: that it finds the book that's really in the browser, that it's told the right books, that the editor asks its questions, that a book with a mistake isn't saved, that the browser keeps the book or the page warns, and that one which stops replaying keeps its text.

The proofs take the tables of plots and vessels as given, and rely on Stet's own libraries for big numbers and decimals. They say that an answer is right, and not that the page can never stop with an error.

### What's checked as the page runs

- That the liters of a plot, a grape or a year balance, to within 2 mL, before they're rounded. If they didn't, its account of where the juice went would panic, and not be drawn.
- That an entry's amount is in range, that no price is negative, that a measurement is a loss from a vessel, and that no vessel is poured into itself. The reader refuses these first, with a reason.
- That a trial's pour is of some wine, from another vessel, and that its lines never replace a draft that's put away. The bench refuses these first, or doesn't offer them.
- That a step on a wine's journey moved some wine, and isn't a write-off.

### What's only tested

The tests have a plain model of the winery, in model.tests, which reads a book for itself, keeps exact fractions, and shares no code with the page. agreement.tests compares the two after every line of the family's book and of books drawn at random. That covers:

- Reading a well-written book, finding what each label names, each wine's title and year, accepting each line that could have happened, and refusing each that couldn't.
- Each plot's, grape's and year's liters, losses and costs, which are worked out in floats. That each harvest balances exactly is also tested at the end of the family's book.
- What a liter of each plot earns. league.tests also reads that from the page, for fainter and fainter traces.
- The shares behind the charts, and that a wine's journey leads back to pressings that supplied just what's in it.
- Each plot's grape, each vessel's capacity and the family's thresholds, and once more the mixtures, earnings and verdicts.

agreement.tests also adds a write-off anywhere in a drawn book, and checks that only its own costs change. It measures each vessel at the end of one, and compares that with the same `lose` line. It tries pours at the end of drawn books too. There it compares the blend, its verdicts and each range with the model's, which finds a range by trying amounts, and then replays the lines that the trial writes. book.tests reads drawn sums, with any number of decimals, in each kind of entry.

Examples cover the rest: the reasons for refusing a book, its limits, saving, searching, using the page by keyboard, and all that's drawn or written on the page. Page tests read that back, and compare it with answers worked out by hand or by the model. open_book.tests tries every pair of moves in the editor, and checks that nothing written is lost without a question. failed_saves.tests draws long runs of saves, with and without room and among another tab's, and reads the browser's storage and the warning after each. A phone may not ask before a reload, and a browser that's killed can lose a draft, or a book that was saved in its last minute.

## What was decided where the brief is silent

- To name a plot, a label needs 95% from it. A grape needs 85%, as do several together, and a year 90%. Exactly the threshold is enough, and a label is only held to what it names. That's what follows `naming`, and any plot, grape or year in the wine's name, whatever punctuation or numbers come between its words.
- Every bottle counts as sold on the day that it's filled, and its price is what the family keeps. Plots share a wine's sales by volume.
- A harvest's cost is spread over its liters, and counts as they're bottled or lost. So wine that's still in the cellar is neither a cost nor an earning yet.
- An amount applies to each vessel in a list, so `move 100 L from Tank 4, Tank 5 into Old Cask` moves 200 L. A harvest's year is that of its pressing's date. A # always begins a note, so a wine's name can't have one.
- Every loss, including evaporation, takes the vessel's mixture. Only whole 0.75 L bottles are filled, so `bottle 100 L` fills 133 and leaves the rest. After `bottle all`, the dregs are lost as lees.
- A balance is rounded so that it adds up, which can move a figure by up to a liter and a half. Other figures are rounded one by one, so a column may not quite add up to its total.
- The bench reads liters as the book does, so it takes no commas. The limits on a book's size only apply to a trial once its lines are used. Using them goes back to the whole estate, as any save does, and the ticks are still there. Closing the bench keeps its pours, and a reload loses both the pours and the ticks.
- A source lists only the grapes that it holds, and a trace is given as "<0.1%". They're in the table of sources, and the list to pour from has just the names.
- The bench offers every harvest year in the book, and any other that's still ticked. While it's open, the vessel's own charts and the map give a verdict's figure for whatever is ticked, from the wine that's really there.
- A book can have up to 1,000 entries, where each vessel in a list counts as one, and `bottle all` as two. It's refused sooner if its fractions grow so long that they'd freeze the page. The plots and the vessels are fixed.

## The code

It's all in site/src, with each file's tests beside it. write_offs.tests follows a write-off through the whole page, measurements.tests a measurement, empty_losses.tests a loss from an empty vessel, failed_saves.tests a book that wasn't kept, and bench.tests a trial.

| For | Files |
|-|-|
| The rules | estate, mixture, cellar, label |
| Trying a blend | trial, allowance |
| The book and its replay | verdier.txt, book, history |
| What's worked out from that | balance, bottling, account, liter_prices, tally, focus, trail, lanes, narration, mentions, figures |
| The page's state | open_book, replay, selection, house_rules, bench |
| What's drawn | app, and views/ |
| The longer proofs | proofs/ |
| The plain model, and the tests that use it | model, fraction, drawn_books, agreement |

It uses Stet's look, icons, tooltips, dialog, data_table and code_view. It leaves out these parts:

- zoomable, since the map and the cellar fit their frames, and a journey is made legible by choosing one wine.
- panes, since the page scrolls as one and the details need no resizing.
- tree_view, since a plot's wines are one level deep, which `<details>` covers.
- combobox's MultiSelect, since the bench's twenty or so names are quicker to tick when they're all in sight.
- shortcuts, since Escape is the only one.
