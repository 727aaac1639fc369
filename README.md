# From Vineyard to Bottle

A winery's dashboard. It replays six harvests from a made-up cellar book, and carries each vessel's mixture through every pressing, transfer, loss and bottling, to find which plots pay their way.

It's a page with no server, written in Stet. Stet's pages are experimental, and this one has only been tried in Chromium.

    stet run --watch    # serves it at http://127.0.0.1:8080
    stet prove          # proves the claims
    stet test           # runs the tests, which need Chromium
    stet release        # writes the site to site/dist

## Using it

- **Click a bottle,** and the charts of plot, grape and harvest year reshape to its contents. Its journey is drawn back to the pressings that it came from.
- **Click a plot** to see where its juice went and what it earned. A grape or a year in the charts does the same, and a tank or a barrel shows its mixture. Escape goes back to the whole estate.
- **Press Replay,** or drag the timeline, to see the cellar and the accounts as they stood after any entry.
- **A bottle with a "!" misses a labeling threshold.** Viognier 2023 is 84.96% Viognier and misses, while Viognier 2024 is exactly 85% and passes. The sliders under the bottles change the thresholds.
- **Edit the book** to ask "what if?", or to write the next year. Its entries are plain sentences. Your book and your thresholds are kept in your browser.

## The rules that it keeps

1. Liters pressed always equal liters bottled, lost and still in the cellar.
2. Wine drawn from a vessel has that vessel's mixture at that moment.
3. A labeling threshold is judged before any percentage is rounded.

Volumes are whole milliliters, and mixtures are exact fractions of any length, so no transfer rounds a mixture.

### What's proved

- **The balance.** In every cellar that the code can make, milliliters pressed equal those bottled, lost and held, and no vessel is over its capacity. Each total grows only by what a transfer presses, bottles or loses. The four rounded figures of a balance add up too.
- **The mixture.** Wine that's drawn, and the wine that's left, have exactly the mixture that the vessel had. The vessel that receives it gains exactly that wine, for each plot and year, and no other vessel changes. A transfer is refused just when there's too little wine or room, and then changes nothing.
- **The thresholds.** A check passes just when the exact share reaches the threshold for its kind, and a wine misses just when one of its checks does. The number beside a verdict is the share rounded down, and never contradicts it. Which plots and years count toward a name is only tested.
- **The money.** The shares of a bottling's sales add up to those sales, to the cent. Working out the sales, and that each share follows its volume, are only tested.

The proofs rely on the claims of Stet's own libraries for big numbers and decimals. They cover calls that return, and don't say that nothing panics.

### What's only tested

- Reading the book, and turning its entries into transfers in order.
- All that's drawn or written on the page. The charts and the figures for a plot use floats that are taken from the exact fractions. Page tests read them back, and compare them with answers worked out by hand or by a separate replay of the book.
- That each plot's own liters balance. This is checked exactly for every harvest at the end of the family's book, and with floats after every entry.
- Costs, profits and journeys. Following each wine backward has to find the mixture that was carried forward.

## What was decided where the brief is silent

- To name a plot, a label needs 95% from it. A grape needs 85%, and a year 90%. Exactly the threshold is enough, and a label is only held to what it names.
- Every bottle counts as sold on the day that it's filled, and its price is what the family keeps. Plots share a wine's sales by volume.
- A harvest's cost is spread over its liters, and counts as they're bottled or lost. So wine that's still in the cellar is neither a cost nor an earning yet.
- Every loss, including evaporation, takes the vessel's mixture. Only whole 0.75 L bottles are filled, and when a vessel is bottled to the end, its dregs are lost as lees.
- A balance is rounded so that it adds up, which can move a figure by up to a liter and a half. Other figures are rounded one by one, so a column may not quite add up to its total.
- A book can have up to 1,000 entries, where each vessel in a list counts as one. It's refused sooner if its fractions grow so long that they'd freeze the page. The plots and the vessels are fixed.

## The code

It's all in site/src, with each file's tests beside it.

| For | Files |
|-|-|
| The rules | estate, mixture, cellar, label |
| The book and its replay | verdier.txt, book, history |
| What's worked out from that | balance, bottling, account, tally, focus, trail, lanes, narration, figures |
| The page's state | open_book, replay, selection, house_rules |
| What's drawn | app, and views/ |

It uses Stet's look, icons, tooltips, dialog, data_table and code_view. It leaves out these parts:

- zoomable, since the map and the cellar fit their frames, and a journey is made legible by choosing one wine.
- panes, since the page scrolls as one and the details need no resizing.
- tree_view, since a plot's wines are one level deep, which `<details>` covers.
- shortcuts, since Escape is the only one.
