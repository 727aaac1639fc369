import test_tabs { css, open_tab }
import ../cellar { Label, Loss }
import ../estate { Harvest }
import ../page_helpers { click_plot, click_vessel }

with test_tabs

const amounts = css("#cellar .amount")

// These figures are the plain model's (see agreement.tests).
test "each vessel says how much it holds" {
  tab = open_tab("/")
  expect tab.texts(amounts).join("|")
    == "4,874 L|2,928 L|1,440 L|empty|empty|669 L|662 L|600 L|600 L|600 L|600 L|999 L|300 L"
}

// By the seventh entry, Tank 1 has 930 L of Stone Terrace and 4,350 L of Long Field.
test "a vessel's charts and its drawing follow the replay" {
  tab = open_tab("/")
  click_vessel(tab, "Tank 1")
  tab.type("Entry in the book", "6")
  expect tab.texts(css("#inspector hgroup p")) == ["5,280 L of 8,000 L on Oct 9, 2021"]
  expect tab.texts(css("#by-grape b")) == ["17.6%", "82.4%", "–", "–", "–", "–"]
  long_field = css("[aria-label='Tank 1'] .layer:not(.dim)[fill='#e0693f']")
  expect tab.attribute(long_field, "y") == "-92.40"
  tab.type("Entry in the book", "0")
  expect tab.has_text(css("#inspector"), "It's empty.")
  expect tab.texts(css("#by-grape text")) == ["0 L"]
}

test "with a plot chosen, each vessel counts just that plot's juice" {
  tab = open_tab("/")
  tab.type("Entry in the book", "6")
  click_plot(tab, "Stone Terrace")
  expect tab.texts(amounts)[..3] == ["930 L", "–", "–"]
  long_field = css("[aria-label='Tank 1'] .layer:not(.dim)[fill='#e0693f']")
  expect tab.attribute(long_field, "height") == "0.00"
}

fn points_along(route: Route) -> List<Point> {
  var points = List<Point>()
  for first in 0..route.size - 1 by 3 {
    for step in 0..=100 {
      (t, u) = (F64(step) / 100.0, F64(100 - step) / 100.0)
      weights = [u * u * u, 3.0 * u * u * t, 3.0 * u * t * t, t * t * t]
      x = [0, 1, 2, 3].sum(it => weights[it] * route[first + it].0)
      y = [0, 1, 2, 3].sum(it => weights[it] * route[first + it].1)
      points.push((x, y))
    }
  }

  points
}

// This leaves room for "8,000 L", and for the hose's own width.
fn is_on_writing(point: Point) -> Bool {
  Vessel.all.map(place_of)
    .any(place => (point.0 - place.x).abs() < 25.0 and place.y < point.1 < place.y + 35.0)
}

test "no hose runs through any vessel's name or volume" {
  sources = Vessel.all.map(it => Source.vessel(it))
    + [Source.press(Harvest { plot: :windmill, year: 2026 }, 0.00)]
  destinations = Vessel.all.map(it => Destination.vessel(it))
    + Loss.all.map(it => Destination.lost(it))
    + [Destination.bottles(Label { name: "Red", price: 0.00, named: [] })]
  for from in sources {
    for to in destinations {
      points = hose(from, to).flat_map(points_along)
      expect points.filter(is_on_writing) == []
      if to is :vessel(vessel) { expect points.last() == mouth(vessel) }
      if from is :vessel(vessel) and to is not :lost(_) { expect points[0] == mouth(vessel) }
    }
  }
}

test "the first screen's hose goes from Tank 6 to the Old Cask, between Tank 5 and Tank 6" {
  hose = open_tab("/").attribute(css(".hose"), "d") else ""
  expect hose.replace(".0", "")
    == "M353 103C353 83 327 83 327 115 327 208 327 208 327 208 327 224 316 208 316 220"
}
