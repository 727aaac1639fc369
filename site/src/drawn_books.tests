// Draws the lines of a book at random. Few plots, vessels and years are in play, so that a plot is
// pressed again and again, and wines keep meeting.
import random
import ./model { Winery }

const plots = ["Chapel Hill", "Stone Terrace", "Old Vines", "Windmill"]
const vessels = ["Keg", "Barrel 1", "Barrel 2", "Tank 6"]
const losses = ["evaporation", "lees", "spillage"]
const names = ["Chapel Hill", "Stone Terrace", "Windmill", "Syrah", "Grenache", "2021", "2022"]

// Some of these words of a wine's name only look like a plot or a grape.
const words = ["Red", "Syrah", "Mourvèdre", "Old Vines", "Windmill", "Windmills", "Chapel", "Hill"]

// And some of these only look like a year.
const numbers = ["2021", "2022", "2000", "2099", "1999", "2100", "20210", "B2021", "2022é"]

const lines_in_a_year = 14

type Dice { generator: random.Rng }

// `refused` has the lines that couldn't have come just before this one.
pub data Turn { refused: List<Text>, line: Text, winery: Winery }

// The model decides which lines can happen, and `winery` is its state after each.
pub fn draw(seed: u32, lines: Int) -> List<Turn> {
  var dice = Dice { generator: random.new(seed) }, titles = Dice { generator: random.new(~seed) }
  var turns = List<Turn>(), refused = List<Text>(), winery = Winery {}
  while turns.size < lines {
    sentence = if turns.is_empty() { dice.opening() } else { dice.sentence(titles.title(), winery) }
    line = "{2021 + turns.size / lines_in_a_year}-09-01 {sentence}"
    winery = winery.after(line) catch _ {
      refused.push(line)
      continue
    }

    turns.push(Turn { refused: replace(edit refused, []), line, winery })
  }

  turns
}

// Draws a book in which a plot is watered down until there's the faintest trace of it, and is then
// bottled in a few wines. Each round leaves about a millionth of what there was.
pub fn draw_traces(seed: u32, rounds: Int) -> List<Turn> {
  var dice = Dice { generator: random.new(seed) }, turns = List<Turn>(), winery = Winery {}
  var sentences: List<Text> = ["press {dice.liters(2)} from Windmill into Tank 1 costing €1"]
  for round in 0..rounds + 3 {
    plot = dice.one_of(plots[..3])
    sentences.push("press {900 + dice.generator.below(200)} L from {plot} into Tank 1 costing €1")
    sentences.push(
      if round < rounds {
        "measure 0.001 L in Tank 1"
      } else {
        "bottle {1 + dice.generator.below(900)} L from Tank 1 as \"Red\" at {dice.euros(90)}"
      }
    )
  }

  for sentence in sentences {
    line = "2021-09-01 {sentence}"
    winery = winery.after(line)
    turns.push(Turn { refused: [], line, winery })
  }

  turns
}

fn Dice.sentence(edit self, title: Str, winery: Winery) -> Text {
  var order = vessels.map(it => Text(it))
  @generator.shuffle(edit order)
  (one, other) = (order[0], order[1])
  several = order[2..3 + @generator.below(2)].join(", ")
  match @generator.below(11) {
    0 | 1 => @pressing()
    2 | 3 => "move {@amount()} from {several} into {one}"
    4 => "top up {several} from {other}"
    5 => "lose {@amount()} from {several} to {@one_of(losses)}"
    6 => @write_off()
    7 => "measure {@reading(winery.held(order[2]))} in {several}{@cause()}"
    else => "bottle {@amount()} from {one} as \"{title}\" at {@euros(40)}{@naming()}"
  }
}

fn Dice.opening(edit self) -> Text {
  if @generator.below(4) == 0 { @write_off() } else { @pressing() }
}

// River Flat is never pressed, and there's no Moon.
fn Dice.write_off(edit self) -> Text {
  plot = if @generator.below(3) == 0 { @one_of(["River Flat", "Moon"]) } else { @one_of(plots) }
  "write off {@euros(9000)} on {plot}"
}

fn Dice.pressing(edit self) -> Text {
  "press {@liters(700)} from {@one_of(plots)} into {@one_of(vessels)} costing {@euros(9000)}"
}

fn Dice.amount(edit self) -> Text {
  match @generator.below(8) {
    0 => "all"
    1 | 2 => "{@generator.below(60)}.{(1 + @generator.below(99)).zero_pad(2)}%"
    3 => @liters(2)
    else => @liters(150)
  }
}

fn Dice.liters(edit self, most: Int) -> Text {
  if @generator.below(2) == 0 { return "{1 + @generator.below(most)} L" }
  "{@generator.below(most)}.{(1 + @generator.below(999)).zero_pad(3)} L"
}

// A reading is often the book's own figure, or just a milliliter from it.
fn Dice.reading(edit self, held: Int) -> Text {
  found = match @generator.below(8) {
    0 => 0
    1 => held
    2 => held + 1
    3 => max(held - 1, 0)
    else => @generator.below(held + 1)
  }

  "{found / 1000}.{(found % 1000).zero_pad(3)} L"
}

fn Dice.cause(edit self) -> Text {
  if @generator.below(2) == 0 { "" } else { " after {@one_of(losses)}" }
}

fn Dice.euros(edit self, most: Int) -> Text {
  "€{@generator.below(most)}.{@generator.below(100).zero_pad(2)}"
}

fn Dice.title(edit self) -> Text {
  var title = @word()
  for _ in 0..@generator.below(4) { title += "{@one_of([" ", "-"])}{@word()}" }
  title
}

fn Dice.word(edit self) -> Text {
  if @generator.below(3) == 0 { @one_of(numbers) } else { @one_of(words) }
}

fn Dice.naming(edit self) -> Text {
  var named = List<Text>()
  for _ in 0..@generator.below(4) { named.push(@one_of(names)) }
  if named.is_empty() { "" } else { " naming {named.join(", ")}" }
}

fn Dice.one_of(edit self, choices: [Str]) -> Text { choices[@generator.below(choices.size)] }

test "the drawn books have the cases that they're meant to try" {
  turns = [1, 2, 3, 4, 5, 6].flat_map(seed => draw(u32(seed), 40))
  batches = turns.flat_map(it => it.winery.batches)
  for verb in ["press", "move", "top up", "lose", "measure", "bottle", "write off"] {
    expect turns.any(it => it.line.contains(verb))
    expect turns.any(it => it.refused.any(line => line.contains(verb)))
  }

  // Some harvest is both pressed and written off, and some book begins with a write-off.
  expect turns.any(it => it.winery.written_off.any((harvest, _) => it.winery.costs.has(harvest)))
  expect turns.any(it => it.winery.costs.is_empty())

  // Some wine is called after a year.
  expect batches.any(it => it.vintage == 2099)

  // Some harvest is pressed twice, and some blend both earns a name and misses one.
  expect turns[..40].count(it => it.line.contains("press")) > turns[39].winery.costs.size
  blends = batches.filter(it => it.liquid.by_harvest.size > 2)
  verdicts = blends.flat_map(it => it.verdicts())
  for is_met in [true, false] {
    expect verdicts.any(it => it.names.size == 1 and it.least > 5 and it.is_met == is_met)

    // The same goes for grapes that are judged together, and for one grape among them.
    expect verdicts.any(it => it.names.size > 1 and it.is_met == is_met)
    expect verdicts.any(it => it.least == 5 and it.is_met == is_met)
  }
}

test "the drawn readings have the cases that they're meant to try" {
  turns = List.filled_by(20, seed => u32(seed)).flat_map(seed => draw(seed, 40))
  var missing = List<Int>()
  for index, turn in turns {
    if turn.line.contains("measure") and not turn.line.contains(" 0.000 L") {
      missing.push(turn.winery.lost.volume - turns[index - 1].winery.lost.volume)
    }
  }

  expect missing.has(0) and missing.has(1) and missing.any(it => it > 1)
  for part in ["measure 0.000 L", " after lees"] { expect turns.any(it => it.line.contains(part)) }
}

test "the drawn losses have the cases that they're meant to try" {
  // For each loss of a share, this has whether each of its vessels held wine.
  var found = List<List<Bool>>()
  for seed in 0..100 {
    turns = draw(u32(seed), 20)
    for index in 1..turns.size {
      for line in turns[index].refused + [turns[index].line] {
        if not line.contains(" lose ") or line.contains(" L ") { continue }
        listed = vessels.filter(it => line.contains(it)).sorted_by(it => line.cut_text(it).0.size)
        found.push(listed.map(it => turns[index - 1].winery.held(it) > 0))
      }
    }
  }

  expect found.has([false]) and found.has([false, false])
  expect found.has([false, true]) and found.has([true, false])
}
