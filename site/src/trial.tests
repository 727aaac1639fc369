import ./history
import ./samples { frosty_book }

fn cellar_of(text: Str) -> Cellar {
  history.replay(text).last()?.after else panic("a book has a step")
}

test "each pour starts from the one before, and can be taken back" {
  start = Trial(cellar_of(frosty_book), :tank_1)
  var trial = copy start
  expect trial.verdicts([:grape(:viognier)], Thresholds {}) == []
  trial.pour(:keg, 225_000)
  after_one = trial
  expect trial.sources() == [:tank_6]
  trial.pour(:tank_6, 675_000)
  expect trial.blend()?.volume == 900_000
  expect trial.verdicts([:grape(:viognier)], Thresholds {}).map(it => it.hundredths) == [7500]

  trial.take_back()
  expect trial == after_one
  for _ in 0..2 { trial.take_back() }
  expect trial == start and trial.sources() == [:tank_6, :keg]
}

test "a pour that the cellar can't make is refused, and changes nothing" {
  var trial = Trial(cellar_of(frosty_book), :keg)
  trial.pour(:tank_6, 50_000)
  before = trial
  expect trial.pour(:tank_6, 25_001) fails :too_full(:keg, 25_000)
  expect trial.pour(:tank_1, 1) fails :too_little(:tank_1, 0)
  expect trial == before
}

test "each pour is written on a line of its own, however the book ends" {
  (ending, added) = each(("", "\n"), ("\n", ""), ("\r\n", ""), ("\n\n# The end. ", "\n"))
  var trial = Trial(cellar_of(frosty_book), :tank_1)
  trial.pour(:tank_6, 1_060_000)
  trial.pour(:keg, 50)
  expect trial.written_in(frosty_book + ending) == frosty_book + ending + added + """
    2027-09-20 move 1060 L from Tank 6 into Tank 1
    2027-09-20 move 0.05 L from Keg into Tank 1

    """
}

test "pours have the date of the last entry that's written, even one that came to nothing" {
  year = each("0987", "2028")
  text = """
    0987-01-01 press 5 L from Windmill into Keg costing 0
    {year}-03-04 measure 0 L in Tank 2
    # 2029-01-01 is only a note.
    """
  var trial = Trial(cellar_of(text), :tank_1)
  trial.pour(:keg, 5000)
  expect trial.written_in(text).lines()[3] == "{year}-03-04 move 5 L from Keg into Tank 1"
  expect cellar_of(trial.written_in(text)) == trial.cellar()
}
