fn entries_in(book: Str) -> List<Entry> { read(book).flat_map(it => it.entries) }

fn only_entry(sentence: Str) -> Entry {
  [entry] = entries_in("2024-09-30 {sentence}") else panic("expected one entry")
  entry
}

fn transfer_in(entry: Entry) -> Transfer {
  :transfer(transfer) = entry.deed else panic("expected a transfer")
  transfer
}

fn only_transfer(sentence: Str) -> Transfer { transfer_in(only_entry(sentence)) }

fn reason_for(book: Str) -> Text {
  _ = read(book) catch problem { return "{problem.line}: {problem.reason}" }
  "It was read."
}

test "a pressing is a harvest of its date's year" {
  entry = only_entry("press 1400.5 L from Windmill into Tank 6 costing €9000.50  # A dry year.")
  transfer = transfer_in(entry)
  expect transfer.amount == :milliliters(1_400_500) and transfer.to == :vessel(:tank_6)
  expect transfer.from == :press(Harvest { plot: :windmill, year: 2024 }, 9000.50)
  expect entry.note == "A dry year."
}

test "a write-off is one entry, for a harvest of its date's year" {
  entry = only_entry("write off €1000000 on river flat  # Frost.")
  expect entry.deed == :write_off(Harvest { plot: :river_flat, year: 2024 }, 1_000_000.00)
  expect entry.note == "Frost."
}

test "a list of vessels gives an entry for each, on the same line" {
  lines = read("# Spring\n\n2024-03-01  top up Barrel 1, barrel 2 from  Keg\r\n")
  expect lines.size == 1 and lines[0].sources() == [:keg]
  entries = lines[0].entries
  transfers = entries.map(transfer_in)
  expect entries.all(it => it.line == 3)
  expect transfers.map(it => it.to) == [:vessel(:barrel_1), :vessel(:barrel_2)]
  expect transfers.all(it => it.from == :vessel(:keg) and it.amount == :enough_to_fill)
}

test "losses and moves take liters, a percentage or everything" {
  expect only_transfer("lose 1.25% from Keg to evaporation").amount == :hundredths_of_percent(125)
  expect only_transfer("lose 3L from Keg to spillage").to == :lost(:spillage)
  expect only_transfer("move all from Keg into Old Cask").amount == :all
}

test "a measurement loses wine to evaporation, unless it names another cause" {
  expect entries_in("2027-02-14 measure 591.5 L in Barrel 1, barrel 2  # Dry air.").map(transfer_in)
    == [
      Transfer { amount: :down_to(591_500), from: :vessel(:barrel_1), to: :lost(:evaporation) },
      Transfer { amount: :down_to(591_500), from: :vessel(:barrel_2), to: :lost(:evaporation) },
    ]
  for loss in Loss.all {
    expect only_transfer("measure 0L in Old Cask after {loss.label}")
      == Transfer { amount: :down_to(0), from: :vessel(:old_cask), to: :lost(loss) }
  }
}

test "a reading has to be in liters, and no finer than a milliliter" {
  expect only_transfer("measure 0.001 L in Keg").amount == :down_to(1)
  for reading in ["all", "95%", "250.0005 L", "-1 L", "250", "4,800 L", "99999999999999999999 L"] {
    expect reason_for("2027-03-01 measure {reading} in Keg")
      == "1: “{reading}” isn't a reading. Write 0 L or more, with up to three decimals, as in 591.5 L."
  }
}

test "a label names plots, grapes and years, with or without their accents" {
  transfer =
    only_transfer(`bottle 75 L from Keg as "Up at Dawn" at 12.5 naming Windmill, mourvedre, 2023`)
  named: List<Origin> = [:plot(:windmill), :grape(:mourvedre), :year(2023)]
  expect transfer.to == :bottles(Label { name: "Up at Dawn", price: 12.50, named })
}

fn named_by(name: Str) -> List<Origin> {
  :bottles(label) =
    only_transfer("bottle 75 L from Keg as \"{name}\" at 9").to else panic("it's a bottling")
  label.named
}

test "a wine's name names a plot or a grape in whole words, however they're written" {
  expect named_by("WINDMILL’s (mourvedre)") == [:plot(:windmill), :grape(:mourvedre)]
  expect named_by("Old-Vines & Co") == [:plot(:old_vines)]
  expect named_by("Windmills of Old, 1952") == []
}

test "a year in a name is from 2000 to 2099, with no letter or digit touching it" {
  expect named_by("2099/2000 (2099)") == [:year(2099), :year(2000)]
  expect named_by("Chapel 2027 Hill") == [:plot(:chapel_hill), :year(2027)]
  expect named_by("Syrah’2027") == [:grape(:syrah), :year(2027)]
  for name in [
    "Cuvée 1892", "Lot 20270", "B2027", "Red '24", "1999 2100", "02027", "Rosé2027", "2027Ω",
  ] {
    expect named_by(name) == []
  }
}

test "bottling a whole vessel also loses its dregs" {
  entries = entries_in(`2024-03-01 bottle all from Keg as "Red" at €9`)
  expect entries.map(it => transfer_in(it).to)
    == [:bottles(Label { name: "Red", price: 9.00, named: [] }), :lost(:lees)]
}

test "each example in the help can be read" {
  for verb in Verb.all {
    expect not entries_in("2027-01-01 {verb.example}").is_empty()
  }
}

const mistakes: List<(Text, Text)> = [
  ("", "After the date, write press, move, top up, lose, measure, bottle or write off."),
  ("move 5 L to Keg", "Write it like this: move 250 L from Tank 6 into Keg"),
  ("move 5 L from Vat into Keg", "There's no vessel called “Vat”."),
  ("move 5 L from Keg into Keg", "Keg can't be poured into itself."),
  ("move -5 L from Keg into Tank 1", "“-5 L” isn't an amount such as 12.5 L, 2% or all."),
  ("move 0.0001 L from Keg into Tank 1", "“0.0001 L” isn't an amount such as 12.5 L, 2% or all."),
  ("lose 101% from Keg to lees", "“101%” isn't an amount such as 12.5 L, 2% or all."),
  ("lose 1% from Keg to thieves", "Wine is lost to evaporation, lees or spillage."),
  ("lose 0 L from Keg to lees", "“0 L” isn't an amount such as 12.5 L, 2% or all."),
  ("measure 250 L in Keg after theft", "Wine is lost to evaporation, lees or spillage."),
  ("measure 250 L in Tank 9", "There's no vessel called “Tank 9”."),
  ("measure 250 L in Keg after", "There's no vessel called “Keg after”."),
  ("measure Keg", "Write it like this: measure 591.5 L in Barrel 1, Barrel 2 after evaporation"),
  ("press all from Windmill into Keg costing 1", "Give a pressing in liters."),
  ("press 1 L from Moon into Keg costing 1", "There's no plot called “Moon”."),
  (`bottle all from Keg as "" at 1`, "Give the wine a name."),
  (`bottle all from Keg as "A" at -1`, "“-1” isn't a sum from €0 to €1000000, such as €12.50."),
  (
    `bottle all from Keg as "A" at 1000000.01`,
    "“1000000.01” isn't a sum from €0 to €1000000, such as €12.50.",
  ),
  (`bottle all from Keg as "A" at 1 naming Merlot`, "“Merlot” isn't a plot, a grape or a year."),
  ("write off €5 from Windmill", "Write it like this: write off €15900 on River Flat"),
  ("write off €5 on Syrah", "There's no plot called “Syrah”."),
  ("write off -5 on Windmill", "“-5” isn't a sum from €0 to €1000000, such as €12.50."),
  (
    "write off 1000000.01 on Windmill",
    "“1000000.01” isn't a sum from €0 to €1000000, such as €12.50.",
  ),
  (
    "write off €15.900 on River Flat",
    "“€15.900” has more than two digits after its point. Write €15900 or €15.90.",
  ),
]

test "a mistake is explained, with its line" {
  for (sentence, reason) in mistakes {
    expect reason_for("\n2024-01-01 {sentence}") == "2: {reason}"
  }

  expect reason_for("2024-02-30 lose 1% from Keg to lees")
    == "1: Begin with a date, such as 2026-09-14."
  expect reason_for("2024-02-02 top up Keg from Tank 1\n2024-02-01 top up Keg from Tank 1")
    == "2: This is dated before the entry above it."
}

test "no text makes the reader panic" (verb: Verb, at: u8, typed: Text) {
  start = verb.example.first_bytes(at)
  _ = reason_for("2024-01-01 {start}{typed}{verb.example.strip_prefix(start) else ""}")
}

test "a sum with a point between its thousands is refused, with both ways to write it" {
  expect reason_for("2027-09-10 press 750 L from Windmill into Tank 6 costing €10.850")
    == "1: “€10.850” has more than two digits after its point. Write €10850 or €10.85."
  expect reason_for(`2028-03-01 bottle all from Tank 6 as "Red" at €8.000`)
    == "1: “€8.000” has more than two digits after its point. Write €8000 or €8.00."
  expect reason_for("2027-09-10 press 750 L from Windmill into Tank 6 costing 1.000.000")
    == "1: “1.000.000” has more than two digits after its point. Write €1000000 or €1.00."
}

test "a sum may have up to two decimals, and a volume three" {
  for (written, cents) in [("€10.85", 1085), ("€10.5", 1050), ("€10850", 1_085_000)] {
    transfer = only_transfer("press 1.400 L from Windmill into Tank 6 costing {written}")
    expect transfer.from == :press(Harvest { plot: :windmill, year: 2024 }, Euros.units(cents))
    expect transfer.amount == :milliliters(1400)
  }
}

type WholeEuros = Int where 0 <= it < 1_000_000
type Digit = Int where 0 <= it <= 9
type Decimals = List<Digit> where it.size <= 6

fn cents_in(entry: Entry) -> Int {
  if entry.deed is :write_off(_, sum) { return sum.units }
  match (transfer_in(entry).from, transfer_in(entry).to) {
    (:press(_, cost), _) => cost.units
    (_, :bottles(label)) => label.price.units
    else => panic("this entry has no sum")
  }
}

// This tries each kind of entry whose example has a sum, so it covers any that's added later.
test "a sum is read to the cent, unless it has more digits than cents do" (
  whole: WholeEuros,
  digits: Decimals,
  has_sign: Bool,
) {
  decimals = digits.map(it => "{it}").join("") + "0".repeat(each(0..=3))
  written = "{if has_sign { "€" } else { "" }}{whole}.{decimals}"
  for verb in Verb.all {
    (before, some(rest)) = verb.example.cut_text("€") else continue
    line = "2027-01-01 {before}{written} {rest.cut(' ').1 else ""}"
    if decimals.size <= 2 {
      expect cents_in(entries_in(line)[0]) == "{whole}{decimals.pad_end(2, '0')}".to_int()
    } else {
      expect read(line) fails Problem { line: 1, .. }
      expect reason_for(line).ends_with("€{whole}{decimals} or €{whole}.{decimals.first_bytes(2)}.")
    }
  }
}
