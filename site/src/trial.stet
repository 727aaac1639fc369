// A blend that's tried on a copy of the cellar.
import ./allowance { Allowance, margins_foretell, would_meet }
import ./book
import ./cellar { Cellar, Wine, is_transfer }
import ./estate { Origin, Vessel }
import ./label { Demand, Thresholds, Verdict, falls_short, judges_label, surplus_of }

part proofs/trial

pub data Pour { from: Vessel, wine: Wine, after: Cellar }

pub type Trial {
  pub readonly start: Cellar,
  pub readonly into: Vessel,
  pub readonly pours: List<Pour>,
}
  // Each pour does to the cellar before it just what a move in the book would.
  claim every i, pour in @pours {
    before = cellar_after(@start, @pours[..i])
    is_transfer(before, :vessel(pour.from), :vessel(@into), pour.wine, pour.after)
  }

spec fn cellar_after(start: Cellar, pours: [Pour]) -> Cellar { pours.last()?.after else start }

pub fn Trial.new(start: Cellar, into: Vessel) -> Trial {
  claim identical(result.start, start) and result.into == into and result.pours.is_empty()

  Trial { start, into, pours: [] }
}

// The cellar as the pours would leave it.
pub fn Trial.cellar(self) -> read Cellar {
  claim identical(result, cellar_after(@start, @pours))

  if @pours.is_empty() { @start } else { @pours[@pours.size - 1].after }
}

pub fn Trial.blend(self) -> Wine? { @cellar().wines.get(@into) }

pub fn Trial.sources(self) -> List<Vessel> {
  claim every vessel: Vessel {
    result.has(vessel) == (vessel != @into and @cellar().held(vessel) > 0)
  }

  Vessel.all.filter(it => it != @into and @cellar().held(it) > 0)
}

// The verdicts that a bottle of the blend would get.
pub fn Trial.verdicts(self, named: [Origin], thresholds: Thresholds) -> List<Verdict> {
  claim if @blend() is some(wine) {
    judges_label(result, wine.mixture.value, named, thresholds)
  } else {
    result.is_empty()
  }

  wine = @blend() else return []
  label.verdicts_on(wine.mixture.value, named, thresholds)
}

pub fn Trial.allowance(self, from: Vessel, named: [Origin], thresholds: Thresholds) -> Allowance? {
  allowance.find(@cellar(), from, @into, label.demands(named, thresholds))
}

pub fn Trial.pour(edit self, from: Vessel, volume: Int) {
  require volume > 0 and from != @into

  spec before = cellar_after(old @start, old @pours)
  claim succeeds == (volume <= before.held(from) and volume <= before.room(old @into))
  claim identical(self, Trial { ..old self, pours: @pours })
  claim if fails {
    identical(@pours, old @pours)
  } else {
    @pours.last() is some(last)
      and last.from == from
      and last.wine.volume == volume
      and identical(@pours, old @pours + [last])
  }

  var after = copy @cellar()
  wine = after.transfer(:vessel(from), :vessel(@into), volume)
  @pours.push(Pour { from, wine, after })
}

pub fn Trial.take_back(edit self) {
  claim identical(@start, old @start) and @into == old @into
  claim identical(@pours, (old @pours)[..max(old @pours.size - 1, 0)])

  _ = @pours.pop()
}

// Returns the book with a line for each pour at its end. It fails if the book can't be read.
pub fn Trial.written_in(self, text: Str) -> Text {
  claim if succeeds { result.starts_with(text) }

  // The replay skips an entry that came to nothing, so its last step may have too early a date.
  date = book.read(text).last()?.date else panic("a trial starts from an entry")
  lines = @pours.map(it => "{book.write_move(date, it.wine.volume, it.from, @into)}\n")
  "{text}{if text.ends_with("\n") { "" } else { "\n" }}{lines.join("")}"
}
