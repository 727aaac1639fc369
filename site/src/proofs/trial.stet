// Ties a source's range to the pour itself, and to the verdicts that the bench then shows.
part of trial

// An amount is in a source's range just when it can be poured, and then leaves every verdict met.
// The page never calls this, which is here to be proved.
pub fn Trial.range_is_exact(
  take self,
  from: Vessel,
  volume: Int,
  named: [Origin],
  thresholds: Thresholds,
) -> Bool {
  require from != @into
  claim result

  is_in_range = @allowance(from, named, thresholds)?.has(volume) else false
  if volume <= 0 { return not is_in_range }
  spec before = @cellar()
  @pour(from, volume) catch _ { return not is_in_range }
  spec last = @pours[@pours.size - 1]
  prove every demand: Demand {
    would_meet(before, from, @into, volume, demand)
      == (surplus_of(demand, last.after.wines[@into].mixture.value) >= 0)
  } by {
    margins_foretell(before, from, @into, last.wine, last.after, demand)
  }

  is_in_range == @verdicts(named, thresholds).all(it => it.is_met)
}
