import ./figures
import ./history

// Three times over, a milliliter of the wine is kept, and the tank is filled up with Old Vines.
test "a wine with the faintest trace of another plot isn't written as 100%" {
  refill = """
    2024-09-02 press 7999.999 L from Old Vines into Tank 1 costing 0
    2024-09-02 lose 7999.999 L from Tank 1 to spillage

    """
  steps = history.replay(
    "2024-09-01 press 0.001 L from Windmill into Tank 1 costing 0\n" + refill.repeat(3)
  )
  contents = Tally.of(steps[steps.size - 1].moved().wine)
  origins: List<Origin> = [:plot(:old_vines), :plot(:windmill), :year(2024), :year(2023)]
  expect origins.map(it => figures.percent(contents.share(it))) == [">99.9%", "<0.1%", "100%", "–"]
}
