import ./estate { Harvest, Plot }
import ./mixture { blend }

fn syrah_with_mourvedre(syrah: Int, mourvedre: Int) -> Mixture {
  chapel = Mixture.of(Harvest { plot: :chapel_hill, year: 2022 })
  windmill = Mixture.of(Harvest { plot: :windmill, year: 2021 })
  blend(chapel, syrah, windmill, mourvedre)
}

fn verdict_on(wine: Mixture, origin: Origin) -> Verdict {
  [only] = verdicts_on(wine, [origin], Thresholds {}) else panic("one name has one verdict")
  only
}

test "a share that's exactly at the threshold meets it" {
  verdict = verdict_on(syrah_with_mourvedre(850, 150), :grape(:syrah))
  expect verdict
    == Verdict { origins: [:grape(:syrah)], threshold: 85, hundredths: 8500, is_met: true }
}

test "a share that would round up to the threshold misses it, and doesn't read as 85%" {
  verdict = verdict_on(syrah_with_mourvedre(6_799_999, 1_200_001), :grape(:syrah))
  expect not verdict.is_met and verdict.hundredths == 8499
}

test "each thing that a label names has a threshold of its own" {
  wine = syrah_with_mourvedre(92, 8)
  named: List<Origin> = [:plot(:chapel_hill), :grape(:syrah), :year(2022)]
  expect verdicts_on(wine, named, Thresholds {}).map(it => it.is_met) == [false, true, true]
  expect misses_any(wine, named, Thresholds {})
  expect not misses_any(wine, named, Thresholds { plot: 92 })
}

test "a label that names nothing can't miss, and one that names what isn't there does" {
  wine = syrah_with_mourvedre(1, 1)
  expect not misses_any(wine, [], Thresholds { plot: 100, grape: 100, year: 100 })
  expect misses_any(wine, [:year(9999)], Thresholds { year: 1 })
}

test "a grape counts all of its plots and years, and a plot or a year counts only its own" {
  harvests = [
    (Plot.chapel_hill, 2021, 1),
    (:chapel_hill, 2022, 2),
    (:stone_terrace, 2022, 4),
    (:old_vines, 2023, 8),
  ]
  var wine = Mixture.of(Harvest { plot: :windmill, year: 2020 }), volume = 85
  for (plot, year, added) in harvests {
    wine = blend(wine, volume, Mixture.of(Harvest { plot, year }), added)
    volume += added
  }

  named: List<Origin> = [
    :plot(:chapel_hill), :plot(:long_field), :grape(:syrah), :grape(:grenache), :year(2022),
  ]
  expect named.map(it => verdict_on(wine, it).hundredths) == [300, 0, 700, 800, 600]
}

test "three grapes are judged together, and plots and years beside them one by one" {
  grenache = Mixture.of(Harvest { plot: :old_vines, year: 2022 })
  wine = blend(syrah_with_mourvedre(60, 4), 64, grenache, 36)
  named: List<Origin> = [
    :grape(:mourvedre), :plot(:chapel_hill), :plot(:old_vines), :grape(:syrah), :year(2021),
    :year(2022), :grape(:grenache),
  ]
  expect verdicts_on(wine, named, Thresholds {}).map(it => (it.hundredths, it.threshold, it.is_met))
    == [
      (10_000, 85, true), (400, 5, false), (6000, 95, false), (3600, 95, false), (6000, 5, true),
      (400, 90, false), (9600, 90, true), (3600, 5, true),
    ]
}
