# The Verdier family's cellar book. All of it is made up.

2021-09-07 press 1480 L from North Slope into Tank 3 costing €10850  # The first harvest in this book.
2021-09-11 press 720 L from Almond Grove into Tank 7 costing €7400
2021-09-14 press 3150 L from River Flat into Tank 2 costing €13650
2021-09-23 press 1520 L from Chapel Hill into Tank 4 costing €13500
2021-09-25 press 930 L from Stone Terrace into Tank 1 costing €12550  # Every basket has to be carried down by hand.
2021-10-07 press 1390 L from Old Vines into Tank 5 costing €14850
2021-10-09 press 4350 L from Long Field into Tank 1 costing €18350
2021-10-16 press 1040 L from Windmill into Tank 6 costing €10500
2021-10-26 lose 70 L from Tank 3 to lees
2021-10-26 lose 4% from Tank 2, Tank 7 to lees
2021-11-08 lose 5% from Tank 1, Tank 4, Tank 5, Tank 6 to lees
2021-11-15 top up Barrel 1, Barrel 2 from Tank 4
2021-11-16 top up Barrel 3, Barrel 4 from Tank 5
2021-11-18 move all from Tank 4, Tank 5 into Old Cask  # Grandmother's cask is started again, and will never be emptied.
2021-11-22 top up Keg from Tank 6  # Windmill is kept for topping up the barrels.
2021-11-22 move 300 L from Tank 6 into Old Cask
2021-12-06 move all from Tank 6 into Tank 1

2022-01-17 move 190 L from Tank 7 into Tank 3
2022-01-18 move all from Tank 7 into Tank 2
2022-02-14 lose 1.4% from Barrel 1, Barrel 2, Barrel 3, Barrel 4 to evaporation
2022-02-14 top up Barrel 1, Barrel 2, Barrel 3, Barrel 4 from Keg
2022-03-11 bottle all from Tank 2 as "Rosé" at €5.00 naming Cinsault, 2021
2022-03-25 bottle all from Tank 3 as "Viognier" at €12.00 naming Viognier, 2021
2022-06-12 bottle all from Tank 1 as "Family Red" at €6.50 naming 2021
2022-06-26 lose 1.8% from Barrel 1, Barrel 2 to evaporation
2022-06-26 lose 1.8% from Barrel 3, Barrel 4 to evaporation
2022-06-26 top up Barrel 1, Barrel 2, Barrel 3, Barrel 4 from Keg
2022-07-08 lose 3% from Old Cask, Keg to evaporation
2022-08-18 move all from Barrel 1, Barrel 2 into Tank 4
2022-08-18 move all from Barrel 3, Barrel 4 into Tank 5
2022-08-24 bottle all from Tank 4 as "Chapel Hill" at €23 naming Chapel Hill, Syrah, 2021
2022-08-25 bottle all from Tank 5 as "Old Vines" at €18 naming Old Vines, Grenache, 2021
2022-09-01 press 1390 L from North Slope into Tank 3 costing €10900  # The earliest harvest that anyone remembers.
2022-09-05 press 650 L from Almond Grove into Tank 7 costing €7800
2022-09-08 press 2900 L from River Flat into Tank 2 costing €13450
2022-09-17 press 1410 L from Chapel Hill into Tank 4 costing €13950
2022-09-19 press 820 L from Stone Terrace into Tank 1 costing €12800
2022-10-01 press 1310 L from Old Vines into Tank 5 costing €15850
2022-10-03 press 3900 L from Long Field into Tank 1 costing €19000
2022-10-10 press 980 L from Windmill into Tank 6 costing €10600
2022-10-26 lose 55 L from Tank 3 to lees
2022-10-26 lose 4% from Tank 2, Tank 7 to lees
2022-11-08 lose 5% from Tank 1, Tank 4, Tank 5, Tank 6 to lees
2022-11-15 top up Barrel 1, Barrel 2 from Tank 4
2022-11-16 top up Barrel 3, Barrel 4 from Tank 5
2022-11-18 move all from Tank 4, Tank 5 into Old Cask
2022-11-22 top up Keg from Tank 6
2022-11-22 move 200 L from Tank 6 into Old Cask
2022-12-06 move all from Tank 6 into Tank 1

2023-01-17 move 170 L from Tank 7 into Tank 3
2023-01-18 move all from Tank 7 into Tank 2
2023-02-14 lose 1.6% from Barrel 1, Barrel 2, Barrel 3, Barrel 4 to evaporation
2023-02-14 top up Barrel 1, Barrel 2, Barrel 3, Barrel 4 from Keg
2023-03-11 bottle all from Tank 2 as "Rosé" at €5.00 naming Cinsault, 2022
2023-03-25 bottle all from Tank 3 as "Viognier" at €12.00 naming Viognier, 2022
2023-06-12 bottle all from Tank 1 as "Family Red" at €6.50 naming 2022
2023-06-26 lose 3.7% from Barrel 1, Barrel 2 to evaporation  # A heat wave, and these two stand by the door.
2023-06-26 lose 2.4% from Barrel 3, Barrel 4 to evaporation
2023-06-26 top up Barrel 1, Barrel 2, Barrel 3, Barrel 4 from Keg
2023-07-08 lose 3% from Old Cask, Keg to evaporation
2023-08-18 move all from Barrel 1, Barrel 2 into Tank 4
2023-08-18 move all from Barrel 3, Barrel 4 into Tank 5
2023-08-24 bottle all from Tank 4 as "Chapel Hill" at €24 naming Chapel Hill, Syrah, 2022
2023-08-25 bottle all from Tank 5 as "Old Vines" at €18 naming Old Vines, Grenache, 2022
2023-08-27 bottle 525 L from Old Cask as "Perpetual" at €20  # It names no plot, grape or year, so there's no rule for it to miss.
2023-09-08 press 1370 L from North Slope into Tank 3 costing €11800
2023-09-12 press 760 L from Almond Grove into Tank 7 costing €8350
2023-09-15 press 3400 L from River Flat into Tank 2 costing €14400
2023-09-24 press 1610 L from Chapel Hill into Tank 4 costing €14700
2023-09-26 press 990 L from Stone Terrace into Tank 1 costing €13750
2023-10-08 press 1450 L from Old Vines into Tank 5 costing €15300
2023-10-10 press 4800 L from Long Field into Tank 1 costing €20700  # A huge crop.
2023-10-17 press 1120 L from Windmill into Tank 6 costing €10950
2023-10-26 lose 65 L from Tank 3 to lees
2023-10-26 lose 4% from Tank 2, Tank 7 to lees
2023-11-08 lose 5% from Tank 1, Tank 4, Tank 5, Tank 6 to lees
2023-11-15 top up Barrel 1, Barrel 2 from Tank 4
2023-11-16 top up Barrel 3, Barrel 4 from Tank 5
2023-11-18 move all from Tank 4, Tank 5 into Old Cask
2023-11-22 top up Keg from Tank 6
2023-11-22 move 150 L from Tank 6 into Old Cask
2023-12-06 move all from Tank 6 into Tank 1

2024-01-17 move 231 L from Tank 7 into Tank 3  # About 15% Roussanne, by eye.
2024-01-18 move all from Tank 7 into Tank 2
2024-01-24 move 1100 L from Tank 1 into Tank 6  # More red than we can sell, so some is held back.
2024-02-14 lose 1.3% from Barrel 1, Barrel 2, Barrel 3, Barrel 4 to evaporation
2024-02-14 top up Barrel 1, Barrel 2, Barrel 3, Barrel 4 from Keg
2024-03-11 bottle all from Tank 2 as "Rosé" at €5.20 naming Cinsault, 2023
2024-03-25 bottle all from Tank 3 as "Viognier" at €12.50 naming Viognier, 2023
2024-04-09 lose 130 L from Barrel 3 to spillage  # A hoop gave way in the night.
2024-04-10 top up Barrel 3 from Old Cask  # There was nothing else to fill it with.
2024-06-12 bottle all from Tank 1 as "Family Red" at €6.50 naming 2023
2024-06-26 lose 1.9% from Barrel 1, Barrel 2 to evaporation
2024-06-26 lose 1.9% from Barrel 3, Barrel 4 to evaporation
2024-06-26 top up Barrel 1, Barrel 2, Barrel 3, Barrel 4 from Keg
2024-07-08 lose 3% from Old Cask, Keg to evaporation
2024-08-05 move all from Tank 6 into Tank 1  # Last year's red will stretch a small harvest.
2024-08-18 move all from Barrel 1, Barrel 2 into Tank 4
2024-08-18 move all from Barrel 3, Barrel 4 into Tank 5
2024-08-24 bottle all from Tank 4 as "Chapel Hill" at €24 naming Chapel Hill, Syrah, 2023
2024-08-25 bottle all from Tank 5 as "Old Vines" at €19 naming Old Vines, Grenache, 2023
2024-08-27 bottle 450 L from Old Cask as "Perpetual" at €21
2024-09-11 press 1420 L from North Slope into Tank 3 costing €11650
2024-09-15 press 610 L from Almond Grove into Tank 7 costing €8050
2024-09-18 press 1750 L from River Flat into Tank 2 costing €14500  # An April frost took half of the crop down by the river.
2024-09-27 press 1380 L from Chapel Hill into Tank 4 costing €15650
2024-09-29 press 760 L from Stone Terrace into Tank 1 costing €13300
2024-10-11 press 1330 L from Old Vines into Tank 5 costing €16450
2024-10-13 press 2950 L from Long Field into Tank 1 costing €20950
2024-10-20 press 900 L from Windmill into Tank 6 costing €11350
2024-10-26 lose 60 L from Tank 3 to lees
2024-10-26 lose 4% from Tank 2, Tank 7 to lees
2024-11-08 lose 5% from Tank 1, Tank 4, Tank 5, Tank 6 to lees
2024-11-15 top up Barrel 1, Barrel 2 from Tank 4
2024-11-16 top up Barrel 3, Barrel 4 from Tank 5
2024-11-18 move all from Tank 4, Tank 5 into Old Cask
2024-11-22 top up Keg from Tank 6
2024-11-22 move 200 L from Tank 6 into Old Cask
2024-12-06 move all from Tank 6 into Tank 1

2025-01-17 move 240 L from Tank 7 into Tank 3  # Measured twice this year.
2025-01-18 move all from Tank 7 into Tank 2  # The rosé is short, so it gets all the help there is.
2025-01-18 move 400 L from Tank 1 into Tank 2
2025-02-14 lose 1.5% from Barrel 1, Barrel 2, Barrel 3, Barrel 4 to evaporation
2025-02-14 top up Barrel 1, Barrel 2, Barrel 3, Barrel 4 from Keg
2025-03-11 bottle all from Tank 2 as "Rosé" at €5.50 naming Cinsault, 2024
2025-03-25 bottle all from Tank 3 as "Viognier" at €13.00 naming Viognier, 2024
2025-06-12 bottle all from Tank 1 as "Family Red" at €7.00 naming 2024
2025-06-26 lose 1.7% from Barrel 1, Barrel 2 to evaporation
2025-06-26 lose 1.7% from Barrel 3, Barrel 4 to evaporation
2025-06-26 top up Barrel 1, Barrel 2, Barrel 3, Barrel 4 from Keg
2025-07-08 lose 3% from Old Cask, Keg to evaporation
2025-08-18 move all from Barrel 1, Barrel 2 into Tank 4
2025-08-18 move all from Barrel 3, Barrel 4 into Tank 5
2025-08-24 bottle all from Tank 4 as "Chapel Hill" at €26 naming Chapel Hill, Syrah, 2024
2025-08-25 bottle all from Tank 5 as "Old Vines" at €20 naming Old Vines, Grenache, 2024
2025-08-27 bottle 450 L from Old Cask as "Perpetual" at €22
2025-09-06 press 1560 L from North Slope into Tank 3 costing €12350
2025-09-10 press 740 L from Almond Grove into Tank 7 costing €8200
2025-09-13 press 3250 L from River Flat into Tank 2 costing €14600
2025-09-22 press 1570 L from Chapel Hill into Tank 4 costing €15300
2025-09-24 press 910 L from Stone Terrace into Tank 1 costing €14200
2025-10-06 press 1420 L from Old Vines into Tank 5 costing €16700
2025-10-08 press 4500 L from Long Field into Tank 1 costing €20950
2025-10-15 press 1080 L from Windmill into Tank 6 costing €11850
2025-10-26 lose 75 L from Tank 3 to lees
2025-10-26 lose 4% from Tank 2, Tank 7 to lees
2025-11-08 lose 5% from Tank 1, Tank 4, Tank 5, Tank 6 to lees
2025-11-15 top up Barrel 1, Barrel 2 from Tank 4
2025-11-16 top up Barrel 3, Barrel 4 from Tank 5
2025-11-18 move all from Tank 4, Tank 5 into Old Cask
2025-11-22 top up Keg from Tank 6
2025-11-22 move 180 L from Tank 6 into Old Cask
2025-12-06 move all from Tank 6 into Tank 1

2026-01-17 move 200 L from Tank 7 into Tank 3
2026-01-18 move all from Tank 7 into Tank 2
2026-02-14 lose 1.4% from Barrel 1, Barrel 2, Barrel 3, Barrel 4 to evaporation
2026-02-14 top up Barrel 1, Barrel 2, Barrel 3, Barrel 4 from Keg
2026-03-11 bottle all from Tank 2 as "Rosé" at €5.50 naming Cinsault, 2025
2026-03-25 bottle all from Tank 3 as "Viognier" at €13.50 naming Viognier, 2025
2026-05-19 lose 240 L from Tank 1 to spillage  # A hose came off the pump.
2026-06-12 bottle all from Tank 1 as "Family Red" at €7.00 naming 2025
2026-06-26 lose 2.1% from Barrel 1, Barrel 2 to evaporation
2026-06-26 lose 2.1% from Barrel 3, Barrel 4 to evaporation
2026-06-26 top up Barrel 1, Barrel 2, Barrel 3, Barrel 4 from Keg
2026-07-08 lose 3% from Old Cask, Keg to evaporation
2026-08-18 move all from Barrel 1, Barrel 2 into Tank 4
2026-08-18 move all from Barrel 3, Barrel 4 into Tank 5
2026-08-24 bottle all from Tank 4 as "Chapel Hill" at €27 naming Chapel Hill, Syrah, 2025
2026-08-25 bottle all from Tank 5 as "Old Vines" at €21 naming Old Vines, Grenache, 2025
2026-08-27 bottle 525 L from Old Cask as "Perpetual" at €24
2026-09-04 press 1510 L from North Slope into Tank 3 costing €12600
2026-09-08 press 690 L from Almond Grove into Tank 7 costing €8600
2026-09-11 press 3050 L from River Flat into Tank 2 costing €15900
2026-09-20 press 1490 L from Chapel Hill into Tank 4 costing €16350
2026-09-22 press 880 L from Stone Terrace into Tank 1 costing €14100
2026-10-04 press 1370 L from Old Vines into Tank 5 costing €17350
2026-10-06 press 4250 L from Long Field into Tank 1 costing €21900
2026-10-13 press 1010 L from Windmill into Tank 6 costing €12450
2026-10-26 lose 70 L from Tank 3 to lees
2026-10-26 lose 4% from Tank 2, Tank 7 to lees
2026-11-08 lose 5% from Tank 1, Tank 4, Tank 5, Tank 6 to lees
2026-11-15 top up Barrel 1, Barrel 2 from Tank 4
2026-11-16 top up Barrel 3, Barrel 4 from Tank 5
2026-11-18 move all from Tank 4, Tank 5 into Old Cask
2026-11-22 top up Keg from Tank 6
2026-11-22 move 200 L from Tank 6 into Old Cask
