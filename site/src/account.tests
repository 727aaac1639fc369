import ./estate { Plot }
import ./samples { is_near, small_book }

fn account_of(origin: Origin?, book: Str, entries: Int? = none) -> Account {
  steps = history.replay(book)
  Account.of(origin, steps[..entries else steps.size], bottling.find_all(steps))
}

test "a plot earns its share of each wine, and pays for the juice that has left the cellar" {
  chapel = account_of(:plot(:chapel_hill), small_book)
  expect chapel.sales.map(it => (it.title, it.earned))
    == [("Red 2023", 3200.00), ("Reserve, bottled 2025", 1600.00)]
  expect is_near(chapel.bottled(), 300.0) and is_near(chapel.in_cellar.total(), 408.0)
  expect is_near(chapel.losses[:lees].total(), 80.0) and is_near(chapel.lost(), 92.0)
  expect chapel.cost == 784.00 and chapel.profit() == 4016
  expect account_of(:plot(:windmill), small_book).profit() == 1200 - 1470
}

// Windmill's 400 L of 2023 cost €1,000 in all, and a quarter of them are bottled or lost.
test "a harvest that's pressed on several days costs what they all did" {
  book = """
    2023-09-01 press 100 L from Windmill into Tank 1 costing €700
    2023-09-02 press 300 L from Windmill into Tank 2 costing €300
    2023-10-01 lose 25 L from Tank 2 to lees
    2024-03-01 bottle 75 L from Tank 1 as "Red" at €10
    2024-09-01 press 50 L from Windmill into Tank 1 costing €9000
    """
  origins: List<Origin?> = [none, :plot(:windmill), :grape(:mourvedre), :year(2023)]
  for origin in origins { expect account_of(origin, book).cost == 250.00 }
  expect account_of(:year(2024), book).cost == 0.00
}

test "a grape or a year has an account too" {
  expect account_of(:grape(:syrah), small_book).earned() == 6800.00
  expect account_of(:year(2024), small_book).sales.map(it => it.earned) == [2000.00]
}

test "an account leaves out what hasn't happened yet" {
  expect account_of(none, small_book, entries: 3).earned() == 0.00
  expect account_of(none, small_book, entries: 4).earned() == 4000.00
  expect account_of(:plot(:stone_terrace), small_book, entries: 4).pressed.total() == 0.0
}

test "after every entry of the family's book, each plot balances, and together they have all the sales" {
  steps = history.replay(history.verdier_book)
  bottlings = bottling.find_all(steps)
  for count in 1..=steps.size {
    accounts = Plot.all.map(plot => Account.of(:plot(plot), steps[..count], bottlings))
    for it in accounts {
      expect is_near(it.pressed.total(), it.bottled() + it.lost() + it.in_cellar.total())
    }

    sales =
      bottlings.sum(it => if it.step < count { it.label.price.units * it.bottles() } else { 0 })
    expect accounts.sum(it => it.earned().units) == sales
  }
}

test "a plot balances in the smallest book and in the largest" {
  // Windmill's one milliliter is split three ways, and each third rounds to none.
  smallest = """
    2024-09-01 press 0.001 L from Windmill into Keg costing 1
    2024-09-01 press 2.249 L from Old Vines into Keg costing 1
    2024-09-02 lose 0.75 L from Keg to lees
    2024-09-02 bottle 0.75 L from Keg as "Red" at 1
    """
  expect figures_of(account_of(:plot(:windmill), smallest)) == [0, 0, 0, 0]

  // A third of each tank is Windmill, and 7,999.5 L of its 7,999.998 L fill bottles.
  largest = """
    2024-09-01 press 2666.666 L from Windmill into Tank 1 costing 1000000
    2024-09-01 press 5333.332 L from Old Vines into Tank 1 costing 1000000
    2024-09-01 bottle all from Tank 1 as "Red" at 1000000

    """.repeat(250)
  windmill = account_of(:plot(:windmill), largest)
  expect figures_of(windmill) == [666_667, 666_625, 42, 0]
  expect windmill.cost == 250_000_000.00
  expect windmill.earned().units == 250 * 355_533_333_333
}

fn figures_of(account: Account) -> List<Int> {
  shown = account.balance()
  [shown.pressed, shown.bottled, shown.lost, shown.in_cellar]
}

test "a plot's wines are listed by their liters, with their vintages together" {
  book = """
    2024-09-01 press 300 L from Windmill into Keg costing 0
    2024-09-02 bottle 45 L from Keg as "Aubade" at €30
    2024-09-03 bottle 30 L from Keg as "Vesper" at €1
    2025-09-04 bottle 30 L from Keg as "Vesper" at €2
    """
  outlets = account_of(:plot(:windmill), book).outlets()
  expect outlets.map(it => (it.name, earned_by(it.sales)))
    == [("Vesper", 120.00), ("Aubade", 1800.00)]
}

test "a dear harvest that's sold cheaply makes a loss" {
  windmill = account_of(:plot(:windmill), """
    2027-09-10 press 750 L from Windmill into Tank 6 costing €10850
    2028-03-01 bottle all from Tank 6 as "Red" at €8
    """)
  expect (windmill.earned(), windmill.cost, windmill.profit()) == (8000.00, 10_850.00, -2850)
}
