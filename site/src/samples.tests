// A book that's small enough to work through by hand.
//
// After its lees, Tank 1 has 720 L of Chapel Hill 2023 and 180 L of Windmill 2023. A third of that
// becomes 400 bottles of Red. Then 600 L of Stone Terrace 2024 join the rest, which makes 40%
// Chapel Hill, 10% Windmill and 50% Stone Terrace. From there, 300 L go to the keg, which loses 30
// L and gives 200 bottles of Reserve.
pub const small_book = """
  2023-09-01 press 800 L from Chapel Hill into Tank 1 costing €1600
  2023-09-02 press 200 L from Windmill into Tank 1 costing €3000  # A steep bill.
  2023-10-01 lose 10% from Tank 1 to lees
  2024-03-01 bottle 300 L from Tank 1 as "Red" at €10 naming Syrah, 2023
  2024-09-01 press 600 L from Stone Terrace into Tank 1 costing €1200
  2024-10-01 top up Keg from Tank 1
  2025-01-01 lose 30 L from Keg to evaporation
  2025-03-01 bottle 150 L from Keg as "Reserve" at €20 naming Syrah
  """

// Its liters pressed, bottled, lost and in the cellar.
pub const small_totals: List<Text> = ["1,600 L", "450 L", "130 L", "1,020 L"]

pub const short_book = "2030-09-01 press 5 L from Windmill into Keg costing 0"

// This leaves 200 L in Tank 1, for the lines that a test adds.
pub const pressing = "2024-09-01 press 200 L from Windmill into Tank 1 costing €1\n"

// The Keg's wine just fills Tank 6, and leaves it exactly 85% Viognier.
pub const frosty_book = """
  2027-09-01 press 1275 L from North Slope into Tank 6 costing €9000
  2027-09-02 press 225 L from Almond Grove into Keg costing €2000
  2027-09-20 write off €15900 on River Flat # Frost.
  """

// This line can end the family's book, in a year that has nothing else.
pub const frost = "2027-09-20 write off €15900 on River Flat  # Frost."

// Windmill is written off and pressed in the same year.
pub const hail_book = """
  2027-09-01 write off €1000 on Windmill
  2027-10-10 press 1500 L from Windmill into Tank 6 costing €3000
  2028-03-01 bottle 750 L from Tank 6 as "Red" at €8
  """

pub fn measured_book(pressed: Int) -> Text {
  """
    2027-09-01 press {pressed} L from Windmill into Tank 6 costing €5000
    2027-11-01 measure 900 L in Tank 6 after lees
    2028-03-01 bottle all from Tank 6 as "Red" at €10
    """
}

pub fn is_near(a: F64, b: F64) -> Bool { (a - b).abs() < 1e-6 }
