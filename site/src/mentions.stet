// Finds the vessels that a sentence, a note or a search names.
import text_search { fold }
import ./estate { Vessel }
import ./words

// A name only counts whole, so "Tank 12", "tank 1,480" and "kegs" name none.
pub fn vessels_in(text: Str) -> List<Vessel> {
  written = words.with_marks(text)
  Vessel.all.filter(it => written.contains(" {fold(it.label)} "))
}

expect vessels_in("From the KEG to tank  1, then Tank 2.") == [:tank_1, :tank_2, :keg]
expect ["", "Tank 12", "tank 1,480", "Barrel 2.5", "kegs", "Old. Cask"].flat_map(vessels_in) == []
