// Finds the vessels that a sentence, a note or a search names.
import text_search { fold }
import unicode
import ./estate { Vessel }

// A name only counts whole, so "Tank 12", "tank 1,480" and "kegs" name none.
pub fn vessels_in(text: Str) -> List<Vessel> {
  words = spaced(text)
  Vessel.all.filter(it => words.contains(" {fold(it.label)} "))
}

// Has one space on each side of each word, number and mark, and no capitals or accents.
fn spaced(text: Str) -> Text {
  letters = fold(text).chars.list()
  var apart = ""
  for at, letter in letters {
    is_in_number = letter is '.' | ','
      and 0 < at < letters.size - 1
      and letters[at - 1].is_digit()
      and letters[at + 1].is_digit()
    is_in_word = unicode.is_letter(letter) or unicode.is_digit(letter) or is_in_number
    apart.add(if is_in_word { "{letter}" } else { " {letter} " })
  }

  " {apart.words().list().join(" ")} "
}

expect vessels_in("From the KEG to tank  1, then Tank 2.") == [:tank_1, :tank_2, :keg]
expect ["", "Tank 12", "tank 1,480", "Barrel 2.5", "kegs", "Old. Cask"].flat_map(vessels_in) == []
