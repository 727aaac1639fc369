// Splits text into words, in three ways that differ on purpose. Each drops capitals and accents,
// and gives one space on each side of each word, so that `contains` only finds whole words.
import text_search { fold }
import unicode

// For the plots and grapes in a wine's name. A label is held to whatever it seems to name, so only
// a to z count, and no number or mark can hide one, as in "Old 7 Vines" or "Syrah2027".
pub fn of_letters(text: Str) -> Text {
  var letters = ""
  for letter in fold(text).chars {
    letters.push_char(if letter is 'a'..='z' { letter } else { ' ' })
  }

  spaced(letters)
}

// For the years in a wine's name. A digit stays with whatever letter or digit it touches, so that a
// code such as "B2027" isn't taken for a vintage.
pub fn of_letters_and_digits(text: Str) -> Text {
  spaced(unicode.split_where(fold(text), it => not is_letter_or_digit(it)).join(" "))
}

// For the vessels in a sentence, a note or a search. A name mustn't be found by chance in prose, so
// each mark is a word that parts its neighbors, as in "old, cask", and "1,480" is one number.
pub fn with_marks(text: Str) -> Text {
  letters = fold(text).chars.list()
  var apart = ""
  for at, letter in letters {
    is_in_number = letter is '.' | ','
      and 0 < at < letters.size - 1
      and letters[at - 1].is_digit()
      and letters[at + 1].is_digit()
    apart.add(if is_letter_or_digit(letter) or is_in_number { "{letter}" } else { " {letter} " })
  }

  spaced(apart)
}

fn is_letter_or_digit(letter: Char) -> Bool {
  unicode.is_letter(letter) or unicode.is_digit(letter)
}

fn spaced(text: Str) -> Text { " {text.words().list().join(" ")} " }

test "the three ways differ over numbers, marks and other alphabets" {
  text = "Rosé2027, Old-Cask 1,480 Ω"
  expect of_letters(text) == " rose old cask "
  expect of_letters_and_digits(text) == " rose2027 old cask 1 480 ω "
  expect with_marks(text) == " rose2027 , old - cask 1,480 ω "
}
