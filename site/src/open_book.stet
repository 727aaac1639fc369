// The book that the page replays, which is the family's until someone saves a version of their own.
//
// The *kept* book is the one that the browser holds, and any tab may change it. The page shows that
// book, unless its own last save failed. Then it shows the *unsaved* one, until that or a later one
// is kept.
import json { Json }
import storage
import ./history { Step, verdier_book }

// A book in the form that the browser keeps, where none stands for the family's.
data Saved { own_book: Text? = none }
Saved is Json

fn Saved.text(self) -> Text { @own_book else verdier_book }

// Another tab has saved `kept_text`, and the person hasn't agreed to lose it.
pub data Outdated { kept_text: Text }

fn Saved.replace(edit self, replaceable: [Text], new_text: Str) {
  // The only book that's ever lost is one that the person knew they were replacing.
  claim succeeds == (replaceable.has(old @text()) or old @text() == new_text)
  claim if succeeds { @text() == new_text } else { identical(self, old self) }

  if not replaceable.has(@text()) and @text() != new_text { fail Outdated { kept_text: @text() } }
  @own_book = if new_text == verdier_book { none } else { new_text }
}

// A slot whose save has failed holds on to its own value, and no longer says what the browser has.
// So `kept` is only ever read, and `writer` is only ever set.
live kept = storage.slot("book", Saved {}, on.outside_change: forget_failure_if_kept())
live writer = storage.slot("book", Saved {}, shows_notice: false)

// `unsaved` only lasts until the page is left. `given_up_text` is the book that was kept then,
// which the person meant to replace.
data FailedSave { unsaved: Saved, given_up_text: Text }

var failed_save: FailedSave? = none

fn forget_failure_if_kept() {
  if not @kept.is_unreadable and @failed_save?.unsaved == @kept.value { @failed_save = none }
}

live shown = @failed_save?.unsaved else @kept.value

pub live text = @shown.text()
pub live is_edited = @shown.own_book is not none
pub live is_unsaved = @failed_save is not none

// Saved text may have been changed by hand, so it's not sure to replay.
live own_steps = @shown.own_book.map(book => steps_or_nothing(book)) else []

pub live is_broken =
  (@kept.is_unreadable and not @is_unsaved) or (@is_edited and @own_steps.is_empty())

pub live steps = if @own_steps.is_empty() { family_steps() } else { @own_steps }

fn family_steps() -> List<Step> {
  history.replay(verdier_book) catch _ { panic("the family's book replays") }
}

fn steps_or_nothing(book: Str) -> List<Step> {
  history.replay(book) catch _ { [] }
}

// The books that a save may replace without asking.
fn replaceable_books(known_text: Str) -> List<Text> {
  if @failed_save is some(failed) { [known_text, failed.given_up_text] } else { [known_text] }
}

// `known_text` is the book that the draft began as, or the one that the person has just agreed to
// replace. A draft that can't be replayed fails with its first problem, and one that would replace
// a book that they don't know of fails as Outdated. Neither is saved.
pub fn save(draft: Str, known_text: Str) {
  _ = history.replay(draft)
  @kept.read_again()
  var next = @kept.value
  next.replace(replaceable_books(known_text), draft)

  // The save counts as failed until the browser is seen to have the book.
  @failed_save = FailedSave { unsaved: next, given_up_text: @kept.value.text() }
  @writer.set(next)
  @kept.read_again()
  forget_failure_if_kept()
}
