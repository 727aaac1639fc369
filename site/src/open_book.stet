// The book that the page replays, which is the family's until someone saves a version of their own.
import json { Json }
import storage
import ./history { Step, verdier_book }

data Saved { own_book: Text? = none }
Saved is Json

fn Saved.text(self) -> Text { @own_book else verdier_book }

// Another tab has saved `book`, and the person hasn't agreed to lose it.
pub data Outdated { book: Text }

fn Saved.replace(edit self, known: [Text], book: Str) {
  // The only book that's ever lost is one that the person knew they were replacing.
  claim succeeds == (known.has(old @text()) or old @text() == book)
  claim if succeeds { @text() == book } else { identical(self, old self) }

  if not known.has(@text()) and @text() != book { fail Outdated { book: @text() } }
  @own_book = if book == verdier_book { none } else { book }
}

// A slot whose save has failed holds on to its own value, and no longer says what the browser has.
// So `kept` is only ever read, and `writer` is only ever set.
live kept = storage.slot("book", Saved {}, on.outside_change: forget_if_kept())
live writer = storage.slot("book", Saved {}, shows_notice: false)

// A book that the browser refused to keep, which only lasts until the page is left. `replacing` is
// the one that the browser had then, and that the person meant to give up.
data Unsaved { book: Saved, replacing: Text }

var unsaved: Unsaved? = none

fn forget_if_kept() {
  if not @kept.is_unreadable and @unsaved?.book == @kept.value { @unsaved = none }
}

live shown = @unsaved?.book else @kept.value

pub live text = @shown.text()
pub live is_edited = @shown.own_book is not none
pub live is_unsaved = @unsaved is not none

// Saved text may have been changed by hand, so it's not sure to replay.
live own_steps = @shown.own_book.map(book => steps_or_nothing(book)) else []

pub live is_broken =
  (@kept.is_unreadable and not @is_unsaved) or (@is_edited and @own_steps.is_empty())

pub live steps = if @own_steps.is_empty() { family_steps() } else { @own_steps }

fn family_steps() -> List<Step> {
  history.replay(verdier_book) catch _ { panic("the family's book replays") }
}

fn steps_or_nothing(book: Str) -> List<Step> {
  history.replay(book) catch _ { [] }
}

// A book that can't be replayed fails with its first problem, and isn't saved. Nor is one if the
// browser's book is neither the one that it's `replacing`, nor one that a failed save was to
// replace.
pub fn save(book: Str, replacing: Str) {
  _ = history.replay(book)
  @kept.read_again()
  var next = @kept.value
  next.replace([replacing, @unsaved?.replacing else replacing], book)

  // It counts as unsaved until the browser is seen to have it.
  @unsaved = Unsaved { book: next, replacing: @kept.value.text() }
  @writer.set(next)
  @kept.read_again()
  forget_if_kept()
}
