// The book that the page replays, which is the family's until someone saves a version of their own.
import json { Json }
import storage
import ./history { Step, verdier_book }

data Saved { own_book: Text? = none }
Saved is Json

fn Saved.text(self) -> Text { @own_book else verdier_book }

// Another tab has saved `book`, and the person hasn't agreed to lose it.
pub data Outdated { book: Text }

fn Saved.replace(edit self, known: Str, book: Str) {
  // The only book that's ever lost is the one that the person knew they were replacing.
  claim succeeds == (old @text() == known or old @text() == book)
  claim if succeeds { @text() == book } else { identical(self, old self) }

  if @text() != known and @text() != book { fail Outdated { book: @text() } }
  @own_book = if book == verdier_book { none } else { book }
}

live saved = storage.slot("book", Saved {})

pub live text = @saved.value.text()
pub live is_edited = @saved.value.own_book is not none

// If the browser refused to keep the book, it only lasts until the page is left.
pub live is_unsaved = @saved.has_failed

// Saved text may have been changed by hand, so it's not sure to replay.
live own_steps = @saved.value.own_book.map(book => steps_or_nothing(book)) else []

pub live is_broken = @saved.is_unreadable or (@is_edited and @own_steps.is_empty())
pub live steps = if @own_steps.is_empty() { family_steps() } else { @own_steps }

fn family_steps() -> List<Step> {
  history.replay(verdier_book) catch _ { panic("the family's book replays") }
}

fn steps_or_nothing(book: Str) -> List<Step> {
  history.replay(book) catch _ { [] }
}

// A book that can't be replayed fails with its first problem, and isn't saved. Nor is one if the
// saved book is no longer the one that it's `replacing`.
pub fn save(book: Str, replacing: Str) {
  _ = history.replay(book)
  @saved.change(it => it.replace(replacing, book))
}
