// The book that the page replays, which is the family's until someone saves a version of their own.
import json { Json }
import storage
import ./history { Step, verdier_book }

data Saved { own_book: Text? = none }
Saved is Json

live saved = storage.slot("book", Saved {})

pub live text: Text = @saved.value.own_book else verdier_book
pub live is_edited = @saved.value.own_book is not none

// Saved text may have been changed by hand, so it's not sure to replay.
live own_steps = @saved.value.own_book.map(book => steps_or_nothing(book)) else []

pub live is_broken = @saved.is_unreadable or (@is_edited and @own_steps.is_empty())
pub live steps = if @own_steps.is_empty() { steps_or_nothing(verdier_book) } else { @own_steps }

fn steps_or_nothing(book: Str) -> List<Step> {
  history.replay(book) catch _ { [] }
}

// A book that can't be replayed fails with its first problem, and isn't saved.
pub fn save(book: Str) {
  _ = history.replay(book)
  @saved.set(if book == verdier_book { Saved {} } else { Saved { own_book: book } })
}
