// The targets and the steps that the page tests of several files share.
import json { Json }
import test_tabs { BrowserTab, css, open_tab, wait }
import ./history { verdier_book }

// The estate's liters pressed, bottled, lost and in the cellar.
pub const totals = css("#estate-balance dd")

// The earnings, the cost to grow and the profit of what's in focus.
pub const money = css("#earnings dd")

pub const wine_verdicts = css("#checks .verdict")
pub const timeline_sentence = css(".entry .sentence")
pub const draft_field = "Cellar book"

// This is apart from the page's own type, so that a change to the saved form breaks the tests.
data Stored { own_book: Text? = none }
Stored is Json

// Saves a book as another tab would. A tab that's asleep doesn't hear of it.
pub fn store_book(tab: BrowserTab, book: Text, is_heard: Bool = true) {
  tab.store(:local, "book", json.encode(Stored { own_book: book }), is_heard: is_heard)
}

pub fn stored_book(tab: BrowserTab) -> Text {
  json.decode<Stored>(tab.stored(:local, "book") else "\{}").own_book else verdier_book
}

pub fn open_book_of(book: Text) -> BrowserTab {
  tab = open_tab("/")
  store_book(tab, book)
  tab
}

pub fn open_editor(tab: BrowserTab) { tab.click(css(".masthead > button")) }

// Replaces the text in an editor that's open.
pub fn write_draft(tab: BrowserTab, book: Str) {
  tab.type(draft_field, "")
  tab.paste(draft_field, book)
}

pub fn begin_draft(tab: BrowserTab, book: Str) {
  open_editor(tab)
  write_draft(tab, book)
}

pub fn use_book(tab: BrowserTab, book: Str) {
  begin_draft(tab, book)
  tab.click("Use this book")
}

// Whether the editor is scrolled to a line of its draft.
pub fn is_in_sight(tab: BrowserTab, line: Int) -> Bool {
  wait(1s)
  (text, frame) = (tab.bounding_box(css("#draft")), tab.bounding_box(css("dialog > :has(#draft)")))
  rows = tab.value(draft_field).split('\n').list().size
  middle = text.y + text.height * (F64(line) - 0.5) / F64(rows)
  frame.y < middle < frame.y + frame.height
}

pub fn click_plot(tab: BrowserTab, plot: Str) { tab.click(css(".field[aria-label='{plot}']")) }

pub fn click_vessel(tab: BrowserTab, vessel: Str) {
  tab.click(css(".vessel[aria-label='{vessel}']"))
}

// Clicks the vessel, and returns the volume that its details give.
pub fn held_in(tab: BrowserTab, vessel: Str) -> Text {
  click_vessel(tab, vessel)
  tab.texts(css("#inspector hgroup p"))[0].cut_text(" of ").0
}

pub fn has_steps(tab: BrowserTab, count: Int) -> Bool {
  tab.attribute("Entry in the book", "max") == "{count - 1}"
}

pub fn attribute_of(tab: BrowserTab, selector: Str, name: Str) -> Text {
  tab.attribute(css(selector), name) else "It has no {name}."
}
