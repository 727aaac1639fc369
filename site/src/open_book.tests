// Someone writes in the editor while another tab saves too. Nobody presses Cancel or agrees to
// replace anything, so what's written may only be lost in a reload that the browser has asked
// about.
import test_tabs { BrowserTab, css, open_blank_tab }
import ./page_helpers { begin_draft, draft_field, open_editor, store_book, stored_book }

with test_tabs

const first_book = "2030-09-01 press 5 L from Windmill into Keg costing 0"
const own_note = "\n# This tab's note."
const other_note = "\n# The other tab's note."

type Move =
  | use_book
  | use_book_without_room
  | start_over
  | escape
  | reload
  | save_elsewhere
  | save_elsewhere_unheard

fn return_to_editor(tab: BrowserTab) {
  if tab.count(css("dialog")) == 0 { open_editor(tab) }
}

fn click_and_decline(tab: BrowserTab, button: Str) {
  return_to_editor(tab)
  tab.click(button)
  if tab.is_visible("Go back") { tab.click("Go back") }
}

fn make(tab: BrowserTab, move: Move) {
  match move {
    :use_book => click_and_decline(tab, "Use this book")
    :use_book_without_room => {
      tab.set_storage_full(true)
      click_and_decline(tab, "Use this book")
      tab.set_storage_full(false)
    }
    :start_over => click_and_decline(tab, "Start from the family's book")
    :escape => if tab.count(css("dialog")) > 0 { tab.press_in("Cancel", "escape") }
    :reload => tab.reload()
    :save_elsewhere | :save_elsewhere_unheard =>
      store_book(tab, stored_book(tab) + other_note, is_heard: move == :save_elsewhere)
  }
}

test "after any two moves, whatever was written is in the saved book or in the draft" {
  set_time_limit(2m)
  moves = [each(Move.all), each(Move.all)]
  tab = open_blank_tab()
  store_book(tab, first_book)
  tab.visit("/")
  begin_draft(tab, first_book + own_note)
  for move in moves { make(tab, move) }

  return_to_editor(tab)
  (stored, draft) = (stored_book(tab), tab.value(draft_field))
  was_asked = tab.browser_messages().has("Leave site?")
  expect stored.contains(own_note) or draft.contains(own_note) or was_asked
  expect stored.contains(other_note)
    == moves.any(it => it is :save_elsewhere | :save_elsewhere_unheard)

  // A page that never saved, or always asked, would lose nothing.
  if moves[0] == :use_book { expect stored.contains(own_note) and not was_asked }
}
