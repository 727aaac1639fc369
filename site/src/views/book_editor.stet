// A dialog in which to rewrite the cellar book, and so ask "what if?".
import icons { Icon }
import router
import extra/code_view { CodeField, Mark }
import widgets/dialog { AlertDialog, ConfirmDialog }
import ../book { Problem, Verb }
import ../history { verdier_book }
import ../label { least_in_a_blend }
import ../open_book { Outdated }
import ../replay
import ../selection

var is_open = false
var draft = ""
var problem: Problem? = none

// This is what the draft began as. Escape keeps a changed draft, and only Cancel throws it away
// without asking.
var original = ""

task guard_unsaved_work {
  run while @draft != @original or open_book.is_unsaved

  await router.ask_before_leaving("Leave without saving your book?")
}

fn open() {
  if @draft == @original {
    (@draft, @original, @problem) = (open_book.text, open_book.text, none)
    if open_book.is_broken {
      _ = history.replay(@draft) catch found { point_to(found) }
    }
  }

  @is_open = true
}

pub live is_draft_put_away = not @is_open and @draft != @original

// Begins a draft that's the saved book with more at its end, and shows that end.
pub fn open_with(longer: Str) {
  if @is_draft_put_away { panic("a draft is never written over") }

  (@draft, @original, @problem, @is_open) = (longer, open_book.text, none, true)
  Window.place_caret("draft", longer)
  reveal_caret()
}

fn close() { (@is_open, @draft, @original) = (false, "", "") }

fn point_to(found: Problem) {
  Window.place_caret("draft", through_line(@draft, found.line))
  @problem = found
  reveal_caret()
}

// Focusing the field scrolls a long book to its caret, which is only in place after the next draw.
action reveal_caret() {
  restart if running

  await next_draw()
  Window.focus("draft")
}

fn submit(known_text: Text) {
  open_book.save(@draft, known_text) catch refusal {
    match refusal {
      Problem(found) => point_to(found)
      Outdated(outdated) => offer_to_replace(outdated.kept_text)
    }

    return
  }

  selection.clear()
  replay.go_to_end()
  close()

  // The bench opens the editor from far down the page, where the warning would go unseen.
  if open_book.is_unsaved { Window.scroll_into_view("unsaved") }
}

action offer_to_replace(kept_text: Text) {
  overlap if running

  detail = "It was saved after you began this draft, so its changes aren't in yours."
  if await agrees_to("Replace the book that another tab saved?", detail) { submit(kept_text) }
}

action start_over() {
  skip if running

  detail = "The family's book takes its place. If you then use that, it replaces any book that you've saved."
  if await agrees_to("Replace what's written here?", detail) {
    (@draft, @problem) = (verdier_book, none)
  }
}

fn agrees_to(question: Str, detail: Str) -> Bool {
  await dialog.confirm(
    question,
    detail: detail,
    accept: "Replace it",
    decline: "Go back",
    is_destructive: true,
  )
}

pub view BookEditor() {
  <button on.click={open()}>
    <Icon name={icons.notebook_pen}/>
    if open_book.is_edited { "Edit your book" } else { "Edit the book" }
  </button>
  if @is_open {
    <AlertDialog class="editor" aria-labelledby="editor-title" on.close={@is_open = false}>
      <h2 id="editor-title">"Rewrite the cellar book"</h2>
      <p>
        "Change a blend or a price, or write the next year at the end, and the whole page follows. "
        "What if Viognier 2023 had been given 230 L from Tank 7, and not 231?"
      </p>
      // The field keeps Tab until Escape is pressed, so that Escape mustn't close the dialog.
      <CodeField
        id="draft"
        aria-label="Cellar book"
        aria-describedby="draft-keys"
        value={edit @draft}
        marks={marks()}
        on.input={@problem = none}
        on.keydown.escape={event.prevent_default()}
      />
      <p id="draft-keys" class="muted">"To move on from the text, press Escape and then Tab."</p>
      if @problem is some(found) {
        <p class="alert danger" role="alert">"Line {found.line}: {found.reason}"</p>
      }
      <Help/>
      <footer>
        <button class="ghost" disabled={@draft == verdier_book} on.click={start_over()}>
          "Start from the family's book"
        </button>
        <button on.click={close()}>"Cancel"</button>
        <button class="primary" on.click={submit(@original)}>"Use this book"</button>
      </footer>
    </AlertDialog>
  }
  <ConfirmDialog/>
}

fn marks() -> List<Mark> {
  found = @problem else return []
  [Mark { line: found.line, start: 0, end: @draft.lines().get(found.line - 1)?.size else 0 }]
}

view Help() {
  <details>
    <summary>"How to write an entry"</summary>
    <ul>
      for verb in Verb.all { <li><code>"2027-09-14 {verb.example}"</code></li> }
    </ul>
    <p>
      "Entries go in order of date. An amount is in liters, a percentage of the vessel's wine, or “all”. "
      "Wine is lost to evaporation, lees or spillage. A price is for one 0.75 L bottle. A note begins with #. "
      "A label is held to what follows “naming”, and to any plot, grape or year from 2000 to 2099 in the wine's name. "
      "Two or more grapes are judged together, and each has to be at least {least_in_a_blend}% of the wine. "
      "A measurement is in liters, and can't be more than the book's figure. What's missing is lost to evaporation, unless “after” names another cause. "
      "A write-off is the cost of a failed harvest, and counts in full at once."
    </p>
  </details>
}

fn through_line(text: Str, line: Int) -> Text {
  lines = text.lines()
  lines[..min(line, lines.size)].join("\n")
}
