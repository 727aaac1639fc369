// A trial's pours, the form that adds one, and the button that writes them down.
import icons { Icon }
import ../bench
import ../estate { Vessel }
import ../figures
import ../open_book
import ../replay
import ../trial { Trial }
import ./book_editor

pub view PourForm(sources: [Vessel]) {
  var picked: Vessel? = none
  var liters = ""

  // The source that was picked may have run out since.
  live source = sources.first_where(it => it == @picked) else sources[0]

  fn pour() {
    if not bench.pour_typed(@source, @liters) { return }
    @liters = ""
    Window.scroll_into_view("blend")
  }

  <form on.submit={pour()}>
    <label>
      "From"
      <select value={@source} on.change={@picked = value}>
        for vessel in sources { <option value={vessel.name}>{vessel.label}</option> }
      </select>
    </label>
    <label>
      "Liters"
      <input inputmode="decimal" autocomplete="off" value={edit @liters}/>
    </label>
    <button>"Pour"</button>
  </form>
  if bench.refusal is some(reason) { <p class="alert danger" role="alert">{reason}</p> }
}

pub view Pours(trial: Trial) {
  <div class="pours" role="group" tabindex="-1" aria-label="The trial's pours">
    if not trial.pours.is_empty() {
      <h3>"Its pours"</h3>
      <button class="small" on.click={bench.take_back()}>
        <Icon name={icons.undo_2}/>
        "Take back the last pour"
      </button>
      <ol id="pours">
        for index, pour in trial.pours key index {
          <li>"{figures.exact_liters(pour.wine.volume)} from {pour.from.label}"</li>
        }
      </ol>
    }
  </div>
}

// The button stays in reach while it can't be used, so that the focus can come back to it.
pub view WriteButton(trial: Trial) {
  live obstacles = obstacles_to_writing(trial)

  <div class="write">
    <button
      class="primary"
      aria-disabled={not @obstacles.is_empty()}
      aria-describedby="why-not"
      on.click={
        if @obstacles.is_empty() { book_editor.open_with(trial.written_in(open_book.text)) }
      }
    >
      <Icon name={icons.notebook_pen}/>
      "Write it in the book"
    </button>
    <p id="why-not">{@obstacles.join(" ")}</p>
  </div>
}

fn obstacles_to_writing(trial: Trial) -> List<Text> {
  var obstacles = List<Text>()
  if open_book.is_broken {
    obstacles.push("Your saved book can't be replayed, so mend it in the editor first.")
  }

  if book_editor.is_draft_put_away {
    obstacles.push("A draft is put away, so use it or cancel it in the editor first.")
  }

  if replay.position != replay.last {
    obstacles.push("A trial can only be written at the book's last entry.")
  }

  if trial.pours.is_empty() { obstacles.push("There's no pour to write yet.") }
  obstacles
}
