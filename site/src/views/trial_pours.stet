// A trial's pours, and the form that adds one.
import icons { Icon }
import ../bench
import ../estate { Vessel }
import ../figures
import ../trial { Trial }

pub view PourForm(sources: [Vessel]) {
  var picked: Vessel? = none
  var liters = ""

  // The source that was picked may have run out since.
  live source = sources.first_where(it => it == @picked) else sources[0]

  <form on.submit={if bench.pour_typed(@source, @liters) { @liters = "" }}>
    <label>
      "From"
      <select value={@source} on.change={@picked = value}>
        for vessel in sources { <option value={vessel.name}>{vessel.label}</option> }
      </select>
    </label>
    <label>
      "Liters"
      <input inputmode="decimal" autocomplete="off" value={edit @liters}/>
    </label>
    <button>"Pour"</button>
  </form>
  if bench.refusal is some(reason) { <p class="alert danger" role="alert">{reason}</p> }
}

pub view Pours(trial: Trial) {
  <div class="pours" role="group" tabindex="-1" aria-label="The trial's pours">
    if not trial.pours.is_empty() {
      <ol id="pours">
        for index, pour in trial.pours key index {
          <li>"{figures.exact_liters(pour.wine.volume)} from {pour.from.label}"</li>
        }
      </ol>
      <button class="small" on.click={bench.take_back()}>
        <Icon name={icons.undo_2}/>
        "Take back the last pour"
      </button>
    }
  </div>
}
