// What the person has clicked.
import ./bench
import ./focus { Focus }
import ./house_rules
import ./replay
import ./trail

var clicked = Focus.estate

pub live wine = replay.bottlings.first_where(it => @clicked == :wine(it.step))

// Another tab may save a book that no longer has the wine that was clicked.
pub live chosen: Focus = if @clicked is :wine(_) and @wine is none { :estate } else { @clicked }

pub live contents = @chosen.contents(replay.steps, replay.position)

// The verdicts on those contents, if they have a label or the bench is planning one.
pub live verdicts = @wine?.verdicts(house_rules.thresholds) else bench.real_verdicts

// The pictures dim all wine that doesn't come from here.
pub live lit = @chosen.as_origin()

// Only a vessel's trail depends on the moment, so the others aren't worked out again in a replay.
live trail_end = if @chosen is :vessel(_) { replay.position } else { replay.last }
pub live legs = trail.follow(@chosen, replay.steps, @trail_end)

pub live title: Text = match @chosen {
  :estate => "the whole estate"
  :origin(origin) => origin.label()
  :vessel(vessel) => "the wine in {vessel.label}"
  :wine(_) => @wine?.title() else ""
}

// A second click on the same thing goes back to the whole estate.
pub fn toggle(target: Focus) {
  @clicked = if @chosen == target { :estate } else { target }

  // On a narrow screen, the details are further down the page and not beside it.
  if @clicked != :estate and Window.matches_media("(max-width: 62rem)") {
    Window.scroll_to("inspector")
  }
}

pub fn clear() { @clicked = :estate }
