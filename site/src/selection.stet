// What the person has clicked.
import ./focus { Focus }
import ./replay

pub var chosen = Focus.estate

pub live contents = @chosen.contents(replay.steps, replay.position)

// The pictures dim all wine that doesn't come from here.
pub live lit = @chosen.as_origin()

pub live wine = replay.bottlings.first_where(it => @chosen == :wine(it.step))

// A second click on the same thing goes back to the whole estate.
pub fn toggle(clicked: Focus) {
  @chosen = if @chosen == clicked { :estate } else { clicked }
}

pub fn clear() { @chosen = :estate }
