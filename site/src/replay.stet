// How far through the book the page is, and the accounts as they stood then.
import ./account { Account }
import ./bottling
import ./estate { Origin, Plot }
import ./history
import ./liter_prices
import ./open_book

const time_per_entry = 320ms

pub live steps = open_book.steps
pub live last = @steps.size - 1
pub live bottlings = bottling.find_all(@steps)
pub live harvest_years = history.harvest_years(@steps)

// This is none at the end of the book, wherever that is.
var chosen: Int? = none

// The index of the latest entry that has happened.
pub live position = min(@chosen else @last, @last)
pub live now = @steps[@position]

pub live plot_accounts = Map.of(Plot.all, plot => (plot, account_of(:plot(plot))))

// These are worked out once for the whole book, since exact fractions are too slow for a replay.
live all_liter_prices = liter_prices.after_each(@bottlings)
pub live per_liter = @all_liter_prices.last_where(it => it.step <= @position)?.by_plot else Map()

pub fn account_of(origin: Origin?) -> Account {
  Account.of(origin, @steps[..@position + 1], @bottlings)
}

pub var is_playing = false

pub fn go_to(step: Int) {
  @is_playing = false
  @chosen = step.clamp(0, @last)
}

pub fn go_to_end() { (@is_playing, @chosen) = (false, none) }

pub fn toggle_playing() {
  if @position == @last { @chosen = 0 }
  @is_playing = not @is_playing
}

task play {
  run while @is_playing

  while @position < @last {
    await sleep(time_per_entry)
    @chosen = @position + 1
  }

  @is_playing = false
}
