// The panel that says all about whatever is in focus.
import icons { Icon }
import locale
import ../bottling { Bottling }
import ../estate { Origin, Plot, Vessel }
import ../figures
import ../replay
import ../selection
import ./bench_sheet { BenchButton }
import ./charts { Charts }
import ./earnings { Destinations, Earnings }
import ./verdicts { Verdicts }

pub view Inspector() {
  <aside id="inspector" class="sheet inspector" aria-label="Details">
    match selection.chosen {
      :origin(origin) => <OriginDetails origin={origin}/>
      :wine(_) => if selection.wine is some(wine) { <WineDetails wine={wine}/> }
      :vessel(vessel) => <VesselDetails vessel={vessel}/>
      :estate => <EstateDetails/>
    }
    <Charts contents={selection.contents} years={replay.harvest_years}/>
  </aside>
}

live today = figures.date(replay.now.entry.date)

view EstateDetails() {
  live losing = Plot.all.filter(plot => replay.plot_accounts[plot].profit() < 0)

  <Heading title="The whole estate" detail="All that the Verdiers had pressed by {@today}"/>
  <Earnings account={replay.account_of(none)}/>
  <p id="finding">
    if not replay.bottlings.any(it => it.step <= replay.position) {
      "No wine has been bottled yet, so nothing has been earned."
    } else if @losing.is_empty() {
      "So far, no plot has cost more than it earned."
    } else {
      "So far, "
      <strong>{locale.list(@losing.map(plot => plot.label))}</strong>
      if @losing.size == 1 { " doesn't pay its way." } else { " don't pay their way." }
    }
  </p>
}

view OriginDetails(origin: Origin) {
  live account = replay.account_of(origin)
  live kind = match origin {
    :plot(plot) => "{plot.hectares.to_fixed(1)} ha of {plot.grape.label}"
    :grape(_) => "Every plot of this grape"
    :year(_) => "That year's harvest"
  }

  <Heading title={origin.label()} detail="{@kind}, as of {@today}"/>
  if @account.pressed.total() == 0.0 and @account.write_offs.is_empty() {
    <p>"None of it has been pressed yet."</p>
  } else {
    <Earnings account={@account}/>
    <Destinations account={@account}/>
  }
}

view WineDetails(wine: Bottling) {
  live batch = "{figures.bottles(wine.bottles())} at €{wine.label.price}"
  live date = figures.date(wine.date)

  if wine.step <= replay.position {
    <Heading
      title={wine.title()}
      detail="{@date} · {@batch} · {figures.euros(wine.earned_by(none))}"
    />
  } else {
    <Heading title={wine.title()} detail="To be bottled on {@date} · {@batch}"/>
  }
  <Verdicts verdicts={selection.verdicts}/>
}

view VesselDetails(vessel: Vessel) {
  live held = replay.now.after.held(vessel)
  live amount = "{figures.exact_liters(@held)} of {figures.exact_liters(vessel.capacity())}"

  <Heading title={vessel.label} detail="{@amount} on {@today}"/>
  if @held == 0 {
    <p>"It's empty. Move through the book to see what it held at other times."</p>
  }
  <BenchButton/>
}

view Heading(title: Str, detail: Str) {
  <header>
    <hgroup aria-live={if replay.is_playing { "off" } else { "polite" }}>
      <h2>{title}</h2><p>{detail}</p>
    </hgroup>
    if selection.chosen != :estate {
      <button
        class="ghost icon small"
        aria-label="Show the whole estate"
        on.click={selection.clear()}
      >
        <Icon name={icons.x}/>
      </button>
    }
  </header>
}
