// The panel that says all about whatever is in focus.
import icons { Icon }
import ../bottling { Bottling }
import ../figures
import ../house_rules
import ../replay
import ../selection
import ./charts { Charts }
import ./label_checks { LabelChecks }

pub view Inspector() {
  live date = figures.date(replay.now.entry.date)

  <aside id="inspector" class="sheet inspector" aria-label="Details">
    match selection.chosen {
      :origin(origin) => <Heading title={origin.label()} detail="All that was pressed by {@date}"/>
      :wine(_) => if selection.wine is some(wine) { <WineDetails wine={wine}/> }
      else => <Heading title="The whole estate" detail="All that was pressed by {@date}"/>
    }
    <Charts contents={selection.contents} years={replay.harvest_years}/>
  </aside>
}

view WineDetails(wine: Bottling) {
  live batch = "{figures.bottles(wine.bottles())} at €{wine.label.price}"
  live date = figures.date(wine.date)

  if wine.step <= replay.position {
    <Heading
      title={wine.title()}
      detail="{@date} · {@batch} · {figures.euros(wine.earned_by(none))}"
    />
  } else {
    <Heading title={wine.title()} detail="To be bottled on {@date} · {@batch}"/>
  }
  <LabelChecks checks={wine.checks(house_rules.thresholds)}/>
}

view Heading(title: Str, detail: Str) {
  <header>
    <hgroup aria-live={if replay.is_playing { "off" } else { "polite" }}>
      <h2>{title}</h2><p>{detail}</p>
    </hgroup>
    if selection.chosen != :estate {
      <button
        class="ghost icon small"
        aria-label="Show the whole estate"
        on.click={selection.clear()}
      >
        <Icon name={icons.x}/>
      </button>
    }
  </header>
}
