// The panel that says all about whatever is in focus.
import icons { Icon }
import ../figures
import ../replay
import ../selection
import ./charts { Charts }

pub view Inspector() {
  live date = figures.date(replay.now.entry.date)

  <aside id="inspector" class="sheet inspector" aria-label="Details">
    match selection.chosen {
      :origin(origin) => <Heading title={origin.label()} detail="All that was pressed by {@date}"/>
      else => <Heading title="The whole estate" detail="All that was pressed by {@date}"/>
    }
    <Charts contents={selection.contents} years={replay.harvest_years}/>
  </aside>
}

view Heading(title: Str, detail: Str) {
  <header>
    <hgroup aria-live={if replay.is_playing { "off" } else { "polite" }}>
      <h2>{title}</h2><p>{detail}</p>
    </hgroup>
    if selection.chosen != :estate {
      <button
        class="ghost icon small"
        aria-label="Show the whole estate"
        on.click={selection.clear()}
      >
        <Icon name={icons.x}/>
      </button>
    }
  </header>
}
