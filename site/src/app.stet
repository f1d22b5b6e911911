import icons { Icon }
import site
import widgets/shortcuts { Command }
import widgets/tooltips { Tooltips }
import ./state/desk
import ./state/gesture
import ./views/assumptions { Assumptions }
import ./views/calendar { Calendar }
import ./views/chart { Chart }
import ./views/headline { Headline }
import ./views/journey_panel { JourneyPanel }
import ./views/plant_panel { PlantPanel }
import ./views/weather_picker { WeatherPicker }
import ./views/year_panel { YearPanel }

const config = site.Config { base: "./", wasm: ["site/src/rules/year_wasm"] }

type Shortcut = undo | redo

const commands: List<Command<Shortcut>> = [
  Command { id: Shortcut.undo, label: "Undo", keys: "mod+z" },
  Command { id: Shortcut.redo, label: "Redo", keys: "mod+shift+z" },
]

var listener = shortcuts.Listener()

fn hear_key(event: KeyEvent) {
  if event.key == "Escape" { return gesture.cancel() }
  shortcut = @listener.press(event, commands) else return
  gesture.let_go()
  match shortcut {
    :undo => desk.go_back()
    :redo => desk.go_forward()
  }
}

view Page() {
  <main on.keydown={hear_key(event)}>
    <Masthead/>
    <div class="bench">
      <div class="overview">
        <Headline/>
        <section id="chart" class="panel" aria-label="The chart"><Chart/><Calendar/></section>
      </div>
      <JourneyPanel/>
      <YearPanel/>
      <PlantPanel/>
    </div>
    <Assumptions/>
    <Tooltips/>
  </main>
}

view Masthead() {
  <header class="masthead">
    <h1><Icon name={icons.wind}/>"Air path through cooling"</h1>
    <div class="row">
      <WeatherPicker/>
      <button
        class="ghost icon"
        aria-label="Undo"
        data-tip="Undo"
        disabled={not desk.can_undo}
        on.click={desk.go_back()}
      >
        <Icon name={icons.undo_2}/>
      </button>
      <button
        class="ghost icon"
        aria-label="Redo"
        data-tip="Redo"
        disabled={not desk.can_redo}
        on.click={desk.go_forward()}
      >
        <Icon name={icons.redo_2}/>
      </button>
    </div>
  </header>
}
