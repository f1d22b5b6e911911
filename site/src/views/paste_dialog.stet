// Takes a pasted or opened text of weather, and shows what was made of it before it's used.
import icons { Icon }
import uploads
import widgets/dialog
import ../state/almanac
import ../weather/columns { Defaults, Measure }
import ../weather/reading { Reading, read_weather }
import ../weather/units { Unit }
import ../weather/weather { Weather }
import ./words { celsius }

const sample = "time,temperature,humidity\n2026-01-01 00:00,3.5,82\n2026-01-01 01:00,3.1,85"
const most_problems_shown = 4

// A file's text is kept out of the box, where megabytes of it would be slow and of no use.
data Opened { name: Text, text: Text }

fn try_reading(text: Str, defaults: Defaults) -> Reading? {
  read_weather(text, defaults) catch _ { return none }
}

pub view PasteDialog(on.close) {
  var typed = ""
  var opened: Opened? = none
  var unit = Unit.celsius
  var measure = Measure.humidity
  var is_file_unreadable = false

  live found = try_reading(@opened?.text else @typed, Defaults { unit: @unit, measure: @measure })
  live count = @found?.hours.size else 0

  action open(file: File) {
    restart if running

    bytes = await Files.read_bytes(file)
    @is_file_unreadable = bytes is none
    @opened = Opened { name: Files.name(file), text: (bytes else return).utf8_lossy() }
  }

  fn submit() {
    good = @found else return
    if good.hours.is_empty() { return }
    name = good.place else (@opened?.name else "Pasted weather")
    almanac.adopt(Weather { name, hours: good.hours, left_out: good.problems.size })
    on.close()
  }

  <dialog.AlertDialog aria-label="Paste weather" class="paste" on.close={on.close()}>
    <form on.submit={submit()}>
      <h2>"Paste a year of weather"</h2>
      <p class="muted">
        "Give one line for each hour, in order, with a temperature and a humidity or dew point. "
        "Columns from a spreadsheet, a CSV file or an EPW file all work. Nothing leaves this browser."
      </p>
      <uploads.DropZone on.files={open(value.first() else return)}>
        if @opened is some(file) {
          <p class="file">
            <Icon name={icons.file_text}/><b>{file.name}</b>
            <button type="button" class="small" on.click={@opened = none}>"Remove"</button>
          </p>
        } else {
          <textarea
            aria-label="Hourly weather"
            placeholder={sample}
            wrap="off"
            spellcheck="false"
            autofocus
            value={edit @typed}
          ></textarea>
        }
      </uploads.DropZone>
      <div class="choices">
        <label>
          "Unit, if no heading says"
          <select value={edit @unit}>
            for choice in Unit.all { <option value={choice.name}>{choice.label}</option> }
          </select>
        </label>
        <label>
          "Last column, if no heading says"
          <select value={edit @measure}>
            for choice in Measure.all { <option value={choice.name}>{choice.label}</option> }
          </select>
        </label>
      </div>
      <div class="findings" role="status">
        if @is_file_unreadable { <p class="danger">"That file couldn't be opened."</p> }
        if @found is some(good) {
          <Findings found={good}/>
        } else {
          <p class="danger">
            "The headings have to name a temperature, and a humidity or a dew point."
          </p>
        }
      </div>
      <footer>
        <uploads.FileButton
          accept=".epw,.csv,.tsv,.txt"
          multiple={false}
          on.files={open(value.first() else return)}
        >
          "Open a file"
        </uploads.FileButton>
        <button type="button" class="end" on.click={on.close()}>"Cancel"</button>
        <button class="primary" disabled={@count == 0}>
          if @count == 0 { "Sort the hours" } else { "Sort {@count.with_noun("hour", "hours")}" }
        </button>
      </footer>
    </form>
  </dialog.AlertDialog>
}

// The ranges and the headings give away a wrong unit or column.
view Findings(found: Reading) {
  live temperatures = found.hours.map(hour => hour.air.temperature)
  live humidities = found.hours.map(hour => hour.air.humidity().round().to_int_clamped())

  if (@temperatures.min(), @temperatures.max(), @humidities.min(), @humidities.max())
      is (some(coldest), some(hottest), some(driest), some(dampest)) {
    <p>
      <b>{found.hours.size.with_noun("hour", "hours")}</b>
      ", from {celsius(coldest)} to {celsius(hottest)} and {driest}% to {dampest}% humidity."
      for at, (temperature, moisture) in found.headings key at {
        " Read from “{temperature}” and “{moisture}”."
      }
    </p>
  }
  if found.unit_lines is [only] {
    <p>"Line {only} was read as units."</p>
  } else if not found.unit_lines.is_empty() {
    <p>"{found.unit_lines.size.with_commas()} lines were read as units."</p>
  }
  if found.fraction_hours > 0 {
    <p>
      "The humidities were taken as fractions in {found.fraction_hours.with_noun("hour", "hours")}, so 0.5 is 50%."
    </p>
  }
  if not found.further_readings.is_empty() {
    <p>
      "{found.further_readings.size.with_noun("further reading", "further readings")} will be left out, since each hour counts once."
    </p>
  }
  if not found.problems.is_empty() {
    <p class="warning">
      "{found.problems.size.with_noun("line", "lines")} can't be read, and will be left out:"
    </p>
    <ul>
      for problem in found.problems[..min(most_problems_shown, found.problems.size)]
          key problem.line_number {
        <li>"Line {problem.line_number} {problem.fault.text()}."</li>
      }
      if found.problems.size > most_problems_shown {
        <li>"And {(found.problems.size - most_problems_shown).with_commas()} more."</li>
      }
    </ul>
  }
}
