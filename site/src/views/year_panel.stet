// What the year uses, in all, for each treatment and for each hour.
import browser
import icons { Icon }
import extra/data_table { DataTable, column }
import widgets/tabs
import ../rules/treatment { Treatment }
import ../rules/year { total_usage }
import ../state/almanac
import ../state/desk
import ../state/latest
import ../state/tracing
import ./ledger { Bill, HourRow, TreatmentRow, hour_rows, hours_csv }
import ./words { celsius, figure, money, percentage, result_label, result_name }

table Breakdown | label: Str {
  treatments    | "By treatment"
  hours         | "Hour by hour"
}

live airflow = desk.current.airflow

pub view YearPanel() {
  var breakdown = Breakdown.treatments

  <section class="panel year" aria-label="The year's figures">
    <h2>"{almanac.shown.name}: what the hours use"</h2>
    <Totals/>
    <tabs.Tabs
      id="breakdown"
      aria-label="Breakdown"
      items={Breakdown.all}
      selected={@breakdown}
      on.select={@breakdown = value}
    >
      view label(choice) { {choice.label} }
    </tabs.Tabs>
    <tabs.Panel id="breakdown">
      match @breakdown {
        :treatments => <Treatments/>
        :hours => <Hours/>
      }
    </tabs.Panel>
  </section>
}

view Totals() {
  live bill = Bill.of(total_usage(almanac.tallies), @airflow)
  live unreachable = almanac.outcomes.count(hour => hour.treatment is none)

  <dl class="stats">
    <div><dt>"Electricity"</dt><dd>"{figure(@bill.kilowatt_hours / 1000.0)} MWh"</dd></div>
    <div><dt>"Water used"</dt><dd>"{figure(@bill.liters / 1000.0)} m³"</dd></div>
    <div><dt>"Drained"</dt><dd>"{figure(@bill.drained_liters / 1000.0)} m³"</dd></div>
    <div><dt>"Cost"</dt><dd>{money(@bill.dollars)}</dd></div>
  </dl>
  if @unreachable > 0 {
    <p class="alert warning">
      "No listed treatment reaches the outline in {@unreachable.with_noun("hour", "hours")}, which these totals leave out."
    </p>
  }
}

fn bill_columns() -> List<data_table.Column> {
  [
    column("bill.kilowatt_hours", "Electricity, kWh"),
    column("bill.liters", "Water, L"),
    column("bill.drained_liters", "Drained, L"),
    column("bill.dollars", "Cost"),
  ]
}

// An unreachable hour has no bill, which isn't the same as a bill for nothing.
fn bill_cell(treatment: Treatment?, bill: Bill, field: Str) -> Text {
  if treatment is none { return "–" }
  match field {
    "bill.kilowatt_hours" => figure(bill.kilowatt_hours)
    "bill.liters" => figure(bill.liters)
    "bill.drained_liters" => figure(bill.drained_liters)
    else => money(bill.dollars)
  }
}

view Named(treatment: Treatment?) {
  <span class="swatch gets-{result_name(treatment)}"></span>{result_label(treatment)}
}

view Treatments() {
  live rows = almanac.tallies.map(row => TreatmentRow {
    label: result_label(row.treatment),
    treatment: row.treatment,
    hours: row.hours,
    bill: Bill.of(row.usage, @airflow),
  })

  live columns = [
    column("label", "Treatment"),
    column("hours", "Hours"),
    column("share", "Share", numeric: true, has_data: false),
  ] + bill_columns()
  live table = data_table.table(@rows, row => row.label, @columns)

  <data_table.Table table={@table} label="Hours by treatment" cards={false}>
    view cell(row, field) {
      match field {
        "label" => {
          <Named treatment={row.treatment}/>
          if row.treatment is some(listed) and not listed.is_listed(desk.current.plant) {
            " " <span class="badge">"off"</span>
          }
        }
        "hours" => "{row.hours.with_commas()}"
        "share" => "{percentage(row.hours, almanac.outcomes.size)}"
        else => "{bill_cell(row.treatment, row.bill, field)}"
      }
    }
  </data_table.Table>
}

view Hours() {
  live rows = hour_rows(almanac.shown.hours, almanac.outcomes, @airflow)
  live columns = [
    column("position", "Hour", cell_class: "when", also_shows: ["when"]),
    column("temperature", "Outside", searchable: false),
    column("humidity", "Humidity", searchable: false),
    column("label", "Treatment", filter: true),
  ] + bill_columns()
  live table = data_table.table(@rows, row => "{row.position}", @columns)

  <DataTable table={@table} label="Every hour" cards={false} style.max-height="26rem">
    view cell(row, field) {
      match field {
        "position" => <button class="link" on.click={trace(row)}>{row.when}</button>
        "temperature" => "{celsius(row.temperature)}"
        "humidity" => "{row.humidity.to_fixed(0)}%"
        "label" => <Named treatment={row.treatment}/>
        else => "{bill_cell(row.treatment, row.bill, field)}"
      }
    }
    view buttons() {
      <button class="small" on.click={download_all()}>
        <Icon name={icons.download}/>"Download all"
      </button>
    }
  </DataTable>
}

// Each click takes what's chosen at once, so it doesn't wait for an earlier one.
action download_all() {
  overlap if running

  flow = @airflow
  year = await latest.year()
  rows = hour_rows(year.weather.hours, year.outcomes, flow)
  Files.download(File([hours_csv(rows)], "sorted-hours.csv"))
}

fn trace(row: HourRow) {
  tracing.trace(almanac.shown.at(row.position) else return)
  Window.scroll_into_view("chart")
}
