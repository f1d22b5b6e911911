// The year's figures as rows, in the units that people read.
import csv
import fields
import ../rules/demands { dollars_an_hour, kilowatts, liters_an_hour }
import ../rules/study { Airflow }
import ../rules/treatment { Treatment }
import ../rules/year { Outcome, Usage }
import ../weather/weather { Hour }
import ./words { result_label }

pub data Bill { kilowatt_hours: F64, liters: F64, drained_liters: F64, dollars: F64 }

// The division by 100 is for drained water being counted in hundredths of a milligram.
pub fn Bill.of(usage: Usage, airflow: Airflow) -> Bill {
  Bill {
    kilowatt_hours: kilowatts(usage.electricity, airflow),
    liters: liters_an_hour(usage.evaporated, airflow),
    drained_liters: liters_an_hour(usage.drained_hundredths, airflow) / 100.0,
    dollars: dollars_an_hour(usage.cost, airflow),
  }
}

pub data TreatmentRow { label: Text, treatment: Treatment?, hours: Int, bill: Bill }

pub TreatmentRow is fields.Fields

pub data HourRow {
  position: Int,
  when: Text,
  temperature: Int,
  humidity: F64,
  label: Text,
  treatment: Treatment?,
  bill: Bill,
}

pub HourRow is fields.Fields

pub fn hour_rows(hours: [Hour], outcomes: [Outcome], airflow: Airflow) -> List<HourRow> {
  List.filled_by(hours.size, at => HourRow {
    position: hours[at].position,
    when: hours[at].when,
    temperature: hours[at].air.temperature,
    humidity: hours[at].air.humidity(),
    label: result_label(outcomes[at].treatment),
    treatment: outcomes[at].treatment,
    bill: Bill.of(outcomes[at].usage, airflow),
  })
}

// An unreachable hour's bill is left blank, since zeros would pass for a free hour.
pub fn hours_csv(rows: [HourRow]) -> Text {
  var sheet = csv.Writer.for_people(',')
  sheet.write_row([
    "Time", "Temperature (C)", "Humidity (%)", "Treatment", "Electricity (kWh)", "Water (L)",
    "Drained (L)", "Cost ($)",
  ])
  for row in rows {
    bill = row.bill
    sheet.write_row(
      [row.when, (F64(row.temperature) / 100.0).to_fixed(2), row.humidity.to_fixed(1), row.label]
        + [bill.kilowatt_hours, bill.liters, bill.drained_liters, bill.dollars].map(
          amount => if row.treatment is none { "" } else { amount.to_fixed(2) }
        )
    )
  }

  sheet.take_text()
}
