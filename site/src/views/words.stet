// How the page names things, and writes air down.
import ../rules/journey { Stage }
import ../rules/moist_air { Air }
import ../rules/outline { Edge, Outline }
import ../rules/treatment { Treatment }
import ../rules/weather_shift { WeatherShift, shift_in_hundredths }

pub table stage_label(stage: Stage) -> Str {
  :pretreat  => "Pretreat"
  :mix       => "Mix"
  :evaporate => "Evaporate"
  :chill     => "Chill"
  :reheat    => "Reheat"
}

pub table edge_label(edge: Edge) -> Str {
  :coolest  => "Coolest"
  :warmest  => "Warmest"
  :driest   => "Lowest dew point"
  :dampest  => "Highest dew point"
  :humidity => "Highest humidity"
}

pub fn celsius(temperature: Int) -> Text {
  tenths = (temperature + 5).floor_div(10)
  "{if tenths < 0 { "−" } else { "" }}{tenths.abs() / 10}.{tenths.abs() % 10} °C"
}

pub fn describe(air: Air) -> Text {
  "{celsius(air.temperature)} · {(F64(air.moisture) / 1000.0).to_fixed(1)} g/kg · {air.humidity().to_fixed(0)}%"
}

pub fn describe_shift(shift: WeatherShift) -> Text {
  "{celsius(shift_in_hundredths(shift).abs())} {if shift < 0 { "cooler" } else { "warmer" }}"
}

pub fn edge_value(outline: Outline, edge: Edge) -> Text {
  if edge == :humidity { "{outline.humidity}%" } else { celsius(outline.at(edge)) }
}

// A small amount gets one decimal place.
pub fn figure(amount: F64) -> Text {
  if 0.0 < amount < 99.95 { amount.to_fixed(1) } else { whole(amount) }
}

pub fn money(dollars: F64) -> Text {
  if 0.0 < dollars < 99.995 { "${dollars.to_fixed(2)}" } else { "${whole(dollars)}" }
}

fn whole(amount: F64) -> Text { amount.round().to_int_clamped().with_commas() }

// It only says 0% or 100% when that's exact.
pub fn percentage(part: Int, all: Int) -> Text {
  if part == 0 { return "0%" }
  if part == all { return "100%" }
  if part * 1000 < all { return "<0.1%" }
  if part * 1000 > all * 999 { return ">99.9%" }
  "{(100.0 * F64(part) / F64(all)).to_fixed(1)}%"
}

pub fn result_label(treatment: Treatment?) -> Text { treatment?.label else "Unreachable" }

pub fn result_name(treatment: Treatment?) -> Text { treatment?.name else "unreachable" }

expect [0, 3, 4380, 8759, 8760].map(part => percentage(part, 8760))
  == ["0%", "<0.1%", "50.0%", ">99.9%", "100%"]
