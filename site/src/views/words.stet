// How the page names things, and writes air down.
import ../rules/journey { Stage }
import ../rules/moist_air { Air }
import ../rules/outline { Edge, Outline }

pub table stage_label(stage: Stage) -> Str {
  :mix       => "Mix"
  :evaporate => "Evaporate"
  :chill     => "Chill"
  :reheat    => "Reheat"
}

pub table edge_label(edge: Edge) -> Str {
  :coolest  => "Coolest"
  :warmest  => "Warmest"
  :driest   => "Lowest dew point"
  :dampest  => "Highest dew point"
  :humidity => "Highest humidity"
}

pub fn celsius(temperature: Int) -> Text {
  tenths = (temperature + 5).floor_div(10)
  "{if tenths < 0 { "−" } else { "" }}{tenths.abs() / 10}.{tenths.abs() % 10} °C"
}

pub fn describe(air: Air) -> Text {
  "{celsius(air.temperature)} · {(F64(air.moisture) / 1000.0).to_fixed(1)} g/kg · {air.humidity().to_fixed(0)}%"
}

pub fn edge_value(outline: Outline, edge: Edge) -> Text {
  if edge == :humidity { "{outline.humidity}%" } else { celsius(outline.at(edge)) }
}
