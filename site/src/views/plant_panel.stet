// The weather's shift, the outline, the plant and the prices, as numbers to type.
import ../rules/outline { Edge, Preset }
import ../rules/plant { highest_price, least_rise, most_rise }
import ../rules/saturation { degree, highest_temperature, lowest_temperature }
import ../rules/study { Study, example }
import ../rules/weather_shift { widest_shift }
import ../state/desk
import ./fields { NumberField }
import ./words { edge_label }

pub view PlantPanel() {
  <section class="panel plant" aria-label="Settings">
    <WeatherFields/>
    <OutlineFields/>
    <PlantFields/>
    <PriceFields/>
    <button class="small" disabled={desk.current == example} on.click={desk.change(example)}>
      "Reset the journey and settings"
    </button>
  </section>
}

view WeatherFields() {
  <h2>"The weather"</h2>
  <div class="pairs">
    <NumberField
      label="Shift the weather by"
      unit="°C"
      amount={desk.current.weather_shift}
      low={-widest_shift}
      high={widest_shift}
      scale={10}
      on.set={desk.change(Study { ..desk.current, weather_shift: value })}
    />
  </div>
}

view OutlineFields() {
  live limits = desk.current.plant.outline
  live preset = Preset.all.first_where(choice => choice.outline == @limits)

  <h2>"What the servers accept"</h2>
  <div class="pairs">
    <label>
      "ASHRAE class"
      <select value={@preset} on.change={use_preset(value else return)}>
        if @preset is none { <option value="">"Your own"</option> }
        for choice in Preset.all { <option value={choice.name}>{choice.label}</option> }
      </select>
    </label>
    for edge in [Edge.humidity, :coolest, :warmest, :driest, :dampest] {
      <NumberField
        label={edge_label(edge)}
        unit={if edge == :humidity { "%" } else { "°C" }}
        amount={@limits.at(edge)}
        low={lowest_temperature}
        high={highest_temperature}
        scale={if edge == :humidity { 1 } else { degree }}
        on.set={desk.change(desk.current.with_edge(edge, value))}
      />
    }
  </div>
}

fn use_preset(preset: Preset) { desk.change_plant(it => it.outline = preset.outline) }

view PlantFields() {
  live now = desk.current.plant

  <h2>"The plant"</h2>
  <div class="pairs">
    <NumberField
      label="Airflow"
      unit="kg/s"
      amount={desk.current.airflow}
      low={1}
      high={100_000}
      on.set={desk.change(Study { ..desk.current, airflow: value })}
    />
    <NumberField
      label="Servers warm it by"
      unit="°C"
      amount={@now.server_rise}
      low={least_rise}
      high={most_rise}
      scale={degree}
      on.set={desk.change_plant(it => it.server_rise = value)}
    />
    <NumberField
      label="Least outside air"
      unit="%"
      amount={100 - @now.most_return}
      low={0}
      high={100}
      on.set={desk.change_plant(it => it.most_return = 100 - value)}
    />
    <NumberField
      label="Pad efficiency"
      unit="%"
      amount={@now.pad}
      low={0}
      high={100}
      on.set={desk.change_plant(it => it.pad = value)}
    />
    <NumberField
      label="Coil's coldest air"
      unit="°C"
      amount={@now.coil}
      low={0}
      high={30 * degree}
      scale={degree}
      on.set={desk.change_plant(it => it.coil = value)}
    />
    <NumberField
      label="Chiller performance"
      unit="COP"
      amount={@now.performance}
      low={10}
      high={100}
      scale={10}
      on.set={desk.change_plant(it => it.performance = value)}
    />
  </div>
}

view PriceFields() {
  live now = desk.current.plant

  <h2>"Prices"</h2>
  <div class="pairs">
    <NumberField
      label="Electricity price"
      unit="$/kWh"
      amount={@now.electricity_price}
      low={0}
      high={highest_price}
      scale={1000}
      on.set={desk.change_plant(it => it.electricity_price = value)}
    />
    <NumberField
      label="Water price"
      unit="$/m³"
      amount={@now.water_price}
      low={0}
      high={highest_price}
      scale={100}
      on.set={desk.change_plant(it => it.water_price = value)}
    />
  </div>
}
