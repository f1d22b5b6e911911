// The weather that's chosen, and its hours, shifted and sorted by treatment.
import json { Json }
import storage
import worker
import ../chart/frame { Frame }
import ../rules/plant { Plant }
import ../rules/weather_shift { WeatherShift }
import ../rules/year { Outcome, tally }
import ../rules/year_wasm { as_pairs, sort_pairs }
import ../weather/climates { Climate }
import ../weather/weather { Weather }
import ./desk

// With no climate, it's the pasted weather.
data Source { climate: Climate? }

Source is Json

live source = storage.slot("source", Source { climate: :desert })

live own = storage.slot<Weather?>("weather", none)

pub live pasted = @own.value

// If the pasted weather has been lost, the desert stands in.
pub live climate: Climate? = if @pasted is none {
  @source.value.climate else Climate.desert
} else {
  @source.value.climate
}

live unshifted: Weather = if @climate is some(sample) {
  sample.year()
} else {
  @pasted else panic("with no climate there's pasted weather")
}

// What's wanted follows the settings at once, and what's shown catches up when it has been sorted.
live wanted_plant = desk.current.plant
live wanted_shift = desk.current.weather_shift
pub live wanted_weather = @unshifted.shifted(@wanted_shift)

// The outcomes are kept with what they were worked out from, so the two are never shown apart.
// `weather` has already been shifted.
pub data Sorted { plant: Plant, shift: WeatherShift, weather: Weather, outcomes: List<Outcome> }

var sorted: Sorted? = none

pub live shown: Weather = @sorted?.weather else Weather { name: "", hours: [] }
pub live shown_shift: WeatherShift = @sorted?.shift else 0
pub live outcomes: List<Outcome> = @sorted?.outcomes else []
pub live tallies = tally(@outcomes)

pub live is_sorting = not (@sorted is some(last)
  and last.plant == @wanted_plant
  and last.shift == @wanted_shift
  and last.weather == @wanted_weather)

pub live weather_frame = Frame {}.including_all(@shown.hours.map(hour => hour.air))

pub fn choose(next: Climate?) { @source.set(Source { climate: next }) }

pub fn adopt(next: Weather) {
  @own.set(copy next)
  choose(none)
}

// The year for the plant and the shifted weather that are wanted at the call.
pub fn sorted_as_wanted() -> Sorted {
  if not @is_sorting and @sorted is some(last) { return last }
  (setup, shift, hours) = (copy @wanted_plant, @wanted_shift, copy @wanted_weather)
  pairs = as_pairs(hours.hours.map(hour => hour.air))
  found = await worker.run(() => sort_pairs(setup, pairs)) else sort_pairs(setup, pairs)
  Sorted { plant: setup, shift, weather: hours, outcomes: found }
}

// A sort that's under way is left to finish, so that the year keeps moving during a long drag.
task keep_sorted {
  loop {
    await until @is_sorting
    @sorted = await sorted_as_wanted()
  }
}
