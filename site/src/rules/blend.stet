// Return air follows the intake, and the intake follows the return air. This finds the temperature
// at which the two agree, for one share of return air.
import ./moist_air { Air, Percent, air_heat, coolest_where, enthalpy, vapor_heat }
import ./outline { Outline }
import ./plant { Plant, Rise }
import ./saturation { Moisture, Temperature, highest_temperature }

// Outside air and return air, mixed with nothing condensing. That's so of any mixture which gets
// into the outline without being dried.
pub data Blend {
  outside: Temperature,
  server_rise: Rise,
  moisture: Moisture,
  return_weight: Weight,
  weight: Weight,
} where return_weight <= weight and weight > 0

type Weight = Int where 0 <= it <= 100 * (air_heat + vapor_heat * 200_000)

pub fn Blend.new(plant: Plant, outside: Air, share: Percent) -> Blend {
  returned = plant.return_moisture(outside)
  return_weight = (air_heat + vapor_heat * returned) * share
  Blend {
    outside: outside.temperature,
    server_rise: plant.server_rise,
    moisture: (outside.moisture * (100 - share) + returned * share) / 100,
    return_weight,
    weight: outside.heat_capacity() * (100 - share) + return_weight,
  }
}

// Heating the outside air leaves the mixture's moisture and weights as they are.
pub fn Blend.heated_to(self, heated: Temperature) -> Blend {
  var blend = self
  blend.outside = heated
  blend
}

// The mixture's temperature when the intake is at `room`.
pub fn Blend.temperature(self, room: Temperature) -> Temperature {
  gap = min(room + @server_rise, highest_temperature) - @outside
  @outside + gap * @return_weight / @weight
}

// How much the stages have to cool the mixture, to keep the intake at `room`.
pub fn Blend.excess(self, room: Temperature) -> Int { @temperature(room) - room }

// The mixture has the heat to keep the intake at `room`, even after any wetting that it needs.
pub fn Blend.keeps_warm(self, outline: Outline, room: Temperature) -> Bool {
  mixed = @temperature(room)
  mixed >= room and enthalpy(mixed, @moisture) >= enthalpy(room, outline.least_moisture())
}

// The warmest intake in the outline that needs no heater. A warmer room sheds more of its heat with
// the air that it lets out, which leaves less for the pad or the chiller.
pub fn Blend.warmest_room(self, outline: Outline) -> Temperature? {
  claim if result is some(room) {
    outline.coolest <= room <= outline.warmest
      and @keeps_warm(outline, room)
      and (room == outline.warmest or not @keeps_warm(outline, room + 1))
  }

  if @keeps_warm(outline, outline.warmest) { return outline.warmest }
  if not @keeps_warm(outline, outline.coolest) { return none }
  coolest_where(
    room => room >= outline.warmest or (room > outline.coolest and not @keeps_warm(outline, room))
  ) - 1
}
