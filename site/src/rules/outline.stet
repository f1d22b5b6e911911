// The outline of the air that the servers accept.
import json { Json }
import ./moist_air { Air, coolest_where, moisture_at_humidity }
import ./saturation { Moisture, Temperature, degree, saturation }

// The driest and dampest edges are dew points, and the humidity edge is a percentage.
pub type Edge = coolest | warmest | driest | dampest | humidity

pub data Outline {
  coolest: Temperature,
  warmest: Temperature,
  driest: Temperature,
  dampest: Temperature,
  humidity: Int,
} where has_room(coolest, warmest, driest, dampest, humidity)

pub Outline is Json

// No outline takes air that's warmer than this.
pub const warmest_intake = 50 * degree

// Opposite edges stay a degree apart, and the humidity edge can't close the outline.
fn has_room(
  coolest: Temperature,
  warmest: Temperature,
  driest: Temperature,
  dampest: Temperature,
  humidity: Int,
) -> Bool {
  0 <= coolest
    and coolest + degree <= warmest <= warmest_intake
    and -30 * degree <= driest
    and driest + degree <= dampest <= 30 * degree
    and 20 <= humidity <= 95
    and saturation(driest + degree) <= moisture_at_humidity(warmest, humidity)
}

// These follow ASHRAE's classes for air-cooled equipment, without their floor of 8% humidity.
pub table Preset | label: Str    | outline: Outline {
  recommended    | "Recommended" | Outline { coolest: 1800, warmest: 2700, driest: -900, dampest: 1500, humidity: 60 }
  a1             | "A1"          | Outline { coolest: 1500, warmest: 3200, driest: -1200, dampest: 1700, humidity: 80 }
  a2             | "A2"          | Outline { coolest: 1000, warmest: 3500, driest: -1200, dampest: 2100, humidity: 80 }
  a3             | "A3"          | Outline { coolest: 500, warmest: 4000, driest: -1200, dampest: 2400, humidity: 85 }
}

pub fn Outline.least_moisture(self) -> Moisture { saturation(@driest) }

// The top of the outline at this temperature.
pub fn Outline.most_moisture(self, temperature: Temperature) -> Int {
  min(saturation(@dampest), moisture_at_humidity(temperature, @humidity))
}

// The most moisture of any air in the outline.
pub fn Outline.top(self) -> Int { @most_moisture(@warmest) }

// Air on an edge is inside.
pub fn Outline.holds(self, air: Air) -> Bool {
  claim result == Edge.all.all(edge => not @is_past(edge, air))

  @coolest <= air.temperature <= @warmest
    and @least_moisture() <= air.moisture <= @most_moisture(air.temperature)
}

pub fn Outline.is_past(self, edge: Edge, air: Air) -> Bool {
  match edge {
    :coolest => air.temperature < @coolest
    :warmest => air.temperature > @warmest
    :driest => air.moisture < saturation(@driest)
    :dampest => air.moisture > saturation(@dampest)
    :humidity => air.moisture > moisture_at_humidity(air.temperature, @humidity)
  }
}

// How warm air of this moisture has to be, to clear the coolest edge and the humidity edge.
pub fn Outline.coolest_for(self, moisture: Int) -> Temperature {
  max(
    @coolest,
    coolest_where(temperature => moisture_at_humidity(temperature, @humidity) >= moisture),
  )
}

pub fn Outline.at(self, edge: Edge) -> Int {
  match edge {
    :coolest => @coolest
    :warmest => @warmest
    :driest => @driest
    :dampest => @dampest
    :humidity => @humidity
  }
}

// Moves an edge toward `goal` a step at a time, for as long as the outline still has room.
pub fn Outline.moved(self, edge: Edge, goal: Int) -> Outline {
  stride = if edge == :humidity { 1 } else { degree / 10 }
  var outline = self
  while outline.at(edge) != goal {
    now = outline.at(edge)
    outline = outline.with_edge(edge, goal.clamp(now - stride, now + stride)) else break
  }

  outline
}

fn Outline.with_edge(self, edge: Edge, value: Int) -> Outline? {
  coolest = if edge == :coolest { value } else { @coolest }
  warmest = if edge == :warmest { value } else { @warmest }
  driest = if edge == :driest { value } else { @driest }
  dampest = if edge == :dampest { value } else { @dampest }
  humidity = if edge == :humidity { value } else { @humidity }
  if not has_room(coolest, warmest, driest, dampest, humidity) { return none }
  Outline { coolest, warmest, driest, dampest, humidity }
}
