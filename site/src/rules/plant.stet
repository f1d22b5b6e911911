// The cooling plant: what it has, how far each part can go, and what running it costs.
import json { Json }
import ./moist_air { Air, Percent }
import ./journey { Journey, Settings, Stage, follow }
import ./legs { Leg }
import ./outline { Outline, Preset }
import ./saturation { Moisture, Temperature, degree, highest_temperature }

pub type CoilTemperature = Temperature where 0 <= it <= 30 * degree

// How much the servers warm the air that passes through them.
pub type Rise = Int where least_rise <= it <= most_rise

pub const least_rise = 2 * degree
pub const most_rise = 25 * degree

// Tenths of a joule of heat that the chiller removes for each joule of electricity.
pub type Performance = Int where 10 <= it <= 100

// Tenths of a cent for a kilowatt-hour, or cents for a cubic meter.
pub type Price = Int where 0 <= it <= highest_price

pub const highest_price = 10_000

pub data Plant {
  server_rise: Rise = 10 * degree,
  outline: Outline = Preset.recommended.outline,
  switched_off: List<Stage> = [],
  most_return: Percent = 100,
  pad: Percent = 90,
  coil: CoilTemperature = 7 * degree,
  performance: Performance = 40,
  electricity_price: Price = 120,
  water_price: Price = 250,
}

pub Plant is Json

pub fn Plant.has(self, stage: Stage) -> Bool { not @switched_off.has(stage) }

pub fn Plant.switch(edit self, stage: Stage, is_on: Bool) {
  claim every other: Stage {
    @has(other) == if other == stage { is_on } else { (old self).has(other) }
  }

  @switched_off =
    Stage.all.filter(other => if other == stage { not is_on } else { not @has(other) })
}

// Holds settings to what the plant can do.
pub fn Plant.limit(self, wanted: Settings) -> Settings {
  claim @allows(result)
  claim if @allows(wanted) { result == wanted }

  Settings {
    pretreat: if wanted.pretreat != 0 and @can_pretreat(wanted.pretreat) {
      wanted.pretreat
    } else {
      0
    },
    return_share: if @has(:mix) { min(wanted.return_share, @most_return) } else { 0 },
    wetting: if @has(:evaporate) { wanted.wetting } else { 0 },
    chill: if @has(:chill) { wanted.chill } else { 0 },
    reheat: if @has(:reheat) { wanted.reheat } else { 0 },
    room: wanted.room,
  }
}

// The make-up unit needs the chiller to chill, and the heater to heat.
pub fn Plant.can_pretreat(self, warming: Int) -> Bool {
  @has(:pretreat) and @has(if warming < 0 { :chill } else { :reheat })
}

pub spec fn Plant.allows(self, settings: Settings) -> Bool {
  settings.return_share <= @most_return
    and (settings.pretreat >= 0 or @has(:chill))
    and (settings.pretreat <= 0 or @has(:reheat))
    and every stage: Stage { @has(stage) or settings.amount(stage) == 0 }
}

// The air that comes back from the servers when their intake is at `room`. Here and in the next few
// functions, `outside` is the outside air as it leaves the make-up unit.
pub fn Plant.returned(self, outside: Air, room: Temperature) -> Air {
  Air.capped(@return_temperature(room), @return_moisture(outside))
}

pub fn Plant.return_temperature(self, room: Temperature) -> Temperature {
  min(room + @server_rise, highest_temperature)
}

// The servers add no water, and a thrifty plant changes the air's moisture no more than the outline
// requires. Return air of a fixed moisture would pass for a dehumidifier that costs nothing.
pub fn Plant.return_moisture(self, outside: Air) -> Moisture {
  max(min(outside.moisture, @outline.top()), @outline.least_moisture())
}

pub fn Plant.mixed(self, outside: Air, share: Percent, room: Temperature) -> Air {
  legs.mix(outside, @returned(outside, room), share).air
}

// The journey's return air is just what the servers would make of its intake.
pub fn Plant.is_settled(self, journey: Journey) -> Bool {
  journey.returned.temperature == @return_temperature(journey.intake().temperature)
}

// The servers would send this journey's intake back more than a tenth of a degree from where its
// return air is, and some of that would be mixed in.
pub fn Plant.would_drift(self, journey: Journey) -> Bool {
  claim not (result and @is_settled(journey))

  gap = journey.returned.temperature - @return_temperature(journey.intake().temperature)
  journey.settings.return_share > 0 and gap.abs() > degree / 10
}

// Milligrams by which the intake's moisture may differ from the return air's, which allows for
// rounding.
pub const settling_margin = 50

// Evaporating into air that goes round again would make the room damper with each pass.
pub fn Plant.would_dampen(self, journey: Journey) -> Bool {
  journey.settings.return_share > 0
    and journey.intake().moisture > journey.returned.moisture + settling_margin
}

// Drying it would make the room drier, and drain water that never came in.
pub fn Plant.would_dry(self, journey: Journey) -> Bool {
  journey.settings.return_share > 0
    and journey.intake().moisture < journey.returned.moisture - settling_margin
}

pub fn Plant.can_sustain(self, journey: Journey) -> Bool {
  not @would_dampen(journey) and not @would_dry(journey)
}

pub fn Plant.run(self, outside: Air, wanted: Settings) -> Journey {
  settings = @limit(wanted)
  returned = @returned(settings.make_up(outside, @coil).air, @room(wanted))
  follow(outside, returned, settings, @pad, @coil)
}

pub fn Plant.room(self, settings: Settings) -> Temperature { settings.room else @outline.warmest }

// No leg takes more, even if it removes and adds all the heat that a Leg can hold. The proofs need
// some such bound, to know that a price can't overflow.
pub const most_leg_electricity = 2_000_000

// Joules of electricity for each kilogram of air. The heater is electric. The fans are left out,
// since they move the same air whatever is done to it.
pub fn Plant.electricity(self, leg: Leg) -> Int {
  // The heater gives what it's given. The chiller gets the fewest joules that remove the heat.
  spec for_chiller = result - leg.heat_added
  claim (for_chiller - 1) * @performance < leg.heat_removed * 10 <= for_chiller * @performance

  @chiller_electricity(leg.heat_removed) + leg.heat_added
}

// The 10, here and in the claim above, is for the performance being in tenths.
pub fn Plant.chiller_electricity(self, heat: Int) -> Int { (heat * 10).ceil_div(@performance) }

// The cost is what the electricity and the water come to, rounded down. A tenth of a cent is 10^8
// of a cost's units.
pub spec fn Plant.is_price_of(self, cost: Int, joules: Int, milligrams: Int) -> Bool {
  joules_in_a_kilowatt_hour = 3_600_000
  cost
    == joules * @electricity_price * 100_000_000 / joules_in_a_kilowatt_hour
      + milligrams * @water_price
}

// The make-up unit's joules for a kilogram of the whole airflow, of which `share` percent is return
// air and passes it by. It's rounded up, so that no heat is free.
pub fn Plant.make_up_electricity(self, unit: Leg, share: Percent) -> Int {
  claim 0 <= result * 100 - @electricity(unit) * (100 - share) < 100

  (@electricity(unit) * (100 - share) + 99) / 100
}

pub fn Plant.total_electricity(self, journey: Journey) -> Int {
  @make_up_electricity(journey.pretreated, journey.settings.return_share)
    + @electricity(journey.chilled)
    + @electricity(journey.reheated)
}

// Billionths of a cent for each kilogram of air.
pub fn Plant.cost(self, journey: Journey) -> Int {
  @price(@total_electricity(journey), journey.evaporated())
}

// A kilowatt-hour is 3.6 million joules, and a cubic meter of water is a billion milligrams.
pub fn Plant.price(self, joules: Int, milligrams: Int) -> Int {
  joules * @electricity_price * 1000 / 36 + milligrams * @water_price
}
