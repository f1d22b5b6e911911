import random
import ./journey { Settings, Stage }
import ./moist_air { Percent }
import ./outline { Edge, Outline, Preset }
import ./samples { air_at }
import ./shares { cheapest_with_share }

fn treatment_for(plant: Plant, celsius: F64, grams: F64) -> Treatment? {
  cheapest(plant, air_at(celsius, grams))?.treatment
}

test "each kind of weather gets the treatment that an engineer would pick" {
  plant = Plant {}
  expect treatment_for(plant, 22.0, 7.0) == :untreated
  expect treatment_for(plant, 5.0, 4.0) == :mix
  expect treatment_for(plant, 34.0, 4.0) == :evaporate
  expect treatment_for(Plant { switched_off: [:evaporate] }, 29.0, 9.0) == :chill
  expect treatment_for(plant, 42.0, 7.0) == :evaporate_chill
  expect treatment_for(plant, 30.0, 18.0) == :mix_chill
  expect treatment_for(plant, -10.0, 1.0) == :mix_evaporate
  expect treatment_for(Plant { most_return: 30 }, 0.0, 3.0) == :reheat
  expect treatment_for(Plant { most_return: 0 }, 30.0, 18.0) == :chill_reheat
  expect treatment_for(Plant { most_return: 30, switched_off: [:pretreat] }, 30.0, 18.0)
    == :chill_reheat
  expect treatment_for(Plant { most_return: 80 }, 30.0, 18.0) == :predry_mix
  expect treatment_for(Plant { most_return: 30 }, 30.0, 18.0) == :predry_reheat
}

test "a plan does no more than it has to" {
  // A quarter of air at −3 °C is the least that brings return air from 37 °C down to 27 °C.
  expect cheapest(Plant {}, air_at(-3.0, 3.0))?.journey.settings
    == Settings { return_share: 75, room: 2700 }
  expect cheapest(Plant {}, air_at(34.0, 4.0))?.journey.settings
    == Settings { wetting: 700, room: 2700 }
  at_the_top = Air.capped(2900, Plant {}.outline.top())
  expect cheapest(Plant {}, at_the_top)?.journey.settings == Settings { chill: 200, room: 2700 }
}

test "the pad relieves the chiller right up to the top of the outline" {
  plan = cheapest(Plant {}, air_at(42.0, 7.0)) else panic("this air can be reached")
  expect Plant {}.outline.top() - plan.journey.intake().moisture <= 4
}

test "return air neither dries nor dampens the room for free" {
  expect treatment_for(Plant { switched_off: [:chill] }, 19.0, 12.0) is none
  expect treatment_for(Plant { switched_off: [:evaporate, :chill] }, -10.0, 1.0) is none
  expect cheapest(Plant {}, air_at(45.0, 2.5))?.journey.settings
    == Settings { wetting: 1800, room: 2700 }
}

test "return air is each plan's intake plus the servers' rise" {
  half = Plant { most_return: 50 }
  for (plant, celsius, percent, treatment, mixed, intake) in [
    (half, 0, 80.0, Treatment.reheat, 1400, 1800),
    (half, 9, 60.0, Treatment.mix, 1900, 1900),
    (Plant {}, 20, 40.0, Treatment.untreated, 2000, 2000),
    (Plant {}, 32, 70.0, Treatment.mix_chill, 3700, 2700),
    (
      Plant { most_return: 80, switched_off: [:pretreat] },
      32,
      70.0,
      Treatment.chill_reheat,
      3294,
      2319,
    ),
    (Plant { most_return: 80 }, 32, 70.0, Treatment.predry_mix, 3260, 2700),
    (Plant { most_return: 30 }, 32, 70.0, Treatment.predry_reheat, 2045, 2319),
  ] {
    plan =
      cheapest(plant, Air.at_humidity(celsius * 100, percent)) else panic("this air can be reached")
    way = plan.journey
    expect (
      plan.treatment,
      way.mixed.air.temperature,
      way.intake().temperature,
      way.returned.temperature,
    ) == (treatment, mixed, intake, intake + 1000)
  }
}

test "return air stops at 60 °C" {
  plant = Plant { outline: Preset.a3.outline, server_rise: 2500 }
  expect cheapest(plant, air_at(38.0, 5.0))?.journey.returned == air_at(60.0, 5.0)
}

test "an hour that needs both heat and moisture is unreachable, unless it can be preheated" {
  frozen = Air.at_humidity(-2000, 70.0)
  expect cheapest(Plant { most_return: 70 }, frozen)?.treatment == :preheat_evaporate
  expect cheapest(Plant {}, frozen)?.treatment == :mix_evaporate
  for off in [Stage.pretreat, :evaporate, :reheat] {
    expect cheapest(Plant { most_return: 70, switched_off: [off] }, frozen) is none
  }
}

test "only air that's drier than the lowest dew point is preheated" {
  plant = Plant { most_return: 70 }
  least = plant.outline.least_moisture()
  expect cheapest(plant, Air.capped(-900, least))?.treatment == :reheat
  expect cheapest(plant, Air.capped(-900, least - 1))?.treatment == :preheat_evaporate
}

// This air has to be cooled by 3.4 degrees to take up enough water. At 21.4 °C it's 14.4 degrees
// above its wet bulb, and at 30.4 °C it's 19.4.
test "a weak pad needs warmer air, and the heater stops at 60 °C" {
  frozen = Air.at_humidity(-2000, 70.0)
  rooms =
    [90, 20, 17].map(pad => cheapest(Plant { most_return: 0, pad }, frozen)?.journey.settings.room)
  expect rooms[0] == 1800 and rooms[1] is some(2200..=2400) and rooms[2] is none

  damp_room = Outline { coolest: 2500, warmest: 3500, driest: 1900, dampest: 2400, humidity: 80 }
  plant = Plant { most_return: 0, outline: damp_room }
  expect cheapest(plant, frozen)?.journey.pretreated.air.temperature is some(5700..=6000)
  expect cheapest(Plant { ..plant, outline: damp_room.moved(:driest, 2000) }, frozen) is none
}

test "rounding alone doesn't start the make-up unit, but air that needs a token amount gets it" {
  plant = Plant { most_return: 0, electricity_price: 10, water_price: 2500 }
  groundwork = Groundwork(plant)
  for temperature in 2200..=3000 {
    expect cheapest_given(plant, groundwork, Air.capped(temperature, 550))?.treatment == :evaporate
  }

  needed = cheapest(plant, Air.capped(0, 550))?.journey.pretreated.air.temperature
    else panic("this air can be reached")
  expect cheapest(plant, Air.capped(needed - 3, 550))?.journey.settings.pretreat == 3
}

// 33 L an hour is 91 mg for each kilogram.
test "free electricity doesn't start the heater to save a milligram" {
  plant = Plant { most_return: 70, electricity_price: 0 }
  plan = cheapest(plant, Air.at_humidity(-437, 59.4)) else panic("this air can be reached")
  expect plan.treatment == :mix_evaporate
  expect plant.total_electricity(plan.journey) == 0 and plan.journey.evaporated() <= 91
}

test "a cold hour that the servers can't keep warm needs the heater" {
  cold = Air.at_humidity(0, 80.0)
  expect cheapest(Plant { most_return: 50 }, cold)?.treatment == :reheat
  expect cheapest(Plant { most_return: 50, switched_off: [:reheat] }, cold) is none
}

test "dear water makes the chiller cheaper than evaporation" {
  expect treatment_for(Plant { water_price: 10_000 }, 34.0, 4.0) == :chill
}

const dry_room = Plant {
  outline: Outline { coolest: 1000, warmest: 3500, driest: -1200, dampest: 2100, humidity: 20 },
  switched_off: [:mix],
  coil: 0,
  performance: 100,
}

// Under this outline, air that's a degree colder needs 0.22 degrees less warming. That saves 230 J,
// and takes 180 J at the chiller.
test "a good chiller dries air further than it has to, where that saves reheating" {
  muggy = cheapest(dry_room, air_at(30.0, 18.0)) else panic("this air can be reached")
  expect muggy.journey.chilled.air.temperature < 10 and muggy.cost == 104_600_000
  expect treatment_for(dry_room, 8.0, 99.0) == :chill_reheat

  poor = Plant { ..dry_room, performance: 40 }
  expect cheapest(poor, air_at(30.0, 18.0))?.journey.settings
    == Settings { chill: 2130, reheat: 2630, room: 3500 }
}

// The grid found this. Water costs within 2% of what chilling does, and neither end is the
// cheapest.
test "the cheapest split of evaporating and chilling can lie between the extremes" {
  plan = cheapest(Plant { most_return: 0, water_price: 2160 }, air_at(35.0, 0.0))
  expect plan is some(found) and found.treatment == :evaporate_chill and found.cost <= 6_772_053
}

// Water is 40% dearer than chilling here. But a first hundredth of a degree evaporates 3.97 mg,
// which is counted as 3.
test "rounding alone doesn't start the pad" {
  (plant, desert) = (Plant { water_price: 3000 }, air_at(34.0, 4.0))
  plan = cheapest(plant, desert) else panic("this air can be reached")
  expect plan.treatment == :chill
  expect plan.cost - plant.cost(plant.run(desert, Settings { wetting: 1, chill: 699 })) == 1000
}

test "rounding alone doesn't start the chiller in a fog" {
  plant = Plant { switched_off: [:mix] }
  groundwork = Groundwork(plant)
  for temperature in 700..=1500 {
    expect cheapest_given(plant, groundwork, Air.capped(temperature, 99_000))?.treatment == :reheat
  }
}

test "a stage runs for a token amount if that's all that the air needs or can take" {
  plant = Plant { switched_off: [:mix] }
  nearly_full = Air.capped(3400, plant.outline.top() - 10)
  expect cheapest(plant, nearly_full)?.journey.settings == Settings { wetting: 2, chill: 698 }
  expect cheapest(plant, Air.capped(1503, 99_000))?.journey.settings
    == Settings { chill: 3, reheat: 819, room: 2319 }
}

test "predrying needs the make-up unit, the dampers and a cold enough chiller, but no heater" {
  plant = Plant { most_return: 80 }
  for (off, treatment) in [
    (Stage.pretreat, Treatment.chill_reheat),
    (Stage.mix, Treatment.chill_reheat),
    (Stage.reheat, Treatment.predry_mix),
  ] {
    expect treatment_for(Plant { ..plant, switched_off: [off] }, 32.0, 21.0) == treatment
  }

  expect treatment_for(Plant { ..plant, switched_off: [:chill] }, 32.0, 21.0) is none
  expect treatment_for(Plant { ..plant, coil: 1500 }, 32.0, 21.0) == :predry_mix
  expect treatment_for(Plant { ..plant, coil: 1501 }, 32.0, 21.0) is none
  expect treatment_for(Plant { most_return: 30, switched_off: [:reheat] }, 32.0, 21.0) is none
}

test "only air that's damper than the whole outline is predried" {
  plant = Plant { most_return: 80 }
  expect cheapest(plant, Air.capped(1600, plant.outline.top()))?.treatment == :mix
  expect cheapest(plant, Air.capped(1600, plant.outline.top() + 9))?.journey.settings.pretreat
    == -100
}

test "a tie goes to the earlier treatment" {
  expect treatment_for(Plant { water_price: 0, electricity_price: 0 }, 34.0, 4.0) == :evaporate
}

test "air that no listed treatment can bring in is unreachable" {
  expect treatment_for(Plant { switched_off: [:chill] }, 30.0, 18.0) is none
  expect treatment_for(Plant { switched_off: [:pretreat, :mix] }, -20.0, 0.3) is none
  expect treatment_for(Plant { most_return: 0, coil: 1600 }, 30.0, 18.0) is none
  expect treatment_for(Plant { switched_off: Stage.all }, 22.0, 7.0) == :untreated
}

type Celsius = Int where -20 <= it <= 48
type Fifths = Int where 0 <= it <= 5

data Trial {
  celsius: Celsius,
  humidity: Percent,
  server_rise: Fifths,
  preset: Preset,
  switched_off: Stage?,
  most_return: Fifths,
  water_price: Fifths,
}

// The plant can keep this up: the room gets no warmer, cooler, damper or drier with each pass. The
// 60 °C at which return air stops is written out, to check `highest_temperature`.
fn lasts(plant: Plant, way: journey.Journey) -> Bool {
  plant.outline.holds(way.intake())
    and plant.can_sustain(way)
    and way.returned.temperature == min(way.intake().temperature + plant.server_rise, 6000)
}

// The first stage runs by `first`, and the last takes the air from there to the room's temperature.
fn settings_ending_at(
  plant: Plant,
  outside: Air,
  return_share: Percent,
  room: Int,
  first: Int,
) -> List<Settings> {
  idle = Settings { return_share, room }
  wetted = plant.run(outside, Settings { ..idle, wetting: first }).intake().temperature
  chilled = plant.run(outside, Settings { ..idle, chill: first }).intake().temperature
  [
    Settings { ..idle, wetting: first, chill: max(wetted - room, 0) },
    Settings { ..idle, chill: first, reheat: max(room - chilled, 0) },
  ]
}

// This knows nothing of how the search works. It tries rooms and settings on a grid, and keeps the
// least cost of those that some listed treatment permits.
fn least_cost_on_a_grid(plant: Plant, outside: Air) -> Int? {
  listed = Treatment.all.filter(treatment => treatment.is_listed(plant))
  var costs = List<Int>()
  for return_share in 0..=plant.most_return by 5 {
    for room in plant.outline.coolest..=plant.outline.warmest by 100 {
      mixed = plant.run(outside, Settings { return_share, room }).intake()
      for first in List.filled_by(41, at => at * 100) + [max(mixed.temperature - room, 0)] {
        for settings in settings_ending_at(plant, outside, return_share, room, first) {
          if not listed.any(treatment => treatment.permits(settings)) { continue }
          way = plant.run(outside, settings)
          if lasts(plant, way) { costs.push(plant.cost(way)) }
        }
      }
    }
  }

  costs.min()
}

test "no settings on a grid beat the search, or reach what it calls unreachable" (trial: Trial) {
  set_time_limit(120s)
  temperature = trial.celsius * 100
  outside = Air.capped(temperature, moist_air.moisture_at_humidity(temperature, trial.humidity))
  plant = Plant {
    server_rise: 200 + trial.server_rise * 400,
    outline: trial.preset.outline,
    switched_off: Stage.all.filter(stage => trial.switched_off == stage),
    most_return: trial.most_return * 20,
    water_price: trial.water_price.pow(3) * 80,
  }

  least = least_cost_on_a_grid(plant, outside) else return
  expect cheapest(plant, outside) is some(plan) and plan.cost <= least
}

// Every limit and price is drawn from its whole range, and often from its ends.
fn any_plant(edit dice: random.Rng) -> Plant {
  var outline = Preset.a2.outline
  for (edge, low, high) in [
    (Edge.warmest, 1000, 5000),
    (Edge.dampest, 0, 3000),
    (Edge.humidity, 20, 95),
    (Edge.coolest, 0, 2500),
    (Edge.driest, -3000, 1500),
  ] {
    outline = outline.moved(edge, draw(edit dice, low, high))
  }

  (electricity_price, performance) = (draw(edit dice, 0, 100).pow(2), draw(edit dice, 10, 100))

  // At this price, water cools about as cheaply as the chiller does, which is the hardest case.
  break_even = min(electricity_price * 712 / performance, 10_000)
  idle = Stage.all.get(dice.below(10))
  Plant {
    server_rise: draw(edit dice, 200, 2500),
    outline,
    switched_off: Stage.all.filter(stage => idle == stage),
    most_return: draw(edit dice, 0, 100),
    pad: draw(edit dice, 0, 100),
    coil: draw(edit dice, 0, 54).pow(2),
    performance,
    electricity_price,
    water_price: if dice.below(3) == 0 { break_even } else { draw(edit dice, 0, 100).pow(2) },
  }
}

fn draw(edit dice: random.Rng, low: Int, high: Int) -> Int {
  spare = (high - low) / 4
  (low - spare + dice.below(high - low + 2 * spare + 1)).clamp(low, high)
}

// Every hundredth of a degree that the first paid stage could reach, each with the least of the
// second that clears the outline's edges.
fn two_stage_settings(plant: Plant, outside: Air, shares: [Percent]) -> List<Settings> {
  var found = List<Settings>()
  for first in 0..=6000 {
    wetted = plant.run(outside, Settings { wetting: first }).intake()
    found.push(Settings {
      wetting: first,
      chill: max(wetted.temperature - plant.outline.warmest, 0),
    })

    for return_share in shares {
      depth = Air.capped(first, 200_000)
      room = max(plant.outline.coolest_for(min(depth.moisture, outside.moisture)), first)
      mixed = plant.run(outside, Settings { return_share, room }).intake()
      chill = max(mixed.temperature - first, 0)
      found += settings_ending_at(plant, outside, return_share, room, chill)[1..]
    }
  }

  found
}

test "in any plant, no settings beat the search" (seed: u32) {
  set_time_limit(120s)
  var dice = random.new(seed)
  plant = any_plant(edit dice)
  temperature = dice.below(6500) - 1000
  outside =
    Air.capped(temperature, moist_air.moisture_at_humidity(temperature, draw(edit dice, 0, 100)))
  shares: List<Percent> = [0, dice.below(101), 100]
  found = cheapest(plant, outside)
  if least_cost_on_a_grid(plant, outside) is some(least) {
    expect found is some(plan) and plan.cost <= least
  }

  for settings in two_stage_settings(plant, outside, shares) {
    journey = plant.run(outside, settings)
    if not lasts(plant, journey) { continue }

    // What the search skips never saves as much as 30 J, which warms air by 0.03 degrees.
    first_stage = if settings.wetting > 0 { settings.wetting } else { settings.chill }
    skipped_saving = if 0 < first_stage < 10 { plant.price(30, 0) } else { 0 }
    expect found is some(plan) and plan.cost <= plant.cost(journey) + skipped_saving
  }
}

fn any_air(edit dice: random.Rng, coldest: Int, hottest: Int) -> Air {
  Air.at_humidity(coldest + dice.below(hottest - coldest + 1), F64(draw(edit dice, 0, 100)))
}

// This chills the outside air a step at a time until it's dry enough, and then tries every share
// of return air, with rooms on a grid.
fn least_cost_by_predrying(plant: Plant, outside: Air) -> Int? {
  top = plant.outline.top()
  if outside.moisture <= top or [Stage.pretreat, :mix, :chill].any(stage => not plant.has(stage)) {
    return none
  }

  var pretreat = 0
  while plant.run(outside, Settings { pretreat }).intake().moisture > top {
    pretreat -= 1
    if outside.temperature + pretreat < plant.coil { return none }
  }

  var costs = List<Int>()
  for return_share in 1..=min(plant.most_return, 99) {
    for room in plant.outline.coolest..=plant.outline.warmest by 10 {
      mixing = Settings { pretreat, return_share, room }
      excess = plant.run(outside, mixing).intake().temperature - room
      way = plant.run(outside, Settings {
        ..mixing,
        chill: max(excess, 0),
        reheat: max(-excess, 0),
      })

      if lasts(plant, way) { costs.push(plant.cost(way)) }
    }
  }

  costs.min()
}

test "in any plant, no way of predrying beats the search" (seed: u32) {
  set_time_limit(120s)
  var dice = random.new(seed)
  plant = any_plant(edit dice)
  outside = any_air(edit dice, 1000, 5500)
  least = least_cost_by_predrying(plant, outside) else return
  expect cheapest(plant, outside) is some(plan) and plan.cost <= least
}

// This heats the outside air by each of `amounts`, and has the pad take the mixture to each room.
fn least_cost_by_preheating(
  plant: Plant,
  outside: Air,
  return_share: Percent,
  amounts: [Int],
  rooms: [Int],
) -> Int? {
  var costs = List<Int>()
  for pretreat in amounts {
    for room in rooms {
      mixing = Settings { pretreat, return_share, room }
      excess = plant.run(outside, mixing).intake().temperature - room
      way = plant.run(outside, Settings { ..mixing, wetting: max(excess, 0) })
      if lasts(plant, way) { costs.push(plant.cost(way)) }
    }
  }

  costs.min()
}

fn every_step(low: Int, high: Int, stride: Int) -> List<Int> {
  List.filled_by((high - low) / stride + 1, at => low + at * stride)
}

test "in any plant, no way of preheating beats the search" (seed: u32) {
  set_time_limit(120s)
  var dice = random.new(seed)
  plant = any_plant(edit dice)
  outline = plant.outline
  outside = Air.capped(dice.below(7000) - 4000, dice.below(outline.least_moisture()))
  found = cheapest(plant, outside)

  // An hour stays in the headline for up to 5 mg.
  forgone = if found is some(kept) and kept.treatment.is_free_cooling() {
    plant.price(0, 5)
  } else {
    0
  }

  // A coarse grid covers the whole range, and a fine one looks around the search's own plan.
  near = found?.journey.settings else Settings {}
  (heat, room) = (max(near.pretreat, 0), plant.room(near))
  for (share, amounts, rooms) in [
    (
      plant.most_return,
      every_step(10, 10_000, 50),
      every_step(outline.coolest, outline.warmest, 100),
    ),
    (
      dice.below(101),
      every_step(10, 10_000, 50),
      every_step(outline.coolest, outline.warmest, 100),
    ),
    (
      Int(near.return_share),
      every_step(max(heat - 40, 10), heat + 40, 1),
      every_step(room - 40, room + 40, 1),
    ),
  ] {
    least = least_cost_by_preheating(plant, outside, share, amounts, rooms) else continue
    expect found is some(plan) and plan.cost <= least + forgone
  }

  // The token amounts that it skips never save more than 30 J and 5 mg.
  least = least_cost_by_preheating(
    plant,
    outside,
    near.return_share,
    every_step(1, 9, 1),
    every_step(room - 40, room + 40, 1),
  ) else return
  expect found is some(plan) and plan.cost <= least + plant.price(30, 5)
}

test "in any plant, switching the make-up unit on only changes a plan for a cheaper one" (
  seed: u32,
) {
  var dice = random.new(seed)
  with_unit = any_plant(edit dice)
  var without = copy with_unit
  without.switch(:pretreat, false)
  (groundwork, groundwork_without) = (Groundwork(with_unit), Groundwork(without))
  for _ in 0..30 {
    outside = any_air(edit dice, -4000, 5500)
    before = cheapest_given(without, groundwork_without, outside)
    after = cheapest_given(with_unit, groundwork, outside)
    if after is some(plan) and plan.journey.done(:pretreat) != 0 {
      expect Int(plan.treatment) > Int(Treatment.chill_reheat)
      expect before is none or (before is some(dearer) and plan.cost < dearer.cost)
    } else {
      expect after == before
    }
  }
}

// Only with free electricity can a little water pay for the heater.
test "in any plant, an hour leaves the headline for preheating just when that saves over 5 mg" (
  seed: u32,
) {
  set_time_limit(120s)
  var dice = random.new(seed)
  with_unit = Plant {
    ..any_plant(edit dice),
    switched_off: [],
    most_return: 1 + dice.below(99),
    electricity_price: 0,
    water_price: 250,
  }

  without = Plant { ..with_unit, switched_off: [:pretreat] }
  (groundwork, groundwork_without) = (Groundwork(with_unit), Groundwork(without))
  for _ in 0..10 {
    outside = Air.capped(dice.below(6000) - 3000, dice.below(with_unit.outline.least_moisture()))
    before = cheapest_given(without, groundwork_without, outside) else continue
    if not before.treatment.is_free_cooling() { continue }
    preheated = every_step(0, with_unit.most_return, 1).filter_map(
      share => cheapest_with_share(
        :preheat_evaporate, with_unit, groundwork, outside, share,
      )?.journey.evaporated()
    )

    saves_more = preheated.any(water => before.journey.evaporated() - water > 5)
    expect cheapest_given(with_unit, groundwork, outside)?.treatment
      == if saves_more { :preheat_evaporate } else { before.treatment }
  }
}

// This doesn't ask the plan where its return air is. It warms the intake as the servers would, and
// sends that through the plan's legs again.
test "in any plant, a plan's intake is the same when its air comes round again" (seed: u32) {
  var dice = random.new(seed)
  plant = any_plant(edit dice)
  groundwork = Groundwork(plant)
  for temperature in -3000..=5000 by 250 {
    outside = Air.at_humidity(temperature, F64(draw(edit dice, 0, 100)))
    way = cheapest_given(plant, groundwork, outside)?.journey else continue
    warmed = Air.capped(
      min(way.intake().temperature + plant.server_rise, 6000),
      way.pretreated.air.moisture.clamp(plant.outline.least_moisture(), plant.outline.top()),
    )

    expect journey.follow(outside, warmed, way.settings, plant.pad, plant.coil).intake()
      == way.intake()

    // The servers neither add water nor take any.
    expect way.settings.return_share == 0 or (warmed.moisture - way.intake().moisture).abs() <= 50
  }
}

// One kilogram in a hundred is outside air, which holds 19.1 g where the intake holds 8.9.
test "a good chiller doesn't dry the air that goes round again" {
  plant = Plant {
    outline: Preset.recommended.outline.moved(:humidity, 40),
    switched_off: [:pretreat],
    most_return: 99,
    performance: 90,
  }

  plan = cheapest(plant, Air.at_humidity(2800, 80.0)) else panic("this air can be reached")
  expect plan.treatment == :chill_reheat and plan.journey.settings.return_share == 99
  expect plan.journey.intake().moisture is 8850..=8949
  expect plan.journey.drained_hundredths() / 100 is 100..=152
}
