// How far to chill air before reheating it. Colder air sheds more water, and then needs a little
// less warming to clear the humidity edge. With a good chiller and a dry outline, that pays.
import ./journey { Settings }
import ./legs { Drop }
import ./moist_air { Air, coolest_where, dew_point, enthalpy, joule }
import ./outline { Outline }
import ./plant { Plant }
import ./saturation { Temperature, lowest_temperature, saturation }
import ./treatment { token_amount }

// Chilling air until it's saturated at `temperature`, and then warming it just into the outline.
pub data Depth { temperature: Temperature, reheat: Drop, heat_added: legs.Joules }

pub fn Depth.new(outline: Outline, temperature: Temperature) -> Depth {
  dried = Air(temperature, saturation(temperature))
  reheat = max(outline.coolest_for(dried.moisture) - temperature, 0)
  Depth { temperature, reheat, heat_added: legs.reheat(dried, reheat).heat_added }
}

pub fn Depth.enthalpy(self) -> Int { enthalpy(@temperature, saturation(@temperature)) }

pub fn Depth.electricity(self, plant: Plant, entering: Air) -> Int {
  plant.chiller_electricity((entering.enthalpy() - @enthalpy()) / joule) + @heat_added
}

// The electricity before rounding, times the chiller's performance, and without the entering air's
// enthalpy. So it ranks the depths for any air.
pub fn Depth.effort(self, plant: Plant) -> Int {
  @heat_added * joule * plant.performance - 10 * @enthalpy()
}

// Rounding the chiller's load to a joule can make up for less effort than this.
pub const close_call = 10 * joule

// The best depths don't depend on the weather, so they're found once for a plant. `contenders[n]`
// has those for air that must be chilled to `coldest + n` or below. There's seldom more than one.
pub data Drying { coldest: Temperature, contenders: List<List<Depth>> }

pub fn Drying.new(plant: Plant) -> Drying {
  claim never panics
  claim result.suits(plant)

  coldest = coldest_drying(plant)
  var contenders = List<List<Depth>>(), best = List<Depth>()
  for temperature in coldest..=warmest_drying(plant.outline.top()) {
    invariant contenders.size == temperature - coldest
    invariant has_the_best(plant, best, temperature - 1)
    invariant every at, depths in contenders { has_the_best(plant, depths, coldest + at) }

    best = with_contender(plant, best, Depth(plant.outline, temperature))
    contenders.push(best)
  }

  Drying { coldest, contenders }
}

pub spec fn Drying.suits(self, plant: Plant) -> Bool {
  @coldest == coldest_drying(plant)
    and @contenders.size == max(warmest_drying(plant.outline.top()) + 1 - @coldest, 0)
    and every at, depths in @contenders { has_the_best(plant, depths, @coldest + at) }
}

// These are all depths up to `limit`, and any other such depth is beaten by one of them.
pub spec fn has_the_best(plant: Plant, depths: [Depth], limit: Int) -> Bool {
  opaque

  depths.all(
    depth => coldest_drying(plant) <= depth.temperature <= limit
      and depth == Depth(plant.outline, depth.temperature)
  )
    and every other: Temperature {
      if coldest_drying(plant) <= other <= limit {
        has_or_beats(plant, depths, Depth(plant.outline, other))
      }
    }
}

pub spec fn has_or_beats(plant: Plant, depths: [Depth], other: Depth) -> Bool {
  any depth in depths { depth == other or beats(plant, depth, other) }
}

fn with_contender(plant: Plant, known: [Depth], next: Depth) -> List<Depth> {
  claim every depth in result { depth == next or known.has(depth) }
  claim has_or_beats(plant, result, next)
  claim every other: Depth {
    if has_or_beats(plant, known, other) { has_or_beats(plant, result, other) }
  }

  if known.any(depth => beats(plant, depth, next)) { return known }
  [next] + known.filter(depth => not beats(plant, next, depth))
}

pub fn beats(plant: Plant, one: Depth, other: Depth) -> Bool {
  one.effort(plant) + close_call <= other.effort(plant)
}

// Any colder is past the coil, or leaves the air too dry.
pub fn coldest_drying(plant: Plant) -> Temperature {
  max(plant.coil, dew_point(plant.outline.least_moisture()))
}

// The warmest saturated air that holds no more than this.
pub fn warmest_drying(moisture: Int) -> Temperature {
  max(coolest_where(temperature => saturation(temperature) > moisture) - 1, lowest_temperature)
}

// The warmest depth that's worth trying for this air.
pub fn Drying.limit(self, plant: Plant, air: Air) -> Temperature {
  top = plant.outline.top()
  if air.moisture > top { return warmest_drying(top) }
  past_a_token = max(air.temperature - token_amount, @coldest)
  min(warmest_drying(air.moisture), min(past_a_token, air.temperature))
}

// Condenses at least enough water to get under the top of the outline, and warms the air back into
// it. It's none if the coil can't get that cold.
pub fn Drying.proposal(self, plant: Plant, air: Air) -> Settings? {
  depths = try @contenders.get(@limit(plant, air) - @coldest)
  best = try depths.min_by(depth => depth.electricity(plant, air))
  Settings { chill: max(air.temperature - best.temperature, 0), reheat: best.reheat }
}
