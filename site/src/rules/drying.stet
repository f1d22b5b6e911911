// How far to chill air before reheating it. Colder air sheds more water, and then needs a little
// less warming to clear the humidity edge. It also comes back cooler from the servers. With a good
// chiller and a dry outline, that pays. But air that goes round again has to keep its moisture.
import ../proofs/depths { none_is_cheaper }
import ./journey { Settings }
import ./legs
import ./moist_air { Air, Percent, coolest_where, dew_point, enthalpy, joule }
import ./outline { Outline }
import ./plant { Plant, settling_margin }
import ./saturation { Temperature, lowest_temperature, saturation }
import ./treatment { token_amount }

// Chilling air until it's saturated at `temperature`, and then warming it to `room`, which is just
// inside the outline.
pub data Depth { temperature: Temperature, room: Temperature, heat_added: legs.Joules }
  where temperature <= room

pub fn Depth.new(outline: Outline, temperature: Temperature) -> Depth {
  dried = Air(temperature, saturation(temperature))
  room = max(outline.coolest_for(dried.moisture), temperature)
  Depth { temperature, room, heat_added: legs.reheat(dried, room - temperature).heat_added }
}

pub fn Depth.enthalpy(self) -> Int { enthalpy(@temperature, saturation(@temperature)) }

pub fn Depth.electricity(self, plant: Plant, entering: Air) -> Int {
  plant.chiller_electricity((entering.enthalpy() - @enthalpy()) / joule) + @heat_added
}

// Each depth has its own room, and so its own return air to chill.
pub fn Depth.electricity_with(self, plant: Plant, outside: Air, share: Percent) -> Int {
  @electricity(plant, plant.mixed(outside, share, @room))
}

pub type Effort = Int where it.abs() <= 1_000_000_000 * joule

// The electricity before rounding, times the chiller's performance, and without the entering air's
// enthalpy. So it ranks the depths for any one air. The 10, here and in `least_electricity`, is for
// the performance being in tenths.
pub fn Depth.effort(self, plant: Plant) -> Effort {
  @heat_added * joule * plant.performance - 10 * @enthalpy()
}

// No depth that takes this much effort or more dries this air for less electricity.
pub fn least_electricity(plant: Plant, entering: Air, effort: Effort) -> Int {
  (effort + 10 * (entering.enthalpy() - joule)).floor_div(joule * plant.performance) + 1
}

// The depths don't depend on the weather, so they're found once for a plant. `depths[n]` is at
// `coldest + n`, and neither it nor any colder one takes less than `least_efforts[n]`. Air that's
// dried to `corner` or below only has to be warmed to the coolest edge.
pub data Drying {
  coldest: Temperature,
  corner: Temperature,
  depths: List<Depth>,
  least_efforts: List<Effort>,
} where depths.size == least_efforts.size

pub fn Drying.new(plant: Plant) -> Drying {
  claim never panics
  claim result.suits(plant)

  coldest = coldest_drying(plant)
  var depths = List<Depth>(), least_efforts = List<Effort>()
  for temperature in coldest..=warmest_drying(plant.outline.top()) {
    invariant every at, known in depths { known == Depth(plant.outline, coldest + at) }
    invariant every at, least in least_efforts {
      every colder in 0..at + 1 { least <= depths[colder].effort(plant) }
    }

    depth = Depth(plant.outline, temperature)
    effort = depth.effort(plant)
    least_efforts.push(min(effort, least_efforts.last() else effort))
    depths.push(depth)
  }

  corner = warmest_drying(plant.outline.most_moisture(plant.outline.coolest))
  Drying { coldest, corner, depths, least_efforts }
}

pub spec fn Drying.suits(self, plant: Plant) -> Bool {
  opaque

  @coldest == coldest_drying(plant)
    and @depths.size == max(warmest_drying(plant.outline.top()) + 1 - @coldest, 0)
    and (every at, depth in @depths { depth == Depth(plant.outline, @coldest + at) })
    and every at, least in @least_efforts {
      every colder in 0..at + 1 { least <= @depths[colder].effort(plant) }
    }
}

// Any colder is past the coil, or leaves the air too dry.
pub fn coldest_drying(plant: Plant) -> Temperature {
  max(plant.coil, dew_point(plant.outline.least_moisture()))
}

// The warmest saturated air that holds no more than this.
pub fn warmest_drying(moisture: Int) -> Temperature {
  max(coolest_where(temperature => saturation(temperature) > moisture) - 1, lowest_temperature)
}

// The depths that are tried for this air are `range_start..range_end`. Those before the start would
// make the room drier with each pass.
pub fn Drying.range_start(self, plant: Plant, outside: Air, share: Percent) -> Int {
  if share == 0 { return 0 }
  driest = max(plant.return_moisture(outside) - settling_margin, 0)
  max(dew_point(driest) - @coldest, 0)
}

// The depths from the end on don't dry this air enough to be worth trying.
pub fn Drying.range_end(self, plant: Plant, outside: Air, share: Percent) -> Int {
  outline = plant.outline
  if outside.moisture > outline.top() { return @depths.size }
  if outside.moisture <= outline.most_moisture(outline.coolest) { return 0 }

  undried = plant.mixed(outside, share, outline.coolest_for(outside.moisture))
  past_a_token = max(undried.temperature - token_amount, @coldest)
  warmest = min(warmest_drying(outside.moisture), min(past_a_token, outside.temperature))
  min(warmest + 1 - @coldest, @depths.size)
}

// Condenses at least enough water to get under the top of the outline, and warms the air back into
// it. It's none if the coil can't get that cold.
pub fn Drying.proposal(self, plant: Plant, outside: Air, share: Percent) -> Settings? {
  (first, end) = (@range_start(plant, outside, share), @range_end(plant, outside, share))
  if end <= first { return none }
  best = @depths[@cheapest_of(first, end, plant, outside, share)]
  Settings {
    chill: max(plant.mixed(outside, share, best.room).temperature - best.temperature, 0),
    reheat: best.room - best.temperature,
    room: best.room,
  }
}

// The position of the cheapest depth in `first..end`. That's usually the last or the corner,
// so this starts from those, and rules out the rest in runs that grow for as long as they can.
pub fn Drying.cheapest_of(
  self,
  first: Int,
  end: Int,
  plant: Plant,
  outside: Air,
  share: Percent,
) -> Int {
  proved require 0 <= first < end <= @depths.size
  claim never panics
  claim first <= result < end
  claim if @suits(plant) {
    @none_beats(
      @depths[result].electricity_with(plant, outside, share),
      first,
      end,
      plant,
      outside,
      share,
    )
  }

  var best: Int = (@corner - @coldest).clamp(first, end - 1)
  var least = @depths[best].electricity_with(plant, outside, share)
  var left = end, run = 1
  while left > first {
    decreases (left, run)
    invariant first <= best < end and first <= left <= end and 1 <= run <= 2 * end
    invariant least == @depths[best].electricity_with(plant, outside, share)

    // The depths from `left` on have been priced or ruled out.
    invariant if @suits(plant) { @none_beats(least, left, end, plant, outside, share) }

    start = max(left - run, first)
    if start == left - 1 {
      joules = @depths[start].electricity_with(plant, outside, share)
      if joules < least { (best, least) = (start, joules) }
    } else if @least_for(start, left, plant, outside, share) < least {
      run = (left - start) / 2
      continue
    } else {
      proof none_is_cheaper(self, start, left, plant, outside, share)
    }

    (left, run) = (start, 2 * (left - start))
  }

  best
}

// No depth in `start..end` takes less electricity than this, since none has a cooler room than the
// first.
pub fn Drying.least_for(
  self,
  start: Int,
  end: Int,
  plant: Plant,
  outside: Air,
  share: Percent,
) -> Int {
  proved require 0 <= start < end <= @depths.size

  least_electricity(
    plant,
    plant.mixed(outside, share, @depths[start].room),
    @least_efforts[end - 1],
  )
}

pub spec fn Drying.none_beats(
  self,
  joules: Int,
  start: Int,
  end: Int,
  plant: Plant,
  outside: Air,
  share: Percent,
) -> Bool {
  every at, depth in @depths {
    if start <= at < end { joules <= depth.electricity_with(plant, outside, share) }
  }
}
