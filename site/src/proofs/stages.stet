// How each leg of a journey follows from its settings.
import ../rules/journey { Settings }
import ../rules/legs { Leg, evaporate }
import ../rules/moist_air { Air }
import ../rules/plant { Plant }

pub spec fn mixed_air(plant: Plant, outside: Air, settings: Settings) -> Air {
  plant.mixed(outside, settings.return_share, plant.room(settings))
}

pub proof fn idle_stages_do_nothing(plant: Plant, outside: Air, settings: Settings) {
  require plant.allows(settings), settings.pretreat == 0

  spec way = plant.run(outside, settings)
  claim way.outside == outside
    and way.settings == settings
    and way.pretreated == Leg { air: outside }
  claim way.returned == plant.returned(outside, plant.room(settings))
  claim way.mixed == legs.mix(outside, way.returned, settings.return_share)
  claim way.wetted == evaporate(mixed_air(plant, outside, settings), settings.wetting, plant.pad)
  claim way.chilled == legs.chill(way.wetted.air, settings.chill, plant.coil)
  claim way.reheated == legs.reheat(way.chilled.air, settings.reheat)
  claim if settings.wetting == 0 {
    way.wetted == Leg { air: mixed_air(plant, outside, settings) }
  }

  claim if settings.chill == 0 { way.chilled == Leg { air: way.wetted.air } }
  claim if settings.reheat == 0 { way.reheated == Leg { air: way.chilled.air } }
}

pub spec fn later_stages(settings: Settings) -> Settings { Settings { ..settings, pretreat: 0 } }

// Air that has left the make-up unit is treated as if it were the weather.
pub proof fn treated_air_is_the_weather(plant: Plant, outside: Air, settings: Settings) {
  require plant.allows(settings)

  spec way = plant.run(outside, settings)
  spec rest = plant.run(way.pretreated.air, later_stages(settings))
  claim plant.allows(later_stages(settings))
  claim way.outside == outside and way.settings == settings
  claim way.pretreated == settings.make_up(outside, plant.coil)
  claim rest.settings == later_stages(settings) and rest.returned == way.returned
  claim rest.intake() == way.intake() and rest.evaporated() == way.evaporated()
  claim plant.total_electricity(way)
    == plant.make_up_electricity(way.pretreated, settings.return_share)
      + plant.total_electricity(rest)
}
