// The air's whole way from outside to the servers' intake.
import json { Json }
import ./moist_air { Air, Percent }
import ./legs { Drop, Leg, blended_moisture }
import ./saturation { Temperature }

// The stages, in the order that the air meets them.
pub type Stage = mix | evaporate | chill | reheat

// How hard each stage works: the share of return air in the mixture, and how far each of the others
// moves the temperature. Zero leaves a stage idle. `room` is the intake temperature that the return
// air is reckoned from, which is the outline's warmest edge if it's none.
pub data Settings {
  return_share: Percent = 0,
  wetting: Drop = 0,
  chill: Drop = 0,
  reheat: Drop = 0,
  room: Temperature? = none,
}

pub Settings is Json

pub fn Settings.amount(self, stage: Stage) -> Int {
  match stage {
    :mix => @return_share
    :evaporate => @wetting
    :chill => @chill
    :reheat => @reheat
  }
}

pub fn Settings.with_amount(self, stage: Stage, amount: Int) -> Settings {
  match stage {
    :mix => Settings { ..self, return_share: amount }
    :evaporate => Settings { ..self, wetting: amount }
    :chill => Settings { ..self, chill: amount }
    :reheat => Settings { ..self, reheat: amount }
  }
}

pub data Journey {
  outside: Air,
  returned: Air,
  settings: Settings,
  mixed: Leg,
  wetted: Leg,
  chilled: Leg,
  reheated: Leg,
}

pub fn follow(
  outside: Air,
  returned: Air,
  settings: Settings,
  pad: Percent,
  coil: Temperature,
) -> Journey {
  // Every milligram of water that comes in either reaches the servers or is drained.
  claim blended_moisture(outside, returned, settings.return_share) + result.evaporated()
    == result.intake().moisture + result.drained()
  claim result.keeps_to_its_jobs()
  claim result.outside == outside and result.returned == returned and result.settings == settings
  claim if settings == Settings {} { result.intake() == outside }

  mixed = legs.mix(outside, returned, settings.return_share)
  wetted = legs.evaporate(mixed.air, settings.wetting, pad)
  chilled = legs.chill(wetted.air, settings.chill, coil)
  reheated = legs.reheat(chilled.air, settings.reheat)
  Journey { outside, returned, settings, mixed, wetted, chilled, reheated }
}

// Only the pad evaporates, only the coil and the heater move heat, and only fog and the coil drain.
pub spec fn Journey.keeps_to_its_jobs(self) -> Bool {
  @mixed == Leg { air: @mixed.air, drained: @mixed.drained }
    and @wetted == Leg { air: @wetted.air, evaporated: @wetted.evaporated }
    and @chilled
      == Leg { air: @chilled.air, heat_removed: @chilled.heat_removed, drained: @chilled.drained }
    and @reheated == Leg { air: @reheated.air, heat_added: @reheated.heat_added }
}

pub fn Journey.intake(self) -> Air { @reheated.air }

pub fn Journey.evaporated(self) -> Int { @wetted.evaporated }

pub fn Journey.drained(self) -> Int { @mixed.drained + @chilled.drained }

pub fn Journey.leg(self, stage: Stage) -> Leg {
  match stage {
    :mix => @mixed
    :evaporate => @wetted
    :chill => @chilled
    :reheat => @reheated
  }
}

pub fn Journey.entering(self, stage: Stage) -> Air {
  match stage {
    :mix => @outside
    :evaporate => @mixed.air
    :chill => @wetted.air
    :reheat => @chilled.air
  }
}

// How much of its setting a stage managed, since a pad or a coil can only go so far.
pub fn Journey.done(self, stage: Stage) -> Int {
  if stage == :mix { return @settings.return_share }
  (@leg(stage).air.temperature - @entering(stage).temperature).abs()
}
