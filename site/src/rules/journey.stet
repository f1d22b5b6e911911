// The air's whole way from outside to the servers' intake.
import json { Json }
import ./moist_air { Air, Percent }
import ./legs { Drop, Leg, blended_moisture }
import ./saturation { Temperature }

// The stages, in the order that the air meets them.
pub type Stage = mix | evaporate | chill | reheat

// How hard each stage works: the share of return air in the mixture, and how far each of the others
// moves the temperature. Zero leaves a stage idle.
pub data Settings {
  return_share: Percent = 0,
  wetting: Drop = 0,
  chill: Drop = 0,
  reheat: Drop = 0,
}

pub Settings is Json

pub fn Settings.amount(self, stage: Stage) -> Int {
  match stage {
    :mix => @return_share
    :evaporate => @wetting
    :chill => @chill
    :reheat => @reheat
  }
}

pub fn Settings.with_amount(self, stage: Stage, amount: Int) -> Settings {
  match stage {
    :mix => Settings { ..self, return_share: amount }
    :evaporate => Settings { ..self, wetting: amount }
    :chill => Settings { ..self, chill: amount }
    :reheat => Settings { ..self, reheat: amount }
  }
}

pub data Journey {
  outside: Air,
  settings: Settings,
  mixed: Leg,
  wetted: Leg,
  chilled: Leg,
  reheated: Leg,
}

pub fn follow(
  outside: Air,
  returned: Air,
  settings: Settings,
  pad: Percent,
  coil: Temperature,
) -> Journey {
  // Every milligram of water that comes in either reaches the servers or is drained.
  claim blended_moisture(outside, returned, settings.return_share) + result.evaporated()
    == result.intake().moisture + result.drained()
  claim result.outside == outside and result.settings == settings
  claim if settings == Settings {} { result.intake() == outside }

  mixed = legs.mix(outside, returned, settings.return_share)
  wetted = legs.evaporate(mixed.air, settings.wetting, pad)
  chilled = legs.chill(wetted.air, settings.chill, coil)
  reheated = legs.reheat(chilled.air, settings.reheat)
  Journey { outside, settings, mixed, wetted, chilled, reheated }
}

pub fn Journey.intake(self) -> Air { @reheated.air }

pub fn Journey.evaporated(self) -> Int { @wetted.evaporated }

pub fn Journey.drained(self) -> Int { @mixed.drained + @chilled.drained }

pub fn Journey.leg(self, stage: Stage) -> Leg {
  match stage {
    :mix => @mixed
    :evaporate => @wetted
    :chill => @chilled
    :reheat => @reheated
  }
}

pub fn Journey.entering(self, stage: Stage) -> Air {
  match stage {
    :mix => @outside
    :evaporate => @mixed.air
    :chill => @wetted.air
    :reheat => @chilled.air
  }
}

// How much of its setting a stage managed, since a pad or a coil can only go so far.
pub fn Journey.done(self, stage: Stage) -> Int {
  if stage == :mix { return @settings.return_share }
  (@leg(stage).air.temperature - @entering(stage).temperature).abs()
}
