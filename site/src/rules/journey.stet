// The air's whole way from outside to the servers' intake.
import json { Json }
import ./moist_air { Air, Percent }
import ./legs { Drop, Leg, Shift, blended_moisture, outside_part }
import ./saturation { Temperature }

// The stages, in the order that the air meets them.
pub type Stage = pretreat | mix | evaporate | chill | reheat

// How hard each stage works: the share of return air in the mixture, and how far each of the others
// moves the temperature. Zero leaves a stage idle, and `pretreat` is negative to chill. `room` is
// the intake temperature that the return air is reckoned from, which is the outline's warmest edge
// if it's none.
pub data Settings {
  pretreat: Shift = 0,
  return_share: Percent = 0,
  wetting: Drop = 0,
  chill: Drop = 0,
  reheat: Drop = 0,
  room: Temperature? = none,
}

pub Settings is Json

pub fn Settings.amount(self, stage: Stage) -> Int {
  match stage {
    :pretreat => @pretreat
    :mix => @return_share
    :evaporate => @wetting
    :chill => @chill
    :reheat => @reheat
  }
}

pub fn Settings.with_amount(self, stage: Stage, amount: Int) -> Settings {
  match stage {
    :pretreat => Settings { ..self, pretreat: amount }
    :mix => Settings { ..self, return_share: amount }
    :evaporate => Settings { ..self, wetting: amount }
    :chill => Settings { ..self, chill: amount }
    :reheat => Settings { ..self, reheat: amount }
  }
}

// What the make-up unit does to each kilogram that passes through it. With no outside air coming
// in, it's idle.
pub fn Settings.make_up(self, outside: Air, coil: Temperature) -> Leg {
  legs.pretreat(outside, if @return_share == 100 { 0 } else { @pretreat }, coil)
}

// Each leg's heat and water are for a kilogram of the whole airflow.
pub data Journey {
  outside: Air,
  returned: Air,
  settings: Settings,
  pretreated: Leg,
  mixed: Leg,
  wetted: Leg,
  chilled: Leg,
  reheated: Leg,
}

pub fn follow(
  outside: Air,
  returned: Air,
  settings: Settings,
  pad: Percent,
  coil: Temperature,
) -> Journey {
  // Every milligram of water that comes in either reaches the servers or is drained.
  claim blended_moisture(outside, returned, settings.return_share) + result.evaporated()
    == result.intake().moisture + result.drained()
  claim result.keeps_to_its_jobs()
  claim result.outside == outside and result.returned == returned and result.settings == settings
  claim if settings == Settings {} { result.intake() == outside }
  claim result.bills_just_the_outside_air(settings.make_up(outside, coil))
  claim if settings.pretreat == 0 or settings.return_share == 100 {
    result.pretreated == Leg { air: outside }
  }

  pretreated = shared_out(settings.make_up(outside, coil), outside, returned, settings.return_share)
  mixed = legs.mix(pretreated.air, returned, settings.return_share)
  wetted = legs.evaporate(mixed.air, settings.wetting, pad)
  chilled = legs.chill(wetted.air, settings.chill, coil)
  reheated = legs.reheat(chilled.air, settings.reheat)
  Journey { outside, returned, settings, pretreated, mixed, wetted, chilled, reheated }
}

// Spreads the make-up unit's work over the whole airflow. Its drained water is just what the
// mixture goes without, so that rounding loses none.
fn shared_out(unit: Leg, outside: Air, returned: Air, share: Percent) -> Leg {
  proved require unit.air.moisture <= outside.moisture

  Leg {
    air: unit.air,
    heat_removed: outside_part(unit.heat_removed, share),
    heat_added: outside_part(unit.heat_added, share),
    drained: blended_moisture(outside, returned, share)
      - blended_moisture(unit.air, returned, share),
  }
}

// Pretreat's figures are the outside air's share of the unit's, to the joule and the milligram.
pub spec fn Journey.bills_just_the_outside_air(self, unit: Leg) -> Bool {
  percent = 100 - @settings.return_share
  @pretreated.air == unit.air
    and 0 <= @pretreated.heat_removed * 100 - unit.heat_removed * percent < 100
    and 0 <= @pretreated.heat_added * 100 - unit.heat_added * percent < 100
    and (@pretreated.drained * 100 - unit.drained * percent).abs() < 100
}

// Only the pad evaporates, only coils and heaters move heat, and only fog and coils drain. The
// make-up unit doesn't run its coil and its heater at once.
pub spec fn Journey.keeps_to_its_jobs(self) -> Bool {
  @pretreated.evaporated == 0
    and (@pretreated.heat_added == 0
      or (@pretreated.heat_removed == 0 and @pretreated.drained == 0))
    and @mixed == Leg { air: @mixed.air, drained: @mixed.drained }
    and @wetted == Leg { air: @wetted.air, evaporated: @wetted.evaporated }
    and @chilled
      == Leg { air: @chilled.air, heat_removed: @chilled.heat_removed, drained: @chilled.drained }
    and @reheated == Leg { air: @reheated.air, heat_added: @reheated.heat_added }
}

pub fn Journey.intake(self) -> Air { @reheated.air }

pub fn Journey.evaporated(self) -> Int { @wetted.evaporated }

pub fn Journey.drained(self) -> Int { @pretreated.drained + @mixed.drained + @chilled.drained }

pub fn Journey.leg(self, stage: Stage) -> Leg {
  match stage {
    :pretreat => @pretreated
    :mix => @mixed
    :evaporate => @wetted
    :chill => @chilled
    :reheat => @reheated
  }
}

pub fn Journey.entering(self, stage: Stage) -> Air {
  match stage {
    :pretreat => @outside
    :mix => @pretreated.air
    :evaporate => @mixed.air
    :chill => @wetted.air
    :reheat => @chilled.air
  }
}

// How much of its setting a stage managed, since a pad or a coil can only go so far.
pub fn Journey.done(self, stage: Stage) -> Int {
  if stage == :mix { return @settings.return_share }
  warming = @leg(stage).air.temperature - @entering(stage).temperature
  if stage == :pretreat { warming } else { warming.abs() }
}
