// The air's whole way from outside to the servers' intake.
import json { Json }
import ./moist_air { Air, Percent }
import ./legs { Drop, Leg, Warming }
import ./saturation { Temperature }

// The stages, in the order that the air meets them.
pub type Stage = pretreat | mix | evaporate | chill | reheat

// How hard each stage works: the share of return air in the mixture, and how far each of the others
// moves the temperature. Zero leaves a stage idle, and `pretreat` is negative to chill. `room` is
// the intake temperature that the return air is reckoned from, which is the outline's warmest edge
// if it's none.
pub data Settings {
  pretreat: Warming = 0,
  return_share: Percent = 0,
  wetting: Drop = 0,
  chill: Drop = 0,
  reheat: Drop = 0,
  room: Temperature? = none,
}

pub Settings is Json

pub fn Settings.amount(self, stage: Stage) -> Int {
  match stage {
    :pretreat => @pretreat
    :mix => @return_share
    :evaporate => @wetting
    :chill => @chill
    :reheat => @reheat
  }
}

pub fn Settings.with_amount(self, stage: Stage, amount: Int) -> Settings {
  match stage {
    :pretreat => Settings { ..self, pretreat: amount }
    :mix => Settings { ..self, return_share: amount }
    :evaporate => Settings { ..self, wetting: amount }
    :chill => Settings { ..self, chill: amount }
    :reheat => Settings { ..self, reheat: amount }
  }
}

// What the make-up unit does to each kilogram that passes through it. With no outside air coming
// in, it's idle.
pub fn Settings.make_up(self, outside: Air, coil: Temperature) -> Leg {
  legs.pretreat(outside, if @return_share == 100 { 0 } else { @pretreat }, coil)
}

// Each leg's heat and water are for a kilogram of the air that passes through it.
pub data Journey {
  outside: Air,
  returned: Air,
  settings: Settings,
  pretreated: Leg,
  mixed: Leg,
  wetted: Leg,
  chilled: Leg,
  reheated: Leg,
}

pub fn follow(
  outside: Air,
  returned: Air,
  settings: Settings,
  pad: Percent,
  coil: Temperature,
) -> Journey {
  // All the water that comes in either reaches the servers or is drained, but for the part of a
  // milligram that mixing rounds off.
  spec share = settings.return_share
  spec water =
    outside.moisture * (100 - share) + returned.moisture * share + 100 * result.evaporated()
  claim 0 <= water - 100 * result.intake().moisture - result.drained_hundredths() < 100
  claim result.keeps_to_its_jobs()
  claim result.outside == outside and result.returned == returned and result.settings == settings
  claim if settings == Settings {} { result.intake() == outside }
  claim if settings.pretreat == 0 or share == 100 { result.pretreated == Leg { air: outside } }

  pretreated = settings.make_up(outside, coil)
  mixed = legs.mix(pretreated.air, returned, settings.return_share)
  wetted = legs.evaporate(mixed.air, settings.wetting, pad)
  chilled = legs.chill(wetted.air, settings.chill, coil)
  reheated = legs.reheat(chilled.air, settings.reheat)
  Journey { outside, returned, settings, pretreated, mixed, wetted, chilled, reheated }
}

// Only the pad evaporates, only coils and heaters move heat, and only fog and coils drain. The
// make-up unit doesn't run its coil and its heater at once.
pub spec fn Journey.keeps_to_its_jobs(self) -> Bool {
  @pretreated.evaporated == 0
    and (@pretreated.heat_added == 0
      or (@pretreated.heat_removed == 0 and @pretreated.drained == 0))
    and @mixed == Leg { air: @mixed.air, drained: @mixed.drained }
    and @wetted == Leg { air: @wetted.air, evaporated: @wetted.evaporated }
    and @chilled
      == Leg { air: @chilled.air, heat_removed: @chilled.heat_removed, drained: @chilled.drained }
    and @reheated == Leg { air: @reheated.air, heat_added: @reheated.heat_added }
}

pub fn Journey.intake(self) -> Air { @reheated.air }

pub fn Journey.evaporated(self) -> Int { @wetted.evaporated }

// Hundredths of a milligram for each kilogram of the whole airflow, so that none is lost when
// little air passes through the make-up unit.
pub fn Journey.drained_hundredths(self) -> Int {
  @pretreated.drained * @percent_through(:pretreat) + 100 * (@mixed.drained + @chilled.drained)
}

// Only the outside air passes through the make-up unit.
pub fn Journey.percent_through(self, stage: Stage) -> Percent {
  if stage == :pretreat { 100 - @settings.return_share } else { 100 }
}

pub fn Journey.leg(self, stage: Stage) -> Leg {
  match stage {
    :pretreat => @pretreated
    :mix => @mixed
    :evaporate => @wetted
    :chill => @chilled
    :reheat => @reheated
  }
}

pub fn Journey.entering(self, stage: Stage) -> Air {
  match stage {
    :pretreat => @outside
    :mix => @pretreated.air
    :evaporate => @mixed.air
    :chill => @wetted.air
    :reheat => @chilled.air
  }
}

// How much of its setting a stage managed, since a pad or a coil can only go so far.
pub fn Journey.done(self, stage: Stage) -> Int {
  if stage == :mix { return @settings.return_share }
  warming = @leg(stage).air.temperature - @entering(stage).temperature
  if stage == :pretreat { warming } else { warming.abs() }
}
