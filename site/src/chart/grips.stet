// The things on the chart that can be dragged: where each is, and what moving it does.
import ../rules/journey { Journey, Stage }
import ../rules/moist_air { Air, coolest_where, dew_point, moisture_at_humidity }
import ../rules/outline { Edge, Outline }
import ../rules/saturation { degree, highest_temperature, lowest_temperature, saturation }
import ../rules/study { Study }
import ./frame { Frame, Spot }
import ./shapes { steps_around_zero }

pub type Grip = outside | returned | stage(Stage) | edge(Edge)

// Later grips are drawn over earlier ones.
pub fn all_grips(study: Study) -> List<Grip> {
  var grips = Edge.all.map(edge => Grip.edge(edge))
  if study.plant.has(:mix) { grips.push(:returned) }
  grips.push(:outside)
  grips + Stage.all.filter(stage => study.plant.has(stage)).map(stage => Grip.stage(stage))
}

pub fn Grip.air(self, study: Study, journey: Journey) -> Air {
  match self {
    :outside => study.outside
    :returned => journey.returned
    :stage(stage) => journey.leg(stage).air
    :edge(edge) => middle_of(edge, study.plant.outline)
  }
}

pub fn Grip.is_idle(self, journey: Journey) -> Bool {
  self is :stage(stage) and journey.done(stage) == 0
}

// An edge that the others have cut off keeps a grip, on its own line, just outside the outline.
fn middle_of(edge: Edge, outline: Outline) -> Air {
  bottom = outline.least_moisture()
  left = outline.coolest_for(bottom)
  shoulder = coolest_where(at => moisture_at_humidity(at, outline.humidity) >= outline.top())
  match edge {
    :coolest => Air.capped(outline.coolest, (bottom + outline.most_moisture(outline.coolest)) / 2)
    :warmest => Air.capped(outline.warmest, (bottom + outline.top()) / 2)
    :driest => Air.capped((left + outline.warmest) / 2, bottom)
    :dampest => Air.capped((max(left, shoulder) + outline.warmest) / 2, saturation(outline.dampest))
    :humidity => {
      temperature = min((left + shoulder) / 2, shoulder)
      Air.capped(temperature, moisture_at_humidity(temperature, outline.humidity))
    }
  }
}

// `aspect` is the plot's width over its height, so that "nearest" means what it does to the eye.
pub fn Grip.dragged(self, study: Study, frame: Frame, to: Spot, aspect: F64) -> Study {
  air = frame.air_at(to)
  match self {
    :outside => Study { ..study, outside: air }
    :returned => study.with_return_at(air.temperature)
    :stage(stage) => study.with_amount(stage, nearest_amount(study, stage, frame, to, aspect))
    :edge(edge) => study.with_edge(edge, edge_through(edge, air))
  }
}

// A stage's point can't leave its physical path, so it goes to the nearest place on that.
fn nearest_amount(study: Study, stage: Stage, frame: Frame, to: Spot, aspect: F64) -> Int {
  journey = study.journey()
  steps_around_zero(study.reach_below(journey, stage), study.reach(journey, stage), stride(stage))
      .min_by(amount => frame.spot(study.air_after(journey, stage, amount)).distance(to, aspect))
    else panic("a stage can always be idle")
}

// The smallest change that a person can make to a stage.
pub fn stride(stage: Stage) -> Int {
  if stage == :mix { 1 } else { degree / 10 }
}

fn edge_through(edge: Edge, air: Air) -> Int {
  match edge {
    :coolest | :warmest => to_half_degree(air.temperature)
    :driest | :dampest => to_half_degree(dew_point(air.moisture))
    :humidity => air.humidity().round().to_int_clamped(0, 100)
  }
}

fn to_half_degree(temperature: Int) -> Int { (temperature + 25).floor_div(50) * 50 }

// What an arrow key does. `right` and `up` are each -1, 0 or 1.
pub fn Grip.nudged(self, study: Study, right: Int, up: Int) -> Study {
  match self {
    :outside => Study { ..study, outside: nudged_air(study.outside, right, up) }
    :returned =>
      study.with_return_at(study.journey().returned.temperature + (right + up) * degree / 2)
    :stage(stage) => {
      // Up is always more, which for Pretreat is warmer. Left and right move the point that way.
      journey = study.journey()
      more = up + right * heading(stage, journey)
      goal = journey.done(stage) + more * 5 * stride(stage)

      // Pretreat stops at idle, on its way between chilling and heating.
      study.with_amount(stage, if goal * journey.done(stage) < 0 { 0 } else { goal })
    }
    :edge(edge) => {
      change = if edge == :humidity { up - right } else { (up + right) * degree / 2 }
      study.with_edge(edge, study.plant.outline.at(edge) + change)
    }
  }
}

// 1 if more of this stage moves its point to the right, and -1 if to the left.
fn heading(stage: Stage, journey: Journey) -> Int {
  is_warming = stage is :pretreat | :reheat
    or (stage == :mix and journey.returned.temperature >= journey.entering(:mix).temperature)
  if is_warming { 1 } else { -1 }
}

fn nudged_air(air: Air, right: Int, up: Int) -> Air {
  temperature =
    (air.temperature + right * degree / 2).clamp(lowest_temperature, highest_temperature)
  Air.capped(temperature, max(air.moisture + up * 250, 0))
}
