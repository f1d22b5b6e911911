// Sorts hours of weather by the treatment that each needs, and adds them up.
import ./moist_air { Air }
import ./plant { Plant }
import ./search { cheapest }
import ./treatment { Treatment }

// For each kilogram of air: joules, milligrams, and billionths of a cent.
pub data Usage { electricity: Int = 0, evaporated: Int = 0, drained: Int = 0, cost: Int = 0 }

// An unreachable hour has no treatment, and uses nothing.
pub data Outcome { treatment: Treatment?, usage: Usage = Usage {} }

pub fn sort_hours(plant: Plant, hours: [Air]) -> List<Outcome> {
  claim result.size == hours.size
  claim every at, air in hours { result[at].treatment == cheapest(plant, air)?.treatment }

  hours.map(air => outcome(plant, air))
}

fn outcome(plant: Plant, outside: Air) -> Outcome {
  plan = cheapest(plant, outside) else return Outcome { treatment: none }
  usage = Usage {
    electricity: plant.electricity(plan.journey.chilled) + plant.electricity(plan.journey.reheated),
    evaporated: plan.journey.evaporated(),
    drained: plan.journey.drained(),
    cost: plan.cost,
  }

  Outcome { treatment: plan.treatment, usage }
}

// The hours that got one treatment, or none, and what they used between them.
pub data Tally { treatment: Treatment?, hours: Int = 0, usage: Usage = Usage {} }

// There's a tally for each treatment, in the list's order, and then one for the unreachable hours.
pub fn tally(outcomes: [Outcome]) -> List<Tally> {
  claim result.sum(row => row.hours) == outcomes.size
  claim every row in result {
    row.hours == outcomes.count(hour => hour.treatment == row.treatment)
  }

  var rows = List.filled_by(unreachable_row + 1, at => Tally { treatment: Treatment.all.get(at) })
  for done, hour in outcomes {
    invariant every at, row in rows {
      row_of(row.treatment) == at
        and row.hours == outcomes[..done].count(other => other.treatment == row.treatment)
    }

    at = row_of(hour.treatment)
    rows[at] = Tally {
      ..rows[at],
      hours: rows[at].hours + 1,
      usage: rows[at].usage.plus(hour.usage),
    }
  }

  rows
}

const unreachable_row: Int = Treatment.all.size

fn row_of(treatment: Treatment?) -> Int {
  if treatment is some(listed) { Int(listed) } else { unreachable_row }
}

pub fn Usage.plus(self, other: Usage) -> Usage {
  Usage {
    electricity: @electricity + other.electricity,
    evaporated: @evaporated + other.evaporated,
    drained: @drained + other.drained,
    cost: @cost + other.cost,
  }
}

pub fn total_usage(tallies: [Tally]) -> Usage {
  var total = Usage {}
  for row in tallies { total = total.plus(row.usage) }
  total
}

// The hours in which outside air does the job, with no chiller or heater.
pub fn free_cooling_hours(outcomes: [Outcome]) -> Size {
  outcomes.count(hour => hour.treatment is some(treatment) and treatment.is_free_cooling())
}
