// Sorts hours of weather by the treatment that each needs, and adds them up.
import ./groundwork { Groundwork }
import ./journey { Journey }
import ./moist_air { Air }
import ./plant { Plant }
import ./search { cheapest, cheapest_given }
import ./treatment { Treatment }

// For each kilogram of air: joules, milligrams, hundredths of a milligram, and billionths of a
// cent. Drained water needs the finer unit, since only a percentage of the air is pretreated.
pub data Usage {
  electricity: Int = 0,
  evaporated: Int = 0,
  drained_hundredths: Int = 0,
  cost: Int = 0,
}

// An unreachable hour has no treatment, and uses nothing.
pub data Outcome { treatment: Treatment?, usage: Usage = Usage {} }

// The hour has the treatment of its cheapest plan, and is charged for just what that plan's legs
// use.
pub spec fn is_outcome_of(hour: Outcome, plant: Plant, outside: Air) -> Bool {
  plan = cheapest(plant, outside) else return hour == Outcome { treatment: none }
  hour.treatment == plan.treatment
    and is_usage_of(hour.usage, plant, plan.journey)
    and hour.usage.cost == plan.cost
}

// All five legs are counted, so this doesn't rest on which of them can use what. The make-up unit
// counts for just the outside air's share of the airflow, with its electricity rounded up to a
// joule.
pub spec fn is_usage_of(usage: Usage, plant: Plant, journey: Journey) -> Bool {
  (unit, percent) = (journey.pretreated, 100 - journey.settings.return_share)
  (a, b, c, d) = (journey.mixed, journey.wetted, journey.chilled, journey.reheated)
  joules = plant.electricity(a) + plant.electricity(b) + plant.electricity(c) + plant.electricity(d)
  evaporated = a.evaporated + b.evaporated + c.evaporated + d.evaporated
  drained = a.drained + b.drained + c.drained + d.drained
  0 <= 100 * (usage.electricity - joules) - percent * plant.electricity(unit) < 100
    and 100 * usage.evaporated == 100 * evaporated + percent * unit.evaporated
    and usage.drained_hundredths == 100 * drained + percent * unit.drained
    and plant.is_price_of(usage.cost, usage.electricity, usage.evaporated)
}

pub fn sort_hours(plant: Plant, hours: [Air]) -> List<Outcome> {
  claim result.size == hours.size
  claim every at, air in hours { is_outcome_of(result[at], plant, air) }

  groundwork = Groundwork(plant)
  hours.map(air => outcome(plant, groundwork, air))
}

fn outcome(plant: Plant, groundwork: Groundwork, outside: Air) -> Outcome {
  proved require groundwork == Groundwork(plant)
  claim is_outcome_of(result, plant, outside)

  plan = cheapest_given(plant, groundwork, outside) else return Outcome { treatment: none }
  Outcome { treatment: plan.treatment, usage: usage_of(plant, plan.journey) }
}

fn usage_of(plant: Plant, journey: Journey) -> Usage {
  proved require journey.keeps_to_its_jobs()
  claim is_usage_of(result, plant, journey) and result.cost == plant.cost(journey)

  Usage {
    electricity: plant.total_electricity(journey),
    evaporated: journey.evaporated(),
    drained_hundredths: journey.drained_hundredths(),
    cost: plant.cost(journey),
  }
}

// The hours that got one treatment, or none, and what they used between them.
pub data Tally { treatment: Treatment?, hours: Int = 0, usage: Usage = Usage {} }

// There's a tally for each treatment, in the list's order, and then one for the unreachable hours.
pub fn tally(outcomes: [Outcome]) -> List<Tally> {
  claim result.sum(row => row.hours) == outcomes.size
  claim result.size == Treatment.all.size + 1
  claim every at, row in result { row.treatment == Treatment.all.get(at) }
  claim every row in result {
    row.hours == outcomes.count(hour => hour.treatment == row.treatment)
  }

  claim every row in result {
    adds_up(row.usage, outcomes.filter(hour => hour.treatment == row.treatment))
  }

  // So the year's totals leave no hour out, and count none twice.
  claim result.sum(row => row.usage.electricity) == outcomes.sum(hour => hour.usage.electricity)
  claim result.sum(row => row.usage.evaporated) == outcomes.sum(hour => hour.usage.evaporated)
  claim result.sum(row => row.usage.drained_hundredths)
    == outcomes.sum(hour => hour.usage.drained_hundredths)
  claim result.sum(row => row.usage.cost) == outcomes.sum(hour => hour.usage.cost)

  var rows = List.filled_by(unreachable_row + 1, at => Tally { treatment: Treatment.all.get(at) })
  for done, hour in outcomes {
    invariant every at, row in rows {
      row_of(row.treatment) == at
        and row.hours == outcomes[..done].count(other => other.treatment == row.treatment)
        and adds_up(row.usage, outcomes[..done].filter(other => other.treatment == row.treatment))
    }

    at = row_of(hour.treatment)
    rows[at] = Tally {
      ..rows[at],
      hours: rows[at].hours + 1,
      usage: rows[at].usage.plus(hour.usage),
    }
  }

  rows
}

pub spec fn adds_up(total: Usage, hours: [Outcome]) -> Bool {
  total.electricity == hours.sum(hour => hour.usage.electricity)
    and total.evaporated == hours.sum(hour => hour.usage.evaporated)
    and total.drained_hundredths == hours.sum(hour => hour.usage.drained_hundredths)
    and total.cost == hours.sum(hour => hour.usage.cost)
}

const unreachable_row: Int = Treatment.all.size

fn row_of(treatment: Treatment?) -> Int {
  if treatment is some(listed) { Int(listed) } else { unreachable_row }
}

pub fn Usage.plus(self, other: Usage) -> Usage {
  Usage {
    electricity: @electricity + other.electricity,
    evaporated: @evaporated + other.evaporated,
    drained_hundredths: @drained_hundredths + other.drained_hundredths,
    cost: @cost + other.cost,
  }
}

pub fn total_usage(tallies: [Tally]) -> Usage {
  claim result.electricity == tallies.sum(row => row.usage.electricity)
  claim result.evaporated == tallies.sum(row => row.usage.evaporated)
  claim result.drained_hundredths == tallies.sum(row => row.usage.drained_hundredths)
  claim result.cost == tallies.sum(row => row.usage.cost)

  var total = Usage {}
  for row in tallies { total = total.plus(row.usage) }
  total
}

// The hours in which outside air does the job, with no chiller or heater.
pub fn free_cooling_hours(outcomes: [Outcome]) -> Size {
  claim result == outcomes.count(
    hour => hour.treatment is some(:untreated | :mix | :evaporate | :mix_evaporate)
  )

  outcomes.count(hour => hour.treatment is some(treatment) and treatment.is_free_cooling())
}
