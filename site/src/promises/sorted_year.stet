// What's promised of a year, from its hours of weather to the figures that are shown.
import ../rules/moist_air { Air }
import ../rules/plant { Plant }
import ../rules/year { Outcome, adds_up, free_cooling_hours, is_outcome_of, tally, total_usage }
import ../rules/year_wasm { as_pairs, sort_pairs }

// These are the calls that the page makes.
pub proof fn the_page_sorts_each_hour(plant: Plant, hours: [Air]) {
  claim if sort_pairs(plant, as_pairs(hours)) returns outcomes {
    outcomes.size == hours.size
      and every at, air in hours { is_outcome_of(outcomes[at], plant, air) }
  }
}

pub proof fn the_totals_are_the_hours_added_up(outcomes: [Outcome]) {
  claim if tally(outcomes) returns rows and total_usage(rows) returns total {
    adds_up(total, outcomes)
  }
}

// The headline agrees with the first four rows of the table.
pub proof fn the_headline_matches_the_table(outcomes: [Outcome]) {
  claim if tally(outcomes) returns rows {
    free_cooling_hours(outcomes) == rows[0].hours + rows[1].hours + rows[2].hours + rows[3].hours
  }
}
