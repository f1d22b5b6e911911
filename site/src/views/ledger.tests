import ../rules/moist_air { Air }

test "a downloaded hour has figures just when it has a treatment" (treatments: List<Treatment?>) {
  hours =
    List.filled_by(treatments.size, at => Hour { position: at, when: "x", air: Air.capped(0, 0) })
  outcomes = treatments.map(treatment => Outcome { treatment })
  lines = csv.rows(hours_csv(hour_rows(hours, outcomes, 100)), ',')
  expect lines[1..].map(cells => cells[4..].count(cell => cell.to_float() is not none))
    == treatments.map(treatment => if treatment is none { 0 } else { 4 })
}
