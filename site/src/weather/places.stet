// Gives each hour its place in the calendar, where a line that can't be read leaves a gap.
import ./times { is_same_hour }

// The places in the calendar so far. `gap` is the time of the last, if no line could be read for
// it.
pub type Places { taken: Size = 0, gap: Text? = none }

pub fn Places.new() -> Places { Places {} }

pub fn Places.leave_gap(edit self, time: Text?) {
  if not is_same_hour(time, @gap) { @taken += 1 }
  @gap = time
}

// A later reading in the same hour fills the gap that a failed one left.
pub fn Places.fill(edit self, time: Text?) -> Size {
  if not is_same_hour(time, @gap) { @taken += 1 }
  @gap = none
  @taken - 1
}
