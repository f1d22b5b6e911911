// A typed field isn't set until it loses the focus, which may be by the very press that needs it.
// So a control that acts on the settings or the weather gets them from here:
//
// - For hours, it calls `hour` or `year`. Those in `almanac.shown` are from before the field was
//   set, until the year has been sorted again.
// - For a drag, it calls `study_to_drag` at each move, and keeps nothing from `desk.current` at the
//   press. A field has been set by the time of a click, but not always by that of a pointerdown.
// - If a finger's press should set the field, as a mouse's does, it calls `leave_field`.
import browser
import ../rules/study { Study }
import ../weather/weather { Hour }
import ./almanac { Sorted }
import ./desk

// An hour that's on show, as the latest settings have it.
pub fn hour(drawn: Hour) -> Hour? { almanac.wanted_weather.at(drawn.position) }

// The whole year for the latest settings, which waits for it to be sorted if need be.
pub fn year() -> Sorted { await almanac.sorted_as_wanted() }

// The study that a drag starts from. `kept` is what this gave at the drag's first move.
pub fn study_to_drag(kept: Study?) -> Study { kept else desk.current }

// The field is only set once the handler that calls this has ended.
pub fn leave_field() {
  if document.active_element is some(field) { field.blur() }
}
