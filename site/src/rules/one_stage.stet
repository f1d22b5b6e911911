// The least work for a treatment that pays for one stage at most.
import ./blend { Blend }
import ./journey { Settings }
import ./legs { as_drop }
import ./outline { Outline }
import ./treatment { Treatment }

// Choosing the room's temperature settles how much that stage has to do.
pub fn one_stage(treatment: Treatment, outline: Outline, mixture: Blend) -> Settings? {
  if mixture.moisture > outline.top() { return none }
  if mixture.moisture < outline.least_moisture() and not treatment.may_use(:evaporate) {
    return none
  }

  unheated = mixture.warmest_room(outline)
  if treatment == :reheat {
    room = max(unheated else outline.coolest, outline.coolest_for(mixture.moisture))
    return if mixture.excess(room) > 0 {
      none
    } else {
      Settings { reheat: -mixture.excess(room), room }
    }
  }

  room = try unheated
  excess = as_drop(mixture.excess(room))
  if treatment.may_use(:evaporate) { return Settings { wetting: excess, room } }
  if treatment.may_use(:chill) { return Settings { chill: excess, room } }
  if excess == 0 { Settings { room } } else { none }
}
