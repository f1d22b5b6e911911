// A drag across the chart, from the press to the release.
import ../chart/frame { Frame, Spot }
import ../chart/grips { Grip, all_grips }
import ../chart/placing { Place, Plot, place_all }
import ../rules/study { Study }
import ./almanac
import ./desk
import ./latest

// A press that moves fewer pixels than this is only a click.
const slack = 3.0

// Each move is worked out afresh from `before`, which is none until the first. The frame is held
// too, or it could shrink under the pointer.
data Drag {
  grip: Grip,
  place: Place?,
  pointer: Int,
  pressed_at: (F64, F64),
  anchor: Spot,
  frame: Frame,
  before: Study? = none,
}

var drag: Drag? = none

pub live held: Grip? = @drag?.grip
pub live shown_frame = @drag?.frame else fitted_frame()

// This is its size in a window of 1280 by 800, until it has been measured.
var plot = Plot { width: 762.0, height: 432.0 }

pub live layout = place_all(desk.current, desk.journey, @shown_frame, @plot, @drag?.place)

pub fn fit_to(measured: Plot) { @plot = measured }

fn fitted_frame() -> Frame {
  almanac.weather_frame.including_all(
    all_grips(desk.current).map(grip => grip.air(desk.current, desk.journey))
  )
}

pub fn press(grip: Grip, event: PointerEvent) {
  if event.button != 0 or @drag is not none { return }
  @drag = Drag {
    grip,
    place: @layout.of(grip),
    pointer: event.id,
    pressed_at: (event.client_x, event.client_y),
    anchor: @shown_frame.spot(grip.air(desk.current, desk.journey)),
    frame: @shown_frame,
  }
}

// The event has to be the plot's, which gives the plot's size.
pub fn follow(event: PointerEvent) {
  now = @drag else return
  (across, down) = (event.client_x - now.pressed_at.0, event.client_y - now.pressed_at.1)
  if event.id != now.pointer or (now.before is none and across.hypot(down) < slack) { return }

  to = Spot {
    x: now.anchor.x + 100.0 * across / event.width,
    y: now.anchor.y + 100.0 * down / event.height,
  }

  before = latest.study_to_drag(now.before)
  desk.preview(now.grip.dragged(before, now.frame, to, event.width / event.height))
  @drag = Drag { ..now, before }
}

pub fn release(event: PointerEvent) {
  if @drag?.pointer != event.id { return }
  let_go()
  desk.keep()
}

pub fn cancel() {
  let_go()
  desk.discard()
}

// Stops following the pointer, and leaves the desk to keep or discard what was done.
pub fn let_go() { @drag = none }
