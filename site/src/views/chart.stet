// The chart of temperature against moisture.
import browser
import ../chart/frame { Spot }
import ../chart/marks
import ../chart/placing { Plot }
import ../state/almanac
import ../state/desk
import ../state/gesture
import ../state/tracing
import ./backdrop { Backdrop }
import ./cloud { Cloud }
import ./handles { Handles }
import ./route { Route }

pub view Chart() {
  <div class="chart" role="group" aria-label="Chart of temperature against moisture">
    <Guide/>
    <div
      class="plot"
      role="presentation"
      on.mount={watch_size(element)}
      on.click={if event.target_is_self { trace_dot(event) }}
      on.pointermove={gesture.follow(event)}
      on.pointerup={gesture.release(event)}
      on.pointercancel={gesture.cancel()}
    >
      <Backdrop frame={gesture.shown_frame}/>
      <Cloud frame={gesture.shown_frame}/>
      <Route
        frame={gesture.shown_frame}
        study={desk.current}
        journey={desk.journey}
        held={gesture.held}
        caption={gesture.layout.caption}
      />
      <Handles frame={gesture.shown_frame}/>
    </div>
  </div>
}

// No air can be above the saturation curve, which leaves that corner free for words.
view Guide() {
  <div class="guide">
    <p>
      <b>"Drag the points"</b> " to bring outside air into the outline of what the servers accept."
    </p>
    <p>"The outline's edges move too. Each dot is an hour of weather: click one to trace it."</p>
  </div>
}

fn watch_size(plot: HTMLElement) {
  if not window.supports("ResizeObserver") { return }
  ResizeObserver(_ => gesture.fit_to(Plot {
    width: F64(plot.client_width),
    height: F64(plot.client_height),
  })).observe(plot)
}

fn trace_dot(event: PointerEvent) {
  spot = Spot { x: 100.0 * event.x / event.width, y: 100.0 * event.y / event.height }
  hour = marks.hour_near(gesture.shown_frame, almanac.shown.hours, spot, event.width / event.height)
  tracing.trace(hour else return)
}
