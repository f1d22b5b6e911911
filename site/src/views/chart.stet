// The chart of temperature against moisture.
import ../state/desk
import ../state/gesture
import ./backdrop { Backdrop }
import ./cloud { Cloud }
import ./handles { Handles }
import ./route { Route }

pub view Chart() {
  <div class="chart">
    <div
      class="plot"
      role="group"
      aria-label="Chart of temperature against moisture"
      on.pointermove={gesture.follow(event)}
      on.pointerup={gesture.release(event)}
      on.pointercancel={gesture.cancel()}
    >
      <Backdrop frame={gesture.shown_frame}/>
      <Cloud frame={gesture.shown_frame}/>
      <Route
        frame={gesture.shown_frame}
        study={desk.current}
        journey={desk.journey}
        held={gesture.held}
      />
      <Handles frame={gesture.shown_frame}/>
    </div>
  </div>
}
