// The chart of temperature against moisture.
import ../chart/frame { Frame }
import ../rules/study { example }
import ./backdrop { Backdrop }
import ./route { Route }

pub view Chart() {
  <div class="chart">
    <div class="plot" role="group" aria-label="Chart of temperature against moisture">
      <Backdrop frame={Frame {}}/>
      <Route frame={Frame {}} study={example} journey={example.journey()}/>
    </div>
  </div>
}
