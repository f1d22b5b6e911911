// The year's hours as dots on the chart, each in its treatment's color.
import ../chart/frame { Frame }
import ../chart/marks
import ../state/almanac
import ./words { result_name }

pub view Cloud(frame: Frame) {
  <svg
    class="cloud"
    class.sparse={almanac.outcomes.size < 500}
    viewBox="0 0 1000 1000"
    preserveAspectRatio="none"
    aria-hidden="true"
  >
    for row in almanac.tallies key row.treatment {
      if row.hours == 0 { continue }
      <path
        class="gets-{result_name(row.treatment)}"
        d={marks.dots(frame, almanac.shown.hours, almanac.outcomes, row.treatment)}
      />
    }
  </svg>
}
