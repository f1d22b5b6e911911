// The answer that the team came for, and how the hours divide among the treatments.
import ../rules/year { free_cooling_hours }
import ../state/almanac
import ./words { describe_shift, percentage, result_label, result_name }

pub view Headline() {
  live total = almanac.outcomes.size
  live free = free_cooling_hours(almanac.outcomes)
  live rows = almanac.tallies.filter(row => row.hours > 0)

  <section class="panel headline" aria-label="The year in brief" aria-busy={almanac.is_sorting}>
    <p class="answer">
      if @total == 0 {
        "Sorting the hours…"
      } else {
        "Outside air does the job for " <b>{@free.with_commas()}</b>
        " of {@total.with_noun("hour", "hours")} "
        if almanac.shown_shift != 0 {
          <span class="badge warning">{describe_shift(almanac.shown_shift)}</span> " "
        }
        <small>"{percentage(@free, @total)} with no chiller or heater"</small>
        if almanac.shown.left_out > 0 {
          <span class="badge warning">
            "{almanac.shown.left_out.with_noun("line", "lines")} couldn't be read"
          </span>
        }
      }
    </p>
    <div class="bar" aria-hidden="true">
      for row in @rows key row.treatment {
        <span class="gets-{result_name(row.treatment)}" style.flex-grow={row.hours}></span>
      }
    </div>
    <ul class="legend">
      for row in @rows key row.treatment {
        <li class="gets-{result_name(row.treatment)}">
          <span class="swatch"></span>
          "{result_label(row.treatment)} "
          <b>{row.hours.with_commas()}</b>
        </li>
      }
    </ul>
  </section>
}
