// The year as a strip, with a column for each day and a row for each hour.
import icons { Icon }
import ../chart/marks
import ../state/almanac
import ../state/desk
import ../state/latest
import ../state/tracing
import ../weather/weather { hours_in_a_day }
import ./words { result_name }

pub view Calendar() {
  live days = max(almanac.shown.days(), 1)

  // The pointer that's being drawn across the strip.
  var pointer: Int? = none

  fn scrub(event: PointerEvent) {
    if @pointer != event.id { return }
    day = (event.x / event.width * F64(@days)).to_int_clamped(0, @days - 1)
    row = (event.y / event.height * F64(hours_in_a_day)).to_int_clamped(0, hours_in_a_day - 1)
    tracing.preview(almanac.shown.at(day * hours_in_a_day + row) else return)
  }

  fn let_go(is_kept: Bool) {
    if @pointer.take() is none { return }
    if is_kept { desk.keep() } else { desk.discard() }
  }

  <div class="calendar">
    <button
      class="icon"
      aria-label={if tracing.is_playing { "Pause" } else { "Play the hours" }}
      data-tip={if tracing.is_playing { "Pause" } else { "Play the hours" }}
      on.click={tracing.toggle_play()}
    >
      <Icon name={if tracing.is_playing { icons.pause } else { icons.play }}/>
    </button>
    <div
      class="strip"
      tabindex="0"
      role="slider"
      aria-label="Hour of the year"
      aria-valuemin="0"
      aria-valuemax={@days * hours_in_a_day - 1}
      aria-valuenow={tracing.hour?.position else 0}
      aria-valuetext={tracing.hour?.when else "No hour chosen"}
      on.pointerdown={
        if event.button != 0 or @pointer is not none { return }
        latest.leave_field()
        tracing.stop()
        @pointer = event.id
        scrub(event)
      }
      on.pointermove={scrub(event)}
      on.pointerup={if @pointer == event.id { let_go(true) }}
      on.pointercancel={let_go(false)}
      on.keydown={if event.key == "Escape" { let_go(false) } else { step(event) }}
    >
      <Cells days={@days}/>
      if tracing.hour is some(hour) {
        <span
          class="cursor"
          style.left="{100.0 * (F64(hour.position / hours_in_a_day) + 0.5) / F64(@days)}%"
          style.top="{100.0 * (F64(hour.position % hours_in_a_day) + 0.5) / F64(hours_in_a_day)}%"
        ></span>
      }
    </div>
    <div class="hours" aria-hidden="true">
      <span>"0 h"</span><span>"12 h"</span><span>"24 h"</span>
    </div>
    <div class="days" aria-hidden="true">
      for (day, label) in marks.day_labels(almanac.shown) key day {
        <span style.left="{100.0 * F64(day) / F64(@days)}%">{label}</span>
      }
    </div>
  </div>
}

view Cells(days: Int) {
  <svg viewBox="0 0 {days} {hours_in_a_day}" preserveAspectRatio="none" aria-hidden="true">
    for row in almanac.tallies key row.treatment {
      if row.hours == 0 { continue }
      <path
        class="gets-{result_name(row.treatment)}"
        d={marks.cells(almanac.shown.hours, almanac.outcomes, row.treatment)}
      />
    }
  </svg>
}

fn step(event: KeyEvent) {
  change = match event.key {
    "ArrowLeft" => -hours_in_a_day
    "ArrowRight" => hours_in_a_day
    "ArrowUp" => -1
    "ArrowDown" => 1
    else => return
  }

  event.prevent_default()
  goal = if tracing.hour is some(now) { now.position + change } else { 0 }
  next = if change < 0 and goal > 0 {
    almanac.shown.last_until(goal)
  } else {
    almanac.shown.first_from(goal)
  }

  tracing.trace(next else return)
}
