// Putting one of the year's hours on the chart, to see the journey that it gets.
import ../rules/study { Study }
import ../weather/weather { Hour }
import ./almanac
import ./desk
import ./gesture
import ./latest

var picked: Hour? = none

pub var is_playing = false

// An hour is only on show for as long as the outside air is still its own.
pub live hour: Hour? = if @picked is some(last) and is_on_show(last) { last } else { none }

fn is_on_show(candidate: Hour) -> Bool {
  candidate.air == desk.current.outside
    and almanac.wanted_weather.at(candidate.position) == candidate
}

// This is part of a gesture, which `desk.keep` ends.
pub fn preview(drawn: Hour) {
  next = latest.hour(drawn) else return
  @picked = next
  desk.preview(Study { ..desk.current, outside: next.air, by_hand: none })
}

pub fn trace(next: Hour) {
  @is_playing = false
  preview(next)
  desk.keep()
}

pub fn stop() { @is_playing = false }

pub fn toggle_play() {
  if @is_playing {
    @is_playing = false
    return desk.keep()
  }

  hours = almanac.shown.hours
  start = if @hour is some(now) and now != hours.last() { now } else { hours.first() else return }
  preview(start)
  @is_playing = true
}

// Playing stops at the last hour, or as soon as the person takes over.
task play {
  run while @is_playing

  loop {
    await sleep(120ms)
    now = @hour else break
    if desk.current.by_hand is not none or gesture.held is not none { break }
    preview(almanac.shown.first_from(now.position + 1) else break)
  }

  desk.keep()
  @is_playing = false
}
