// The marks that stand for hours of weather. All the hours of one treatment make one SVG path.
import ../rules/treatment { Treatment }
import ../rules/year { Outcome }
import ../weather/weather { Hour }
import ./frame { Frame }

// In a square of 1,000 by 1,000, each dot is a line of no length, which a round cap makes visible.
pub fn dots(frame: Frame, hours: [Hour], outcomes: [Outcome], treatment: Treatment?) -> Text {
  var path = ""
  for at, hour in hours {
    if outcomes[at].treatment != treatment { continue }
    spot = frame.spot(hour.air)
    path.add("M{(spot.x * 10.0).round()} {(spot.y * 10.0).round()}h0")
  }

  path
}
