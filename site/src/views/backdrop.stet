// What's printed on the chart's paper: its grid, its humidity curves and its scales.
import ../chart/frame { Frame }
import ../chart/shapes { humidities }
import ../rules/saturation { degree }

pub view Backdrop(frame: Frame) {
  <svg viewBox="0 0 100 100" preserveAspectRatio="none" aria-hidden="true">
    <clipPath id="possible-air"><path d={shapes.possible_air(frame)}/></clipPath>
    <path class="paper" d={shapes.possible_air(frame)}/>
    <g class="grid" clip-path="url(#possible-air)">
      for temperature in frame.temperature_lines() { <path d="M{frame.x(temperature)} 0V100"/> }
      for moisture in frame.moisture_lines() { <path d="M0 {frame.y(moisture)}H100"/> }
    </g>
    for humidity in humidities {
      <path class="humidity" d={shapes.humidity_curve(frame, humidity)}/>
    }
    <path class="saturation" d={shapes.humidity_curve(frame, 100)}/>
  </svg>
  <div class="scales" aria-hidden="true">
    for temperature in frame.temperature_lines() {
      <span class="across" style.left="{frame.x(temperature)}%">"{temperature / degree}°"</span>
    }
    for moisture in frame.moisture_lines() {
      <span class="up" style.top="{frame.y(moisture)}%">"{moisture / 1000}"</span>
    }
    for humidity in humidities + [100] {
      spot = shapes.humidity_label(frame, humidity)
      <span class="curve" class.full={humidity == 100} style.left="{spot.x}%" style.top="{spot.y}%">
        if humidity == 100 { "Saturated" } else { "{humidity}%" }
      </span>
    }
    <span class="title-across">"Temperature, °C"</span>
    <span class="title-up">"Moisture, g per kg of dry air"</span>
  </div>
}
