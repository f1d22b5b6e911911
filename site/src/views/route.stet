// The outline and the air's journey, drawn over the chart.
import ../chart/frame { Frame }
import ../chart/grips { Grip }
import ../chart/placing { Offset, caption_width }
import ../chart/shapes
import ../rules/journey { Journey, Stage }
import ../rules/study { Study }

pub view Route(frame: Frame, study: Study, journey: Journey, held: Grip?, caption: Offset) {
  live foot = frame.spot(Grip.edge(:driest).air(study, journey))
  live returned = frame.spot(journey.returned)

  <svg viewBox="0 0 100 100" preserveAspectRatio="none" aria-hidden="true">
    <path class="outline" d={shapes.outline_shape(frame, study.plant.outline)}/>
    if study.plant.has(:mix) {
      <path class="rail stage-mix" d={shapes.line([frame.spot(journey.mixed.air), @returned])}/>
    }
    if held is some(:stage(stage)) {
      ends = [study.reach_below(journey, stage), study.reach(journey, stage)]
      whole_way = ends.map(end => shapes.track(frame, study, journey, stage, end)).join("")
      <path class="rail stage-{stage.name}" d={whole_way}/>
    }
    for stage in Stage.all {
      if journey.done(stage) == 0 { continue }
      way = shapes.track(frame, study, journey, stage, journey.done(stage))
      <g class="leg stage-{stage.name}">
        <path class="halo" d={way}/>
        <path class="duct" d={way}/>
        <path class="current" d={way}/>
      </g>
    }
  </svg>
  <span
    class="caption"
    style.left="{@foot.x}%"
    style.top="{@foot.y}%"
    style.width="{caption_width}px"
    style.margin-left="{caption.x}px"
    style.margin-top="{caption.y}px"
  >
    "Server intake"
  </span>
}
