// The grips, as buttons over the chart, so that they keep their size and can take the arrow keys.
import icons { Icon }
import ../chart/frame { Frame }
import ../chart/grips { Grip, all_grips }
import ../chart/placing { Place, label_width }
import ../rules/journey { Stage }
import ../state/desk
import ../state/gesture
import ./words { describe, edge_label, edge_value, stage_label }

pub view Handles(frame: Frame) {
  for grip in all_grips(desk.current) key grip {
    place = gesture.layout.of(grip) else panic("every grip has a place")
    <Handle grip={grip} place={place} frame={frame}/>
  }
}

view Handle(grip: Grip, place: Place, frame: Frame) {
  live air = grip.air(desk.current, desk.journey)
  live spot = frame.spot(@air)
  live reading = if grip is :edge(edge) {
    edge_value(desk.current.plant.outline, edge)
  } else {
    describe(@air)
  }

  <div
    class={look(grip)}
    class.idle={grip.is_idle(desk.journey)}
    class.held={gesture.held == grip}
    class.near-right={@spot.x > 70.0}
    class.near-top={@spot.y < 20.0}
    style.left="{@spot.x}%"
    style.top="{@spot.y}%"
    style.--dx="{place.offset.x}px"
    style.--dy="{place.offset.y}px"
  >
    <button
      class="plain"
      aria-label="Drag: {name(grip)}"
      aria-description={@reading}
      on.pointerdown={gesture.press(grip, event)}
      on.pointermove={}
      on.keydown={nudge(grip, event)}
    >
      match grip {
        :outside => <Icon name={icons.cloud_sun}/>
        :returned => <Icon name={icons.server}/>
        :stage(stage) => <StageIcon stage={stage}/>
        :edge(_) => {}
      }
      if place.label is some(label) {
        <span
          class="name"
          style.width="{label_width(grip)}px"
          style.translate="{label.x}px {label.y}px"
        >
          {name(grip)}
        </span>
      }
    </button>
    <span class="reading" aria-hidden="true"><b>{name(grip)}</b>{@reading}</span>
  </div>
}

pub view StageIcon(stage: Stage) {
  match stage {
    :pretreat => <Icon name={icons.air_vent}/>
    :mix => <Icon name={icons.merge}/>
    :evaporate => <Icon name={icons.droplets}/>
    :chill => <Icon name={icons.snowflake}/>
    :reheat => <Icon name={icons.flame}/>
  }
}

table look(grip: Grip) -> Literal {
  :outside                           => "handle outside"
  :returned                          => "handle pin returned"
  :stage(:pretreat)                  => "handle pin stage-pretreat"
  :stage(:mix)                       => "handle pin stage-mix"
  :stage(:evaporate)                 => "handle pin stage-evaporate"
  :stage(:chill)                     => "handle pin stage-chill"
  :stage(:reheat)                    => "handle pin stage-reheat"
  :edge(:coolest) or :edge(:warmest) => "handle edge upright"
  :edge(:driest) or :edge(:dampest)  => "handle edge level"
  :edge(:humidity)                   => "handle edge slanted"
}

fn name(grip: Grip) -> Text {
  match grip {
    :outside => "Outside"
    :returned => "Return"
    :stage(stage) => stage_label(stage)
    :edge(edge) => edge_label(edge)
  }
}

fn nudge(grip: Grip, event: KeyEvent) {
  (right, up) = match event.key {
    "ArrowLeft" => (-1, 0)
    "ArrowRight" => (1, 0)
    "ArrowUp" => (0, 1)
    "ArrowDown" => (0, -1)
    else => return
  }

  event.prevent_default()
  if gesture.held is none { desk.change(grip.nudged(desk.current, right, up)) }
}
