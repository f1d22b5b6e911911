// One stage: its switch, how hard it works, and what that demands.
import ../chart/grips { stride }
import ../rules/demands { demands }
import ../rules/journey { Stage }
import ../state/desk
import ./handles { StageIcon }
import ./words { celsius, figure, stage_label }

table equipment(stage: Stage) -> Str {
  :pretreat  => "Make-up unit"
  :mix       => "Return dampers"
  :evaporate => "Evaporative pad"
  :chill     => "Chiller"
  :reheat    => "Heater"
}

fn effort(stage: Stage, done: Int) -> Text {
  if stage == :mix { return "{done}% return air" }
  if done == 0 { return "idle" }
  if stage != :pretreat { return "by {celsius(done)}" }
  "{if done < 0 { "chills" } else { "heats" }} by {celsius(done.abs())}"
}

pub view LegCard(stage: Stage) {
  live is_on = desk.current.plant.has(stage)
  live done = desk.journey.done(stage)

  // A slider counts its steps from its low end, and one of them has to be idle.
  live low_end =
    desk.current.reach_below(desk.journey, stage).floor_div(stride(stage)) * stride(stage)

  <li class="card-{stage.name} stage-{stage.name}" class.idle={@done == 0} class.off={not @is_on}>
    <header>
      <span class="symbol"><StageIcon stage={stage}/></span>
      <h3>{stage_label(stage)}</h3>
      <span class="effort">
        if @is_on { {effort(stage, @done)} } else { "switched off" }
      </span>
      <input
        type="checkbox"
        role="switch"
        aria-label={equipment(stage)}
        data-tip="{equipment(stage)}: on or off for the whole year"
        checked={@is_on}
        on.change={desk.change_plant(plant => plant.switch(stage, checked))}
      />
    </header>
    if @is_on {
      <input
        type="range"
        aria-label="How much to {stage.name}"
        aria-valuetext={effort(stage, @done)}
        min={@low_end}
        list={if stage == :pretreat { "idle" } else { none }}
        max={desk.current.reach(desk.journey, stage)}
        step={stride(stage)}
        value={@done}
        on.input={desk.preview(desk.current.with_amount(stage, value))}
        on.change={desk.keep()}
        on.pointerup={desk.keep()}
      />
      // Idle is partway along Pretreat's slider, so the browser is asked to catch the thumb there.
      if stage == :pretreat { <datalist id="idle"><option value="0"></option></datalist> }
    }
    // Outside air still comes in when the dampers are off.
    if @is_on or stage == :mix {
      <dl>
        for demand in demands(desk.current, desk.journey, stage) {
          <div>
            <dt>{demand.quantity.label}</dt>
            <dd>"{figure(demand.amount)} " <small>{demand.quantity.unit}</small></dd>
          </div>
        }
      </dl>
    }
  </li>
}
