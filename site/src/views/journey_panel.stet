// One hour's journey, from the outside air through each leg to the servers.
import icons { Icon }
import ../rules/demands { dollars_an_hour }
import ../rules/journey { Stage }
import ../rules/outline { Edge }
import ../rules/study { Study }
import ../state/desk
import ../state/tracing
import ./fields { AirFields }
import ./leg_card { LegCard }
import ./words { celsius, describe, money }

pub view JourneyPanel() {
  live is_by_hand = desk.current.by_hand is not none

  <section class="panel journey" aria-label="The journey">
    <header>
      <h2>{tracing.hour?.when else "The journey"}</h2>
      <div class="segmented" role="group" aria-label="How the legs are set">
        <button class="small" aria-pressed={@is_by_hand} on.click={set_by_hand()}>"By hand"</button>
        <button class="small" aria-pressed={not @is_by_hand} on.click={set_cheapest()}>
          "Cheapest"
        </button>
      </div>
    </header>
    <div class="outside">
      <AirFields
        name="Outside"
        air={desk.current.outside}
        on.set={desk.change(Study { ..desk.current, outside: value })}
      />
    </div>
    <ol>
      for stage in Stage.all { <LegCard stage={stage}/> }
    </ol>
    <Verdict/>
  </section>
}

fn set_by_hand() {
  desk.change(Study { ..desk.current, by_hand: desk.journey.settings })
}

fn set_cheapest() { desk.change(Study { ..desk.current, by_hand: none }) }

// Cold air has a high relative humidity however dry it is, so that edge is named last and alone.
fn complaint(crossed: [Edge]) -> Text {
  plain = crossed.filter(edge => edge != :humidity)
  (if plain.is_empty() { crossed } else { plain }).map(edge => Text(fault(edge))).join(" and ")
}

table fault(edge: Edge) -> Str {
  :coolest  => "too cold"
  :warmest  => "too warm"
  :driest   => "too dry"
  :dampest  => "too damp"
  :humidity => "too close to saturation"
}

fn hourly(cost: Int) -> Text {
  if cost == 0 {
    "no cost"
  } else {
    "{money(dollars_an_hour(cost, desk.current.airflow))} an hour"
  }
}

view Verdict() {
  live intake = desk.journey.intake()
  live crossed = Edge.all.filter(edge => desk.current.plant.outline.is_past(edge, @intake))
  live is_dampening = desk.current.plant.would_dampen(desk.journey)
  live is_drying = desk.current.plant.would_dry(desk.journey)
  live is_drifting = desk.current.plant.would_drift(desk.journey)
  live is_fit = @crossed.is_empty() and not @is_dampening and not @is_drying and not @is_drifting
  live cost = desk.current.plant.cost(desk.journey)
  live best = desk.current.cheapest()

  <div
    class="verdict"
    class.missed={not @crossed.is_empty()}
    role="status"
    aria-busy={tracing.is_playing}
  >
    <h3>
      if @crossed.is_empty() {
        <Icon name={icons.circle_check}/>"Fit for the servers, at {hourly(@cost)}"
      } else {
        <Icon name={icons.triangle_alert}/>"The intake is {complaint(@crossed)}"
      }
    </h3>
    <p class="intake">{describe(@intake)}</p>
    if @crossed.is_empty() and @is_dampening {
      <p>"It can't last, since the room would get damper with each pass."</p>
    }
    if @is_drying {
      <p>"It can't last, since the room would get drier with each pass."</p>
    }
    if @is_drifting {
      warmed = desk.current.plant.return_temperature(@intake.temperature)
      <p>
        "The room wouldn't stay at this temperature: its return air would be {celsius(warmed)}, not {celsius(desk.journey.returned.temperature)}."
      </p>
    }
    <p class="advice">
      match @best {
        none => "Unreachable: no listed treatment brings this air in."
        some(plan) if @is_fit and @cost <= plan.cost => "The cheapest listed treatment is " <b>
          {plan.treatment.label}
        </b> "."
        some(plan) => {
          <button class="link" on.click={set_cheapest()}>"Use {plan.treatment.label}"</button>
          ", at {hourly(plan.cost)}."
        }
      }
    </p>
  </div>
}
