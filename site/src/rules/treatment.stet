// The list of treatments that an hour can get.
import ./journey { Journey, Settings, Stage }
import ./moist_air { Air }
import ./outline { Outline }
import ./plant { Plant }
import ./saturation { degree, highest_temperature, saturation }

// Rounding can make a hundredth of a degree from the pad, the coil or the make-up unit look like a
// saving, which would file a plain Chill, Reheat or Evaporate under a treatment of two stages. So
// the search skips less than this, unless it's all that the air needs or can take.
pub const token_amount = degree / 10

// A treatment can't do without the stages that it `needs`. Mixing costs nothing, so those that
// heat may mix as well. Of two treatments that cost the same, an hour gets the earlier.
pub table Treatment | label: Str            | needs: List<Stage> {
  untreated         | "Outside air alone"   | []
  mix               | "Mix"                 | [:mix]
  evaporate         | "Evaporate"           | [:evaporate]
  mix_evaporate     | "Mix + evaporate"     | [:mix, :evaporate]
  chill             | "Chill"               | [:chill]
  mix_chill         | "Mix + chill"         | [:mix, :chill]
  evaporate_chill   | "Evaporate + chill"   | [:evaporate, :chill]
  reheat            | "Reheat"              | [:reheat]
  chill_reheat      | "Chill + reheat"      | [:chill, :reheat]
  predry_mix        | "Predry + mix"        | [:pretreat, :mix, :chill]
  predry_reheat     | "Predry + reheat"     | [:pretreat, :mix, :chill, :reheat]
  preheat_evaporate | "Preheat + evaporate" | [:pretreat, :evaporate, :reheat]
}

pub table Treatment.may_use(self, stage: Stage) -> Bool {
  :mix or :mix_evaporate or :mix_chill or :reheat or :chill_reheat | :mix => true
  :evaporate or :mix_evaporate or :evaporate_chill | :evaporate      => true
  :chill or :mix_chill or :evaporate_chill or :chill_reheat | :chill => true
  :reheat or :chill_reheat | :reheat                                 => true
  :predry_mix              | :pretreat or :mix or :chill             => true
  :predry_reheat           | :pretreat or :mix or :reheat            => true
  :preheat_evaporate       | :pretreat or :mix or :evaporate         => true
  _                        | _                                       => false
}

// The two tables agree. The search and its proofs both read this one, so they'd share a slip in it.
// Predry + reheat only needs the chiller, and Preheat + evaporate the heater, for the make-up unit.
claim every treatment: Treatment, stage: Stage {
  if (treatment, stage) is (:predry_reheat, :chill) | (:preheat_evaporate, :reheat) {
    not treatment.may_use(stage)
  } else {
    treatment.may_use(stage)
      == (treatment.needs.has(stage) or (stage == :mix and treatment.needs.has(:reheat)))
  }
}

// A treatment is struck off the list when a stage that it needs is switched off.
pub fn Treatment.is_listed(self, plant: Plant) -> Bool {
  claim result == not plant.switched_off.any(stage => @needs.has(stage))

  @needs.all(stage => plant.has(stage))
}

pub fn Treatment.permits(self, settings: Settings) -> Bool {
  claim result == every stage: Stage { settings.amount(stage) == 0 or @may_use(stage) }

  (settings.pretreat == 0 or @may_use(:pretreat))
    and (settings.return_share == 0 or @may_use(:mix))
    and (settings.wetting == 0 or @may_use(:evaporate))
    and (settings.chill == 0 or @may_use(:chill))
    and (settings.reheat == 0 or @may_use(:reheat))
}

// The make-up unit's treatments are only for air that no temperature would bring into the outline.
pub fn Treatment.is_for(self, outline: Outline, outside: Air) -> Bool {
  match self {
    :predry_mix | :predry_reheat => outside.moisture > outline.top()
    :preheat_evaporate => outside.moisture < outline.least_moisture()
    else => true
  }
}

// Predrying chills just far enough to be no damper than the outline, and has both airs to mix.
pub fn Treatment.pretreats_like(self, outline: Outline, journey: Journey) -> Bool {
  treated = journey.pretreated.air
  @is_for(outline, journey.outside) and match self {
    :predry_mix | :predry_reheat => treated.moisture
        <= outline.top()
        < saturation(min(treated.temperature + 1, highest_temperature))
      and 1 <= journey.settings.return_share <= 99
    :preheat_evaporate => treated.temperature > journey.outside.temperature
    else => true
  }
}

// Outside air does the job when neither the chiller nor the heater has to run.
pub fn Treatment.is_free_cooling(self) -> Bool {
  not @needs.has(:chill) and not @needs.has(:reheat)
}
