// Fields for numbers. An entry that's out of range is brought to the nearest that's allowed. It's
// only set by Enter, or when its field loses the focus, and state/latest.stet says what that means
// for the other controls.
import ../rules/moist_air { Air }
import ../rules/saturation { highest_temperature, lowest_temperature }

// The value is kept as a whole number, of which `scale` make one of the unit that's shown.
pub view NumberField(
  label: Str,
  unit: Str,
  amount: Int,
  low: Int,
  high: Int,
  scale: Int = 1,
  on.set: Int,
) {
  <label>
    {label}
    <span class="input">
      <input
        type="number"
        aria-label={label}
        step="any"
        value={F64(amount) / F64(scale)}
        on.change={on.set((value * F64(scale)).round().to_int_clamped(low, high))}
      />
      {unit}
    </span>
  </label>
}

pub view AirFields(name: Str, air: Air, on.set: Air) {
  <NumberField
    label="{name} temperature"
    unit="°C"
    amount={air.temperature}
    low={lowest_temperature}
    high={highest_temperature}
    scale={100}
    on.set={on.set(Air.at_humidity(value, air.humidity()))}
  />
  <NumberField
    label="{name} humidity"
    unit="%"
    amount={air.humidity().round().to_int_clamped()}
    low={0}
    high={100}
    on.set={on.set(Air.at_humidity(air.temperature, F64(value)))}
  />
}
