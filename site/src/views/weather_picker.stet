// Chooses between the made-up years and the person's own.
import icons { Icon }
import ../state/almanac
import ../weather/climates { Climate }
import ./paste_dialog { PasteDialog }

pub view WeatherPicker() {
  var is_pasting = false

  <select aria-label="Weather" value={almanac.climate} on.change={almanac.choose(value)}>
    if almanac.pasted is some(own) { <option value="">{own.name}</option> }
    <optgroup label="Made-up years">
      for climate in Climate.all {
        <option value={climate.name}>"Sample: {climate.label}"</option>
      }
    </optgroup>
  </select>
  <button class="primary" on.click={@is_pasting = true}>
    <Icon name={icons.clipboard_paste}/>"Paste weather"
  </button>
  if @is_pasting { <PasteDialog on.close={@is_pasting = false}/> }
}
