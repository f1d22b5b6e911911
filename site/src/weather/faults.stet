// Why a pasted line isn't an hour.
import ./columns { WrongUnit }

pub type Fault =
  | above_headings
  | heading
  | summary
  | not_two_numbers
  | misaligned
  | no_temperature
  | no_moisture
  | wrong_unit(WrongUnit)
  | temperature_range
  | humidity_range
  | dew_point_range

pub table Fault.text(self) -> Str {
  :above_headings           => "is above the headings"
  :heading                  => "is a heading, and not an hour"
  :summary                  => "looks like an average or a total, and not an hour"
  :not_two_numbers          => "should be two numbers, or else the columns need headings"
  :misaligned               => "doesn't have a cell for each heading"
  :no_temperature           => "has no temperature that can be read"
  :no_moisture              => "has no humidity or dew point that can be read"
  :wrong_unit(:temperature) => "has its temperature in a unit that isn't °C or °F"
  :wrong_unit(:humidity)    => "has a humidity that isn't relative, or is in a unit other than %"
  :wrong_unit(:dew_point)   => "has its dew point in a unit that isn't °C or °F"
  :temperature_range        => "has a temperature outside −60 to 60 °C"
  :humidity_range           => "has a humidity outside 0 to 100%"
  :dew_point_range          => "has a dew point above its temperature, or far too low"
}
