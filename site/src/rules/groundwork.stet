// What the search works out once for a plant, since it's the same for every hour of weather.
import ./drying { Drying }
import ./plant { Plant }
import ./predrying { Predrying }

// `drying` is for Chill + reheat, and `predrying` for the two treatments that predry.
pub data Groundwork { drying: Drying, predrying: Predrying }

pub fn Groundwork.new(plant: Plant) -> Groundwork {
  claim never panics
  claim result.drying.suits(plant) and result.predrying.suits(plant)

  Groundwork { drying: Drying(plant), predrying: Predrying(plant) }
}
