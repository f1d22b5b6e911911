// Guesses what a column holds from its name, which has to be in small letters.
import ./wording { has_word, mentions }

pub fn names_weather(name: Str) -> Bool {
  is_temperature(name) or is_humidity(name) or is_dew_point(name)
}

pub fn is_temperature(name: Str) -> Bool {
  (mentions(name, ["temp", "dry"]) or has_word(name, ["t", "db", "tdb", "t2m", "tmpc", "tmpf"]))
    and not mentions(name, ["dew", "wet", "apparent", "feel", "soil"])
    and not has_short_name(name, ["wb"])
    and not is_dew_point(name)
}

pub fn is_humidity(name: Str) -> Bool {
  (mentions(name, ["humid"]) or has_word(name, ["rh", "rh2m", "relh", "rhum"]))
    and not name.contains("humidex")
}

// Such a humidity isn't in percent, unless its table says that it is.
pub fn is_absolute(name: Str) -> Bool {
  mentions(name, ["ratio", "specific", "absolute"]) or has_word(name, ["abs"])
}

pub fn is_dew_point(name: Str) -> Bool {
  mentions(name, ["dew"]) or has_short_name(name, ["dp", "td", "dwpt", "dwpc", "dwpf"])
}

// It may be a word, or be run into "temp", as in "WBTemp".
fn has_short_name(name: Str, wanted: [Str]) -> Bool {
  has_word(name.replace("temperature", " ").replace("temp", " "), wanted)
}

// A log may have several temperatures or humidities. The one with the least doubt is taken for the
// hour's outside air.
pub fn doubt(name: Str) -> Int {
  is_elsewhere = mentions(name, ["indoor", "inside", "room", "supply", "return", "inlet", "water"])
    or has_word(name, ["sea"])
  is_derived =
    mentions(name, ["max", "min", "daily", "monthly", "chill"]) or has_word(name, ["high", "low"])
  if is_elsewhere or is_derived { return 2 }
  if mentions(name, ["outside", "outdoor"]) or has_word(name, ["oa"]) { 0 } else { 1 }
}
