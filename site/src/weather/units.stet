// The units that weather comes in, and how a table states them. All the text here is in small
// letters.
import ./names { names_weather }
import ./wording { has_word, mentions, words_of }

pub table Unit | label: Str {
  celsius      | "°C"
  fahrenheit   | "°F"
}

pub fn Unit.to_celsius_hundredths(self, reading: F64) -> Int {
  celsius = if self == :fahrenheit { (reading - 32.0) / 1.8 } else { reading }
  (celsius * 100.0).round().to_int_clamped()
}

pub type Stated = degrees(Unit) | percent | other

// It's the heading's, or else that of the cell under it.
pub fn stated_unit(heading: Str, under: Str) -> Stated? { in_heading(heading) else in_cell(under) }

// With no degrees stated, a lone letter may give them, as in "temp_f". But not in "Hall F temp".
pub fn degrees_of(heading: Str, stated: Stated?) -> Unit? {
  if stated is some(:degrees(unit)) { return unit }
  words = words_of(heading)
  named_at = try words.find_where(word => names_weather(word))
  words[named_at..].filter_map(word => as_letter(word)).first()
}

pub fn gives_degrees(cell: Str) -> Bool { in_cell(cell) is some(:degrees(_)) }

// A name may have anything in it, such as a hall's letter, so the surest signs come first.
fn in_heading(heading: Str) -> Stated? {
  notes = notes_in(heading)
  if notes.filter_map(note => spelled_out(note.text)).last() is some(found) { return found }
  if signed(heading) is some(found) { return found }

  // A symbol has to open the heading or follow its name, which it doesn't in "Hall (F) temp".
  placed = notes.filter(note => note.before.is_blank() or names_weather(note.before))
  placed.filter_map(note => as_symbol(note.text)).last() else spelled_out(heading)
}

fn in_cell(cell: Str) -> Stated? {
  if spelled_out(cell) is some(found) { return found }
  if as_letter(try words_of(cell).first()) is some(unit) { return Stated.degrees(unit) }
  as_symbol(cell)
}

// What's in a pair of brackets, and the part of the heading that leads up to it.
data Note { text: Text, before: Text }

fn notes_in(heading: Str) -> List<Note> {
  parts = heading.replace("[", "(").replace("]", ")").split('(').list().map(part => Text(part))
  List.filled_by(parts.size - 1, at => Note {
    text: parts[at + 1].cut(')').0,
    before: parts[..at + 1].join("("),
  })
}

// Brackets hold other things than units, so only these are known. A slash is read as "per".
const other_units: List<Text> = [
  "per kg", "per kga", "per m", "per m2", "per m3", "per lb", "per lba", "per ft3", "per mol",
  "g per cu", "m per s", "l per s", "g kg", "g m", "g m3", "kg kg", "gr lb", "gkg", "gm3", "gpp",
  "grains", "grams", "ppm", "ppmv", "kelvin", "deg k", "degk", "kw", "kwh", "hpa", "kpa", "mbar",
  "inhg", "mmhg", "rpm", "hz",
]

// These could be part of a name, so they only count alone, in brackets or in the line of units.
const other_symbols: List<Text> = ["k", "gr", "kg", "pa", "mb", "psi", "v", "mv", "ma"]

fn spelled_out(text: Str) -> Stated? {
  if signed(text) is some(found) { return found }
  if has_phrase(text, other_units) { Stated.other } else { none }
}

fn as_symbol(text: Str) -> Stated? {
  [word] = words_of(text) else return none
  if as_letter(word) is some(unit) { return Stated.degrees(unit) }
  if other_symbols.has(word) { Stated.other } else { none }
}

table as_letter(word: Str) -> Unit? {
  "c"  => :celsius
  "f"  => :fahrenheit
  else => none
}

fn signed(text: Str) -> Stated? {
  if has_percent_sign(text) or has_word(text, ["percent", "pct"]) { return Stated.percent }
  if mentions(text, ["fahrenheit", "℉"]) or has_degrees(text, "f") {
    return Stated.degrees(:fahrenheit)
  }

  if mentions(text, ["celsius", "℃"]) or has_degrees(text, "c") { return Stated.degrees(:celsius) }

  none
}

// After a number, as in "at 50% load", it's no column's unit.
fn has_percent_sign(text: Str) -> Bool {
  (before, some(_)) = text.cut_last('%') else return false
  before.trim().bytes is not [.., '0'..='9']
}

// The letter may be run into one of these, as in "TemperatureF".
const unit_stems: List<Text> = ["temperature", "temp", "tmp", "bulb", "dew", "point", "dwp", "deg"]

fn has_degrees(text: Str, letter: Str) -> Bool {
  has_phrase(text, ["deg {letter}", "degree {letter}", "degrees {letter}"])
    or words_of(text).any(word => unit_stems.any(stem => word.ends_with("{stem}{letter}")))
}

fn has_phrase(text: Str, phrases: [Text]) -> Bool {
  spoken = text.replace("/", " per ").replace("°", " deg ").replace("º", " deg ")
  words = " {words_of(spoken).join(" ")} "
  phrases.any(phrase => words.contains(" {phrase} "))
}
