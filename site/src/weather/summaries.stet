// Spots the lines that sum up a table, which would otherwise pass for hours.
import ./cells { has_number }
import ./times { has_minutes }
import ./wording { has_word }

const digits = ascii_set("0123456789")

// One of these words comes before the line's first digit, and it has no time of day.
pub fn is_summary(line: Str) -> Bool {
  label = line.bytes[..line.bytes.find_in(digits) else 0].lower_ascii().utf8_lossy()
  has_word(label, [
    "average", "averages", "avg", "mean", "median", "minimum", "min", "maximum", "max", "total",
    "totals", "sum",
  ])
    and has_number(line)
    and not has_minutes(line)
}
