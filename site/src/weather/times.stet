// Tells when two written times are in the same hour. It reads no dates, so they may be in any form.

const digits = ascii_set("0123456789")
const digits_and_colons = ascii_set("0123456789:")

pub fn is_same_hour(time: Text?, earlier: Text?) -> Bool {
  time is some(one) and earlier is some(other) and differ_only_in_minutes(one, other)
}

// A time that repeats exactly is another hour, as when the clocks go back.
fn differ_only_in_minutes(one: Str, other: Str) -> Bool {
  one != other and to_the_hour(one) == to_the_hour(other)
}

pub fn has_minutes(time: Str) -> Bool { to_the_hour(time).size < time.size }

// A line of units may name a time zone, as in "GMT-05:00", but a failed reading has its own time.
pub fn is_time_of_day(cell: Str) -> Bool { cell.bytes is ['0'..='9', ..] and has_minutes(cell) }

// Takes the minutes and seconds out of each clock time, and leaves the rest, such as "PM".
fn to_the_hour(time: Str) -> List<u8> {
  var kept = List<u8>(), rest: [u8] = time.bytes
  while rest.find_in(digits) is some(start) {
    decreases rest.size

    end = rest.skip(start, digits_and_colons)
    stands_apart = start == 0 or rest[start - 1] is ' ' | 'T' | '_'
    hour_end = end_of_hour(rest[start..end], stands_apart)
    kept.extend(rest[..start + (hour_end else end - start)])
    rest = rest[end..]
    if hour_end is not none and rest is ['.' | ',', '0'..='9', ..] {
      rest = rest[rest.skip(1, digits)..]
    }
  }

  kept.extend(rest)
  kept
}

// It's none unless these numbers are a clock time. A colon may also join that to the end of a date,
// as in "01/07/26:13:15".
fn end_of_hour(numbers: [u8], stands_apart: Bool) -> Int? {
  parts = numbers.split(':').list()
  has_date = parts.size == 4 or (parts.size == 3 and not stands_apart)
  clock = parts[if has_date { 1 } else { 0 }..]
  if not (2 <= clock.size <= 3 and clock.all(part => 1 <= part.size <= 2)) { return none }
  numbers.size - clock[1..].sum(part => part.size + 1)
}

test differ_only_in_minutes {
  "1:00 PM", "1:59:30.5 PM"  => true
  "1:00 PM", "1:00 PM"       => false
  "1:00 PM", "1:15 AM"       => false
  "1:00", "11:15"            => false
  "2 Jul 1:00", "3 Jul 1:15" => false
  "0100", "0115"             => false
}
