// The exact numbers that users give and read.
pub type Thousandths = Decimal(3)

// No longer than the times in a table.
pub type Millis = Thousandths where 0 <= it <= 9_000_000_000_000

pub type Percent = Decimal(6)

// 100%, in a Percent's last digit.
pub const whole_units = 100_000_000

// The setting is this share, to its last digit.
pub spec fn is_percent(setting: Percent, part: Int, whole: Int) -> Bool {
  0 <= part <= whole
    and whole > 0
    and 0 <= setting.units <= whole_units
    and -whole <= 2 * (setting.units * whole - whole_units * part) <= whole
}

pub fn percent(part: Int, whole: Int) -> Percent {
  require 0 <= part <= whole and whole > 0
  claim is_percent(result, part, whole)

  Percent.from_ratio(100 * part, whole, :half_even) else panic("it's at most 100")
}

pub fn rounded(ms: F64) -> Thousandths {
  Thousandths.from_float(ms, :half_even)
    else panic("it's worked out from a table's times, which are limited")
}

// The text is this many units of the last decimal place. It may leave off zeros after the point.
pub spec fn spells(text: [u8], units: Int, places: Int) -> Bool {
  full = fixed_point_text(units, places)
  full.starts_with(text)
    and text.size >= full.size - places - 1
    and (every at in text.size..full.size { full[at] is '0' | '.' })
    and every byte in text { byte is '0'..='9' | '.' | '-' }
}

pub fn brief<D: Decimal>(number: D) -> Text {
  claim spells(result, number.units, D.places)

  number.text().without_trailing_zeros()
}

pub fn seconds(ms: Int) -> Text {
  claim spells(result, ms, 3)

  Thousandths.units(ms).text()
}

expect brief(rounded(12.5)) == "12.5"
  and brief(percent(3, 3)) == "100"
  and brief(percent(0, 3)) == "0"

expect seconds(61_020) == "61.020"
