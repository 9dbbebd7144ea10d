// The exact numbers that users give and read.
pub type Thousandths = Decimal(3)

// No longer than the times in a table.
pub type Millis = Thousandths where 0 <= it <= 9_000_000_000_000

pub fn brief(number: Thousandths) -> Text { number.text().without_trailing_zeros() }
pub fn seconds(ms: Int) -> Text { Thousandths.units(ms).text() }

expect brief(12.500) == "12.5" and brief(100) == "100" and brief(0) == "0"
expect seconds(61_020) == "61.020"
