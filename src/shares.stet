// An exact fraction of a count, such as a sixth of a call's windows.
pub data Share { parts: Int, out_of: Int }

// This share of the whole, rounded down.
pub fn Share.within(self, whole: Int) -> Int { @parts * whole / @out_of }

// Whether the count is at least this share of the whole, with no rounding.
pub fn Share.is_reached_by(self, count: Int, whole: Int) -> Bool {
  @out_of * count >= @parts * whole
}

test "a share is rounded down, but only a count that's no less than it reaches it" {
  sixth = Share { parts: 1, out_of: 6 }
  expect sixth.within(100) == 16 and not sixth.is_reached_by(16, 100)
  expect sixth.within(102) == 17 and sixth.is_reached_by(17, 102)
}
