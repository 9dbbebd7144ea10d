import ./calls { drawn }

fn starts(picture: Str, max_phases: PhaseCount) -> List<Int> {
  divide(drawn(picture), Limits { max_phases, outage_ms: 30 }).map(span => span.start_ms)
}

test "each outage needs a phase, and so does each stretch around it" {
  expect starts("..xxx.xxx..", 5) == [0, 40, 100, 120, 180]
  expect starts("..xxx.xxx..", 4) fails TooComplex { outage_count: 2, phases_needed: 5 }
}

test "an outage at either end needs no phase beyond it" {
  expect starts("xxx.xxx", 3) == [0, 60, 80]
  expect starts("xxx", 1) == [0]
}

test "one packet makes one phase of a millisecond" {
  expect divide(drawn(each(".", "x")), Limits { max_phases: 8, outage_ms: 30 })
    == [Span { start_ms: 0, end_ms: 1, is_outage: false }]
}
