import ./calls { Conditions, pictured, recorded, limits_of }
import ./recording { Recording }
import ./timeline

fn lines(call: Recording, max_phases: timeline.PhaseCount = 1, outage_ms: Size = 60_000) -> Text {
  script(Profile.new(call, limits_of(max_phases, outage_ms), found_stalls: []))
    .trim_prefix(script_start)
}

test "each phase is a line, and an outage drops everything" {
  expect lines(pictured("..xxx..x."), 3, 30) == """
    phase 0.040 delay 40ms loss random 0%  # from 0.000 s: clean
    phase 0.060 delay 0ms loss random 100%  # from 0.040 s: outage
    phase 0.061 delay 40ms loss random 25%  # from 0.100 s: scattered

    """
}

test "bursts use the Gilbert-Elliott model" {
  expect lines(pictured(".".repeat(50) + "x".repeat(8))).contains(" loss gemodel 2% 12.5% 100% 0% ")
  expect lines(pictured("..x..".repeat(40) + "x".repeat(25)))
    .contains(" loss gemodel 0.5% 4% 100% 20% ")
}

test "jitter is a standard deviation" {
  call = recorded([Conditions { ms: 20, delay_ms: 37.5 }, Conditions { ms: 20, delay_ms: 42.5 }])
  expect lines(call).contains(" delay 40ms 2.5ms distribution normal ")
}

// The proof says which digits are left off. This reads the numbers as tc and sleep would.
test "a number in a script reads back as itself" (time: Thousandths, chance: Percent) {
  expect ms_word(time).strip_suffix("ms").map(word => Thousandths.read(word) == time) == true
  expect chance_word(chance).strip_suffix("%").map(word => Percent.read(word) == chance) == true
  expect Thousandths.read(seconds(time.units)) == time
}
