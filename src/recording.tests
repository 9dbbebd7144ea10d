import ./calls { Conditions, call }

fn row(sent_us: records.Micros, received_us: records.Micros?) -> Record {
  Record { sent_us, received_us }
}

fn delays(recording: Recording) -> List<Delay?> { recording.packets.map(packet => packet.delay_us) }

test "time counts in whole milliseconds from the first packet" {
  recording = Recording.new([row(-7_500, none), row(-6_501, none), row(-6_500, none)], 0, none)
  expect recording.packets.map(packet => packet.sent_ms) == [0, 0, 1]
  expect recording.duration_ms() == 2
}

test "drift doesn't become delay" {
  ppm = each(-250, 250)
  recording = Recording.new(call([Conditions { ms: 60_000 }], drift_ppm: F64(ppm)), Ppm(ppm), none)
  expect recording.packets.all(packet => packet.delay_us == 40_000)
  expect recording.baseline == :clocks
}

test "clocks that disagree leave delays counted from the quickest packet" {
  offset_us = each(-1, 10_000_001, 3_600_000_000)
  recording =
    Recording.new([row(0, offset_us + 500), row(10, none), row(20, offset_us + 20)], 0, none)
  expect delays(recording) == [500, none, 0]
  expect recording.baseline == :unknown(offset_us)
}

test "the quickest packet gets the delay that the user gave" {
  expect delays(Recording.new([row(0, -900), row(1_000, 0)], 0, 25)) == [25_100, 25_000]
}

test "no times or settings make a delay negative" (
  first: Record,
  rest: List<Record>,
  ppm: Ppm,
  base: Millis?,
) {
  rows = (rest + [first]).sorted_by(each => each.sent_us)
  recording = Recording.new(rows, ppm, base)
  expect delays(recording).all(delay => (delay else 0) >= 0)
  _ = recording.suspect_packet()
}

test "ordinary reordering isn't suspect" {
  expect Recording.new([row(0, 1_040_000), row(20_000, 40_000)], 0, none).suspect_packet() is none
  expect Recording.new([row(0, 1_040_001), row(20_000, 40_000)], 0, none).suspect_packet()
    == Overtaking { sent_ms: 20, lead_us: 1_000_001 }
}
