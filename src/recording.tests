import ./calls { Conditions, Steps, call, stepped, timed }

fn row(sent_us: records.Micros, received_us: records.Micros?) -> Record {
  Record { sent_us, received_us }
}

fn delays(recording: Recording) -> List<Delay?> { recording.packets.map(packet => packet.delay_us) }

test "time counts in whole milliseconds from the first packet" {
  recording = Recording.new([row(-7_500, none), row(-6_501, none), row(-6_500, none)], 0, none)
  expect recording.packets.map(packet => packet.sent_ms) == [0, 0, 1]
  expect recording.duration_ms() == 2
}

test "drift doesn't become delay" {
  ppm = each(-250, 250)
  recording = Recording.new(call([Conditions { ms: 60_000 }], drift_ppm: F64(ppm)), Ppm(ppm), none)
  expect recording.packets.all(packet => packet.delay_us == 40_000)
  expect recording.baseline == :clocks
}

test "clocks that disagree leave delays counted from the quickest packet" {
  offset_us = each(-1, 10_000_001, 3_600_000_000)
  recording =
    Recording.new([row(0, offset_us + 500), row(10, none), row(20, offset_us + 20)], 0, none)
  expect delays(recording) == [500, none, 0]
  expect recording.baseline == :unknown(offset_us)
}

test "the quickest packet gets the delay that the user gave" {
  expect delays(Recording.new([row(0, -900), row(1_000, 0)], 0, 25)) == [25_100, 25_000]
}

test "no times or settings make a delay negative" (
  first: Record,
  rest: List<Record>,
  ppm: Ppm,
  base: Millis?,
) {
  rows = (rest + [first]).sorted_by(each => each.sent_us)
  recording = Recording.new(rows, ppm, base)
  expect delays(recording).all(delay => (delay else 0) >= 0)
  _ = recording.suspect_packet()
}

test "ordinary reordering isn't suspect" {
  expect Recording.new([row(0, 1_040_000), row(20_000, 40_000)], 0, none).suspect_packet() is none
  expect Recording.new([row(0, 1_040_001), row(20_000, 40_000)], 0, none).suspect_packet()
    == Overtaking { sent_ms: 20, lead_us: 1_000_001 }
}

fn part_of(whole: Recording, from_ms: Int, to_ms: Int) -> Part {
  whole.part(from_ms, to_ms) else panic("the test's part has packets")
}

test "a part has the packets from its start up to its end, and counts from the first of them" {
  whole = timed([(0, 30), (20, none), (40, 50), (40, 60), (60, 70)])
  part = part_of(whole, each(1, 20), each(41, 60))
  expect part.call.packets.map(packet => packet.sent_ms) == [0, 20, 20]
  expect delays(part.call) == [none, 50_000, 60_000]
  expect part.start_ms == 20 and part.call.duration_ms() == 21
}

test "there's no part in a silence, or past the end" {
  whole = timed([(0, 30), (20, 30)])
  expect whole.part(1, 20) is none and whole.part(21, 100) is none
}

test "a part keeps the whole recording's milliseconds" {
  whole = Recording.new([row(0, none), row(1_900, none), row(2_100, none)], 0, none)
  expect part_of(whole, 1, 9).call.packets.map(packet => packet.sent_ms) == [0, 1]
}

test "the part that has every packet is the recording itself" (
  steps: Steps,
  ppm: Ppm,
  base: Millis?,
) {
  whole = Recording.new(calls.rows_of(steps), ppm, base)
  expect part_of(whole, 0, Int.max_value()).call == whole
}

test "two parts that meet share out the packets" (steps: Steps, edge_ms: u8) {
  whole = stepped(steps)
  parts = [whole.part(0, edge_ms), whole.part(edge_ms, Int.max_value())].filter_map(part => part)
  rejoined = parts.flat_map(part => part.call.packets.map(packet => Packet {
    ..packet,
    sent_ms: part.start_ms + packet.sent_ms,
  }))

  expect rejoined == whole.packets
}
