import ./calls { Steps, rows_of, stepped }
import ./moments { plain_moments }
import ./records { Micros, Record }
import ./units { Millis }

test "a summary agrees with the packets that it covers" (steps: Steps, start: u8, length: u8) {
  call = stepped(steps)
  series = Series.new(call, left_out: [])
  from = Int(start) % series.tick_count()
  to = from + 1 + Int(length) % (series.tick_count() - from)
  expect series.tick_at(series.ms_of(from)) == from

  summary = series.summary(from, to)
  packets = call.packets.filter(packet => series.ms_of(from) <= packet.sent_ms < series.ms_of(to))
  expected = plain_moments(packets)
  expect summary.packets == packets.size and summary.delivered() == expected.delivered
  if expected.delivered == 0 { return }

  expect (summary.mean_delay() - expected.mean_ms).abs() < 1e-6
  expect (summary.delay_variance() - expected.variance).abs() < 1e-6
}

test "a summary doesn't depend on the delays before it, nor its jitter on the delays' level" (
  steps: Steps,
  wild_us: Micros,
  level_ms: Millis,
) {
  rows = rows_of(steps)
  plain = Series.new(Recording.new(rows, 0, 0), left_out: [])
  expected = plain.summary(0, plain.tick_count())
  if expected.delivered() == 0 { return }

  // It's slower than any of the others, whose quickest gets the level.
  wild = Record { sent_us: -1_000, received_us: max(wild_us.abs(), 256_000) }
  series = Series.new(Recording.new([wild] + rows, 0, level_ms), left_out: [])
  summary = series.summary(1, series.tick_count())
  expect (summary.mean_delay() - F64(level_ms) - expected.mean_delay()).abs() < 0.01
  expect (summary.delay_variance().sqrt() - expected.delay_variance().sqrt()).abs() < 0.01
}
