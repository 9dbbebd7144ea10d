import ./calls { Steps, rows_of, stepped, timed }
import ./moments { Moments, plain_moments }
import ./records { Micros, Record }
import ./units { Millis }

fn moments_of(summary: Summary) -> Moments {
  Moments {
    delivered: summary.delays,
    mean_ms: summary.mean_delay() else panic("a delay counts"),
    variance: summary.delay_variance() else panic("a delay counts"),
  }
}

test "a summary agrees with the packets that it covers" (steps: Steps, start: u8, length: u8) {
  call = stepped(steps)
  series = Series.new(call, left_out: [])
  from = Int(start) % series.tick_count()
  to = from + 1 + Int(length) % (series.tick_count() - from)
  expect series.tick_at(series.ms_of(from)) == from

  summary = series.summary(from, to)
  packets = call.packets.filter(packet => series.ms_of(from) <= packet.sent_ms < series.ms_of(to))
  expected = plain_moments(packets)
  expect summary.packets == packets.size and summary.delivered() == expected.delivered
  if expected.delivered == 0 { return }

  actual = moments_of(summary)
  expect (actual.mean_ms - expected.mean_ms).abs() < 1e-6
  expect (actual.variance - expected.variance).abs() < 1e-6
}

test "a summary doesn't depend on the delays before it, nor its jitter on the delays' level" (
  steps: Steps,
  wild_us: Micros,
  level_ms: Millis,
) {
  rows = rows_of(steps)
  plain = Series.new(Recording.new(rows, 0, 0), left_out: [])
  whole = plain.summary(0, plain.tick_count())
  if whole.delivered() == 0 { return }

  // It's slower than any of the others, whose quickest gets the level.
  wild = Record { sent_us: -1_000, received_us: max(wild_us.abs(), 256_000) }
  series = Series.new(Recording.new([wild] + rows, 0, level_ms), left_out: [])
  (actual, expected) = (moments_of(series.summary(1, series.tick_count())), moments_of(whole))
  expect (actual.mean_ms - F64(level_ms) - expected.mean_ms).abs() < 0.01
  expect (actual.deviation_ms() - expected.deviation_ms()).abs() < 0.01
}

test "a stretch whose delays are all left out has packets, but no mean or variance" {
  stall = Stall { start_ms: 10, end_ms: 1_010, hold_ms: 1_000, longest_wait_ms: 1_040 }
  series = Series.new(timed([(0, 40), (10, 1_040), (1_010, 60)]), [stall])
  held = series.summary(1, 2)
  expect held.delivered() == 1 and held.mean_delay() is none and held.delay_variance() is none
  expect series.summary(0, 3).mean_delay() == 50.0
}
