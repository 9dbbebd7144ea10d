import ./calls { Conditions, call }

fn error_ppm(script: [Conditions], seed: Int, drift_ppm: F64) -> F64 {
  (F64(estimate(call(script, seed, drift_ppm))) - drift_ppm).abs()
}

test "drift on a quiet path is measured exactly" {
  ppm = each(-900, -50, 0, 50, 900)
  expect estimate(call([Conditions { ms: 20_000 }], drift_ppm: F64(ppm))) == Ppm(ppm)
}

test "drift is measured through queues and loss" {
  script = [
    Conditions { ms: 40_000, queue_ms: 3.0 },
    Conditions { ms: 30_000, delay_ms: 150.0, queue_ms: 60.0, loss: 0.2 },
    Conditions { ms: 5_000, loss: 1.0 },
    Conditions { ms: 45_000, queue_ms: 3.0 },
  ]

  expect error_ppm(script, each(0..10), each(-120.0, 0.0, 35.0)) < 2.0
}

test "a change of route isn't taken for drift" {
  before_ms = each(15_000, 60_000, 100_000)
  script = [
    Conditions { ms: before_ms, queue_ms: 3.0 },
    Conditions { ms: 120_000 - before_ms, delay_ms: each(20.0, 45.0, 90.0), queue_ms: 3.0 },
  ]

  expect error_ppm(script, each(0..3), each(0.0, 80.0)) < 3.0
}

test "nor is a staircase of changes" {
  script = List.filled_by(6, step => Conditions {
    ms: 20_000,
    delay_ms: 40.0 + 10.0 * F64(step),
    queue_ms: 3.0,
  })

  expect error_ppm(script, each(0..5), each(0.0, -60.0)) < 6.0
}

test "nor is a queue that keeps filling and emptying" {
  script = List.filled_by(600, second => Conditions {
    ms: 1_000,
    delay_ms: 40.0 + 0.5 * F64(second % 30),
    queue_ms: 1.0,
  })

  expect error_ppm(script, each(0..3), each(0.0, 50.0)) < 5.0
}

test "a queue that fills for the whole call isn't taken for drift" {
  rows =
    call([Conditions { ms: 30_000, queue_ms: 2.0 }], each(0..5), drift_ppm: each(1_500.0, 5_000.0))
  expect estimate(rows) == 0
}

test "drift is measured when times are rounded to milliseconds" {
  var rows = call([Conditions { ms: 300_000 }], drift_ppm: 40.0)
  for edit row in rows {
    row.received_us = row.received_us.map(us => us / 1000 * 1000)
  }

  expect 39 < estimate(rows) < 41
}

test "a few wild times don't move the estimate" {
  var rows = call([Conditions { ms: 60_000 }], drift_ppm: 100.0)
  for at in [700, 1_500, 2_999] { rows[at].received_us = -1_000 }
  expect estimate(rows) == 100
}

test "there's no drift where there's nothing to measure it by" {
  expect estimate(call([Conditions { ms: 1_000 }], drift_ppm: 500.0)) == 0
  expect estimate(call([Conditions { ms: 60_000, loss: 1.0 }])) == 0
  expect estimate(List.filled_by(500, at => Record { sent_us: 7, received_us: at })) == 0
}

test "any times give a believable drift" (pattern: List<Record>) {
  rows = pattern.flat_map(row => List.filled(min_window_packets, row)).sorted_by(row => row.sent_us)
  expect -1_000 <= estimate(rows) <= 1_000
}
