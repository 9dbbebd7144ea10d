import random
import ./calls { Conditions, call }
import ./networks {
  Congestion, QuietPart, congested, congestion, jumping, mostly_congested, quiet, random_ppm,
  routes, with_jitter, with_waits,
}
import ./recording { Recording }

fn error_ppm(script: [Conditions], seed: Int, drift_ppm: F64) -> F64 {
  (F64(estimate(call(script, seed, drift_ppm)).ppm) - drift_ppm).abs()
}

// How much the drift's error adds up to by the end of the call.
fn total_error_ms(script: [Conditions], seed: Int, drift_ppm: F64) -> F64 {
  error_ppm(script, seed, drift_ppm) * F64(script.sum(part => part.ms)) / 1e6
}

// How much more delay the last `ms` of a call are replayed with than the first.
fn replayed_change_ms(rows: [Record], ms: Int) -> F64 {
  replayed = Recording.new(rows, estimate(rows).ppm, none)
  end_ms = replayed.duration_ms()
  means = [0, end_ms - ms].map(from_ms => {
    delays = replayed.sent_during(from_ms, from_ms + ms).filter_map(packet => packet.delay_us)
    F64(delays.sum()) / F64(delays.size) / 1000.0
  })

  means[1] - means[0]
}

// The drift's errors in many calls.
data Errors { all_ms: List<F64>, median_ms: F64, worst_ms: F64 }

fn errors_in_40_calls(error_ms: fn(Int) -> F64) -> Errors {
  all_ms = List.filled_by(40, seed => error_ms(seed)).sorted_by(ms => ms)
  Errors { all_ms, median_ms: all_ms[all_ms.size / 2], worst_ms: all_ms[all_ms.size - 1] }
}

test "drift on a quiet path is measured exactly" {
  ppm = each(-900, -50, 0, 50, 900)
  expect estimate(call([Conditions { ms: 20_000 }], drift_ppm: F64(ppm))).ppm == Ppm(ppm)
}

test "drift is measured through queues and loss" {
  script = [
    Conditions { ms: 40_000, queue_ms: 3.0 },
    Conditions { ms: 30_000, delay_ms: 150.0, queue_ms: 60.0, loss: 0.2 },
    Conditions { ms: 5_000, loss: 1.0 },
    Conditions { ms: 45_000, queue_ms: 3.0 },
  ]

  expect error_ppm(script, each(0..10), each(-120.0, 0.0, 35.0)) < 2.0
}

test "a change of route isn't taken for drift" {
  before_ms = each(15_000, 60_000, 100_000)
  script = [
    Conditions { ms: before_ms, queue_ms: 3.0 },
    Conditions { ms: 120_000 - before_ms, delay_ms: each(20.0, 45.0, 90.0), queue_ms: 3.0 },
  ]

  expect error_ppm(script, each(0..3), each(0.0, 80.0)) < 3.0
}

test "nor is a staircase of changes" {
  script = List.filled_by(6, step => Conditions {
    ms: 20_000,
    delay_ms: 40.0 + 10.0 * F64(step),
    queue_ms: 3.0,
  })

  expect error_ppm(script, each(0..5), each(0.0, -60.0)) < 6.0
}

test "nor is a queue that keeps filling and emptying" {
  script = List.filled_by(600, second => Conditions {
    ms: 1_000,
    delay_ms: 40.0 + 0.5 * F64(second % 30),
    queue_ms: 1.0,
  })

  expect error_ppm(script, each(0..3), each(0.0, 50.0)) < 5.0
}

test "a queue that fills for the whole call isn't taken for drift" {
  rows =
    call([Conditions { ms: 30_000, queue_ms: 2.0 }], each(0..5), drift_ppm: each(1_500.0, 5_000.0))
  expect estimate(rows) == Drift { ppm: 0, is_uncertain: true }
}

test "drift is measured when times are rounded to milliseconds" {
  var rows = call([Conditions { ms: 300_000 }], drift_ppm: 40.0)
  for edit row in rows {
    row.received_us = row.received_us.map(us => us / 1000 * 1000)
  }

  expect 39 < estimate(rows).ppm < 41
}

test "a few wild times don't move the estimate" {
  var rows = call([Conditions { ms: 60_000 }], drift_ppm: 100.0)
  for at in [700, 1_500, 2_999] { rows[at].received_us = -1_000 }
  expect estimate(rows).ppm == 100
}

test "there's no drift where there's nothing to measure it by" {
  expect estimate(call([Conditions { ms: 1_000 }], drift_ppm: 500.0))
    == Drift { ppm: 0, is_uncertain: true }
  expect estimate(call([Conditions { ms: 60_000, loss: 1.0 }]))
    == Drift { ppm: 0, is_uncertain: true }
  expect estimate(List.filled_by(500, at => Record { sent_us: 7, received_us: at }))
    == Drift { ppm: 0, is_uncertain: true }
}

test "any times give a believable drift" (pattern: List<Record>) {
  rows = pattern.flat_map(row => List.filled(25, row)).sorted_by(row => row.sent_us)
  expect -1_000 <= estimate(rows).ppm <= 1_000
}

test "wherever a congested call's quiet fifth lies, the error adds up to at most 2 ms" {
  set_time_limit(120s)
  (ms, seed) = (each(120_000, 300_000, 900_000), each(0..6))
  place = each(QuietPart.all)
  var rng = random.stream(seed, ms + Int(place))
  script = with_waits(mostly_congested(edit rng, ms, place), 3.0)
  expect total_error_ms(script, seed, 200.0 * rng.float() - 100.0) <= 2.0
}

test "without noise, a congested call's drift is exact" {
  set_time_limit(120s)
  (ms, seed) = (each(120_000, 300_000, 900_000), each(0..4))
  place = each(QuietPart.all)
  var rng = random.stream(seed, ms + Int(place))
  script = mostly_congested(edit rng, ms, place)
  ppm = rng.below(201) - 100
  expect estimate(call(script, seed, F64(ppm), interval_ms: each(20, 250))).ppm == Ppm(ppm)
}

test "quiet stretches get the same delay, whatever congestion lies between them" {
  set_time_limit(120s)
  (kind, seed) = (each(Congestion.all), each(0..4))
  var rng = random.stream(seed, Int(kind))
  script = quiet(20_000) + congestion(edit rng, each(80_000, 260_000), kind) + quiet(20_000)
  rows = call(with_waits(script, each(0.0, 3.0)), seed, 200.0 * rng.float() - 100.0)
  expect replayed_change_ms(rows, 20_000).abs() <= 2.0
}

test "a change of route during congestion is replayed in full" {
  set_time_limit(120s)
  (change_ms, seed) = (each(-15.0, -5.0, 5.0, 15.0), each(0..4))
  var rng = random.new(seed)
  before = quiet(60_000) + congested(edit rng, 90_000)
  after = (congested(edit rng, 90_000) + quiet(60_000)).map(part => Conditions {
    ..part,
    delay_ms: part.delay_ms + change_ms,
  })

  rows = call(with_waits(before + after, each(0.0, 3.0)), seed, each(-80.0, 0.0, 80.0))
  expect (replayed_change_ms(rows, 60_000) - change_ms).abs() <= 2.0
}

test "a queue that's never empty for long still shows drift each time that it empties" {
  seed = each(0..6)
  var rng = random.new(seed)
  expect estimate(call(congested(edit rng, 300_000), seed, 50.0)).ppm == 50

  gentle = congested(edit rng, 300_000)
    .map(part => Conditions { ms: 2 * part.ms, growth_ms: part.growth_ms / 35.0, queue_ms: 3.0 })
  expect total_error_ms(gentle, seed, -70.0) <= 2.0
}

test "wild times, loss and the clocks' epochs don't move a congested call's drift" {
  var rng = random.new(each(0..3))
  script = mostly_congested(edit rng, 300_000, each(QuietPart.all))
  var rows = call(script.map(part => Conditions { ..part, loss: 0.1 }), drift_ppm: 50.0)
  for at in [700, 7_500, 14_000] { rows[at].received_us = -1_000 }
  for edit row in rows {
    row.sent_us += 1_799_471_759_000_000
    row.received_us = row.received_us.map(us => us + 86_400_000_000)
  }

  expect estimate(rows).ppm == 50
}

test "where two slopes could be drift, it's the one nearer 0" {
  filling = quiet(24_000) + [Conditions { ms: 96_000, growth_ms: 0.5 }]
  draining = [Conditions { ms: 96_000, delay_ms: 88.0, growth_ms: -0.5 }] + quiet(24_000)
  ppm = each(-50, 0, 50)
  expect estimate(call(each(filling, draining), drift_ppm: F64(ppm))).ppm == Ppm(ppm)
}

test "a call that's never quiet, and has no steady bottom, counts as having no drift" {
  var rng = random.new(each(0..6))
  script = congested(edit rng, 300_000)
    .map(part => Conditions { ..part, delay_ms: 40.0 + 200.0 * rng.float() })
  expect estimate(call(script, drift_ppm: 50.0)) == Drift { ppm: 0, is_uncertain: true }
}

test "drift is measured through heavy jitter" {
  script = [Conditions { ms: 600_000, delay_ms: 100.0, jitter_ms: 10.0 }]
  expect total_error_ms(script, each(0..5), 80.0) < 4.0
}

test "1,000 ppm is the most that's taken for drift" {
  sign = each(-1, 1)
  expect estimate(call(quiet(60_000), drift_ppm: F64(sign * 1_000))).ppm == Ppm(sign * 1_000)
  expect estimate(call(quiet(60_000), drift_ppm: F64(sign * 1_001)))
    == Drift { ppm: 0, is_uncertain: true }
}

test "a quiet fifth is enough, even if the queue never empties in the rest of the call" {
  set_time_limit(120s)
  seed = each(0..20)
  var rng = random.new(seed)
  queue = congested(edit rng, 240_000)
    .map(part => Conditions { ..part, delay_ms: 40.0 + 40.0 * rng.float() })
  script = with_waits(each(quiet(60_000) + queue, queue + quiet(60_000)), 3.0)
  expect total_error_ms(script, seed, 200.0 * rng.float() - 100.0) <= 2.0
}

test "many changes of route aren't drift, though some of them line up" {
  seed = each(0..20)
  var rng = random.new(seed)
  script = List.filled_by(8, step => Conditions {
    ms: 15_000,
    delay_ms: 40.0 + 15.0 * F64(step % 2) + 8.0 * rng.float(),
    jitter_ms: 1.0,
  })

  expect total_error_ms(script, seed, 60.0) <= 4.0
}

test "a change of route isn't drift, even where the two cancel out" {
  (before_ms, change_ms) = (each(15_000, 30_000, 60_000), each(-10.0, -5.0, -3.0, 3.0, 5.0, 10.0))
  script = quiet(before_ms) + [Conditions { ms: 120_000 - before_ms, delay_ms: 40.0 + change_ms }]
  drift_ppm = -change_ms * 1e6 / F64(120_000 - before_ms)
  expect total_error_ms(with_waits(script, each(0.0, 3.0)), 1, drift_ppm) <= 0.5
}

test "a gentle queue that keeps emptying isn't drift, though jitter hides most of its teeth" {
  set_time_limit(120s)
  seed = each(0..15)
  var rng = random.new(seed)
  gentle = congested(edit rng, 300_000)
    .map(part => Conditions { ms: 2 * part.ms, growth_ms: part.growth_ms / 35.0 })
  script = with_jitter(gentle, each(1.0, 3.0))
  expect total_error_ms(script, seed, 200.0 * rng.float() - 100.0) <= 5.0
}

test "three routes aren't drift, with up to 10 ms of jitter" {
  set_time_limit(120s)
  (jitter_ms, bound_ms) = each((2.0, 2.0), (3.0, 2.0), (5.0, 2.0), (10.0, 5.0))
  script = with_jitter(routes([50, 60, 70]), jitter_ms)
  expect errors_in_40_calls(seed => total_error_ms(script, seed, 0.0)).worst_ms <= bound_ms
}

test "nor are other changes of route, up or down, with jitter and drift" {
  set_time_limit(120s)
  (shape, seed) = (each(0..6), each(0..3))
  shapes: List<List<Int>> = [
    [50, 55],
    [70, 60, 50],
    [50, 55, 60],
    [50, 70, 90],
    [50, 60, 50],
    [50, 60, 70, 80],
  ]

  script = with_jitter(routes(shapes[shape]), each(3.0, 5.0))
  expect total_error_ms(script, 3 * shape + seed, each(-40.0, 40.0)) <= 2.0
}

test "with 2 ms of jitter, quiet stretches still get the same delay" {
  set_time_limit(120s)
  (kind, seed) = (each(Congestion.all), each(0..6))
  var rng = random.stream(seed, Int(kind))
  script = quiet(20_000) + congestion(edit rng, each(80_000, 260_000), kind) + quiet(20_000)
  rows = call(with_jitter(script, 2.0), seed, 200.0 * rng.float() - 100.0)
  expect replayed_change_ms(rows, 20_000).abs() <= 2.0
}

// One quiet stretch has to give the slope by itself, so the error grows with the jitter.
test "a congested call's quiet fifth is found through jitter" {
  set_time_limit(120s)
  jitter_ms = each(2.0, 3.0)
  errors = errors_in_40_calls(seed => {
    var rng = random.new(seed)
    script = mostly_congested(edit rng, 300_000, QuietPart.all[seed % 5])
    total_error_ms(with_jitter(script, jitter_ms), seed, 200.0 * rng.float() - 100.0)
  })

  expect errors.median_ms <= jitter_ms / 2.0 and errors.worst_ms <= 2.0 * jitter_ms
}

// Waits that grow lift even the quickest packets of a jittery call, as drift would.
test "little of a wait that grows through the call is taken for drift" {
  set_time_limit(120s)
  (jitter_ms, bound_ms) = each((0.0, 0.5), (1.0, 2.0), (3.0, 7.0))
  script =
    List.filled_by(300, second => Conditions { ms: 1_000, jitter_ms, queue_ms: F64(second) / 30.0 })

  expect total_error_ms(script, each(0..10), 50.0) <= bound_ms
}

// Here the averages of the quickest packets happen to be steadier than the quickest themselves.
test "congestion isn't taken for jitter" {
  var rng = random.new(1_019)
  expect estimate(call(mostly_congested(edit rng, 600_000, :scattered), drift_ppm: 50.0)).ppm == 50
}

test "routes aren't drift even where packets are too few and too noisy for any to be quiet" {
  script = with_waits(routes(each([50, 60, 70], [70, 60, 50])), 20.0)
  errors =
    errors_in_40_calls(seed => 0.3 * F64(estimate(call(script, seed, interval_ms: 250)).ppm).abs())
  expect errors.median_ms <= 2.0 and errors.all_ms.count(ms => ms > 5.0) <= 8
}

// A window is then a little longer than each quiet moment, so the floor has few straight stretches.
test "nor is the congestion of a ten-minute call taken for routes" {
  set_time_limit(120s)
  errors = errors_in_40_calls(seed => {
    var rng = random.new(seed)
    script = with_waits(mostly_congested(edit rng, 600_000, :scattered), 3.0)
    total_error_ms(script, seed, 200.0 * rng.float() - 100.0)
  })

  expect errors.worst_ms <= 2.0
}

// With these seeds, noise keeps the two quiet stretches from quite lying on one line.
test "a queue that slowly fills and drains between quiet stretches isn't removed as drift" {
  script = quiet(20_000)
    + [
      Conditions { ms: 130_000, growth_ms: 0.6 },
      Conditions { ms: 130_000, delay_ms: 118.0, growth_ms: -0.6 },
    ]
    + quiet(20_000)

  rows = call(with_jitter(script, 1.0), each(256, 426))
  expect replayed_change_ms(rows, 20_000).abs() <= 2.0
}

// The queue's slope would add up to 100 ms or more. A change of route under it can't be told from
// drift, so that much may be lost.
test "between two quiet stretches, a gentle queue's slope is never taken for drift" {
  set_time_limit(120s)
  (shape, seed) = (each(0..3), each(0..12))
  var rng = random.stream(seed, shape)
  growth_ms = 0.5 + 0.4 * rng.float()
  change_ms = each(0.0, 40.0 * rng.float() - 20.0)
  filling_ms = 130_000 * shape
  queue = [
    Conditions { ms: filling_ms, delay_ms: 60.0, growth_ms },
    Conditions {
      ms: 260_000 - filling_ms,
      delay_ms: 60.0 + growth_ms * F64(260_000 - filling_ms) / 1000.0,
      growth_ms: -growth_ms,
    },
  ]

  script = quiet(20_000) + queue + [Conditions { ms: 20_000, delay_ms: 40.0 + change_ms }]
  noisy = each(with_waits(script, 3.0), with_jitter(script, 1.0))
  rows = call(noisy, seed, 200.0 * rng.float() - 100.0)
  expect (replayed_change_ms(rows, 20_000) - change_ms).abs() <= change_ms.abs() + 2.0
}

test "a drift is uncertain below 100 delivered packets, and over 200 ppm either way" {
  expect estimate(call(quiet(1_980))).is_uncertain and not estimate(call(quiet(2_000))).is_uncertain

  sign = each(-1.0, 1.0)
  expect not estimate(call(quiet(60_000), drift_ppm: sign * 200.0)).is_uncertain
  expect estimate(call(quiet(60_000), drift_ppm: sign * 200.1)).is_uncertain
}

test "a slope that's lost in the noise is 0, and isn't uncertain" {
  rows = call(with_waits(quiet(20_000), 3.0), each(0..5), drift_ppm: 0.1)
  expect estimate(rows) == Drift { ppm: 0, is_uncertain: false }
}

test "beside a quiet fifth, a queue that jumps adds at most 2 ms of error, and none without noise" {
  set_time_limit(120s)
  (ms, step_ms) = (each(120_000, 300_000), each(1_000, 2_000, 3_000, 5_000, 10_000))
  (wait_ms, bound_ms) = each((0.0, 0.0), (3.0, 2.0))
  before_ms = each(0, 2, 4) * ms / 5
  errors = errors_in_40_calls(seed => {
    var rng = random.stream(seed, ms + step_ms + before_ms)
    top_ms = [50, 100][seed % 2]
    script = jumping(edit rng, before_ms, step_ms, top_ms)
      + quiet(ms / 5)
      + jumping(edit rng, 4 * ms / 5 - before_ms, step_ms, top_ms)
    total_error_ms(with_waits(script, wait_ms), seed, random_ppm(edit rng))
  })

  expect errors.worst_ms <= bound_ms
}

test "quiet stretches get the same delay, however a queue jumps between them" {
  set_time_limit(120s)
  (queue_ms, step_ms) = (each(80_000, 260_000), each(3_000, 5_000, 10_000, 15_000))
  wait_ms = each(0.0, 3.0)
  errors = errors_in_40_calls(seed => {
    var rng = random.stream(seed, queue_ms + step_ms)
    queue = jumping(edit rng, queue_ms, step_ms, [50, 100][seed % 2])
    script = with_waits(quiet(20_000) + queue + quiet(20_000), wait_ms)
    replayed_change_ms(call(script, seed, random_ppm(edit rng)), 20_000).abs()
  })

  expect errors.worst_ms <= 2.0
}

// The gentle queue has nothing below it either, and lasts longer than they do.
test "two short quiet stretches still show the drift, where a gentle queue ends the call" {
  set_time_limit(120s)
  wait_ms = each(0.0, 3.0)
  errors = errors_in_40_calls(seed => {
    var rng = random.new(seed)
    script = quiet(12_000)
      + congested(edit rng, 176_000)
      + quiet(12_000)
      + [Conditions { ms: 100_000, growth_ms: 0.1 + 0.8 * rng.float() }]
    total_error_ms(with_waits(script, wait_ms), seed, random_ppm(edit rng))
  })

  expect errors.worst_ms <= 2.0
}

// A step of 6 s then seldom fills four windows, so few of the levels show as stretches.
test "a rough line through a few levels doesn't outrank the quiet fifth of a ten-minute call" {
  set_time_limit(120s)
  errors = errors_in_40_calls(seed => {
    var rng = random.stream(seed, 1)
    script = with_waits(quiet(120_000) + jumping(edit rng, 480_000, 6_000, 50), 3.0)
    total_error_ms(script, seed, random_ppm(edit rng))
  })

  expect errors.worst_ms <= 2.0
}
