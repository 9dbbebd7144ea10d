import random
import ./calls { Conditions, Steps, pictured, recorded, stepped }

fn fit_call(conditions: Conditions, seed: Int) -> Tally {
  fit(recorded([conditions], seed).packets)
}

fn fit_picture(picture: Str) -> Tally { fit(pictured(picture).packets) }

test "the same amount of loss is scattered or a burst by how it's arranged" {
  expect fit_picture(".....x....".repeat(8)) == Tally { delivered: 72, scattered: 8 }
  expect fit_picture(".".repeat(36) + "xxxxxxxx" + ".".repeat(36))
    == Tally { delivered: 72, bursts: 1, lost_in_bursts: 8 }
}

test "no loss, total loss and regular loss have no bursts" {
  expect fit_picture("....") == Tally { delivered: 4 }
  expect fit_picture("xxxx") == Tally { delivered: 0, scattered: 4 }
  expect fit_picture("x.".repeat(50)) == Tally { delivered: 50, scattered: 50 }
  expect fit_picture("xx.".repeat(50)) == Tally { delivered: 50, scattered: 100 }
}

test "runs that come by chance are seldom called bursts" {
  conditions = Conditions { ms: 20_000, loss: each(0.01, 0.1, 0.5) }
  expect List.filled_by(200, seed => fit_call(conditions, seed)).count(tally => tally.bursts > 0)
    <= 3
}

test "scattered loss that comes and goes stays scattered" {
  call =
    recorded([Conditions { ms: 600_000 }, Conditions { ms: 200_000, loss: 0.05 }], interval_ms: 2)

  // The few runs of three may count as bursts, since the average rate wouldn't reproduce them.
  tally = fit(call.packets)
  expect tally.lost_in_bursts >= 3 * tally.bursts and tally.lost_in_bursts < tally.lost() / 50
}

test "bursts keep their mean length" {
  tally = fit_call(Conditions { ms: 600_000, burst_start: 0.01, burst_end: 0.25 }, each(0..5))
  expect tally.scattered == 0
  expect 3.4 < F64(tally.lost_in_bursts) / F64(tally.bursts) < 4.6
}

test "scattered loss doesn't hide the bursts among it" {
  tally = fit_call(
    Conditions { ms: 600_000, loss: 0.03, burst_start: 0.002, burst_end: 0.08 },
    each(0..5),
  )
  expect 0.026 < F64(tally.scattered) / F64(tally.outside_bursts()) < 0.035
  expect 10.0 < F64(tally.lost_in_bursts) / F64(tally.bursts) < 19.0
}

test "a burst's chances of starting and ending are below 1" (steps: Steps) {
  tally = fit(stepped(steps).packets)
  expect tally.bursts == 0 or tally.bursts < min(tally.outside_bursts(), tally.lost_in_bursts)
}

test "each burst is found, and no scattered loss with it" {
  picture = "..x..".repeat(20) + "x".repeat(30) + "..x..".repeat(20) + "x".repeat(25)
  expect burst_starts(pictured(picture).packets) == [100, 230]
  expect burst_starts(pictured("..x..".repeat(20)).packets) == []
}

type LongerRun = Int where 2 <= it <= 40
type LongerRuns = List<LongerRun> where it.size <= 2
type SingleCount = Int where 0 <= it <= 12

test "a single loss is never a burst among at most two longer runs" (
  longer: LongerRuns,
  singles: SingleCount,
  seed: u8,
) {
  var rng = random.new(Int(seed)), runs = longer.map(run => Int(run)) + List.filled(singles, 1)
  rng.shuffle(edit runs)
  gap = ".".repeat(each(1, 20, 500))
  picture = "{each("", gap)}{runs.map(run => "x".repeat(run)).join(gap)}{each("", gap)}"
  if picture.is_empty() { return }

  tally = fit_picture(picture)
  expect tally.scattered >= singles and tally.bursts <= longer.size
  expect burst_starts(pictured(picture).packets).all(at => picture[at..].starts_with("xx"))
}

test "among more, a burst may end after one packet" {
  picture = [1, 4, 1, 6, 5].map(run => "x".repeat(run).pad_end(500, '.')).join("")
  expect fit_picture(picture) == Tally { delivered: 2_483, bursts: 5, lost_in_bursts: 17 }
}
