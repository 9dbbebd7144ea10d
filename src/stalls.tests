import ./calls { Conditions, Steps, freeze, recorded, stalling, stepped, timed }
import ./records { Record }

const usual_rule = Rule { outage_ms: 500, pause_ms: 2_000 }
const quiet = Conditions { ms: 2_000 }

fn stalls_in(script: [Conditions], threshold_ms: Threshold = 500) -> List<Stall> {
  find(recorded(script), usual_rule, threshold_ms)
}

// Where the stalls start and end among these packets.
fn extents(packets: [(Int, Int?)]) -> List<(Int, Int)> {
  find(timed(packets), usual_rule, 500).map(stall => (stall.start_ms, stall.end_ms))
}

test "a freeze is a stall if its hold is over the threshold" {
  script = [quiet, freeze(3_000), quiet]
  expect stalls_in(script, 2_999)
    == [Stall { start_ms: 2_000, end_ms: 5_000, hold_ms: 3_000, longest_wait_ms: 3_040 }]
  expect stalls_in(script, 3_000) == []
}

test "a lone straggler and a change of route are no stalls" {
  expect stalls_in([quiet, Conditions { ms: 20, delay_ms: 900.0 }, quiet]) == []
  expect stalls_in([quiet, Conditions { ms: 9_000, delay_ms: 900.0 }, quiet]) == []
}

test "a freeze at either end of a recording isn't seen" {
  expect stalls_in([freeze(1_000), quiet, freeze(1_000)]) == []
}

test "a stall ends within a tenth of its hold, and within three holds" {
  expect extents([(0, 40), (10, 1_040), (1_009, 41), (1_010, 141), (1_020, 140)]) == [(10, 1_020)]
  expect extents([(0, 40), (10, 1_040), (3_010, 40)]) == [(10, 3_010)]
  expect extents([(0, 40), (10, 1_040), (3_011, 40)]) == []
}

test "the packets of one millisecond are taken quickest first" {
  expect extents([(0, 1_040), (0, 40), (1_000, 840), (1_000, 40), (1_800, 40)])
    == [(0, 1_000), (1_000, 1_800)]
}

test "a rise inside a stall starts no other, but can be its longest wait" {
  script = [quiet, Conditions { ..freeze(1_000), ms: 500 }, freeze(2_000), quiet]
  expect stalls_in(script)
    == [Stall { start_ms: 2_000, end_ms: 4_400, hold_ms: 1_000, longest_wait_ms: 2_040 }]
}

test "an outage ends a stall, but doesn't make one of a rise that lasts over three holds" {
  held = Conditions { ..freeze(1_000), ms: 400 }
  expect stalls_in([quiet, held, Conditions { ms: 2_600, loss: 1.0 }, quiet])
    == [Stall { start_ms: 2_000, end_ms: 2_400, hold_ms: 1_000, longest_wait_ms: 1_040 }]
  expect stalls_in([quiet, held, Conditions { ms: 2_620, loss: 1.0 }, quiet]) == []
}

// From the words under Stalls in README.md.
fn plain_stalls(call: Recording, rule: Rule, threshold_ms: Int) -> List<Stall> {
  packets = call.packets
    .filter_map(packet => packet.delay_us.map(us => (Int(packet.sent_ms), us / 1000)))
    .sorted()
  waits = List.filled_by(packets.size, at => {
    arrival_ms = packets[at..].map(((ms, delay_ms)) => ms + delay_ms).min() else panic("it has one")
    (packets[at].0, arrival_ms - packets[at].0)
  })

  var found = List<Stall>()
  for at in 1..waits.size {
    (start_ms, previous_ms) = (waits[at].0, waits[at - 1].1)
    hold_ms = waits[at].1 - previous_ms
    if hold_ms <= threshold_ms { continue }
    if found.any(stall => stall.start_ms <= start_ms < stall.end_ms) { continue }
    recovery = waits.first_where(((ms, wait_ms)) => {
      ms - start_ms >= hold_ms and 10 * (wait_ms - previous_ms) <= hold_ms
    }) else continue

    if recovery.0 - start_ms > 3 * hold_ms { continue }

    outage_starts = outages.find(call, rule).map(outage => outage.start_ms)
    end_ms = outage_starts.first_where(ms => start_ms <= ms < recovery.0) else recovery.0
    own = waits.filter(wait => start_ms <= wait.0 < end_ms).map(wait => wait.1)
    longest_wait_ms = own.max() else panic("it has a packet")
    found.push(Stall { start_ms, end_ms, hold_ms, longest_wait_ms })
  }

  found
}

test "the stalls are those that a plain model finds" {
  call = stalling(each(0..150))
  rule = Rule { outage_ms: each(20, 500), pause_ms: 100 }
  threshold_ms: Threshold = each(0, 30)
  expect find(call, rule, threshold_ms) == plain_stalls(call, rule, threshold_ms)
}

test "so they are in any small call" (steps: Steps, rule: Rule, threshold_ms: calls.Gap) {
  call = stepped(steps.map(step => calls.Step { ..step, delay_ms: step.delay_ms % 8 }))
  expect find(call, rule, threshold_ms) == plain_stalls(call, rule, threshold_ms)
}

test "and with extreme times" (
  first: Record,
  rest: List<Record>,
  rule: Rule,
  threshold_ms: Threshold,
) {
  call = Recording.new((rest + [first]).sorted_by(row => row.sent_us), 0, none)
  expect find(call, rule, threshold_ms) == plain_stalls(call, rule, threshold_ms)
}
