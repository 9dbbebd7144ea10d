import ./calls { Step, Steps, drawn, stepped }

fn times(call: Recording, threshold_ms: Size) -> List<(Int, Int)> {
  find(call, threshold_ms).map(outage => (outage.start_ms, outage.end_ms))
}

test "an outage lasts until a packet gets through, and has to be longer than the threshold" {
  expect times(drawn("..xxx.."), 59) == [(40, 100)]
  expect times(drawn("..xxx.."), 60) == []
}

test "an outage may start or end a recording, or be all of it" {
  expect times(drawn("xxx.xxx"), 30) == [(0, 60), (80, 121)]
  expect times(drawn("xxx"), 30) == [(0, 41)]
}

test "a pause in sending isn't an outage, unless packets are lost on both sides of it" {
  expect times(drawn("..          .."), 50) == []
  expect times(drawn("..x         .."), 50) == []
  expect times(drawn(".xxxx       .."), 50) == [(20, 81)]
  expect times(drawn("..x        x.."), 50) == [(40, 240)]
}

test "a millisecond in which a packet got through is no part of an outage" {
  steps = [(0, false), (0, true), (1, true), (1, true), (1, true), (0, false)].map(
    ((gap_ms, is_lost)) => Step { gap_ms, delay_ms: 9, is_lost }
  )
  expect times(stepped(steps), 1) == [(1, 3)]
}

type Threshold = Int where 0 <= it <= 8

// Works a millisecond at a time, from the README's words.
test "matches a plain model" (steps: Steps, threshold_ms: Threshold) {
  call = stepped(steps)
  var expected = List<(Int, Int)>(), losses = List<Int>()
  for ms in 0..=call.duration_ms() {
    sent = call.packets.filter(packet => packet.sent_ms == ms)
    if ms < call.duration_ms() and sent.all(packet => packet.delay_us is none) {
      if not sent.is_empty() { losses.push(ms) }
      continue
    }

    first = losses.first() else continue
    last = losses[losses.size - 1]
    end = if ms - last > last - first { last + 1 } else { ms }
    if end - first > threshold_ms { expected.push((first, end)) }
    losses.clear()
  }

  expect times(call, threshold_ms) == expected
}
