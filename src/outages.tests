import ./calls { Step, Steps, pictured, stepped }

fn times(call: Recording, outage_ms: Size, pause_ms: Pause = 2_000) -> List<(Int, Int)> {
  find(call, Rule { outage_ms, pause_ms }).map(outage => (outage.start_ms, outage.end_ms))
}

test "an outage lasts until a packet gets through, and has to be longer than the threshold" {
  expect times(pictured("..xxx.."), 59) == [(40, 100)]
  expect times(pictured("..xxx.."), 60) == []
}

test "an outage may start or end a recording, or be all of it" {
  expect times(pictured("xxx.xxx"), 30) == [(0, 60), (80, 121)]
  expect times(pictured("xxx"), 30) == [(0, 41)]
}

test "a silence isn't an outage, unless packets are lost on both sides of it" {
  expect times(pictured("..          .."), 50) == []
  expect times(pictured("..x         .."), 50) == []
  expect times(pictured(".xxxx       .."), 50) == [(20, 81)]
  expect times(pictured("..x        x.."), 50) == [(40, 240)]
}

test "a pause between two lost packets doesn't count toward an outage" {
  expect times(pictured("..x        x.."), 50, pause_ms: 180) == [(40, 240)]
  expect times(pictured("..x        x.."), 50, pause_ms: 179) == []

  // This pause is shorter than the losses before it, and still isn't added to them.
  expect times(pictured(".xxxxx x."), 81, pause_ms: 20) == []
  expect times(pictured(".xxxxx x."), 80, pause_ms: 20) == [(20, 160)]
}

test "one long part makes its whole run an outage, which ends by the whole run's length" {
  expect times(pictured(".xxxx    x    x."), 50, pause_ms: 20) == [(20, 300)]
  expect times(pictured(".x    xxxx    x  ."), 50, pause_ms: 20) == [(20, 340)]
  expect times(pictured(".x    x    xxx."), 59, pause_ms: 20) == [(20, 280)]
  expect times(pictured(".x    x    xxx  ."), 59, pause_ms: 20) == []
}

test "a millisecond in which a packet got through is no part of an outage" {
  steps = [(0, false), (0, true), (1, true), (1, true), (1, true), (0, false)].map(
    ((gap_ms, is_lost)) => Step { gap_ms, delay_ms: 9, is_lost }
  )
  expect times(stepped(steps), 1) == [(1, 3)]
}

type Threshold = Int where 0 <= it <= 8

fn plain_end(losses: [Int], next_ms: Int) -> Int {
  (first, last) = (losses[0], losses[losses.size - 1])
  if next_ms - last > last - first { last + 1 } else { next_ms }
}

// The lengths of a run's parts. Only the last can end with a silence, since the others end at a
// pause.
fn part_lengths(losses: [Int], next_ms: Int, pause_ms: Int) -> List<Int> {
  for at in 1..losses.size {
    if losses[at] - losses[at - 1] > pause_ms {
      return part_lengths(losses[at..], next_ms, pause_ms) + [losses[at - 1] + 1 - losses[0]]
    }
  }

  [plain_end(losses, next_ms) - losses[0]]
}

// Works a millisecond at a time, from the README's words.
test "matches a plain model" (steps: Steps, threshold_ms: Threshold) {
  (call, pause_ms) = (stepped(steps), each(0..=4))
  var expected = List<(Int, Int)>(), losses = List<Int>()
  for ms in 0..=call.duration_ms() {
    sent = call.packets.filter(packet => packet.sent_ms == ms)
    if ms < call.duration_ms() and sent.all(packet => packet.delay_us is none) {
      if not sent.is_empty() { losses.push(ms) }
      continue
    }

    first = losses.first() else continue
    if part_lengths(losses, ms, pause_ms).any(length => length > threshold_ms) {
      expected.push((first, plain_end(losses, ms)))
    }

    losses.clear()
  }

  expect times(call, threshold_ms, pause_ms) == expected
}
