import ./calls { Conditions, Steps, recorded, stepped, limits_of }
import ./moments { plain_moments }
import ./timeline

fn departures_of(script: [Conditions], max_phases: timeline.PhaseCount) -> List<Departure> {
  call = recorded(script)
  find(call, Profile.new(call, limits_of(max_phases, outage_ms: 500), found_stalls: []))
}

test "a profile that has a phase for everything doesn't depart" {
  script = [
    Conditions { ms: 3_000 },
    Conditions { ms: 900, loss: 1.0 },
    Conditions { ms: 3_000, delay_ms: 80.0 },
  ]
  expect departures_of(script, 3) == []
}

test "nor does it if the receiver's clock is set forward, even by decades" {
  delay_ms = each(3_600_000.123, 1_799_471_759_000.125)
  call = recorded([
    Conditions { ms: 60_000 },
    Conditions { ms: 140_000, delay_ms },
    Conditions { ms: 100_000, delay_ms: delay_ms + 30.0 },
  ])

  fitted = Profile.new(call, limits_of(max_phases: 8, outage_ms: 500), found_stalls: [])
  expect fitted.phases.map(phase => phase.start_ms) == [0, 60_000, 200_000]
  expect fitted.phases.all(phase => phase.jitter_ms == 0)
  expect find(call, fitted) == []
}

test "a spike that got no phase is pointed out" {
  script = [
    Conditions { ms: 4_300 },
    Conditions { ms: 1_000, delay_ms: 140.0 },
    Conditions { ms: 4_700 },
  ]
  expect departures_of(script, 1)[0] == Departure {
    measure: :delay,
    phase_index: 0,
    start_ms: 4_300,
    end_ms: 5_300,
    packets: 50,
    recorded: 140.0,
    in_profile: 50.0,
  }
}

test "so is a burst, in the phase that it's in" {
  script = [
    Conditions { ms: 2_000, loss: 1.0 },
    Conditions { ms: 6_000 },
    Conditions { ms: 400, loss: 1.0 },
    Conditions { ms: 3_600 },
  ]
  expect departures_of(script, 2) == [
    Departure {
      measure: :loss,
      phase_index: 1,
      start_ms: 7_400,
      end_ms: 8_400,
      packets: 50,
      recorded: 40.0,
      in_profile: 4.0,
    },
  ]
}

fn plain_measure(call: Recording, measure: Measure, start_ms: Int, end_ms: Int) -> F64? {
  packets = call.packets.filter(packet => start_ms <= packet.sent_ms < end_ms)
  moments = plain_moments(packets)
  match measure {
    :delay => if moments.delivered >= 1 { moments.mean_ms } else { none }
    :jitter => if moments.delivered >= 2 { moments.deviation_ms() } else { none }
    :loss => 100.0 * F64(packets.size - moments.delivered) / F64(packets.size)
  }
}

test "a departure is real, and no window that starts at a packet is worse" (
  steps: Steps,
  measure: Measure,
) {
  call = stepped(steps)
  phases = Profile.new(call, limits_of(max_phases: 3, outage_ms: 100_000), found_stalls: []).phases
  var largest = min_difference
  if worst_window(Series.new(call, left_out: []), phases, measure) is some(worst) {
    phase = phases[worst.phase_index]
    expect phase.start_ms <= worst.start_ms and worst.end_ms <= phase.end_ms()
    actual = plain_measure(call, measure, worst.start_ms, worst.end_ms) else panic("it's empty")
    expect (actual - worst.recorded).abs() < 0.001
    largest = (actual - worst.in_profile).abs()
  }

  for phase in phases {
    for packet in call.packets {
      end_ms = packet.sent_ms + min(1_000, (phase.duration_ms + 1) / 2)
      if packet.sent_ms < phase.start_ms or end_ms > phase.end_ms() { continue }
      actual = plain_measure(call, measure, packet.sent_ms, end_ms) else continue
      expect (actual - measure.setting(phase)).abs() <= largest + 0.002
    }
  }
}
