import ./calls { Conditions, Step, drawn, recorded, stepped }

fn only_phase(call: Recording) -> Phase {
  Profile.new(call, Limits { max_phases: 1, outage_ms: 60_000 }).phases[0]
}

test "delay and jitter are the mean and standard deviation of the delivered packets" {
  steps = [(30, false), (200, true), (50, false)].map(((delay_ms, is_lost)) => Step {
    gap_ms: 1,
    delay_ms: u8(delay_ms),
    is_lost,
  })

  phase = only_phase(stepped(steps))
  expect phase.delay_ms == 40 and phase.jitter_ms == 10 and phase.loss_percent == 33.333333
}

test "each kind of loss is named" {
  expect only_phase(drawn("....")).loss_kind == :clean
  expect only_phase(drawn("..x.")).loss_kind == :scattered
  expect only_phase(drawn("xxxx")).loss_kind == :total
  expect only_phase(drawn("....................xxxxxxxx")).loss_kind == :bursts
  expect only_phase(drawn("..x..".repeat(40) + "x".repeat(30))).loss_kind == :mixed
}

test "an outage loses everything" {
  outage = Profile.new(drawn("..xxx.."), Limits { max_phases: 3, outage_ms: 30 }).phases[1]
  expect outage.loss_kind == :outage and outage.packets == 3
  expect outage.loss_percent == 100 and outage.scattered_percent == 100 and outage.bursts is none
}

test "in the long run, the settings lose as much as the recording did" {
  conditions = Conditions {
    ms: 60_000,
    loss: each(0.0, 0.05),
    burst_start: each(0.0, 0.003, 0.1),
    burst_end: each(0.05, 0.4),
  }

  call = recorded([conditions], each(0..3))
  phase = only_phase(call)
  in_burst = phase.bursts.map(
    bursts => F64(bursts.start_percent) / F64(bursts.start_percent + bursts.end_percent)
  ) else 0.0
  replayed = 100.0 * in_burst + (1.0 - in_burst) * F64(phase.scattered_percent)
  actual = 100.0 * F64(call.packets.count(packet => packet.delay_us is none)) / 3_000.0
  expect (replayed - actual).abs() < 0.0001
}

test "the JSON reads back as the same profile" (profile: Profile) {
  expect json.decode<Profile>(profile.json_text()) == profile
}
