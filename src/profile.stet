// The emulator's settings for each phase of a recording.
import json { Json }
import ./loss
import ./outages
import ./recording { Delay, Packet, Recording }
import ./spans { Span, covers }
import ./stalls { Stall }
import ./timeline { Limits }
import ./units { Percent, Thousandths, is_percent, percent, whole_units }

// :total is a phase that lost every packet, but is too short to be an outage.
pub type LossKind = clean | scattered | bursts | mixed | total | outage

// The chances are for each packet. Every packet in a burst is lost.
pub data Bursts {
  count: Int,
  mean_packets: Thousandths,
  start_percent: Percent,
  end_percent: Percent,
}

pub data Phase {
  start_ms: Int,
  duration_ms: Int,
  packets: Int,
  lost_packets: Int,
  delay_ms: Thousandths,   // the mean, a stall's longest wait, or 0 if nothing was delivered
  jitter_ms: Thousandths,  // the standard deviation, or 0 in a stall
  stall_ms: Int?,          // the hold, if this is a stall's phase
  loss_kind: LossKind,
  loss_percent: Percent,       // all loss, in bursts or not
  scattered_percent: Percent,  // the chance of loss outside a burst
  bursts: Bursts?,
}

pub data Profile { duration_ms: Int, drift_ppm: Thousandths, phases: List<Phase> }

pub Profile is Json

pub fn Phase.end_ms(self) -> Int { @start_ms + @duration_ms }

fn loss_kind(tally: loss.Tally) -> LossKind {
  if tally.lost() == 0 { return :clean }
  if tally.delivered == 0 { return :total }
  if tally.bursts == 0 { return :scattered }
  if tally.scattered == 0 { :bursts } else { :mixed }
}

fn bursts_of(tally: loss.Tally) -> Bursts? {
  if tally.bursts == 0 { return none }
  Bursts {
    count: tally.bursts,
    mean_packets: Thousandths.from_ratio(tally.lost_in_bursts, tally.bursts, :half_even)
      else panic("a count of packets is small"),
    start_percent: percent(tally.bursts, tally.outside_bursts()),
    end_percent: percent(tally.bursts, tally.lost_in_bursts),
  }
}

// A skipped stall's delays only count in a phase that has no others.
fn counted_delays_us(packets: [Packet], found_stalls: [Stall]) -> List<Delay> {
  claim if stalls.are_in_order(found_stalls) and delays_outside(packets, found_stalls).size > 0 {
    result == delays_outside(packets, found_stalls)
  }

  usual = packets.filter_map(packet => stalls.usual_delay_us(found_stalls, packet))
  if usual.is_empty() { packets.filter_map(packet => packet.delay_us) } else { usual }
}

fn delay_and_jitter(delays_us: [Delay]) -> (Thousandths, Thousandths) {
  first_us = delays_us.first() else return (0, 0)

  // These count from the first delay, so that floats keep their precision however long it is.
  count = F64(delays_us.size)
  mean_us = delays_us.sum(us => F64(us - first_us)) / count
  variance = delays_us.sum(us => (F64(us - first_us) - mean_us).powi(2)) / count
  (units.rounded((F64(first_us) + mean_us) / 1000.0), units.rounded(variance.sqrt() / 1000.0))
}

spec fn span_of(phase: Phase) -> Span {
  Span {
    start_ms: phase.start_ms,
    end_ms: phase.end_ms(),
    kind: if phase.loss_kind == :outage {
      :outage
    } else if phase.stall_ms is not none {
      :stall
    } else {
      :ordinary
    },
  }
}

// The phase counts the packets that were sent during it, and no others.
spec fn counts_its_own(phase: Phase, packets: [Packet]) -> Bool {
  own = packets.filter(
    packet => phase.start_ms <= packet.sent_ms < phase.start_ms + phase.duration_ms
  )
  phase.packets == own.size and phase.lost_packets == own.count(packet => packet.is_lost())
}

// The phase replays this stall, whole, and delivered no other packets.
spec fn is_phase_of(phase: Phase, stall: Stall, call: Recording) -> Bool {
  timeline.is_span_of(span_of(phase), stall, call)
    and phase.stall_ms == stall.hold_ms
    and phase.delay_ms.units == 1000 * stall.longest_wait_ms
    and phase.jitter_ms == 0
}

// The delays of the packets that were delivered, and weren't sent during a stall.
spec fn delays_outside(packets: [Packet], found_stalls: [Stall]) -> [Delay] {
  packets.filter_map(
    packet => if any stall in found_stalls { stall.start_ms <= packet.sent_ms < stall.end_ms } {
      none
    } else {
      packet.delay_us
    }
  )
}

// The emulator is told to drop every packet, as the recording did.
spec fn loses_everything(phase: Phase) -> Bool {
  0 < phase.packets == phase.lost_packets
    and phase.loss_percent == 100
    and phase.scattered_percent == 100
    and phase.bursts is none
}

// The chances are those of a recording that lost this many of the phase's packets in its bursts.
spec fn has_chances_of(phase: Phase, bursts: Bursts, in_bursts: Int) -> Bool {
  outside = phase.packets - in_bursts
  2 * in_bursts >= 3 * bursts.count > 0
    and is_percent(bursts.start_percent, bursts.count, outside)
    and is_percent(bursts.end_percent, bursts.count, in_bursts)
    and is_percent(phase.scattered_percent, phase.lost_packets - in_bursts, outside)
}

// An emulator is in a burst for start / (start + end) of the packets, and loses those, and the
// scattered share of the rest. That comes to the recording's share, but for the rounding of the
// chances, which moves it by at most 1.5 / (start + end), counted in their last digits.
spec fn replays_its_loss(phase: Phase, bursts: Bursts) -> Bool {
  (start, end) = (bursts.start_percent.units, bursts.end_percent.units)
  replayed = phase.packets * (start * whole_units + end * phase.scattered_percent.units)
  recorded = phase.lost_packets * whole_units * (start + end)
  -3 * whole_units * phase.packets <= 2 * (replayed - recorded) <= 3 * whole_units * phase.packets
}

spec fn loses_as_recorded(phase: Phase) -> Bool {
  is_percent(phase.loss_percent, phase.lost_packets, phase.packets)
    and if phase.bursts is some(bursts) {
      replays_its_loss(phase, bursts)
        and any in_bursts in 0..=phase.lost_packets { has_chances_of(phase, bursts, in_bursts) }
    } else {
      phase.scattered_percent == phase.loss_percent
    }
}

// Among one or two longer runs of loss, no single loss is counted as one more burst.
spec fn has_no_stray_bursts(phase: Phase, call: Recording) -> Bool {
  runs = loss.longer_runs(call.sent_during(phase.start_ms, phase.end_ms()))
  runs > 2 or (phase.bursts?.count else 0) <= runs
}

proof fn chances_replay_the_loss(phase: Phase, bursts: Bursts, in_bursts: Int) {
  require has_chances_of(phase, bursts, in_bursts)
  claim replays_its_loss(phase, bursts)

  (start, end) = (bursts.start_percent.units, bursts.end_percent.units)
  scattered = phase.scattered_percent.units
  outside = phase.packets - in_bursts

  // What rounding leaves of two differences that would otherwise be 0.
  imbalance = start * outside - end * in_bursts
  excess = scattered * outside - whole_units * (phase.lost_packets - in_bursts)

  // The whole error is made of those two, and each of them is small.
  prove phase.packets * (start * whole_units + end * scattered)
      - phase.lost_packets * whole_units * (start + end)
    == (whole_units - scattered) * imbalance + (start + end) * excess
  prove -phase.packets <= 2 * imbalance <= phase.packets
  prove -phase.packets <= 2 * excess <= phase.packets
  prove -whole_units * phase.packets
    <= 2 * (whole_units - scattered) * imbalance
    <= whole_units * phase.packets
  prove -whole_units * phase.packets <= (start + end) * excess <= whole_units * phase.packets
}

fn measure(call: Recording, span: Span, found_stalls: [Stall]) -> Phase {
  proved require 0 <= span.start_ms < span.end_ms
  proved require if span.kind == :outage {
    outages.is_all_lost(call.packets, span.start_ms, span.end_ms)
  }

  proved require stalls.are_in_order(found_stalls)
  proved require timeline.keeps_stalls_whole([span], call, found_stalls)

  claim (result.stall_ms is not none) == (span.kind == :stall)
  claim if span.kind == :stall {
    any stall in found_stalls { is_phase_of(result, stall, call) }
  }

  claim if span.kind != :stall {
    others = delays_outside(call.sent_during(span.start_ms, span.end_ms), found_stalls)
    others.size == 0 or (result.delay_ms, result.jitter_ms) == delay_and_jitter(others)
  }

  claim result.start_ms == span.start_ms and result.duration_ms == span.end_ms - span.start_ms
  claim (result.loss_kind == :outage) == (span.kind == :outage)
  claim counts_its_own(result, call.packets)
  claim loses_as_recorded(result)
  claim has_no_stray_bursts(result, call)
  claim if span.kind == :outage { loses_everything(result) }
  claim result.packets == call.count_before(span.end_ms) - call.count_before(span.start_ms)

  packets = call.sent_during(span.start_ms, span.end_ms)
  tally = loss.fit(packets)
  stall = if span.kind == :stall { stalls.during(found_stalls, span.end_ms - 1) } else { none }
  (delay_ms, jitter_ms) = if stall is some(own) {
    (Thousandths.units(1000 * own.longest_wait_ms), Thousandths.units(0))
  } else {
    delay_and_jitter(counted_delays_us(packets, found_stalls))
  }

  phase = Phase {
    start_ms: span.start_ms,
    duration_ms: span.end_ms - span.start_ms,
    packets: packets.size,
    lost_packets: tally.lost(),
    delay_ms,
    jitter_ms,
    stall_ms: stall?.hold_ms,
    loss_kind: if span.kind == :outage { :outage } else { loss_kind(tally) },
    loss_percent: percent(tally.lost(), packets.size),
    scattered_percent: percent(tally.scattered, tally.outside_bursts()),
    bursts: bursts_of(tally),
  }

  proof if phase.bursts is some(bursts) {
    chances_replay_the_loss(phase, bursts, tally.lost_in_bursts)
  }

  phase
}

pub fn Profile.new(call: Recording, limits: Limits, found_stalls: [Stall]) -> Profile {
  proved require stalls.are_placed(found_stalls, call, limits.outage_rule)
  claim if succeeds {
    result.duration_ms == call.duration_ms()
      and timeline.is_allowed(result.phases.map(phase => span_of(phase)), call, limits)
  }

  claim if fails {
    every other: List<Span> { not timeline.is_allowed(other, call, limits) }
  }

  claim if succeeds {
    every phase in result.phases {
      counts_its_own(phase, call.packets) and loses_as_recorded(phase)
    }
  }

  claim if succeeds {
    every phase in result.phases { has_no_stray_bursts(phase, call) }
  }

  claim if succeeds {
    every phase in result.phases {
      if phase.loss_kind == :outage { loses_everything(phase) }
    }
  }

  // Only an outage loses everything for long, unless the whole recording was lost.
  claim if succeeds and call.packets.any(packet => packet.delay_us is not none) {
    every phase in result.phases {
      if phase.lost_packets == phase.packets and phase.duration_ms > limits.outage_rule.outage_ms {
        phase.loss_kind == :outage
      }
    }
  }

  // Only a stall's own phase is called a stall.
  claim if succeeds {
    every phase in result.phases {
      if phase.stall_ms is not none {
        any stall in found_stalls { is_phase_of(phase, stall, call) }
      }
    }
  }

  // The warning counts just the stalls that have none. Phases don't overlap, so none has two.
  claim if succeeds {
    every stall in found_stalls {
      if result.replays(stall) returns is_replayed {
        is_replayed == any phase in result.phases { is_phase_of(phase, stall, call) }
      }
    }
  }

  // A skipped stall adds no delay or jitter to a phase that delivered other packets.
  claim if succeeds {
    every phase in result.phases {
      others = delays_outside(call.sent_during(phase.start_ms, phase.end_ms()), found_stalls)
      phase.stall_ms is not none
        or others.size == 0
        or (phase.delay_ms, phase.jitter_ms) == delay_and_jitter(others)
    }
  }

  // No packet is left out or counted twice.
  claim if succeeds {
    result.phases.sum(phase => phase.packets) == call.packets.size
  }

  spans = timeline.divide(call, limits, found_stalls)
  var phases = List<Phase>()
  for at, span in spans {
    invariant phases.map(phase => span_of(phase)) == spans[..at]
    invariant phases.sum(phase => phase.packets)
      == call.count_before(if at == 0 { 0 } else { spans[at - 1].end_ms })

    phases.push(measure(call, span, found_stalls))
  }

  // A stall starts with a delivered packet, so no other stall's phase can have taken that in.
  prove every stall in found_stalls {
    every phase in phases {
      if phase.stall_ms is not none
          and phase.start_ms <= stall.start_ms < phase.start_ms + phase.duration_ms {
        is_phase_of(phase, stall, call)
      }
    }
  }

  Profile { duration_ms: call.duration_ms(), drift_ppm: call.drift_ppm, phases }
}

// Whether this stall, which is one that the profile was made with, got its phase.
pub fn Profile.replays(self, stall: Stall) -> Bool {
  claim every duration_ms: Int {
    if covers(@phases.map(phase => span_of(phase)), duration_ms) and stall.start_ms >= 0 {
      result == any phase in @phases {
        phase.stall_ms is not none
          and phase.start_ms <= stall.start_ms < phase.start_ms + phase.duration_ms
      }
    }
  }

  at = @phases.partition_point(phase => phase.end_ms() <= stall.start_ms)
  @phases[at].stall_ms is not none
}

// Whether a phase that isn't an outage loses everything for longer than the threshold.
pub fn Profile.has_blackout(self, threshold_ms: Int) -> Bool {
  @phases.any(phase => {
    phase.lost_packets == phase.packets
      and phase.duration_ms > threshold_ms
      and phase.loss_kind != :outage
  })
}

pub fn Profile.json_text(self) -> Text { "{json.pretty(json.encode(self))}\n" }
