// Words what the user reads about each recording. It's handed all that has to be searched for.
import printf
import unicode
import ./departures { Departure }
import ./drift { Drift }
import ./netem
import ./profile { Phase, Profile }
import ./recording { Overtaking, Part, Recording }
import ./timeline { Limits, TooComplex }
import ./units { Thousandths, brief, seconds }

pub fn part_line(whole: Recording, part: Part) -> Text {
  end_ms = part.start_ms + part.call.duration_ms()
  "Part used: {seconds(part.start_ms)} s to {seconds(end_ms)} s, of {seconds(whole.duration_ms())} s"
}

pub fn clock_lines(whole: Recording, clocks: Drift, overtaking: Overtaking?) -> List<Text> {
  var lines: List<Text> = ["Clock drift removed: {brief(whole.drift_ppm)} ppm"]
  if clocks.is_uncertain {
    lines.push("Warning: the drift is uncertain. If you know it, pass --drift-ppm.")
  }

  match whole.baseline {
    :clocks => {}
    :given(delay) => lines.push("The quickest packet is taken to need {brief(delay)} ms.")
    :unknown(apparent_us) => {
      apparent = brief(Thousandths.units(apparent_us))
      lines.push("The clocks disagree: the quickest packet seems to need {apparent} ms.")
      lines.push("It's taken to need 0 ms. If you know better, pass --base-delay-ms.")
    }
  }

  if overtaking is some(suspect) {
    sent = seconds(suspect.sent_ms)
    lead = seconds(suspect.lead_us / 1000)
    lines.push("Warning: the packet sent at {sent} s arrived {lead} s before an earlier one.")
    lines.push(
      "If its time is a mark for loss, pass --lost. If a clock was set back, split the file itself: --from and --to aren't enough."
    )
  }

  lines
}

pub fn stall_warning(skipped: Int, found: Int, phases_needed: Int) -> Text {
  "Warning: stalls left out: {skipped} of {found}. To replay them all, pass --max-phases {phases_needed}."
}

pub fn script_warnings(fitted: Profile) -> List<Text> {
  var lines = List<Text>()
  for at, phase in fitted.phases {
    jitter_ms = netem.script_jitter_ms(phase)
    if jitter_ms == phase.jitter_ms { continue }
    figure = F64(jitter_ms).to_fixed(1)
    lines.push(
      "Warning: the script cuts phase {at + 1}'s jitter to {figure} ms, to keep its mean delay."
    )
  }

  lines
}

fn loss_pattern(phase: Phase) -> Text {
  bursts = phase.bursts.map(
    each => "{each.count.with_noun("burst", "bursts")} of {F64(each.mean_packets).to_fixed(1)} packets"
  ) else ""
  match phase.loss_kind {
    :clean => "none"
    :scattered => "scattered"
    :bursts => bursts
    :mixed => "{bursts}, and {F64(phase.scattered_percent).to_fixed(2)}% scattered"
    :total => "every packet"
    :outage => "OUTAGE"
  }
}

fn pattern(phase: Phase) -> Text {
  hold_ms = phase.stall_ms else return loss_pattern(phase)
  stall = "STALL of {hold_ms} ms"
  if phase.lost_packets == 0 { stall } else { "{stall}, {loss_pattern(phase)}" }
}

fn phase_table(phases: [Phase]) -> Text {
  var rows: List<List<Text>> = [
    ["Phase", "From s", "To s", "Packets", "Delay ms", "Jitter ms", "Loss %", "Pattern"],
  ]
  for at, phase in phases {
    has_delay = phase.lost_packets < phase.packets
    rows.push([
      "{at + 1}",
      seconds(phase.start_ms),
      seconds(phase.end_ms()),
      "{phase.packets}",
      if has_delay { F64(phase.delay_ms).to_fixed(1) } else { "-" },
      if has_delay { F64(phase.jitter_ms).to_fixed(1) } else { "-" },
      F64(phase.loss_percent).to_fixed(2),
      pattern(phase),
    ])
  }

  unicode.format_table(rows, List.filled(7, unicode.Align.right))
}

fn departure_table(found: [Departure]) -> Text {
  if found.is_empty() { return "The profile doesn't depart from the recording.\n" }

  var rows: List<List<Text>> = [
    ["Departs most in", "Phase", "From s", "To s", "Packets", "Recorded", "Profile"],
  ]
  for departure in found {
    rows.push([
      departure.measure.name,
      "{departure.phase_index + 1}",
      seconds(departure.start_ms),
      seconds(departure.end_ms),
      "{departure.packets}",
      "{departure.recorded.to_fixed(1)}{departure.measure.unit}",
      "{departure.in_profile.to_fixed(1)}{departure.measure.unit}",
    ])
  }

  unicode.format_table(rows, [:left, :right, :right, :right, :right, :right, :right])
}

// The notes are the lines between the first one and the tables.
pub fn text(
  name: Str,
  call: Recording,
  fitted: Profile,
  notes: [Text],
  worst: [Departure],
  saved_as: Str,
) -> Text {
  packets = call.packets.size.with_noun("packet", "packets")
  phases = fitted.phases.size.with_noun("phase", "phases")
  """
    {printf.replace_control_chars(name)}: {packets} in {seconds(fitted.duration_ms)} s, as {phases}
    {notes.join("\n")}

    {phase_table(fitted.phases)}
    {departure_table(worst)}
    Saved as {printf.replace_control_chars(saved_as)}

    """
}

pub fn rejection(reason: TooComplex, limits: Limits) -> Text {
  outages = reason.outage_count.with_noun("outage", "outages")
  "too complex: with {outages} of over {limits.outage_rule.outage_ms} ms it needs {reason.phases_needed.with_commas()} phases, "
    + "and --max-phases is {limits.max_phases}"
}

pub fn empty_part(whole: Recording) -> Text {
  "there are no packets in that part of its {seconds(whole.duration_ms())} s"
}

pub const blackout_part =
  "that part has only losses with pauses, which aren't an outage. Widen it, or raise --pause-ms"
