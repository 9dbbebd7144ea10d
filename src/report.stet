// What the user reads about each recording.
import printf
import ./recording { Recording }
import ./timeline { Limits, TooComplex }
import ./units { Thousandths, brief, seconds }

fn clock_lines(call: Recording) -> List<Text> {
  var lines: List<Text> = ["Clock drift removed: {brief(call.drift_ppm)} ppm"]
  match call.baseline {
    :clocks => {}
    :given(delay) => lines.push("The quickest packet is taken to need {brief(delay)} ms.")
    :unknown(apparent_us) => {
      apparent = brief(Thousandths.units(apparent_us))
      lines.push("The clocks disagree: the quickest packet seems to need {apparent} ms.")
      lines.push("It's taken to need 0 ms. If you know better, pass --base-delay-ms.")
    }
  }

  if call.suspect_packet() is some(suspect) {
    sent = seconds(suspect.sent_ms)
    lead = seconds(suspect.lead_us / 1000)
    lines.push("Warning: the packet sent at {sent} s arrived {lead} s before an earlier one.")
    lines.push(
      "If its time is a mark for loss, pass --lost. If a clock was set back, split the recording."
    )
  }

  lines
}

pub fn text(name: Str, call: Recording, phase_count: Int) -> Text {
  packets = call.packets.size.with_noun("packet", "packets")
  phases = phase_count.with_noun("phase", "phases")
  title = "{printf.replace_control_chars(name)}: {packets} in {seconds(call.duration_ms())} s, as {phases}"
  ([title] + clock_lines(call)).join("\n")
}

pub fn rejection(reason: TooComplex, limits: Limits) -> Text {
  outages = reason.outage_count.with_noun("outage", "outages")
  "too complex: with {outages} of over {limits.outage_ms} ms it needs {reason.phases_needed} phases, "
    + "and --max-phases is {limits.max_phases}"
}
