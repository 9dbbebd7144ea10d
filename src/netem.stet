// Writes a profile as a shell script that drives Linux's netem.
import ./profile { Phase, Profile }
import ./units { brief, seconds }

const script_start: Str = embed "netem_start.txt"

fn delay_settings(phase: Phase) -> Text {
  delay = "delay {brief(phase.delay_ms)}ms"

  // tc refuses a distribution without both. It needs one, or it takes the jitter as a range.
  if phase.delay_ms == 0 or phase.jitter_ms == 0 { return delay }
  "{delay} {brief(phase.jitter_ms)}ms distribution normal"
}

fn loss_settings(phase: Phase) -> Text {
  scattered = "{brief(phase.scattered_percent)}%"
  bursts = phase.bursts else return "loss random {scattered}"
  "loss gemodel {brief(bursts.start_percent)}% {brief(bursts.end_percent)}% 100% {scattered}"
}

fn phase_line(phase: Phase) -> Text {
  settings = "{delay_settings(phase)} {loss_settings(phase)}"
  "phase {seconds(phase.duration_ms)} {settings}  # from {seconds(phase.start_ms)} s: {phase.loss_kind.name}\n"
}

pub fn script(fitted: Profile) -> Text {
  script_start + fitted.phases.map(phase => phase_line(phase)).join("")
}
