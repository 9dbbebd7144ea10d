// Finds where a profile is least like its recording.
import ./profile { Phase, Profile }
import ./recording { Recording }
import ./series { Series, Summary }

const window_ms = 1_000

// A smaller difference wouldn't show in the report.
const min_difference = 0.05

pub table Measure | unit: Str {
  delay           | " ms"
  jitter          | " ms"
  loss            | "%"
}

pub data Departure {
  measure: Measure,
  phase_index: Int,
  start_ms: Int,
  end_ms: Int,
  packets: Int,
  recorded: F64,
  in_profile: F64,
}

fn Measure.recorded(self, window: Summary) -> F64? {
  match self {
    :delay => window.mean_delay()
    :jitter => if window.delays >= 2 { (try window.delay_variance()).sqrt() } else { none }
    :loss => window.loss_percent()
  }
}

fn Measure.setting(self, phase: Phase) -> F64 {
  match self {
    :delay => F64(phase.delay_ms)
    :jitter => F64(phase.jitter_ms)
    :loss => F64(phase.loss_percent)
  }
}

// Slides a window through each phase. A short phase gets a shorter window, since a whole phase
// always matches its own averages.
fn worst_window(series: Series, phases: [Phase], measure: Measure) -> Departure? {
  var worst: Departure? = none, largest = min_difference
  for phase_index, phase in phases {
    if phase.stall_ms is not none and measure != :loss { continue }
    length_ms = min(window_ms, phase.duration_ms.ceil_div(2))
    in_profile = measure.setting(phase)
    for tick in series.tick_at(phase.start_ms)..series.tick_at(phase.end_ms()) {
      start_ms = min(series.ms_of(tick), phase.end_ms() - length_ms)
      end_ms = start_ms + length_ms
      window = series.summary(series.tick_at(start_ms), series.tick_at(end_ms))
      recorded = measure.recorded(window) else continue
      difference = (recorded - in_profile).abs()
      if difference > largest {
        largest = difference
        worst = Departure {
          measure,
          phase_index,
          start_ms,
          end_ms,
          packets: window.packets,
          recorded,
          in_profile,
        }
      }
    }
  }

  worst
}

// The worst window for each measure in which the profile departs at all.
pub fn find(call: Recording, fitted: Profile) -> List<Departure> {
  // A skipped stall is just what the user should be shown, so every delay counts here.
  series = Series.new(call, left_out: [])
  Measure.all.filter_map(measure => worst_window(series, fitted.phases, measure))
}
