// Finds the bursts that are too rare to be left to chance. An emulator would replay them at any
// time, or not at all.
import ./loss
import ./outages { Rule, has_delivery, is_long_outage }
import ./recording { Recording }
import ./spans { Span }

// A phase with more bursts than this replays them well enough at random.
const max_rare_bursts = 2

const max_brief_ms = 100

// It lies between the delivered packets at `after_ms` and `before_ms`, or the recording's ends.
pub data Burst { span: Span, after_ms: Int, before_ms: Int }

// The burst is within the threshold, and there's no outage between the packets on each side of it.
pub spec fn is_short_run(burst: Burst, call: Recording, rule: Rule) -> Bool {
  (after_ms, span, before_ms) = (burst.after_ms, burst.span, burst.before_ms)
  -1 <= after_ms < span.start_ms < span.end_ms <= before_ms <= call.duration_ms()
    and span.kind == :ordinary
    and span.end_ms - span.start_ms <= rule.outage_ms
    and outages.is_all_lost(call.packets, after_ms + 1, before_ms)
    and (if after_ms == -1 {
      span.start_ms == 0
    } else {
      has_delivery(call.packets, after_ms, after_ms + 1)
    })
    and (if before_ms == call.duration_ms() {
      span.end_ms == before_ms
    } else {
      has_delivery(call.packets, before_ms, before_ms + 1)
    })
    and every start_ms: Int, end_ms: Int {
      if after_ms < start_ms and end_ms <= before_ms {
        not is_long_outage(call.packets, rule, start_ms, end_ms)
      }
    }
}

// The whole run that this lost packet is in, if it deserves a phase.
fn burst_around(call: Recording, rule: Rule, at: Int) -> Burst? {
  claim if result is some(burst) { is_short_run(burst, call, rule) }

  after_ms = call.packets[..at].last_where(packet => not packet.is_lost())?.sent_ms else -1
  before_ms =
    call.packets[at..].first_where(packet => not packet.is_lost())?.sent_ms else call.duration_ms()
  span = try outages.run_between(call, after_ms, before_ms)

  // A phase's burst can be an outage's edge, in a millisecond that also delivered a packet.
  if span.length_ms() > rule.outage_ms { return none }
  if span.length_ms() <= max_brief_ms or outages.has_pause(call, rule, span) { return none }
  Burst { span, after_ms, before_ms }
}

// The bursts that should get phases of their own, longest first, and the earlier on a tie.
pub fn find_rare(call: Recording, rule: Rule, phases: [Span]) -> List<Burst> {
  claim every burst in result { is_short_run(burst, call, rule) }

  var found = List<Burst>()
  for phase in phases {
    first = call.count_before(phase.start_ms)
    starts = loss.burst_starts(call.sent_during(phase.start_ms, phase.end_ms))
    if starts.size > max_rare_bursts { continue }
    for start in starts {
      if burst_around(call, rule, first + start) is some(burst) { found.push(burst) }
    }
  }

  found.sorted_by(burst => (-burst.span.length_ms(), burst.span.start_ms))
}
