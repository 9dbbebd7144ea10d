// The stretches of a recording's time that become its phases.

// An outage's span and a stall's are never divided. Any other, even a rare burst's, is ordinary.
pub type Kind = ordinary | outage | stall

// The milliseconds from `start_ms` up to, but not including, `end_ms`.
pub data Span { start_ms: Int, end_ms: Int, kind: Kind }

pub fn Span.length_ms(self) -> Int { @end_ms - @start_ms }

// The spans run from 0 to the end, each starting where the last one ended, and none is empty.
pub spec fn covers(spans: [Span], duration_ms: Int) -> Bool {
  (if spans.size == 0 {
    duration_ms == 0
  } else {
    spans[0].start_ms == 0 and spans[spans.size - 1].end_ms == duration_ms
  })
    and (every span in spans { 0 <= span.start_ms < span.end_ms <= duration_ms })
    and (every at in 1..spans.size { spans[at - 1].end_ms == spans[at].start_ms })
    and every later in 0..spans.size {
      every earlier in 0..later { spans[earlier].end_ms <= spans[later].start_ms }
    }
}
