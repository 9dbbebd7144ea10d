// Makes up the tables that the command's tests share.
import ../units

// A table for a path of 30 ms. `extra_us` gives each packet's further delay, or none if it's lost.
pub fn table_of_extra_us(
  length_ms: Int,
  interval_ms: Int,
  drift_ppm: Int,
  extra_us: fn(Int) -> Int?,
) -> Text {
  var text = "sent_ms,received_ms\n"
  for index in 0..length_ms / interval_ms {
    ms = index * interval_ms
    received = extra_us(ms).map(us => {
      units.Thousandths.units((ms + 30) * 1000 + us + ms * drift_ppm / 1000).text()
    })

    text.add("{ms},{received else ""}\n")
  }

  text
}

// A table with a packet every 20 ms. `delay_ms` gives each one's delay, or none if it's lost.
pub fn table_of_delays_ms(length_ms: Int, delay_ms: fn(Int) -> Int?) -> Text {
  table_of_extra_us(length_ms, 20, 0, ms => delay_ms(ms).map(delay => (delay - 30) * 1000))
}

// The delay on a path of 40 ms, which holds what's sent in each of these times until it's over.
pub fn stalled_delay_ms(ms: Int, freezes: [(Int, Int)]) -> Int {
  40 + freezes.sum(((start_ms, end_ms)) => if start_ms <= ms < end_ms { end_ms - ms } else { 0 })
}

// The link stalls from 5 s to 8 s.
pub fn freeze_call() -> Text {
  table_of_delays_ms(12_000, ms => stalled_delay_ms(ms, [(5_000, 8_000)]))
}

// The sender pauses for a minute, between two lost packets.
pub const paused_call = "sent_ms,received_ms\n0,30\n20,\n60020,\n60040,60070\n"
