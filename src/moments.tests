// Works out the mean and variance of delays in the plainest way, to check the program's against.
import ./recording { Packet }

// Of the delivered packets. Both are 0 if there are none, as in a profile.
pub data Moments { delivered: Int, mean_ms: F64, variance: F64 }

pub fn Moments.deviation_ms(self) -> F64 { @variance.sqrt() }

pub fn plain_moments(packets: [Packet]) -> Moments {
  delays_ms = packets.filter_map(packet => packet.delay_us.map(us => F64(us) / 1000.0))
  count = F64(max(delays_ms.size, 1))
  mean_ms = delays_ms.sum() / count
  variance = delays_ms.sum(ms => (ms - mean_ms).powi(2)) / count
  Moments { delivered: delays_ms.size, mean_ms, variance }
}
