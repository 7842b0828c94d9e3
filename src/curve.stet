// A code's counts over a sweep of the levels of noise.
import ./crystal { Snr }
import ./trials { Tally }

pub data Point { snr: Snr, tally: Tally } where tally.pages > 0

// From the noisiest level to the cleanest.
pub type Curve = List<Point>
  where it.size > 0 and every i in 1..it.size { it[i - 1].snr < it[i].snr }
