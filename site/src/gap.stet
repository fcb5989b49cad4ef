// A time against the best run's.
import ./wording { gap, gap_tenths }

pub view Gap(seconds: F64) {
  tenths = gap_tenths(seconds)

  <span class="gap" class.ahead={tenths < 0} class.behind={tenths > 0}>{gap(seconds)}</span>
}
