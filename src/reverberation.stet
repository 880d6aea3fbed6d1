// Turns a hall's absorption into its reverberation time, and a range of times back into absorption.
import ./catalog { Formula, Range }
import ./units { Band, CubicMeters, Sabins, Seconds, SquareMeters }

// All that the formulas need, apart from the absorption. Panels change none of it.
pub data Enclosure { formula: Formula, volume: CubicMeters, area: SquareMeters }

// Returns how long sound takes to fade by 60 dB, to the nearest millisecond.
pub fn Enclosure.time(self, band: Band, absorption: Sabins) -> Seconds {
  Seconds.from_float(@unrounded_time(band, absorption), :half_up)
    else panic("every surface absorbs something")
}

// The same for claims, whose sums are in the smallest units of Sabins, and have no limit.
pub spec fn Enclosure.has_time(self, band: Band, absorption: Int, seconds: Seconds) -> Bool {
  Int.min_value() <= absorption <= Int.max_value()
    and @time(band, Sabins.units(absorption)) returns _
    and @time(band, Sabins.units(absorption)) == seconds
}

fn Enclosure.unrounded_time(self, band: Band, absorption: Sabins) -> F64 {
  (volume, area) = (F64(@volume), F64(@area))
  by_surfaces = match @formula.method {
    :sabine => F64(absorption)
    :eyring => {
      // The time falls to 0 as the mean coefficient nears 1, and a crowd can take it past that.
      mean = F64(absorption) / area
      if mean >= 1.0 { return 0.0 }
      -area * (1.0 - mean).ln()
    }
  }

  F64(@formula.constant) * volume / (by_surfaces + 4.0 * F64(@formula.air[band]) * volume)
}

// The amounts of absorption that meet a target. Both ends are included.
pub data Window { least: Sabins, most: Sabins }

// At `least` the time comes down to the range's `max`, and just past `most` it's under its `min`.
// That makes it the whole window as long as more absorption never lengthens a time, which is
// tested.
pub spec fn Window.is_for(self, enclosure: Enclosure, band: Band, range: Range) -> Bool {
  enclosure.is_threshold(band, @least.units, range.max.units)
    and enclosure.is_threshold(band, @most.units + 1, range.min.units - 1)
}

// The time is at most `limit` milliseconds with this much absorption, and isn't with any less by
// one unit. No hall has less than one unit, or needs `ample_absorption`.
spec fn Enclosure.is_threshold(self, band: Band, absorption: Int, limit: Int) -> Bool {
  1 <= absorption <= ample_absorption.units
    and (absorption == ample_absorption.units
      or if @time(band, Sabins.units(absorption)) returns time { time.units <= limit })
    and (absorption == 1
      or if @time(band, Sabins.units(absorption - 1)) returns time { time.units > limit })
}

pub fn Enclosure.window(self, band: Band, range: Range) -> Window {
  claim result.is_for(self, band, range)

  Window {
    least: @least_absorption(band, range.max),
    most: @least_absorption(band, range.min - 0.001) - Sabins.units(1),
  }
}

// How far an amount of absorption is from the window, on either side.
pub fn Window.gap(self, absorption: Sabins) -> Sabins {
  max(@least - absorption, 0) + max(absorption - @most, 0)
}

// This brings the largest hall that can be submitted under the shortest target.
const ample_absorption: Sabins = 4_000_000_000

// Returns the least absorption whose time is at most `limit`. It bisects, and doesn't invert the
// formula, so that it agrees with `time` on which way a borderline case rounds.
fn Enclosure.least_absorption(self, band: Band, limit: Seconds) -> Sabins {
  claim @is_threshold(band, result.units, limit.units)

  var too_little = 0, enough = ample_absorption.units
  while enough - too_little > 1 {
    invariant 0 <= too_little < enough <= ample_absorption.units

    // The upper end of the bracket always has enough.
    invariant enough == ample_absorption.units
      or if @time(band, Sabins.units(enough)) returns time { time <= limit }

    // The other half of the bracket. Neither end is tried until it moves.
    invariant too_little == 0
      or if @time(band, Sabins.units(too_little)) returns time { time > limit }

    middle = too_little + (enough - too_little) / 2
    time = Seconds.from_float(@unrounded_time(band, Sabins.units(middle)), :half_up)

    // There's no time if it's too long to write down.
    if time is some(seconds) and seconds <= limit { enough = middle } else { too_little = middle }
  }

  Sabins.units(enough)
}
