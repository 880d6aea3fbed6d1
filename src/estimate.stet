// Estimates a room at each attendance, and judges it against its targets.
import json { Json }
import ./catalog { Range }
import ./reverberation { Enclosure }
import ./room { Absorption, Case, Room }
import ./units { Band, band_count, band_hz, by_band, Sabins, Seconds }

// `absorption_gap` says how far the room is from passing. It adds up the absorption that's lacking
// or in excess in each miss.
pub data Estimate is Json {
  passes: Bool,
  absorption_gap: Sabins,
  cases: List<CaseEstimate>,
  misses: List<Miss>,
}

pub data CaseEstimate is Json { attendance: Text, people: Int, seconds: [Seconds; band_count] }

pub type Problem = too_long | too_short

pub data Miss is Json {
  attendance: Text,
  hz: Int,
  seconds: Seconds,
  target: Range,
  problem: Problem,
  absorption_gap: Sabins,
}

pub const no_panels: Absorption = [0; band_count]

spec fn is_met(case: Case, times: [Seconds; band_count], band: Band) -> Bool {
  case.target.bands[band].min <= times[band] <= case.target.bands[band].max
}

// How far a case's absorption is from its window, in the smallest units of Sabins.
spec fn band_gap(case: Case, band: Band, added: Absorption) -> Int {
  absorption = case.absorption[band].units + added[band].units
  window = case.windows[band]
  max(window.least.units - absorption, 0) + max(absorption - window.most.units, 0)
}

spec fn case_gap(case: Case, added: Absorption) -> Int {
  range_list(0, band_count).sum(band => band_gap(case, band, added))
}

pub spec fn room_gap(room: Room, added: Absorption) -> Int {
  room.cases.sum(case => case_gap(case, added))
}

// The times are the formula's, for the case's absorption and what's added to it.
spec fn CaseEstimate.is_for(self, enclosure: Enclosure, case: Case, added: Absorption) -> Bool {
  @attendance == case.attendance.name
    and @people == case.attendance.people
    and every band in 0..band_count {
      enclosure.has_time(band, case.absorption[band].units + added[band].units, @seconds[band])
    }
}

// The band's target is missed, and every field of the miss is true to it.
spec fn Miss.reports(
  self,
  case: Case,
  times: [Seconds; band_count],
  band: Band,
  added: Absorption,
) -> Bool {
  @attendance == case.attendance.name
    and @hz == band_hz[band]
    and @seconds == times[band]
    and @target == case.target.bands[band]
    and @absorption_gap.units == band_gap(case, band, added)
    and match @problem {
      :too_long => @seconds > @target.max
      :too_short => @seconds < @target.min
    }
}

spec fn has_no_repeats(misses: [Miss]) -> Bool {
  every at, miss in misses {
    every earlier in 0..at {
      misses[earlier].attendance != miss.attendance or misses[earlier].hz != miss.hz
    }
  }
}

// It has the times for every attendance, and passes just when all of them are in range. It lists
// each that isn't, once, and nothing else.
pub spec fn Estimate.judges(self, room: Room, added: Absorption) -> Bool {
  @cases.size == room.cases.size
    and (every at, case in room.cases { @cases[at].is_for(room.enclosure, case, added) })
    and @passes == (every at, case in room.cases {
      every band in 0..band_count { is_met(case, @cases[at].seconds, band) }
    })
    and (every at, case in room.cases {
      every band in 0..band_count {
        is_met(case, @cases[at].seconds, band)
          or any miss in @misses { miss.reports(case, @cases[at].seconds, band, added) }
      }
    })
    and (every miss in @misses {
      any at, case in room.cases {
        any band in 0..band_count { miss.reports(case, @cases[at].seconds, band, added) }
      }
    })
    and has_no_repeats(@misses)
    and @absorption_gap.units == room_gap(room, added)
}

// `added` is the absorption that panels add, beyond that of the finishes that they hide.
pub fn estimate(room: Room, added: Absorption) -> Estimate {
  claim result.judges(room, added)

  var cases = List<CaseEstimate>(), misses = List<Miss>()
  for done, case in room.cases {
    invariant cases.size == done
    invariant every at in 0..done { cases[at].is_for(room.enclosure, room.cases[at], added) }
    invariant misses.is_empty() == every at in 0..done {
      every band in 0..band_count { is_met(room.cases[at], cases[at].seconds, band) }
    }

    invariant every at in 0..done {
      every band in 0..band_count {
        is_met(room.cases[at], cases[at].seconds, band)
          or any miss in misses { miss.reports(room.cases[at], cases[at].seconds, band, added) }
      }
    }

    invariant every miss in misses {
      any at in 0..done {
        any band in 0..band_count { miss.reports(room.cases[at], cases[at].seconds, band, added) }
      }
    }

    invariant every miss in misses {
      any at in 0..done { miss.attendance == room.cases[at].attendance.name }
    }

    invariant has_no_repeats(misses)

    estimated = estimate_case(room.enclosure, case, added)
    misses.append(misses_in(case, estimated.seconds, added))
    cases.push(estimated)
  }

  Estimate { passes: misses.is_empty(), absorption_gap: total_gap(room, added), cases, misses }
}

pub fn total_gap(room: Room, added: Absorption) -> Sabins {
  claim result.units == room_gap(room, added)

  var total: Sabins = 0
  for case in room.cases {
    for band in 0..band_count { total += gap(case, band, added) }
  }

  total
}

fn gap(case: Case, band: Band, added: Absorption) -> Sabins {
  case.windows[band].gap(case.absorption[band] + added[band])
}

fn estimate_case(enclosure: Enclosure, case: Case, added: Absorption) -> CaseEstimate {
  claim result.is_for(enclosure, case, added)

  CaseEstimate {
    attendance: case.attendance.name,
    people: case.attendance.people,
    seconds: by_band(band => enclosure.time(band, case.absorption[band] + added[band])),
  }
}

fn misses_in(case: Case, times: [Seconds; band_count], added: Absorption) -> List<Miss> {
  claim result.is_empty() == every band in 0..band_count { is_met(case, times, band) }
  claim every band in 0..band_count {
    is_met(case, times, band) or any miss in result { miss.reports(case, times, band, added) }
  }

  claim every miss in result {
    any band in 0..band_count { miss.reports(case, times, band, added) }
  }

  claim every miss in result { miss.attendance == case.attendance.name }
  claim has_no_repeats(result)

  var misses = List<Miss>()
  for band in 0..band_count {
    (seconds, target) = (times[band], case.target.bands[band])
    if target.min <= seconds <= target.max { continue }
    misses.push(Miss {
      attendance: case.attendance.name,
      hz: band_hz[band],
      seconds,
      target,
      problem: if seconds > target.max { :too_long } else { :too_short },
      absorption_gap: gap(case, band, added),
    })
  }

  misses
}
