// Estimates a room at each attendance, and judges it against its targets.
import json { Json }
import ./catalog { Range }
import ./reverberation { Enclosure }
import ./room { Absorption, Case, Room }
import ./units { Band, band_count, band_hz, by_band, Sabins, Seconds }

// `absorption_gap` says how far the room is from passing. It adds up the absorption that's lacking
// or in excess in each miss.
pub data Estimate is Json {
  passes: Bool,
  absorption_gap: Sabins,
  cases: List<CaseEstimate>,
  misses: List<Miss>,
}

pub data CaseEstimate is Json { attendance: Text, people: Int, seconds: [Seconds; band_count] }

pub type Problem = too_long | too_short

pub data Miss is Json {
  attendance: Text,
  hz: Int,
  seconds: Seconds,
  target: Range,
  problem: Problem,
  absorption_gap: Sabins,
}

pub const no_panels: Absorption = [0; band_count]

spec fn is_met(case: Case, times: [Seconds; band_count], band: Band) -> Bool {
  case.target.bands[band].min <= times[band] <= case.target.bands[band].max
}

spec fn is_listed(case: Case, times: [Seconds; band_count], band: Band, misses: [Miss]) -> Bool {
  any miss in misses {
    miss.attendance == case.attendance.name
      and miss.hz == band_hz[band]
      and miss.seconds == times[band]
  }
}

// It has times for every attendance, passes just when all of them are in range, and lists each that
// isn't.
pub spec fn Estimate.judges(self, room: Room) -> Bool {
  @cases.size == room.cases.size
    and (every at, case in room.cases { @cases[at].attendance == case.attendance.name })
    and @passes == (every at, case in room.cases {
      every band in 0..band_count { is_met(case, @cases[at].seconds, band) }
    })
    and every at, case in room.cases {
      every band in 0..band_count {
        is_met(case, @cases[at].seconds, band) or is_listed(case, @cases[at].seconds, band, @misses)
      }
    }
}

// `added` is the absorption that panels add, beyond that of the finishes that they hide.
pub fn estimate(room: Room, added: Absorption) -> Estimate {
  claim result.judges(room)
  claim result.absorption_gap == total_gap(room, added)

  var cases = List<CaseEstimate>(), misses = List<Miss>()
  for case in room.cases {
    estimated = estimate_case(room.enclosure, case, added)
    misses.append(misses_in(case, estimated.seconds, added))
    cases.push(estimated)
  }

  Estimate { passes: misses.is_empty(), absorption_gap: total_gap(room, added), cases, misses }
}

pub fn total_gap(room: Room, added: Absorption) -> Sabins {
  var total: Sabins = 0
  for case in room.cases {
    for band in 0..band_count { total += gap(case, band, added) }
  }

  total
}

fn gap(case: Case, band: Band, added: Absorption) -> Sabins {
  case.windows[band].gap(case.absorption[band] + added[band])
}

fn estimate_case(enclosure: Enclosure, case: Case, added: Absorption) -> CaseEstimate {
  CaseEstimate {
    attendance: case.attendance.name,
    people: case.attendance.people,
    seconds: by_band(band => enclosure.time(band, case.absorption[band] + added[band])),
  }
}

fn misses_in(case: Case, times: [Seconds; band_count], added: Absorption) -> List<Miss> {
  claim result.is_empty() == every band in 0..band_count { is_met(case, times, band) }
  claim every band in 0..band_count {
    is_met(case, times, band) or is_listed(case, times, band, result)
  }

  var misses = List<Miss>()
  for band in 0..band_count {
    (seconds, target) = (times[band], case.target.bands[band])
    if target.min <= seconds <= target.max { continue }
    misses.push(Miss {
      attendance: case.attendance.name,
      hz: band_hz[band],
      seconds,
      target,
      problem: if seconds > target.max { :too_long } else { :too_short },
      absorption_gap: gap(case, band, added),
    })
  }

  misses
}
