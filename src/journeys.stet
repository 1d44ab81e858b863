// What NOTES.md's rules mean by a journey, for claims to use. None of this runs.
//
// It's written from the lists and the runs alone. It shares no function or limit with route.stet,
// so that a slip there can't change the rule too.
import ./lists { Claim }
import ./route { Ride }
import ./words
import ./workings { Run }

// The ride is from a call at the station whose key is `start` to the run's next call at `end`, and
// it leaves at some time from `from` to `until`.
pub spec fn is_between(
  ride: Ride,
  start: Str,
  end: Str,
  from: Moment,
  until: Moment,
  runs: [Run],
) -> Bool {
  runs.get(ride.run) is some(run)
    and ride.on < ride.off < run.calls.size
    and run.calls[ride.on].station.key == start
    and run.calls[ride.off].station.key == end
    and from <= run.calls[ride.on].at <= until
    and every stop in ride.on + 1..ride.off { run.calls[stop].station.key != end }
}

// The ride is the journey's first leg, and leaves within 20 minutes of the time given.
pub spec fn fits(ride: Ride, lost: Claim, runs: [Run]) -> Bool {
  (start, end) = (words.key(lost.stations[0]), words.key(lost.stations[1]))
  is_between(ride, start, end, lost.earliest - 20m, lost.latest + 20m, runs)
}

// A journey begins at the earliest time given, or when the first train that fits leaves, if there
// is one and that's later.
pub spec fn has_begun(lost: Claim, moment: Moment, runs: [Run]) -> Bool {
  opaque

  if moment < lost.earliest { return false }
  if not any ride: Ride { fits(ride, lost, runs) } { return true }
  any ride: Ride {
    fits(ride, lost, runs) and runs[ride.run].calls[ride.on].at <= moment
  }
}

pub spec fn begins_at(began: Moment, lost: Claim, runs: [Run]) -> Bool {
  every moment: Moment { has_begun(lost, moment, runs) == (moment >= began) }
}
