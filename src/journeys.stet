// What NOTES.md's rules mean by a journey, for claims to use. None of this runs.
//
// It's written from the lists and the runs alone. It shares no function or limit with route.stet,
// so that a slip there can't change the rule too.
import ./lists { Claim, Item }
import ./route { Passage, Ride }
import ./words
import ./workings { Run }

// The ride is from one of its run's calls to the next at the station whose key is `end`.
pub spec fn is_ride_to(ride: Ride, end: Str, runs: [Run]) -> Bool {
  runs.get(ride.run) is some(run)
    and ride.on < ride.off < run.calls.size
    and run.calls[ride.off].station.key == end
    and every stop in ride.on + 1..ride.off { run.calls[stop].station.key != end }
}

// Some of the first run's cars leave again within an hour, from where it ended, as the second.
pub spec fn goes_on_as(run: Run, next: Run) -> Bool {
  (arrival, departure) = (run.calls[run.calls.size - 1], next.calls[0])
  departure.station.key == arrival.station.key
    and arrival.at <= departure.at <= arrival.at + 1h
    and any set in run.sets { next.sets.any(each => each.key == set.key) }
}

// The first ride's run ends short of `end`, and its cars go on there as the last ride's. They don't
// come back through the station where the passenger got on.
pub spec fn runs_through(first: Ride, last: Ride, end: Str, runs: [Run]) -> Bool {
  run = runs.get(first.run) else return false
  next = runs.get(last.run) else return false
  if not (first.on < first.off and first.off == run.calls.size - 1) { return false }
  start = run.calls[first.on].station.key
  first.run < last.run
    and goes_on_as(run, next)
    and last.on == 0
    and is_ride_to(last, end, runs)
    and (every call in run.calls[first.on + 1..] {
      call.station.key != start and call.station.key != end
    })
    and every call in next.calls[..last.off] { call.station.key != start }
}

pub spec fn leads_to(passage: Passage, end: Str, runs: [Run]) -> Bool {
  if passage.first == passage.last {
    is_ride_to(passage.first, end, runs)
  } else {
    runs_through(passage.first, passage.last, end, runs)
  }
}

// The passage is from the station whose key is `start` to `end`, and it leaves at some time from
// `from` to `until`.
pub spec fn is_between(
  passage: Passage,
  start: Str,
  end: Str,
  from: Moment,
  until: Moment,
  runs: [Run],
) -> Bool {
  runs.get(passage.first.run) is some(run)
    and run.calls.get(passage.first.on) is some(boarding)
    and boarding.station.key == start
    and from <= boarding.at <= until
    and leads_to(passage, end, runs)
}

// The passage is the journey's first leg, and leaves within 20 minutes of the time given.
pub spec fn fits(passage: Passage, lost: Claim, runs: [Run]) -> Bool {
  (start, end) = (words.key(lost.stations[0]), words.key(lost.stations[1]))
  is_between(passage, start, end, lost.earliest - 20m, lost.latest + 20m, runs)
}

// A journey begins at the earliest time given, or when the first train that fits leaves, if there
// is one and that's later.
pub spec fn has_begun(lost: Claim, moment: Moment, runs: [Run]) -> Bool {
  opaque

  if moment < lost.earliest { return false }
  if not any passage: Passage { fits(passage, lost, runs) } { return true }
  any passage: Passage {
    fits(passage, lost, runs) and runs[passage.first.run].calls[passage.first.on].at <= moment
  }
}

pub spec fn begins_at(began: Moment, lost: Claim, runs: [Run]) -> Bool {
  every moment: Moment { has_begun(lost, moment, runs) == (moment >= began) }
}

// The passage may be the one that reached the journey's station at position `leg`. Each change on
// the way there took an hour at most.
pub spec fn may_have_taken(passage: Passage, leg: Int, lost: Claim, runs: [Run]) -> Bool {
  decreases leg

  if not (1 <= leg < lost.stations.size) { return false }
  if leg == 1 { return fits(passage, lost, runs) }
  (start, end) = (words.key(lost.stations[leg - 1]), words.key(lost.stations[leg]))
  any previous: Passage {
    may_have_taken(previous, leg - 1, lost, runs)
      and runs.get(previous.last.run) is some(run)
      and run.calls.get(previous.last.off) is some(arrival)
      and is_between(passage, start, end, arrival.at, arrival.at + 1h, runs)
  }
}

// An item that was found at this time can be logged under the run's name, whose key is `train`.
pub spec fn answers_to(run: Run, train: Str, found: Moment) -> Bool {
  run.service.key == train
    and run.calls[0].at - 6h <= found <= run.calls[run.calls.size - 1].at + 18h
}

spec fn time_apart(run: Run, found: Moment) -> Duration {
  max(max(run.calls[0].at - found, found - run.calls[run.calls.size - 1].at), 0s)
}

pub spec fn is_nearest(run: Run, train: Str, found: Moment, runs: [Run]) -> Bool {
  answers_to(run, train, found) and every other in runs {
    if answers_to(other, train, found) { time_apart(run, found) <= time_apart(other, found) }
  }
}

// The two have one name and are both under way at some moment, as a divided train's halves may be.
pub spec fn shares_name_with(run: Run, other: Run) -> Bool {
  (ends, other_ends) = (run.calls[run.calls.size - 1].at, other.calls[other.calls.size - 1].at)
  run.service.key == other.service.key
    and max(run.calls[0].at, other.calls[0].at) <= min(ends, other_ends)
}

// The run at `position` is the ride's own, or a later one that had any of the same cars.
pub spec fn carries_on(position: Int, ride: Ride, runs: [Run]) -> Bool {
  runs.get(position) is some(run)
    and runs.get(ride.run) is some(ridden)
    and (position == ride.run or run.calls[0].at > ridden.calls[0].at)
    and any set in ridden.sets { run.sets.any(each => each.key == set.key) }
}

// The find was after the ride began, and `train` is the key of a service that its cars ran then or
// later. If it isn't a service's, it's the key of one of the ride's sets.
pub spec fn is_later_on_cars(train: Str, found: Moment, ride: Ride, runs: [Run]) -> Bool {
  ridden = runs.get(ride.run) else return false
  boarding = ridden.calls.get(ride.on) else return false
  if train.is_empty() or found < boarding.at { return false }
  if not any run in runs { answers_to(run, train, found) } {
    return any set in ridden.sets { set.key == train }
  }

  every nearest in runs {
    if is_nearest(nearest, train, found, runs) {
      any position, run in runs {
        shares_name_with(run, nearest) and carries_on(position, ride, runs)
      }
    }
  }
}

// The item was found, once the journey had begun, on cars that the passenger may have ridden in.
pub spec fn may_have_left(item: Item, lost: Claim, runs: [Run]) -> Bool {
  opaque

  has_begun(lost, item.found, runs) and any leg in 1..lost.stations.size {
    any passage: Passage {
      may_have_taken(passage, leg, lost, runs)
        and (is_later_on_cars(words.key(item.train), item.found, passage.first, runs)
          or is_later_on_cars(words.key(item.train), item.found, passage.last, runs))
    }
  }
}

// The passenger may have been at the station whose key is `station` at this moment, since it's the
// time that they gave, or a train that they may have taken left or arrived then.
pub spec fn may_have_been_at(station: Str, moment: Moment, lost: Claim, runs: [Run]) -> Bool {
  (station == words.key(lost.stations[0]) and lost.earliest <= moment <= lost.latest)
    or any leg in 1..lost.stations.size { is_an_end_of(leg, station, moment, lost, runs) }
}

pub spec fn is_an_end_of(leg: Int, station: Str, moment: Moment, lost: Claim, runs: [Run]) -> Bool {
  1 <= leg < lost.stations.size and any passage: Passage {
    may_have_taken(passage, leg, lost, runs)
      and ((station == words.key(lost.stations[leg - 1])
          and is_call_at(moment, passage.first.run, passage.first.on, runs))
        or (station == words.key(lost.stations[leg])
          and is_call_at(moment, passage.last.run, passage.last.off, runs)))
  }
}

spec fn is_call_at(moment: Moment, position: Int, stop: Int, runs: [Run]) -> Bool {
  runs.get(position) is some(run) and run.calls.get(stop) is some(call) and call.at == moment
}

// The item was found at a station, once the journey had begun, and within a day after the passenger
// may have been there.
pub spec fn may_have_dropped(item: Item, lost: Claim, runs: [Run]) -> Bool {
  opaque

  words.key(item.train).is_empty() and has_begun(lost, item.found, runs) and any moment: Moment {
    may_have_been_at(words.key(item.station), moment, lost, runs)
      and moment <= item.found <= moment + 24h
  }
}
