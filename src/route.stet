// Works out which trains a passenger may have ridden, and whether an item could have got from
// there to where it was found.
import ./journeys
import ./lists { Claim, Item }
import ./words
import ./workings { Name, Run, Workings }

// How far outside the time that a passenger gave their train may have left.
const leeway = 20m
const longest_change = 1h

// What to allow for a part of the journey that isn't in the workings.
const longest_unknown_leg = 3h

// How long an item may lie at a station before it's handed in there.
const time_to_hand_in = 24h

// Cars are followed on the services that leave within this long after the passenger got off.
const time_to_follow_cars = 24h

// Part of a run, from one of its calls to a later one.
pub data Ride { run: Size, on: Size, off: Size }

// One way to make a leg of a journey, with no change of train. The rides are one and the same,
// unless the cars take another service's name on the way, as where a train divides.
pub data Passage { first: Ride, last: Ride }

// The set of cars at position `set` in the ride's run, once it has gone on to `later` more runs.
pub data Cars { ride: Ride, set: Size, later: Size }

pub type Route =
  // It was found on cars that the passenger rode in.
  | on_cars(Cars)
  // It was handed in where the passenger got on, changed or got off.
  | own_station
  // It was handed in where those cars called after the passenger got off.
  | down_the_line(Cars)
  | unlinked

// Where an item was found, as far as the workings can tell. It counts as found on each of the runs.
pub type Place = on_runs(List<Size>) | on_set(Text) | at_station(Text)

// The place is the ride's own run, a later one of its cars, or one of its sets.
pub spec fn Place.is_on_cars_of(self, ride: Ride, runs: [Run]) -> Bool {
  match self {
    :on_runs(named) => any run in named { journeys.carries_on(run, ride, runs) }
    :on_set(key) => runs.get(ride.run) is some(ridden) and any set in ridden.sets { set.key == key }
    :at_station(_) => false
  }
}

pub spec fn Place.locates(self, item: Item, runs: [Run]) -> Bool {
  opaque

  (if words.key(item.train).is_empty() {
    self is :at_station(key) and key == words.key(item.station)
  })
    and every ride: Ride {
      if journeys.is_later_on_cars(words.key(item.train), item.found, ride, runs) {
        @is_on_cars_of(ride, runs)
      }
    }
}

pub fn place_of(item: Item, day: Workings) -> Place {
  claim result.locates(item, day.runs)

  train = Name(item.train)
  if not train.key.is_empty() {
    named = day.runs_named(train, item.found)
    if not named.is_empty() { return :on_runs(named) }
    if day.has_set(train) { return :on_set(train.key) }
  }

  :at_station(words.key(item.station))
}

// The first and last times that something may have happened, such as the passenger being somewhere.
data Span { first: Moment, last: Moment }

// Whether something that was left at a station in that time could have been handed in at `found`.
fn Span.accounts_for(self, found: Moment) -> Bool { @first <= found <= @last + time_to_hand_in }

// The passenger's time at a station, which is known by its key.
data Stay { station: Text, span: Span }

// A journey from one of its stations to the next, and the trains that fit it.
data Leg { passages: List<Passage>, boarding: Stay, alighting: Stay }

// The calls that the passenger's cars made at a station. `cars` made the first.
data Visit { span: Span, cars: Cars }

// Everywhere that one claim's item may have gone.
pub type Trail {
  pub readonly began: Moment,
  pub readonly rides: List<Ride>,
  // The first leg that no train fits, as the position of the station that it leads to.
  pub readonly unknown_leg: Size?,
  stays: List<Stay>,
  visits: Map<Text, Visit>,
}

pub spec fn has_every_ride(rides: [Ride], legs: Int, lost: Claim, runs: [Run]) -> Bool {
  every leg in 1..legs {
    every passage: Passage {
      if journeys.may_have_taken(passage, leg, lost, runs) {
        rides.has(passage.first) and rides.has(passage.last)
      }
    }
  }
}

spec fn Stay.has(self, station: Str, moment: Moment) -> Bool {
  @station == station and @span.first <= moment <= @span.last
}

pub spec fn Trail.was_at(self, station: Str, moment: Moment) -> Bool {
  any stay in @stays { stay.has(station, moment) }
}

pub spec fn Trail.has_every_stay(self, lost: Claim, runs: [Run]) -> Bool {
  every station: Text {
    every moment: Moment {
      if journeys.may_have_been_at(station, moment, lost, runs) { @was_at(station, moment) }
    }
  }
}

pub fn Trail.new(lost: Claim, day: Workings) -> Trail {
  claim result.began >= lost.earliest
  claim journeys.begins_at(result.began, lost, day.runs)
  claim has_every_ride(result.rides, lost.stations.size, lost, day.runs)
  claim result.has_every_stay(lost, day.runs)

  legs = legs_of(lost, day)
  rides = rides_in(legs.flat_map(leg => leg.passages))
  var visits = Map<Text, Visit>()
  for ride in rides { follow_cars(ride, day, edit visits) }
  Trail {
    began: start_of(lost, legs[0], day),
    rides,
    unknown_leg: legs.find_where(leg => leg.passages.is_empty()).map(position => position + 1),
    stays: stays_on(lost, legs),
    visits,
  }
}

// The leg has every train that the passenger may have taken to the journey's station at position
// `end`, and its stays take in the times that those left and arrived.
spec fn Leg.covers(self, end: Int, lost: Claim, runs: [Run]) -> Bool {
  (every passage: Passage {
    if journeys.may_have_taken(passage, end, lost, runs) { @passages.has(passage) }
  })
    and every station: Text {
      every moment: Moment {
        if journeys.is_an_end_of(end, station, moment, lost, runs) {
          @boarding.has(station, moment) or @alighting.has(station, moment)
        }
      }
    }
}

spec fn Leg.is_first(self, lost: Claim, runs: [Run]) -> Bool {
  @boarding.station == words.key(lost.stations[0])
    and every passage: Passage { @passages.has(passage) == journeys.fits(passage, lost, runs) }
}

// The first leg is looked for around the time that was given, and each other after the one before.
fn legs_of(lost: Claim, day: Workings) -> List<Leg> {
  claim result.size == lost.stations.size - 1 and result[0].is_first(lost, day.runs)
  claim every position, leg in result { leg.covers(position + 1, lost, day.runs) }

  stations = lost.stations.map(station => words.key(station))
  var legs = List<Leg>()
  var leaving = Span { first: lost.earliest - leeway, last: lost.latest + leeway }
  for end in 1..lost.stations.size {
    invariant legs.size == end - 1
    invariant if end == 1 {
      leaving.first == lost.earliest - leeway and leaving.last == lost.latest + leeway
    } else {
      legs[0].is_first(lost, day.runs)
    }

    invariant every position, leg in legs { leg.covers(position + 1, lost, day.runs) }

    // The times to search leave room for a change from any train of the last leg.
    invariant every passage: Passage {
      if journeys.may_have_taken(passage, end - 1, lost, day.runs)
          and day.runs.get(passage.last.run) is some(run)
          and run.calls.get(passage.last.off) is some(arrival) {
        leaving.first <= arrival.at and arrival.at + longest_change <= leaving.last
      }
    }

    (from, to) = (stations[end - 1], stations[end])

    // So they take in every train that the passenger may have caught.
    prove every passage: Passage {
      if journeys.may_have_taken(passage, end, lost, day.runs) {
        journeys.is_between(passage, from, to, leaving.first, leaving.last, day.runs)
      }
    }

    leg = Leg(from, to, leaving, day)
    arrival = leg.alighting.span
    leaving = Span { first: arrival.first, last: arrival.last + longest_change }
    legs.push(leg)
  }

  legs
}

// Finds the trains between two stations, known by their keys, that leave at one of these times.
// If there are none, the passenger may have left at any of them, and taken hours to arrive.
fn Leg.new(start: Text, end: Text, leaving: Span, day: Workings) -> Leg {
  passages = passages_between(start, end, leaving.first, leaving.last, day)
  departures = passages.map(passage => passage.first.leaves(day))
  arrivals = passages.map(passage => passage.last.arrives(day))
  waiting = Span { first: leaving.first, last: departures.max() else leaving.last }
  arriving = Span {
    first: arrivals.min() else leaving.first,
    last: arrivals.max() else (leaving.last + longest_unknown_leg),
  }

  Leg {
    passages,
    boarding: Stay { station: start, span: waiting },
    alighting: Stay { station: end, span: arriving },
  }
}

// A journey begins at the earliest time given, or when the first train leaves, if that's later.
fn start_of(lost: Claim, first_leg: Leg, day: Workings) -> Moment {
  claim result >= lost.earliest
  claim if first_leg.is_first(lost, day.runs) { journeys.begins_at(result, lost, day.runs) }

  first_train = first_leg.passages.map(passage => passage.first.leaves(day)).min()
  max(lost.earliest, first_train else lost.earliest)
}

// The time that was given is a stay of its own, beside the wait for the first train. It may be
// later than every train that fits, and the passenger says that they were there then.
fn stays_on(lost: Claim, legs: [Leg]) -> List<Stay> {
  proved require not legs.is_empty()
  claim every leg in legs { result.has(leg.boarding) and result.has(leg.alighting) }
  claim any stay in result {
    stay.station == legs[0].boarding.station
      and stay.span == Span { first: lost.earliest, last: lost.latest }
  }

  given = Span { first: lost.earliest, last: lost.latest }
  var stays: List<Stay> = [Stay { station: legs[0].boarding.station, span: given }]
  for leg in legs {
    stays.push(leg.boarding)
    stays.push(leg.alighting)
  }

  stays
}

fn rides_in(passages: [Passage]) -> List<Ride> {
  claim every passage in passages { result.has(passage.first) and result.has(passage.last) }

  var rides = List<Ride>()
  for passage in passages {
    rides.push(passage.first)
    if passage.last != passage.first { rides.push(passage.last) }
  }

  rides
}

pub fn Ride.leaves(self, day: Workings) -> Moment { day.runs[@run].calls[@on].at }

pub fn Ride.arrives(self, day: Workings) -> Moment { day.runs[@run].calls[@off].at }

fn passages_between(
  start: Str,
  end: Str,
  from: Moment,
  until: Moment,
  day: Workings,
) -> List<Passage> {
  claim every passage in result {
    journeys.is_between(passage, start, end, from, until, day.runs)
  }

  claim every passage: Passage {
    if journeys.is_between(passage, start, end, from, until, day.runs) { result.has(passage) }
  }

  var passages = List<Passage>()
  for position, run in day.runs {
    if run.departs() > until { break }
    if run.arrives() < from { continue }
    for on, call in run.calls {
      invariant every passage: Passage {
        if journeys.is_between(passage, start, end, from, until, day.runs)
            and (passage.first.run, passage.first.on) < (position, on) {
          passages.has(passage)
        }
      }

      if call.station.key != start or not (from <= call.at <= until) { continue }
      passages.append(passages_from(position, on, end, day))
    }
  }

  passages
}

// The ways to reach `end` without a change, for someone who got on at this run's call `on`.
fn passages_from(position: Size, on: Size, end: Str, day: Workings) -> List<Passage> {
  claim every passage in result {
    passage.first.run == position
      and passage.first.on == on
      and journeys.leads_to(passage, end, day.runs)
  }

  claim every passage: Passage {
    if passage.first.run == position
        and passage.first.on == on
        and journeys.leads_to(passage, end, day.runs) {
      result.has(passage)
    }
  }

  run = day.runs[position]
  if ride_to(position, on, end, day) is some(ride) { return [Passage { first: ride, last: ride }] }

  // Nobody rides out and back through the station where they got on.
  (start, ahead) = (run.calls[on].station.key, run.calls[on + 1..])
  if ahead.is_empty() or calls_at(ahead, start) { return [] }
  first = Ride { run: position, on, off: run.calls.size - 1 }
  var passages = List<Passage>()
  for next in position + 1..day.runs.size {
    onward = day.runs[next]
    if onward.departs() > run.arrives() + longest_change { break }
    if not takes_over(onward, run) { continue }
    last = ride_to(next, 0, end, day) else continue
    if not calls_at(onward.calls[..last.off], start) { passages.push(Passage { first, last }) }
  }

  passages
}

fn ride_to(position: Size, on: Size, end: Str, day: Workings) -> Ride? {
  stops = try day.runs[position].calls[on + 1..].find_where(call => call.station.key == end)
  Ride { run: position, on, off: on + 1 + stops }
}

fn calls_at(calls: [workings.Call], station: Str) -> Bool {
  calls.any(call => call.station.key == station)
}

// Whether `onward` starts where `run` has ended, with any of the same cars.
fn takes_over(onward: Run, run: Run) -> Bool {
  onward.departs() >= run.arrives()
    and onward.calls[0].station.key == run.calls[run.calls.size - 1].station.key
    and run.sets.any(set => onward.sets.any(each => each.key == set.key))
}

// Notes the calls that the ride's cars made once the passenger had got off.
fn follow_cars(ride: Ride, day: Workings, edit visits: Map<Text, Visit>) {
  for set, name in day.runs[ride.run].sets {
    note_calls(day.runs[ride.run].calls[ride.off..], Cars { ride, set, later: 0 }, edit visits)
    for earlier, run in day.runs_after(name, ride.run) {
      if day.runs[run].departs() > ride.arrives(day) + time_to_follow_cars { break }
      note_calls(day.runs[run].calls, Cars { ride, set, later: earlier + 1 }, edit visits)
    }
  }
}

fn note_calls(calls: [workings.Call], cars: Cars, edit visits: Map<Text, Visit>) {
  for call in calls {
    visit = Visit { span: Span { first: call.at, last: call.at }, cars }
    edit known = visits.get_or_insert(call.station.key, visit)
    if call.at < known.span.first { (known.span.first, known.cars) = (call.at, cars) }
    known.span.last = max(known.span.last, call.at)
  }
}

pub spec fn Trail.reaches(self, place: Place, found: Moment, runs: [Run]) -> Bool {
  any ride in @rides { ride.reaches(place, found, runs) }
}

spec fn Ride.reaches(self, place: Place, found: Moment, runs: [Run]) -> Bool {
  place.is_on_cars_of(self, runs)
    and runs.get(@run) is some(run)
    and run.calls.get(@on) is some(boarding)
    and boarding.at <= found
}

// Returns how an item that was found at this time and place could be the passenger's, or none if
// it can't be, because it was found before they set out.
pub fn Trail.route_to(self, place: Place, found: Moment, day: Workings) -> Route? {
  claim if found < @began { result is none }
  claim if found >= @began and @reaches(place, found, day.runs) { result is some(:on_cars(_)) }
  claim if found >= @began and place is :at_station(station) {
    every moment: Moment {
      if @was_at(station, moment) and moment <= found <= moment + 24h {
        result is some(:own_station)
      }
    }
  }

  if found < @began { return none }
  if place is :at_station(station) {
    if @stays.any(stay => stay.station == station and stay.span.accounts_for(found)) {
      return :own_station
    }

    visit = @visits.get(station) else return :unlinked
    return if visit.span.accounts_for(found) { :down_the_line(visit.cars) } else { :unlinked }
  }

  if @shortest_link(place, found, day) is some(cars) { return :on_cars(cars) }

  // An item may be logged long after it was taken off a train.
  is_earlier = place is :on_runs(named) and named.all(run => day.runs[run].arrives() < @began)
  if is_earlier { none } else { :unlinked }
}

fn Trail.shortest_link(self, place: Place, found: Moment, day: Workings) -> Cars? {
  claim if @reaches(place, found, day.runs) { result is not none }

  var best: Cars? = none
  for ride in @rides {
    if found < ride.leaves(day) { continue }
    spec had_one = best is not none
    for set, name in day.runs[ride.run].sets {
      invariant if had_one { best is not none }
      invariant every each in day.runs[ride.run].sets[..set] {
        if place.is_on(each, ride, day.runs) { best is not none }
      }

      later = runs_until(place, found, ride, name, day) else continue
      if best is some(known) and known.later <= later { continue }
      best = Cars { ride, set, later }
    }
  }

  best
}

// The place is this set, or a run that it was part of, from the ride's on.
spec fn Place.is_on(self, set: Name, ride: Ride, runs: [Run]) -> Bool {
  opaque

  match self {
    :on_runs(named) => any position in named {
      position >= ride.run
        and runs.get(position) is some(run)
        and run.sets.any(each => each.key == set.key)
    }
    :on_set(key) => key == set.key
    :at_station(_) => false
  }
}

// Counts the runs that the set began between the ride and the find. It's none if the item wasn't
// found on that set, or was found on one of its earlier runs.
fn runs_until(place: Place, found: Moment, ride: Ride, set: Name, day: Workings) -> Size? {
  claim if place.is_on(set, ride, day.runs) { result is not none }

  match place {
    :on_runs(named) => {
      first = try named.first_where(run => run >= ride.run and day.runs[run].has_set(set))
      day.runs_after(set, ride.run).partition_point(next => next <= first)
    }
    :on_set(key) if key == set.key =>
      day.runs_after(set, ride.run).partition_point(next => day.runs[next].departs() <= found)
    else => none
  }
}
