// Sends passengers round a small generated railway, and checks what they're offered. The model
// counts plain minutes and knows who really rode where. The program only gets the three CSV files.
import ./ledger { Ledger }
import ./matching { Matcher }
import ./queue { Queue }

type Station = ashby | brook | carne | elver
type SetNumber = Int where 0 <= it <= 3
type Tens = Int where 0 <= it <= 7
type Choice = Int where 0 <= it <= 59

// A set's next service. It takes along the set `coupled`, if that's standing at the same station.
data Plan {
  set: SetNumber,
  coupled: SetNumber,
  rest: Tens,
  first: Hop,
  second: Hop?,
  third: Hop?,
  // It takes a name that's in use, if it's under way together with every service of that name.
  shares_name: Bool,
}

data Hop { towards: Choice, time: Tens }
type Plans = List<Plan> where 4 <= it.size <= 12

// Minutes count from the midnight that begins 30 December, so the year ends on the way.
data Stop { station: Station, minute: Int }
data Service { name: Text, sets: List<Int>, stops: List<Stop> }

const minutes_in_a_day = 1440

const dates: List<Text> = [
  "2026-12-30", "2026-12-31", "2027-01-01", "2027-01-02", "2027-01-03", "2027-01-04", "2027-01-05",
]

const opening = 2 * minutes_in_a_day - 90

fn date(minute: Int) -> Text { dates[minute / minutes_in_a_day] }

fn clock(minute: Int) -> Text { "{minute / 60 % 24}:{(minute % 60).zero_pad(2)}" }

fn Service.ends(self) -> Int { @stops[@stops.size - 1].minute }

fn Service.overlaps(self, other: Service) -> Bool {
  @stops[0].minute <= other.ends() and other.stops[0].minute <= @ends()
}

fn timetable(plans: [Plan]) -> List<Service> {
  var standing = List.filled(4, Stop { station: :ashby, minute: opening })
  var services = List<Service>()
  for number, plan in plans {
    var sets: List<Int> = [plan.set]
    if standing[plan.coupled].station == standing[plan.set].station {
      sets.push_unique(plan.coupled)
    }

    ready = sets.map(set => standing[set].minute).max() else panic("it has a set")
    var stop = Stop { station: standing[plan.set].station, minute: ready + 10 * plan.rest }
    var stops: List<Stop> = [stop]
    for planned in [some(plan.first), plan.second, plan.third] {
      hop = planned else continue
      station = Station.all[(Int(stop.station) + 1 + hop.towards % 3) % 4]
      stop = Stop { station, minute: stop.minute + 5 + 5 * hop.time }
      stops.push(stop)
    }

    for set in sets { standing[set] = stop }
    var service = Service { name: "S{number}", sets, stops }
    in_use = services.map(other => other.name).first_where(name => {
      services.all(other => other.name != name or other.overlaps(service))
    })

    if plan.shares_name and in_use is some(name) { service.name = name }
    services.push(service)
  }

  services
}

// If the passenger stays in their seat past the end of `service`, its cars go on as `onward`.
data Leg { service: Service, onward: Service? = none, on: Stop, off: Stop }

fn all_legs(services: [Service]) -> List<Leg> {
  var legs = List<Leg>()
  for number, service in services {
    for position, on in service.stops {
      var passed: List<Station> = [on.station]
      for off in service.stops[position + 1..] {
        if not passed.has(off.station) { legs.push(Leg { service, on, off }) }
        passed.push(off.station)
      }

      // Nobody rides out and back through the station where they got on.
      if passed.size == 1 or passed[1..].has(on.station) { continue }
      for onward in services[number + 1..].filter(later => service.leads_to(later)) {
        var seen = copy passed
        for off in onward.stops {
          if off.station == on.station { break }
          if not seen.has(off.station) { legs.push(Leg { service, onward, on, off }) }
          seen.push(off.station)
        }
      }
    }
  }

  legs
}

fn Service.leads_to(self, later: Service) -> Bool {
  @sets.any(set => later.sets.has(set))
    and later.stops[0].station == @stops[@stops.size - 1].station
    and later.stops[0].minute <= @ends() + 60
}

// The passenger's memory is out by `error` minutes, and the range that they give is `vague` tens.
data Trip { first: Choice, second: Choice?, third: Choice?, error: Error, vague: Tens }
type Error = Int where -20 <= it <= 20
type Trips = List<Trip> where 1 <= it.size <= 4
data Journey { legs: List<Leg>, earliest: Int, latest: Int }

fn Trip.on(self, legs: [Leg]) -> Journey {
  var taken: List<Leg> = [legs[@first % legs.size]]
  for change in [@second, @third] {
    off = taken[taken.size - 1].off
    onward =
      legs.filter(leg => leg.on.station == off.station and 0 <= leg.on.minute - off.minute <= 60)
    if change is some(choice) and not onward.is_empty() { taken.push(onward[choice % onward.size]) }
  }

  recalled = taken[0].on.minute + @error
  Journey { legs: taken, earliest: recalled - 5 * @vague, latest: recalled + 5 * @vague }
}

fn Journey.began(self, legs: [Leg]) -> Int {
  fitting = legs.filter(leg => {
    (leg.on.station, leg.off.station) == (@legs[0].on.station, @legs[0].off.station)
      and @earliest - 20 <= leg.on.minute <= @latest + 20
  })

  max(@earliest, fitting.map(leg => leg.on.minute).min() else panic("its own train fits"))
}

// An item from one of `sets`. If it's logged under a service's name, it came off by that one's end.
// Nobody can tell that it didn't come off one of `namesakes` instead.
data Find {
  train: Text,
  minute: Int,
  sets: List<Int>,
  taken_off_by: Int? = none,
  namesakes: List<Service> = [],
  station: Text = "Depot",
}

// Around every service, something is logged under its name and under each of its sets' numbers.
fn all_finds(services: [Service]) -> List<Find> {
  var finds = List<Find>()
  for service in services {
    (departs, ends) = (service.stops[0].minute, service.ends())
    namesakes = services.filter(other => other.name == service.name and other != service)
    for minute in [departs - 1, departs, ends, ends + 600] {
      train = service.name.lower_ascii()
      finds.push(Find { train, minute, sets: service.sets, taken_off_by: ends, namesakes })
      for set in service.sets {
        finds.push(Find { train: "158 70{set}", minute, sets: [set] })
      }
    }
  }

  finds
}

fn Find.follows(self, leg: Leg) -> Bool {
  @follows_boarding(leg.service, leg.on)
    or (leg.onward is some(onward) and @follows_boarding(onward, onward.stops[0]))
}

fn Find.follows_boarding(self, service: Service, on: Stop) -> Bool {
  is_own = @sets.any(set => service.sets.has(set))
    and not (@taken_off_by is some(minute) and minute <= on.minute)
  is_namesakes = @namesakes.any(other => {
    other.sets.any(set => service.sets.has(set)) and other.ends() > on.minute
  })

  @minute >= on.minute and (is_own or is_namesakes)
}

fn queue_for(services: [Service], finds: [Find], journeys: [Journey]) -> Queue {
  var runs = "date,service,sets,calls\n"
  for service in services.reversed() {
    sets = service.sets.map(set => "15870{set}").join("; ")
    calls = service.stops.map(stop => "{stop.station.name} {clock(stop.minute)}").join("; ")
    runs.add("{date(service.stops[0].minute)},{service.name},{sets},{calls}\n")
  }

  // They share no detail with the claims, so only a route can get them offered.
  var items = "id,found,train,station,kind,details,proof\n"
  for id, find in finds {
    found = "{date(find.minute)} {clock(find.minute)}"
    items.add("I{id},{found},{find.train},{find.station},umbrella,,\n")
  }

  var claims = "id,passenger,contact,date,left,journey,kind,details,proof,send_to\n"
  for id, journey in journeys {
    left = "{date(journey.earliest)},{clock(journey.earliest)}-{clock(journey.latest)}"
    onward = journey.legs.map(leg => leg.off.station.name.upper_ascii()).join("; ")
    claims.add("C{id},Jo,jo,{left},{journey.legs[0].on.station.name}; {onward},brolly,,,Ashby\n")
  }

  matcher = Matcher(lists.parse_items(items), lists.parse_claims(claims), workings.parse(runs))
  Queue(matcher, Ledger.new())
}

test "whatever is found later on a passenger's cars is offered, and nothing from before they left" (
  plans: Plans,
  trips: Trips,
) {
  services = timetable(plans)
  (legs, finds) = (all_legs(services), all_finds(services))
  journeys = trips.map(trip => trip.on(legs))
  queue = queue_for(services, finds, journeys)
  expect queue.matcher.searches.all(search => search.trail.unknown_leg is none)
  offered = Set.of(queue.waiting.map(offer => (offer.item, offer.lost)))
  for lost, journey in journeys {
    began = journey.began(legs)
    for item, find in finds {
      is_offered = offered.has((item, lost))
      ridden = journey.legs.find_where(leg => find.follows(leg))

      // Each hard case has its own `expect`, so that a run reports any that it never reached.
      if find.minute < began {
        expect not is_offered
      } else if ridden is not some(leg) {
        expect not is_offered or legs.any(other => find.follows(other) and journey.is_like(other))
      } else if not find.namesakes.is_empty() {
        expect is_offered  // Several trains ran under its name at once.
      } else if journey.legs[leg].onward is not none {
        expect is_offered  // The passenger rode through, from one service to the next.
      } else if leg > 0 {
        expect is_offered  // It was left after a change of train.
      } else if find.taken_off_by is none {
        expect is_offered  // It was logged by its set's number.
      } else if find.sets.size < journey.legs[leg].service.sets.size {
        expect is_offered  // The train has divided.
      } else if date(find.minute) != date(began) {
        expect is_offered  // Midnight has passed.
      } else {
        expect is_offered
      }
    }
  }
}

// A rough time can't tell the passenger's trains from others between the same stations.
fn Journey.is_like(self, other: Leg) -> Bool {
  other.on.minute >= @earliest - 20
    and @legs.any(leg => (leg.on.station, leg.off.station) == (other.on.station, other.off.station))
}

// The calls that the leg's cars made once the passenger had got off, on services that left within
// a day.
fn Leg.later_calls(self, services: [Service]) -> List<Stop> {
  ridden = @onward else @service
  services
    .filter(other => other.sets.any(set => ridden.sets.has(set)))
    .filter(other => other == ridden or ridden.ends() <= other.stops[0].minute)
    .filter(other => other.stops[0].minute <= @off.minute + minutes_in_a_day)
    .flat_map(other => other.stops.filter(stop => stop.minute >= @off.minute))
}

fn Find.is_within_a_day_of(self, stop: Stop) -> Bool {
  @station == stop.station.name and 0 <= @minute - stop.minute <= minutes_in_a_day
}

test "a station's day runs from every time that a passenger or their cars were there" (
  plans: Plans,
  trips: Trips,
) {
  services = timetable(plans)
  (legs, calls) = (all_legs(services), services.flat_map(service => service.stops))
  journeys = trips.map(trip => trip.on(legs))
  finds = calls.flat_map(stop => [0, minutes_in_a_day, minutes_in_a_day + 1].map(wait => {
    Find { train: "", minute: stop.minute + wait, sets: [], station: stop.station.name }
  }))

  queue = queue_for(services, finds, journeys)
  offered = Set.of(queue.waiting.map(offer => (offer.item, offer.lost)))
  for lost, journey in journeys {
    began = journey.began(legs)
    stated = Stop { station: journey.legs[0].on.station, minute: journey.latest }
    own = journey.legs.map(leg => leg.on) + journey.legs.map(leg => leg.off) + [stated]
    passed = journey.legs.flat_map(leg => leg.later_calls(services))
    for item, find in finds {
      link = queue.matcher.assess(item, lost)?.route
      is_too_late = (calls + [stated]).all(stop => {
        find.station != stop.station.name or find.minute > stop.minute + minutes_in_a_day
      })

      if find.minute < began {
        expect link is none
      } else if own.any(stop => find.is_within_a_day_of(stop)) {
        expect link is some(:own_station) and offered.has((item, lost))
      } else if passed.any(stop => find.is_within_a_day_of(stop)) {
        // A rough time may fit a later train, so it can still be their own station.
        expect link is some(:down_the_line(_) | :own_station)
      } else if is_too_late {
        expect link is some(:unlinked)
      }
    }
  }
}
