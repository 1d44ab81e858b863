// Says in a clerk's words what a pair is, and why it's offered.
import ./lists { Claim, Item }
import ./matching { Matcher, Offer }
import ./route { Cars, Route }
import ./times
import ./workings { Run, Workings }

// A longer chain of services is shortened to its end.
const services_to_name = 3

pub fn route_in_brief(link: Route) -> Text {
  match link {
    :on_cars(cars) if cars.later == 0 => "same train"
    :on_cars(cars) => "{cars.later.with_noun("service", "services")} on"
    :own_station => "own station"
    :down_the_line(_) => "down the line"
    :unlinked => "no route"
  }
}

pub fn journey(lost: Claim) -> Text {
  until = if lost.latest == lost.earliest { "" } else { "-{times.clock(lost.latest)}" }
  "{times.day_and_clock(lost.earliest)}{until} {lost.stations.join(" → ")}"
}

pub fn why_unmatched(matcher: Matcher, lost: Size) -> Text {
  leg = matcher.searches[lost].trail.unknown_leg else return "Nothing found"
  stations = matcher.claims[lost].stations
  "No train: {stations[leg - 1]} → {stations[leg]}"
}

pub fn finding(item: Item) -> Text {
  place = if item.train.is_empty() { "at the station" } else { "on {item.train}" }
  "Found {times.day_and_clock(item.found)} {place}"
}

// The way from the passenger's seat to the find, a step to a line.
pub fn route_steps(matcher: Matcher, offer: Offer) -> List<Text> {
  item = matcher.items[offer.item]
  match offer.route {
    :on_cars(cars) => cars_steps(cars, matcher.day) + ["{finding(item)}, in those cars."]
    :own_station => ["Handed in at {item.station}, which is on the passenger's journey."]
    :down_the_line(cars) =>
      cars_steps(cars, matcher.day) + ["Handed in at {item.station}, after those cars called."]
    :unlinked if matcher.searches[offer.lost].trail.rides.is_empty() => [
      "No train in the workings fits the journey. Check its stations and time.",
    ]
    :unlinked => ["The workings don't link the journey to where this was found."]
  }
}

fn cars_steps(cars: Cars, day: Workings) -> List<Text> {
  run = day.runs[cars.ride.run]
  (on, off) = (run.calls[cars.ride.on], run.calls[cars.ride.off])
  ride = "Rode {run.service.text}, {call_text(on)} → {call_text(off)}."
  if cars.later == 0 { return [ride] }

  set = run.sets[cars.set]
  later = day.runs_after(set, cars.ride.run)[..cars.later]
  shown = later.last_items(if later.size > services_to_name { 1 } else { later.size })
  skipped = if shown.size < later.size { "{later.size - 1} other services, then " } else { "" }
  names = shown.map(next => destination(day.runs[next])).join(", ")
  [ride, "Set {set.text} then ran {skipped}{names}."]
}

fn call_text(call: workings.Call) -> Text { "{call.station.text} {times.clock(call.at)}" }

fn destination(run: Run) -> Text {
  "{run.service.text} to {run.calls[run.calls.size - 1].station.text}"
}

// Such as "duck (1 of 5), green (2 of 5)", which counts the items of the same kind.
pub fn shared_details(matcher: Matcher, offer: Offer) -> Text {
  clues = matcher.shared_clues(offer)
  if clues.is_empty() { return "no details" }
  out_of = matcher.searches[offer.lost].same_kind.size
  clues.map(clue => "{clue.word} ({clue.count} of {out_of})").join(", ")
}
