// The train workings: where each service called, and which services each set of cars ran in turn.
import ./journeys
import ./sheet { Row }
import ./times
import ./words

// How long before a service leaves, and after it arrives, an item may be logged under its name.
const longest_wait_to_leave = 6h
const time_to_log = 18h

// A name as it was written, with the key that it's compared by.
pub type Name { pub readonly text: Text, pub readonly key: Text }
  claim @key == words.key(@text)

pub fn Name.new(text: Str) -> Name { Name { text, key: words.key(text) } }

pub data Call { station: Name, at: Moment }

type Calls = List<Call> where it.size >= 2

// One service on one day. It has several sets of cars if they ran coupled together.
pub type Run {
  pub readonly service: Name,
  pub readonly sets: List<Name>,
  pub readonly calls: Calls,
  line: Int,
}
  claim are_in_order(@calls)

spec fn are_in_order(calls: [Call]) -> Bool {
  every later in 0..calls.size {
    every earlier in 0..later { calls[earlier].at <= calls[later].at }
  }
}

pub fn Run.departs(self) -> Moment { @calls[0].at }

pub fn Run.arrives(self) -> Moment { @calls[@calls.size - 1].at }

pub fn Run.has_set(self, set: Name) -> Bool { @sets.any(each => each.key == set.key) }

pub type Workings {
  // In order of departure. Elsewhere a run is known by its position here.
  pub readonly runs: List<Run>,
  by_set: Map<Text, List<Size>>,
  by_service: Map<Text, List<Size>>,
}
  claim every later in 0..@runs.size {
    every earlier in 0..later { @runs[earlier].departs() <= @runs[later].departs() }
  }
  claim has_every_set(@by_set, @runs)
  claim lists_each_service(@by_service, @runs)

spec fn has_every_set(by_set: Map<Text, List<Size>>, runs: [Run]) -> Bool {
  every run in runs {
    every set in run.sets { by_set.has(set.key) }
  }
}

// Each run is listed under its own service's name, and under no other.
spec fn lists_each_service(by_service: Map<Text, List<Size>>, runs: [Run]) -> Bool {
  (every position, run in runs {
    by_service.get(run.service.key) is some(listed) and listed.has(position)
  })
    and every key, listed in by_service {
      every position in listed { position < runs.size and runs[position].service.key == key }
    }
}

pub fn parse(text: Str) -> Workings {
  var runs = List<Run>()
  for row in sheet.rows(text, ["date", "service", "sets", "calls"]) { runs.push(run_in(row)) }
  runs.sort_by(run => (run.departs(), run.arrives()))

  var by_set = Map<Text, List<Size>>(), by_service = Map<Text, List<Size>>()
  for position, run in runs {
    invariant has_every_set(by_set, runs[..position])
    invariant lists_each_service(by_service, runs[..position])

    by_service.get_or_insert(run.service.key, []).push(position)
    for done, set in run.sets {
      invariant has_every_set(by_set, runs[..position])
      invariant every each in run.sets[..done] { by_set.has(each.key) }

      edit earlier = by_set.get_or_insert(set.key, [])
      if earlier.last() is some(last) and runs[last].arrives() > run.departs() {
        message = "set {set.text} is still on {runs[last].service.text} (line {runs[last].line})"
        fail sheet.Problem { line: run.line, message }
      }

      earlier.push(position)
    }
  }

  Workings { runs, by_set, by_service }
}

fn run_in(row: Row) -> Run {
  var previous = times.parse_day(row.required("date"))
    else fail row.problem("\"date\" should look like 2027-01-05")
  var calls = List<Call>()
  for call in row.parts("calls") {
    invariant are_in_order(calls) and every made in calls { made.at <= previous }

    (station, some(clock)) = call.cut_last(' ') else fail bad_call(row, call)
    reading = times.parse_clock(clock) else fail bad_call(row, call)
    previous = times.following(previous, reading)
      else fail row.problem("\"{call}\" is earlier than the call before it")
    calls.push(Call { station: Name(station), at: previous })
  }

  sets = row.parts("sets").map(set => Name(set))
  if sets.is_empty() { fail row.problem("\"sets\" is empty") }
  Run {
    service: Name(row.required("service")),
    sets,
    calls: Calls.of(calls) else fail row.problem("a service needs two calls or more"),
    line: row.line,
  }
}

fn bad_call(row: Row, call: Str) -> sheet.Problem {
  row.problem("the call \"{call}\" should look like Ashby 08:05")
}

pub fn Workings.has_set(self, set: Name) -> Bool { @by_set.has(set.key) }

// A station's name as it's written for the earliest service to call there, if any does.
pub fn Workings.spelling_of(self, station: Str) -> Text? {
  claim if result is some(name) { words.key(name) == words.key(station) }

  key = words.key(station)
  for run in @runs {
    for call in run.calls {
      if call.station.key == key { return call.station.text }
    }
  }

  none
}

// The runs that this set of cars went on to after the run at `position`, in order.
pub fn Workings.runs_after(self, set: Name, position: Size) -> [Size] {
  diagram = @by_set.get(set.key) else panic("the set came from these workings")
  diagram[diagram.partition_point(run => run <= position)..]
}

// The runs that a service's name means at this time, in order. There can be several, since both
// halves of a divided train may keep the name.
pub fn Workings.runs_named(self, service: Name, moment: Moment) -> List<Size> {
  claim if result.is_empty() {
    every run in @runs { not journeys.answers_to(run, service.key, moment) }
  } else {
    any nearest in @runs {
      journeys.is_nearest(nearest, service.key, moment, @runs) and every position, run in @runs {
        if journeys.shares_name_with(run, nearest) { result.has(position) }
      }
    }
  }

  nearest = @run_near(service, moment) else return []
  namesakes = @by_service.get(service.key) else panic("one of its runs was just found")
  namesakes.filter(run => @runs[run].overlaps(@runs[nearest]))
}

// They also count if one arrives just as the other leaves.
fn Run.overlaps(self, other: Run) -> Bool {
  @departs() <= other.arrives() and other.departs() <= @arrives()
}

// A service's name comes round again each day, so this finds the run that was nearest to the time.
// It may not have left yet, since cleaners go through a train while it waits at the platform.
fn Workings.run_near(self, service: Name, moment: Moment) -> Size? {
  claim if result is some(run) {
    run < @runs.size and journeys.is_nearest(@runs[run], service.key, moment, @runs)
  } else {
    every run in @runs { not journeys.answers_to(run, service.key, moment) }
  }

  (try @by_service.get(service.key))
    .filter(run => @runs[run].is_near(moment))
    .min_by(run => @runs[run].time_from(moment))
}

// This is lopsided, so that an item that's logged in the evening isn't put on tomorrow's train.
fn Run.is_near(self, moment: Moment) -> Bool {
  @departs() - longest_wait_to_leave <= moment <= @arrives() + time_to_log
}

fn Run.time_from(self, moment: Moment) -> Duration {
  max(max(@departs() - moment, moment - @arrives()), 0s)
}
