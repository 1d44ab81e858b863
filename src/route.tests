import ./samples { a_claim, an_item, at, sample_workings }

// Describes the route from a journey to a find, on the sample's workings.
fn link(left: Str, journey: Str, found: Str, train: Str, station: Str) -> Text {
  day = sample_workings()
  item = an_item(found, train, station)
  trail = Trail(a_claim(left, journey), day)
  match trail.route_to(place_of(item, day), item.found, day) else return "never" {
    :on_cars(cars) => "on {cars.describe(day)}"
    :own_station => "own station"
    :down_the_line(cars) => "passed by {cars.describe(day)}"
    :unlinked => "unlinked"
  }
}

fn Cars.describe(self, day: Workings) -> Text {
  run = day.runs[@ride.run]
  "{run.service.text}/{run.sets[@set].text}+{@later}"
}

test "an item is followed along the services that the cars ran next" {
  expect link("08:00", "Ashby; Carne", "08:50", "1A10", "Carne") == "on 1A10/158701+0"
  expect link("08:00", "Ashby; Carne", "09:42", "2F11", "Elver") == "on 1A10/158702+1"
  expect link("08:00", "Ashby; Carne", "10:58", "1A15", "Ashby") == "on 1A10/158701+2"
  expect link("08:00", "Ashby; Carne", "09:15", "1A09", "Ashby") == "unlinked"
}

test "cars that were never coupled to the passenger's aren't followed" {
  expect link("09:00", "Carne; Elver", "10:58", "1A15", "Ashby") == "unlinked"
}

test "an item from a depot is followed by its set's number, across midnight" {
  expect link("23:50", "Brook End; Carne", "2027-01-06 01:30", "170301", "X") == "on 1A40/170301+0"
  expect link("23:50", "Brook End; Carne", "2027-01-06 08:00", "170301", "X") == "on 1A40/170301+1"
}

test "each train of a journey with a change counts, once the passenger is on it" {
  expect link("08:00", "Ashby; Carne; Elver", "10:45", "2F14", "Carne") == "on 2F11/158702+1"
  expect link("08:00", "Dunmere; Carne; Elver", "09:42", "2F11", "Carne") == "on 2F11/158702+0"
  expect link("08:00", "Dunmere; Carne; Elver", "08:57", "2F11", "Carne") == "unlinked"
  expect link("07:00", "Abroad; Carne; Elver", "09:42", "2F11", "Carne") == "on 2F11/158702+0"
}

test "a passenger who stays in their seat is followed when the cars go on under another name" {
  expect link("08:00", "Ashby; Farley Sands", "08:50", "1A10", "X") == "on 1A10/158701+0"
  expect link("08:00", "Ashby; Farley Sands", "09:42", "2F11", "X") == "on 2F11/158702+0"
  expect link("08:00", "Ashby; Farley Sands", "10:45", "2F14", "X") == "on 2F11/158702+1"
  expect link("08:00", "Ashby; Farley Sands", "08:04", "", "Ashby") == "never"
}

// Whether Y counts for a passenger from B to D who got on X at 08:00.
fn is_ridden_through(set: Str, calls: Str) -> Bool {
  day = workings.parse("""
    date,service,sets,calls
    2027-01-05,X,1,B 08:00; C 09:00
    2027-01-05,Y,{set},{calls}
    """)
  Trail(a_claim("08:00", "B; D"), day).rides.any(ride => day.runs[ride.run].service.text == "Y")
}

test is_ridden_through {
  "1", "C 09:00; D 11:00"          => true
  "1", "C 10:00; D 11:00"          => true
  "1", "C 10:01; D 11:00"          => false
  "2", "C 09:00; D 11:00"          => false
  "1", "E 09:30; D 11:00"          => false
  "1", "C 09:00; B 10:00; D 11:00" => false
}

test "a train fits if it left within twenty minutes of the time, and in the right direction" {
  expect link(each("07:45", "08:25"), "Ashby; Carne", "08:50", "1A10", "X") == "on 1A10/158701+0"
  expect link(each("07:44", "08:26"), "Ashby; Carne", "08:50", "1A10", "X") == "unlinked"
  expect link("08:20", "Brook End; Ashby", "08:50", "1A10", "X") == "unlinked"
}

test "an item that's handed in at a station is linked once the passenger or the cars got there" {
  expect link("08:00", "Ashby; Carne", "08:10", "", "ashby") == "own station"
  expect link("08:00", "Ashby; Carne", "09:05", "9Z99", "Carne") == "own station"
  expect link("08:00", "Ashby; Carne", "08:30", "", "Carne") == "unlinked"
  expect link("08:00", "Ashby; Carne", "09:30", "", "Dunmere") == "passed by 1A10/158701+1"
  expect link("08:00", "Ashby; Carne", "09:20", "", "Dunmere") == "unlinked"
  expect link("08:00", "Ashby; Carne", "2027-01-09 09:00", "", "Carne") == "unlinked"
}

test "an item found before the journey began has no route" {
  // The only train that fits leaves at 08:05.
  expect link("08:00", "Ashby; Carne", each("07:59", "08:04"), "1A10", "Ashby") == "never"
  expect link("08:00", "Ashby; Carne", "08:05", "1A10", "Ashby") == "on 1A10/158701+0"
  expect link("08:15", "Ashby; Carne", "08:10", "1A10", "Ashby") == "never"
  expect link("08:15", "Nowhere; Carne", "08:14", "", "Carne") == "never"
}

test "an item from a train that ended before the journey has no route, however late it's logged" {
  expect link("08:00", "Dunmere; Carne", each("11:00", "23:30"), "1A06", "Dunmere") == "never"
}

test "a morning train's item is still followed when it's logged at the end of the day" {
  expect link("08:00", "Ashby; Carne", "23:30", "1A10", "X") == "on 1A10/158701+0"
}

// Whether a train that leaves B at this time counts for a passenger who left at 08:00.
fn connects(journey: Str, leaves: Str) -> Bool {
  day = workings.parse("""
    date,service,sets,calls
    2027-01-05,X,1,A 08:00; B 09:00
    2027-01-05,Y,2,B {leaves}; C 14:00
    """)
  Trail(a_claim("08:00", journey), day).rides.any(ride => day.runs[ride.run].service.text == "Y")
}

test connects {
  "A; B; C", "08:59"      => false
  "A; B; C", "09:00"      => true
  "A; B; C", "10:00"      => true
  "A; B; C", "10:01"      => false
  "Abroad; B; C", "07:39" => false
  "Abroad; B; C", "07:40" => true
  "Abroad; B; C", "12:20" => true
  "Abroad; B; C", "12:21" => false
}

test "a station's item is linked for a day, and only if the passenger or the cars went there" {
  expect link("08:00", "Ashby; Carne", "2027-01-06 08:45", "", "Carne") == "own station"
  expect link("08:00", "Ashby; Carne", "09:30", "", "Elsewhere") == "unlinked"

  // The cars last called there at 10:40.
  found = each("2027-01-06 08:46", "2027-01-06 10:40")
  expect link("08:00", "Ashby; Carne", found, "", "Carne") == "passed by 1A10/158701+0"
  expect link("08:00", "Ashby; Carne", "2027-01-06 10:41", "", "Carne") == "unlinked"
}

test "a passenger's own station counts until a day after the last time that they may have been there" {
  (left, journey, station, last) = each(
    ("08:00", "Ashby; Carne", "Ashby", "08:05"),  // The train left after the time given.
    ("08:15", "Ashby; Carne", "Ashby", "08:15"),  // It left before.
    ("08:00", "Ashby; Carne; Elver", "Carne", "09:00"),
    ("06:35", "Ashby; Dunmere; Ashby", "Ashby", "09:10"),
    // No train fits these legs.
    ("08:00", "Abroad; Carne", "Abroad", "08:20"),
    ("08:00", "Abroad; Carne", "Carne", "11:20"),
    ("08:00", "Ashby; Carne; Abroad", "Carne", "09:45"),
  )
  day = sample_workings()
  trail = Trail(a_claim(left, journey), day)
  (place, day_later) = (place_of(an_item(last, "", station), day), at(last) + 24h)
  expect trail.route_to(place, day_later, day) is some(:own_station)
  expect trail.route_to(place, day_later + 1m, day) is not some(:own_station)
}

test "when both halves of a train reach a station, it's linked from the first to get there" {
  day = workings.parse("""
    date,service,sets,calls
    2027-01-05,X,1; 2,A 08:00; B 09:00
    2027-01-05,Y,1,B 09:10; C 12:00
    2027-01-05,Z,2,B 09:20; C 10:00
    """)
  found = Trail(a_claim("08:00", "A; B"), day).route_to(:at_station("c"), at("10:05"), day)
  expect found is some(:down_the_line(cars)) and cars.describe(day) == "X/2+1"
}

test "of two runs that a name means, the route is by the one that's fewer services on" {
  day = workings.parse("""
    date,service,sets,calls
    2027-01-05,W,1; 2,A 08:00; B 09:00
    2027-01-05,Y,1,B 09:05; C 09:10
    2027-01-05,X,1,C 09:20; D 10:30
    2027-01-05,X,2,B 09:30; E 10:00
    """)
  item = an_item("10:35", "X")
  found = Trail(a_claim("08:00", "A; B"), day).route_to(place_of(item, day), item.found, day)
  expect found is some(:on_cars(cars)) and cars.describe(day) == "W/2+1"
}

// Three sets each run once as X, on lines of their own.
type Hour = Int where 8 <= it <= 13
type Logged = Int where 8 <= it <= 16
data Spell { leaves: Hour, takes: Hours }
type Hours = Int where 1 <= it <= 2

fn Spell.ends(self) -> Int { @leaves + @takes }

test "a name means its nearest run and those that overlap or touch it, and no other" (
  spells: [Spell; 3],
  logged: Logged,
  set_out: Hour,
) {
  var text = "date,service,sets,calls\n"
  for set, spell in spells {
    text.add("2027-01-05,X,{set},From {set} {spell.leaves}:00; To {set} {spell.ends()}:00\n")
  }

  day = workings.parse(text)
  item = an_item("{logged}:00", "X")
  nearest = spells.min_by(spell => {
    (max(max(spell.leaves - logged, logged - spell.ends()), 0), spell.leaves, spell.ends())
  }) else panic("there are three")

  meant = spells.filter(spell => spell.leaves <= nearest.ends() and nearest.leaves <= spell.ends())
  for set, spell in spells {
    trail = Trail(a_claim("{spell.leaves}:00", "From {set}; To {set}"), day)
    is_linked = trail.route_to(place_of(item, day), item.found, day) is some(:on_cars(_))
    expect is_linked == (meant.has(spell) and spell.leaves <= logged)
  }

  stranger = Trail(a_claim("{set_out}:00", "Here; There"), day)
  is_left_out = stranger.route_to(place_of(item, day), item.found, day) is none
  expect is_left_out == (logged < set_out or meant.all(spell => spell.ends() < set_out))
}
