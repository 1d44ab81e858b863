import ./samples { a_claim, an_item, sample_workings }

fn steps(lost: Claim, item: Item, day: Workings) -> List<Text> {
  matcher = Matcher([item], [lost], day)
  route_steps(matcher, matcher.assess(0, 0) else panic("it was found after the journey"))
}

test "each kind of route is spelled out" {
  lost = a_claim("08:20", "Brook End; Carne")
  expect steps(lost, an_item("12:00", "", "Dunmere"), sample_workings()) == [
    "Rode 1A10, Brook End 08:20 → Carne 08:45.",
    "Set 158701 then ran 2D11 to Dunmere.",
    "Handed in at Dunmere, after those cars called.",
  ]
  expect steps(lost, an_item("12:00", "", "Carne"), sample_workings())
    == ["Handed in at Carne, which is on the passenger's journey."]
  expect steps(lost, an_item("12:00", "1A14"), sample_workings())[0].contains("don't link")
}

test "a journey that fits no train says so" {
  lines = steps(a_claim("08:00", "Ashbee; Carne"), an_item("12:00", "1A10"), sample_workings())
  expect lines[0].starts_with("No train in the workings fits")
}

test "a long chain of services is shortened" {
  item = an_item("2027-01-06 07:15", "1A01")
  expect steps(a_claim("06:35", "Ashby; Carne"), item, sample_workings())[1]
    == "Set 170301 then ran 4 other services, then 1A01 to Ashby."
}

fn reason(journey: Str) -> Text {
  why_unmatched(Matcher([], [a_claim("08:00", journey)], sample_workings()), 0)
}

test reason {
  "Ashby; Carne; Elver"     => "Nothing found"
  "Ashby; Farley Sands"     => "Nothing found"
  "Ashbee; Carne; Elver"    => "No train: Ashbee → Carne"
  "Ashby; Carne; Elva"      => "No train: Carne → Elva"
  "Ashby; Karne; Elver"     => "No train: Ashby → Karne"
  "Ashby; Carne; Brook End" => "No train: Carne → Brook End"
}
