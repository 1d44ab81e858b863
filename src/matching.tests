import ./samples { a_claim, an_item, at, sample_claims, sample_items, sample_workings, umbrella }

test "each of the sample's claims is offered its likeliest item first" {
  matcher = Matcher(sample_items(), sample_claims(), sample_workings())
  offers = matcher.offers()
  best = List.filled_by(matcher.claims.size, lost => {
    offer = offers.first_where(each => each.lost == lost) else return "none"
    "{matcher.items[offer.item].id}"
  })

  expect best == ["I2", "I4", "I6", "I8", "I9", "I5", "I10", "I3", "none"]
  expect offers.map(offer => -offer.score()).is_sorted()
}

fn found_on(train: Str, details: Str) -> Item {
  Item { ..an_item("11:00", train), description: umbrella(details) }
}

// The positions of the items that are offered to someone who left Ashby on 1A10, best first.
fn ranking(items: List<Item>, details: Str) -> List<Size> {
  lost = Claim { ..a_claim("08:00", "Ashby; Carne"), description: umbrella(details) }
  Matcher(items, [lost], sample_workings()).offers().map(offer => offer.item)
}

test "with the same details, the closer route comes first" {
  items: List<Item> = [
    Item { ..found_on("", "black"), station: "Dunmere" },
    Item { ..found_on("", "black"), station: "Carne" },
    found_on("1A15", "black"),
    found_on("2D11", "black"),
    found_on("1A10", "black"),
    found_on("1A09", "black"),
  ]
  expect ranking(items, "black") == [4, 3, 2, 1, 0]
}

test "an unusual detail counts for more than a common one, and can outweigh the route" {
  var items = List.filled(20, found_on("1A10", "black"))
  items.push(found_on("1A15", "duck"))
  expect ranking(items, "black; duck")[0] == 20
}

test "with no route, an item is offered only if its details single it out" {
  var items = List.filled(3, found_on("1A09", "black"))
  expect ranking(items, "black") == [0, 1, 2]
  expect ranking(items, "red").is_empty()

  items.push(found_on("1A09", "black; duck"))
  expect ranking(items, "black").is_empty()
  expect ranking(items, "black; duck") == [3]
}

test "another kind of item isn't offered, and nor is a perfect match that was found too early" {
  hat = Item { ..found_on("1A10", ""), description: Description { kind: "hat", details: ["duck"] } }
  early = Item { ..found_on("1A10", "duck"), found: at("07:59") }
  expect ranking([hat, early], "duck").is_empty()
}

test "an item from the passenger's train is offered, though its kind is a plural or in two words" {
  (lost_kind, found_kind) = each(
    ("diary", "diaries"),
    ("umbrella", "brollies"),
    ("knife", "knives"),
    ("backpack", "back pack"),
  )
  lost = Claim { ..a_claim("08:00", "Ashby; Carne"), description: Description { kind: lost_kind } }
  item = Item { ..an_item("08:50", "1A10"), description: Description { kind: found_kind } }
  expect Matcher([item], [lost], sample_workings()).offers().size == 1
}

// A set of cars shuttles from A to B or back, leaving on the hour and taking 40 minutes.
type Hour = Int where 6 <= it <= 12
type SetNumber = Int where 1 <= it <= 2
data Sighting { set: SetNumber, hour: Hour }

fn shuttle_workings() -> Workings {
  var text = "date,service,sets,calls\n"
  for set in 1..=2 {
    for hour in 6..=12 {
      (start, end) = ends_of(set, hour)
      text.add("2027-01-05,S{set}H{hour},{set},{start} {hour}:00; {end} {hour}:40\n")
    }
  }

  workings.parse(text)
}

fn ends_of(set: Int, hour: Int) -> (Str, Str) {
  if (set + hour) % 2 == 0 { ("A", "B") } else { ("B", "A") }
}

test "exactly the items found later on the passenger's cars are offered" (
  finds: List<Sighting>,
  journeys: List<Sighting>,
) {
  items = finds.map(find => an_item("{find.hour}:45", "S{find.set}H{find.hour}"))
  claims = journeys.map(journey => {
    (start, end) = ends_of(journey.set, journey.hour)
    a_claim("{journey.hour}:10", "{start}; {end}")
  })

  var expected = List<(Size, Size)>()
  for lost, journey in journeys {
    for item, find in finds {
      if find.set == journey.set and find.hour >= journey.hour { expected.push((lost, item)) }
    }
  }

  offers = Matcher(items, claims, shuttle_workings()).offers()
  expect offers.map(offer => (offer.lost, offer.item)).sorted() == expected
}
