import ./lists { Claim, Item }
import ./samples {
  a_claim, an_item, pair, sample_claims, sample_items, sample_matcher, sample_workings, umbrella,
}

fn message_in(issued: Bundle) -> List<Text> { issued.message else panic("it has a message") }

fn after(decisions: [Decision], matcher: Matcher) -> Book {
  var book = Book.new()
  for decision in decisions { book.decide(decision, matcher) }
  book
}

test "confirming makes a slip for the chosen station, and a message that describes nothing" {
  [issued] = after([:confirm(pair("I2", "C1"))], sample_matcher()).unwritten else panic("just one")
  expect issued.slip == """
    FORWARDING SLIP 1
    From:  Farley Sands
    To:    Brook End
    Item:  I2, umbrella, green, duck head handle
           Found 5 Jan 09:42 on 2F11
    Claim: C1, Jo Marsh, jo@example.org

    """
  expect issued.message == [
    "To: jo@example.org",
    "Claim: C1",
    "",
    "We believe that we have found what you lost.",
    "It is being forwarded to the station that you chose.",
    "Collect it from: Brook End",
    "Please wait until we tell you that it has arrived.",
    "Please quote your claim, and be ready to describe what you lost.",
  ]
}

test "an item that's already at the chosen station is kept there" {
  issued = after([:confirm(pair("I7", "C2"))], sample_matcher()).unwritten[0]
  expect (issued.slip else "").contains("To:    Carne (already there")
  expect message_in(issued).has("It is waiting at the station that you chose.")
  expect not message_in(issued).any(line => line.contains("Please wait"))
}

test "an item that's ready stays where it is when its promise is withdrawn" {
  book = after([:confirm(pair("I7", "C2")), :withdraw(pair("I7", "C2"))], sample_matcher())
  expect book.unwritten[1].slip
    == "SLIP 1 IS CANCELLED\nDon't hand item I7 over for claim C2.\nKeep it at Carne.\n"
}

test "an item that was found too early, or isn't listed, can't be confirmed or held" {
  wrong = each(pair("I1", "C1"), pair("I99", "C1"))
  decision: Decision = each(:confirm(wrong), :hold(wrong, "Which coach?"))
  expect after([decision], sample_matcher()) fails Refused { .. }
}

test "a withdrawal cancels the slip and tells the claimant, even after the lists have moved on" {
  var book = after([:confirm(pair("I2", "C1"))], sample_matcher())
  book.decide(:withdraw(pair("I2", "C1")), Matcher([], [], sample_workings()))
  issued = book.unwritten[1]
  expect issued.number == 2 and issued.cancels == 1
  expect (issued.slip else "").contains("If it has gone to Brook End, return it to Farley Sands.")
  expect message_in(issued)[0] == "To: jo@example.org"
  expect book.decide(:withdraw(pair("I2", "C1")), sample_matcher()) fails Refused { .. }
}

test "a question goes to the claimant, unless it gives away any item's or claim's marked detail" {
  book = after([:hold(pair("I2", "C1"), "Is there any writing on it?")], sample_matcher())
  expect message_in(book.unwritten[0]).has("Is there any writing on it?")

  question = each(
    "Does it say J.M.?",
    "Is it engraved?",
    "Was it near a GYM TOWEL?",
    "hTwo JARS of marmalade?",
    " ",
  )
  expect after([:hold(pair("I2", "C1"), question)], sample_matcher()) fails Refused { .. }
}

test "a question can't hint at what's marked on another item that the claimant is offered" {
  question = "Is there any fuse wire on it?"  // That's on I4.
  expect after([:hold(pair("I3", "C8"), question)], sample_matcher()) fails Refused { .. }
  expect after([:hold(pair("I8", "C4"), question)], sample_matcher()) succeeds
}

fn with_mark(detail: Text) -> Matcher {
  var items = sample_items()
  items[0].description.proof.push(detail)
  Matcher(items, sample_claims(), sample_workings())
}

test "a station that's also a marked detail is on the slip, but not in the message" {
  issued = after([:confirm(pair("I2", "C1"))], with_mark("brook end")).unwritten[0]
  expect (issued.slip else "").contains("To:    Brook End")
  expect message_in(issued).size == 7 and not message_in(issued).join("\n").contains("Brook")
}

test "a question that would finish a marked detail is refused, and not left out" {
  decision = Decision.hold(pair("I2", "C1"), "Boys or girls?")
  expect after([decision], with_mark("Lost Boys")) fails Refused { .. }
}

test "an item found after the time given, but before the train left, can't be confirmed" {
  var items = sample_items()
  (found, is_timely) = each(("08:04", false), ("08:05", true))
  items[1].found = samples.at(found)
  matcher = Matcher(items, sample_claims(), sample_workings())
  decision = Decision.confirm(pair("I2", "C1"))
  if is_timely {
    expect after([decision], matcher) succeeds
  } else {
    expect after([decision], matcher) fails Refused { .. }
  }
}

test "a marked word is refused beside \"a\", in quotes, with a capital 'S, and in two halves" {
  (item_id, claim_id, question) = each(
    ("I2", "C1", "Is there a J.M. on it?"),
    ("I2", "C1", "Is J.M. a friend?"),
    ("I2", "C1", "Is it J.M.'S?"),
    ("I8", "C4", "Was there a 'sock' in it?"),
    ("I10", "C7", "Is there a grey hound on it?"),
  )
  expect after([:hold(pair(item_id, claim_id), question)], sample_matcher()) fails Refused { .. }
}

test "a held item's marks stay secret after new finds have made its pair implausible" {
  lost = Claim { ..a_claim("08:05", "Ashby; Carne"), description: umbrella("tweed") }
  elsewhere = Item { ..an_item("11:00", ""), description: umbrella("tweed") }
  var items: List<Item> = [
    Item { ..elsewhere, description: umbrella("tweed", proof: "pheasant feather") },
    Item { ..an_item("08:50", "1A10"), id: "I2" },
  ]
  var book =
    after([:hold(pair("I1", "C1"), "Which coach?")], Matcher(items, [lost], sample_workings()))
  for id in 3..=5 { items.push(Item { ..elsewhere, id: "I{id}" }) }
  matcher = Matcher(items, [lost], sample_workings())
  expect book.decide(:hold(pair("I2", "C1"), "Any feather?"), matcher) fails Refused { .. }
}

const rucksack = pair("I6", "C3")

test "an arrival at the chosen station makes a message and no slip, and can't be repeated" {
  var book =
    after([:confirm(rucksack), :arrive(rucksack, each("Elver", "ÉL-VER"))], sample_matcher())
  expect book.ledger.promises["I6"].stage() is :ready
  expect book.unwritten[1].number == 2 and book.unwritten[1].slip is none
  expect book.unwritten[1].message == [
    "To: ruth@example.org",
    "Claim: C3",
    "",
    "What we found for you has arrived.",
    "Collect it from: Elver",
    "Please quote your claim, and be ready to describe what you lost.",
  ]
  expect book.decide(:arrive(rucksack, each("Elver", "Carne")), sample_matcher()) fails Refused {
    ..,
  }
}

test "an item that has gone astray gets a new slip, spelled as in the workings, and no message" {
  book = after([:confirm(rucksack), :arrive(rucksack, "farleysands")], sample_matcher())
  expect book.ledger.promises["I6"].stage() is :in_transit
  expect book.unwritten[1].message is none
  expect (book.unwritten[1].slip else "").starts_with(
    "FORWARDING SLIP 2\nFrom:  Farley Sands\nTo:    Elver\nItem:  I6, "
  )
}

test "an arrival's station has to be in the workings, unless it's the chosen one" {
  matcher = choosing("Head Office")
  var book = after([:confirm(rucksack)], matcher)
  promised = book
  expect book.decide(:arrive(rucksack, each("Elvar", "Head", "?")), matcher) fails Refused { .. }
  expect book == promised
  expect book.decide(:arrive(rucksack, "head office"), matcher) succeeds
}

test "an arrival needs the pair's own promise, and both of its rows" {
  var book = after([:confirm(rucksack)], sample_matcher())
  expect book.decide(:arrive(pair("I6", "C1"), "Elver"), sample_matcher()) fails Refused { .. }
  matcher = each(
    Matcher([], sample_claims(), sample_workings()),
    Matcher(sample_items(), [], sample_workings()),
  )
  expect book.decide(:arrive(rucksack, "Elver"), matcher) fails Refused { .. }
}

// The sample, with every claim giving this station.
fn choosing(send_to: Text, items: List<Item> = sample_items()) -> Matcher {
  Matcher(items, sample_claims().map(lost => Claim { ..lost, send_to }), sample_workings())
}

test "a change of station makes a slip and a message, which spell it as the claim does" {
  var book = after([:confirm(rucksack)], sample_matcher())
  station = each("ASHBY", "Head Office")
  book.decide(:change_station(rucksack), choosing(station))
  expect book.unwritten[1].slip == """
    FORWARDING SLIP 2
    From:  Carne
    To:    {station}
    Item:  I6, rucksack, blue, yellow zips
           Found 5 Jan 10:45 on 2F14
    Claim: C3, Ruth Lindqvist, ruth@example.org
    Replaces slip 1.

    """
  expect book.unwritten[1].message == [
    "To: ruth@example.org",
    "Claim: C3",
    "",
    "We have changed the station, as you asked.",
    "Collect it from: {station}",
    "Please wait until we tell you that it has arrived.",
  ]
}

test "a Ready item is in transit again after a change of station, from where it's kept" {
  var book = after([:confirm(rucksack), :arrive(rucksack, "Elver")], sample_matcher())
  (listed_at, kept_at) = each(("Carne", "Elver"), ("Depot", "Depot"))
  matcher = choosing("Ashby", sample_items().map(item => Item { ..item, station: listed_at }))
  book.decide(:change_station(rucksack), matcher)
  slip = book.unwritten[2].slip else ""
  expect slip.starts_with("FORWARDING SLIP 3\nFrom:  {kept_at}\nTo:    Ashby\n")
  expect slip.ends_with("\nReplaces slip 1.\n")
  expect book.ledger.promises["I6"].stage() is :in_transit
  expect book.decide(:hand_over(rucksack), matcher) fails Refused { .. }
}

test "a change of station needs the pair's own promise, both of its rows, and another station" {
  var book = after([:confirm(rucksack)], sample_matcher())
  promised = book
  (chosen, matcher) = each(
    (pair("I6", "C1"), choosing("Ashby")),
    (rucksack, choosing("Ashby", [])),
    (rucksack, Matcher(sample_items(), [], sample_workings())),
    (rucksack, choosing("Elver")),
    (rucksack, choosing("ÉL-VER")),
  )
  expect book.decide(:change_station(chosen), matcher) fails Refused { .. }
  expect book == promised
}

test "an item that's been collected can't be sent to another station" {
  var book =
    after([:confirm(rucksack), :arrive(rucksack, "Elver"), :hand_over(rucksack)], sample_matcher())
  expect book.decide(:change_station(rucksack), choosing("Ashby")) fails Refused { .. }
}

test "decisions.json has its own names for a slip's start, an arrival's row and superseded papers" {
  var book = after([:confirm(rucksack), :arrive(rucksack, "Dunmere")], sample_matcher())
  book.decide(:change_station(rucksack), choosing("Ashby"))
  saved = json.encode(book)
  expect saved.contains(each(`"kept_at":"Dunmere"`, `"listed_at":"Carne"`, `"also_cancels":[1]`))
}
