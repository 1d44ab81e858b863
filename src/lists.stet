// The lists of found items and of passengers' claims, as staff write them.
import unicode
import ./sheet { Row }
import ./times
import ./words

pub data Description {
  kind: Text,
  details: List<Text> = [],
  // The details that are marked for proving ownership.
  proof: List<Text> = [],
}

pub data Item {
  id: Text,
  found: Moment,
  // The service or the set of cars that it was found on. It's empty for a find at the station.
  train: Text,
  // Where it was handed in. It may have moved since, so see `Ledger.kept_at` for where it is now.
  station: Text,
  description: Description,
}

// Where the passenger got on, each station where they changed, and where they got off.
pub type Stations = List<Text> where it.size >= 2

pub data Claim {
  id: Text,
  passenger: Text,
  contact: Text,
  // They left the first station at some time from `earliest` to `latest`.
  earliest: Moment,
  latest: Moment,
  stations: Stations,
  description: Description,
  send_to: Text,
}

// Case, accents, spaces and punctuation don't make it another station.
pub fn is_same_station(first: Str, second: Str) -> Bool { words.key(first) == words.key(second) }

pub fn parse_items(text: Str) -> List<Item> {
  var items = List<Item>(), ids = Set<Text>()
  for row in sheet.rows(text, ["id", "found", "train", "station", "kind", "details", "proof"]) {
    found = times.parse(row.required("found"))
      else fail row.problem("\"found\" should look like 2027-01-05 09:40")
    items.push(Item {
      id: new_id(row, edit ids),
      found,
      train: row.optional("train"),
      station: row.required("station"),
      description: description_in(row),
    })
  }

  items
}

const claim_columns: [Str] = [
  "id", "passenger", "contact", "date", "left", "journey", "kind", "details", "proof", "send_to",
]

pub fn parse_claims(text: Str) -> List<Claim> {
  var claims = List<Claim>(), ids = Set<Text>()
  for row in sheet.rows(text, claim_columns) {
    day = times.parse_day(row.required("date"))
      else fail row.problem("\"date\" should look like 2027-01-05")
    (earliest, latest) = parse_rough_time(day, row.required("left"))
      else fail row.problem("\"left\" should look like 08:15 or 08:00-08:30")
    stations = Stations.of(row.parts("journey"))
      else fail row.problem("\"journey\" needs two stations or more, as in Ashby; Carne")
    claims.push(Claim {
      id: new_id(row, edit ids),
      passenger: row.required("passenger"),
      contact: row.required("contact"),
      earliest,
      latest,
      stations,
      description: description_in(row),
      send_to: row.required("send_to"),
    })
  }

  claims
}

fn parse_rough_time(day: Moment, text: Str) -> (Moment, Moment)? {
  range = text.replace("–", "-")
  (first, last) = range.cut('-')
  earliest = day + (try times.parse_clock(first))
  (earliest, try times.following(earliest, try times.parse_clock(last else first)))
}

// Ids are kept in capitals, so that retyping "i7" as "I7" doesn't make it another item.
pub fn as_id(text: Str) -> Text { unicode.upper(unicode.name_key(text)) }

fn new_id(row: Row, edit taken: Set<Text>) -> Text {
  id = as_id(row.required("id"))
  if taken.has(id) { fail row.problem("the id {id} is used twice") }
  taken.add(id)
  id
}

fn description_in(row: Row) -> Description {
  Description {
    kind: row.required("kind"),
    details: row.parts("details"),
    proof: row.parts("proof"),
  }
}

// The kind and the open details, as in "umbrella, green, wooden handle".
pub fn Description.summary(self) -> Text { ([@kind] + @details).join(", ") }
