// The list of found items, as staff write it.
import unicode
import ./sheet { Row }
import ./times

pub data Description {
  kind: Text,
  details: List<Text> = [],
  // The details that are marked for proving ownership.
  proof: List<Text> = [],
}

pub data Item {
  id: Text,
  found: Moment,
  // The service or the set of cars that it was found on. It's empty for a find at the station.
  train: Text,
  // Where it was handed in, and is kept.
  station: Text,
  description: Description,
}

pub fn parse_items(text: Str) -> List<Item> {
  var items = List<Item>(), ids = Set<Text>()
  for row in sheet.rows(text, ["id", "found", "train", "station", "kind", "details", "proof"]) {
    found = times.parse(row.required("found"))
      else fail row.problem("\"found\" should look like 2027-01-05 09:40")
    items.push(Item {
      id: new_id(row, edit ids),
      found,
      train: row.optional("train"),
      station: row.required("station"),
      description: description_in(row),
    })
  }

  items
}

// Ids are kept in capitals, so that retyping "i7" as "I7" doesn't make it another item.
fn new_id(row: Row, edit taken: Set<Text>) -> Text {
  id = unicode.upper(unicode.name_key(row.required("id")))
  if taken.has(id) { fail row.problem("the id {id} is used twice") }
  taken.add(id)
  id
}

fn description_in(row: Row) -> Description {
  Description {
    kind: row.required("kind"),
    details: row.parts("details"),
    proof: row.parts("proof"),
  }
}

// The kind and the open details, as in "umbrella, green, wooden handle".
pub fn Description.summary(self) -> Text { ([@kind] + @details).join(", ") }
