// The sample office, and short ways to write items and claims, for other tests.
import system { FakeDisk }
import ./ledger { Pair }
import ./lists { Claim, Description, Item }
import ./matching { Matcher }
import ./times
import ./workings { Workings }

pub const items_csv: [u8] = embed "../sample/items.csv"
pub const claims_csv: [u8] = embed "../sample/claims.csv"
pub const workings_csv: [u8] = embed "../sample/workings.csv"

pub fn sample_items() -> List<Item> { lists.parse_items(items_csv.utf8_lossy()) }

pub fn sample_claims() -> List<Claim> { lists.parse_claims(claims_csv.utf8_lossy()) }

pub fn sample_workings() -> Workings { workings.parse(workings_csv.utf8_lossy()) }

pub fn sample_matcher() -> Matcher { Matcher(sample_items(), sample_claims(), sample_workings()) }

// A disk whose folder "office" holds the sample.
pub fn sample_disk() -> FakeDisk {
  var disk = FakeDisk.new()
  disk.files["office/items.csv"] = copy items_csv
  disk.files["office/claims.csv"] = copy claims_csv
  disk.files["office/workings.csv"] = copy workings_csv
  disk
}

pub fn pair(item_id: Str, claim_id: Str) -> Pair { Pair { item_id, claim_id } }

// A time on the sample's day, such as "08:15", or a whole date and time.
pub fn at(text: Str) -> Moment {
  times.parse(text) else times.parse("2027-01-05 {text}") else panic("that's a time")
}

pub fn umbrella(details: Str = "", proof: Str = "") -> Description {
  Description { kind: "umbrella", details: phrases(details), proof: phrases(proof) }
}

fn phrases(text: Str) -> List<Text> {
  text.split(';').filter(part => not part.is_empty()).map(part => "{part.trim()}")
}

pub fn an_item(found: Str, train: Str, station: Str = "Depot") -> Item {
  Item { id: "I1", found: at(found), train, station, description: umbrella() }
}

pub fn a_claim(left: Str, journey: Str) -> Claim {
  Claim {
    id: "C1",
    passenger: "Jo Marsh",
    contact: "jo@example.org",
    earliest: at(left),
    latest: at(left),
    stations: phrases(journey),
    description: umbrella(),
    send_to: "Brook End",
  }
}
