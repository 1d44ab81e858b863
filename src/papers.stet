// The wording of slips, which are for staff, and of messages, which are for claimants.
//
// A message says nothing about the item. Each fact has a line of its own, so that the rest still
// makes sense if marks.screen leaves that line out.
import ./explain
import ./ledger { Promise }
import ./lists { Claim, Item }
import ./words

pub fn stays_put(kept_at: Str, send_to: Str) -> Bool { words.key(kept_at) == words.key(send_to) }

// The slip begins with the promise's number and stations, and then names the promise's item.
pub spec fn forwards(slip: Str, promise: Promise) -> Bool {
  opaque

  heading = "FORWARDING SLIP {promise.number}\nFrom:  {promise.kept_at}\nTo:    {promise.send_to}"
  item_line = "\nItem:  {promise.pair.item_id}, "
  if words.key(promise.kept_at) == words.key(promise.send_to) {
    slip.starts_with("{heading} (already there, so keep it for collection){item_line}")
  } else {
    slip.starts_with("{heading}{item_line}")
  }
}

pub fn forwarding_slip(promise: Promise, item: Item, lost: Claim) -> Text {
  claim if item.id == promise.pair.item_id { forwards(result, promise) }

  is_there = stays_put(promise.kept_at, promise.send_to)
  remark = if is_there { " (already there, so keep it for collection)" } else { "" }
  """
    FORWARDING SLIP {promise.number}
    From:  {promise.kept_at}
    To:    {promise.send_to}{remark}
    Item:  {item.id}, {item.description.summary()}
           {explain.finding(item)}
    Claim: {lost.id}, {lost.passenger}, {lost.contact}

    """
}

pub fn cancellation_slip(promise: Promise) -> Text {
  """
    SLIP {promise.number} IS CANCELLED
    Don't hand item {promise.pair.item_id} over for claim {promise.pair.claim_id}.
    If it has gone to {promise.send_to}, return it to {promise.kept_at}.

    """
}

fn message(contact: Str, claim_id: Str, body: [Text]) -> List<Text> {
  heading: List<Text> = ["To: {contact}", "Claim: {claim_id}", ""]
  heading + body
}

pub fn good_news(item: Item, lost: Claim) -> List<Text> {
  progress = if stays_put(item.station, lost.send_to) { "waiting at" } else { "being forwarded to" }
  message(lost.contact, lost.id, [
    "We believe that we have found what you lost.",
    "It is {progress} the station that you chose.",
    "Collect it from: {lost.send_to}",
    "Please quote your claim, and be ready to describe what you lost.",
  ])
}

pub fn apology(promise: Promise) -> List<Text> {
  message(promise.contact, promise.pair.claim_id, [
    "We are sorry: we matched something to your claim by mistake.",
    "Please do not travel to collect it. We are still looking.",
  ])
}

pub fn inquiry(lost: Claim, question: Text) -> List<Text> {
  message(lost.contact, lost.id, [
    "We have a question about what you lost.",
    question,
    "Please quote your claim when you reply.",
  ])
}
