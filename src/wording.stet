// The wording of slips and envelopes, which are for staff, and of messages, which are for
// claimants.
//
// A message says nothing about the item. Each fact has a line of its own, so that the rest still
// makes sense if marks.screen leaves that line out.
import ./explain
import ./lists { Claim, Item }
import ./promises { Promise, Travel }
import ./words

// The slip begins with the promise's number and stations, and then names the promise's item.
pub spec fn forwards(slip: Str, promise: Promise) -> Bool {
  opaque

  heading = "FORWARDING SLIP {promise.number}\nFrom:  {promise.send_from}\nTo:    {promise.send_to}"
  item_line = "\nItem:  {promise.pair.item_id}, "
  if words.key(promise.send_from) != words.key(promise.send_to) {
    slip.starts_with("{heading}{item_line}")
  } else if promise.is_redirected {
    slip.starts_with("{heading} (if it's here, record its arrival){item_line}")
  } else {
    slip.starts_with("{heading} (already there, so keep it for collection){item_line}")
  }
}

pub fn forwarding_slip(promise: Promise, item: Item, lost: Claim) -> Text {
  claim if item.id == promise.pair.item_id { forwards(result, promise) }

  remark = match promise.travel() {
    :needed => ""
    :not_needed => " (already there, so keep it for collection)"
    :uncertain => " (if it's here, record its arrival)"
  }

  ending = if promise.replaces is some(replaced) { "Replaces slip {replaced}.\n" } else { "" }
  """
    FORWARDING SLIP {promise.number}
    From:  {promise.send_from}
    To:    {promise.send_to}{remark}
    Item:  {item.id}, {item.description.summary()}
           {explain.finding(item)}
    Claim: {lost.id}, {lost.passenger}, {lost.contact}
    {ending}
    """
}

pub fn cancellation_slip(promise: Promise) -> Text {
  instruction = match (promise.stage(), promise.travel()) {
    (:in_transit, :needed) =>
      "If it has gone to {promise.send_to}, return it to {promise.send_from}."
    (:in_transit, :uncertain) => "If it has left {promise.send_to}, return it there."
    else => "Keep it at {promise.send_to}."
  }

  """
    SLIP {promise.number} IS CANCELLED
    Don't hand item {promise.pair.item_id} over for claim {promise.pair.claim_id}.
    {instruction}

    """
}

pub fn handover_slip(promise: Promise) -> Text {
  """
    HANDED OVER
    Item {promise.pair.item_id} for claim {promise.pair.claim_id}, at {promise.send_to}.
    Signed:

    """
}

// Where a message goes, and the claim that it's about.
pub data Address { contact: Text, claim_id: Text }

pub fn claimant(lost: Claim) -> Address { Address { contact: lost.contact, claim_id: lost.id } }

pub fn promisee(promise: Promise) -> Address {
  Address { contact: promise.contact, claim_id: promise.pair.claim_id }
}

fn message(address: Address, body: [Text]) -> List<Text> {
  heading: List<Text> = ["To: {address.contact}", "Claim: {address.claim_id}", ""]
  heading + body
}

pub fn has_heading(screened: Str, address: Address) -> Bool {
  screened.starts_with("To: {address.contact}\nClaim: {address.claim_id}\n")
}

// Stands in for the heading of a message that has lost some of it.
pub fn envelope(number: Int, address: Address) -> Text {
  """
    FOR STAFF: DO NOT SEND
    Send message {number.zero_pad(4)} to: {address.contact}
    Claim: {address.claim_id}

    """
}

// For a message that was saved without its address. If its "To:" line has gone, the claim's is
// used.
pub fn address_in(lines: [Text], claims: [Claim]) -> Address? {
  heading = lines[..try lines.find("")]
  claim_id = try (try heading.last()).strip_prefix("Claim: ")
  if heading[0].strip_prefix("To: ") is some(contact) { return Address { contact, claim_id } }
  claimant(try claims.first_where(lost => lost.id == claim_id))
}

const please_wait = "Please wait until we tell you that it has arrived."
const how_to_collect = "Please quote your claim, and be ready to describe what you lost."

pub fn good_news(travel: Travel, lost: Claim) -> List<Text> {
  is_there = travel is :not_needed
  progress = if is_there { "waiting at" } else { "being forwarded to" }
  var body: List<Text> = [
    "We believe that we have found what you lost.",
    "It is {progress} the station that you chose.",
    "Collect it from: {lost.send_to}",
  ]

  if not is_there { body.push(please_wait) }
  body.push(how_to_collect)
  message(claimant(lost), body)
}

pub fn news_of_change(promise: Promise, send_to: Str) -> List<Text> {
  message(promisee(promise), [
    "We have changed the station, as you asked.",
    "Collect it from: {send_to}",
    please_wait,
  ])
}

pub fn news_of_arrival(promise: Promise) -> List<Text> {
  message(promisee(promise), [
    "What we found for you has arrived.",
    "Collect it from: {promise.send_to}",
    how_to_collect,
  ])
}

pub fn receipt(promise: Promise) -> List<Text> {
  message(promisee(promise), [
    "What we found for you has been collected.",
    "If you did not collect it, please tell us at once.",
  ])
}

pub fn apology(promise: Promise) -> List<Text> {
  message(promisee(promise), [
    "We are sorry: we matched something to your claim by mistake.",
    "Please do not travel to collect it. We are still looking.",
  ])
}

pub fn inquiry(lost: Claim, question: Text) -> List<Text> {
  message(claimant(lost), [
    "We have a question about what you lost.",
    question,
    "Please quote your claim when you reply.",
  ])
}
