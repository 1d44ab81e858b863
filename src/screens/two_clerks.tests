// Two clerks who share a folder, and take turns at any kind of work.
import io
import ../app { App }
import ../folder { edit_list, outbox, paper }
import ../office { Office }
import ../samples { sample_disk }
import ./desk { sample_app, screen_after }
import ./strokes { Errand, Stroke }

with Fs, Disk, FileInfo, FileControl = sample_disk()

// An item that goes astray rightly gets a second slip, so that's left to the tests of errands.
type Routine = Stroke where it is not :stray
type Shift = List<(Bool, Routine)> where it.size <= 30

type Errands = List<(Bool, Errand)> where it.size <= 20

table Choice | station: Str {
  first      | "Elver"
  another    | "Ashby"
  found_at   | "Carne"
}

// A clerk runs an errand, or Ruth's claim is edited, and they reload and press s and y.
type Turn = errand(Errand) | change(Choice)
type Turns = List<(Bool, Turn)> where it.size <= 16

fn Turn.be_taken_by(self, edit clerk: App) {
  clerk.find("I6")
  match self {
    :errand(errand) => _ = screen_after(edit clerk, errand.keys)
    :change(choice) => {
      io.save("office/claims.csv", samples.claims_csv)
      edit_list("claims.csv", "moths,Elver", "moths,{choice.station}")
      _ = screen_after(edit clerk, "l4sy")
    }
  }

  clerk.dialog = :closed
}

fn expect_no_marked_detail(message: Str) {
  marked = samples.sample_items().flat_map(item => item.description.proof)
    + samples.sample_claims().flat_map(lost => lost.description.proof)
  for detail in marked {
    expect not message.lower_ascii().contains(detail.lower_ascii())
  }
}

test "a clerk with an old screen can't undo what another has since decided about the pair" {
  (first_keys, others_keys, last_keys) = each(
    ("", "hWhich coach?\r", "r"),
    ("c", "hWhich coach?\r", "y"),
    ("hWhich coach?\r2", "2r", "u"),
    ("cy4w", "4wy1cy", "y"),
    ("r", "3u1hWhich coach?\r", "lu"),
  )
  var state = sample_app()
  _ = screen_after(edit state, first_keys)
  var other_clerk = sample_app()
  _ = screen_after(edit other_clerk, others_keys)
  _ = screen_after(edit state, last_keys)
  expect Office.open("office").queue.decided == other_clerk.office.queue.decided
}

// This judges by the outbox alone, as the stations and the passengers would.
test "whatever two clerks type, nothing is sent twice, astray or with a marked detail" (
  shift: Shift,
) {
  var first = sample_app(), second = sample_app()
  for (is_first, stroke) in shift {
    edit clerk = if is_first { first } else { second }
    _ = screen_after(edit clerk, stroke.keys)
  }

  if not io.exists("office/outbox") { return }
  var slips = List<Text>()
  for name in io.list_names("office/outbox") {
    paper = io.read_text("office/outbox/{name}")
    if name.ends_with("message.txt") { expect_no_marked_detail(paper) }
    if paper.starts_with("FORWARDING") { slips.push(paper) }
  }

  for item in samples.sample_items() {
    expect slips.count(slip => slip.contains("Item:  {item.id},")) <= 1
  }

  for lost in samples.sample_claims() {
    own = slips.filter(slip => slip.contains("Claim: {lost.id},"))
    expect own.size <= 1 and own.all(slip => slip.contains("To:    {lost.send_to}"))
    for item in samples.sample_items().filter(item => item.found < lost.earliest) {
      expect not own.any(slip => slip.contains("Item:  {item.id},"))
    }
  }
}

// This reads each paper as it appears, as the stations and the passenger would. Each errand acts on
// I6, which C3 wants sent to Elver.
test "whatever two clerks do, only what has come is announced, and nothing follows a handover" (
  errands: Errands,
) {
  var first = sample_app()
  _ = screen_after(edit first, "cy")
  var second = sample_app(), seen = outbox(), place = "Carne", is_gone = false, withdrawals = 0
  for (is_first, errand) in errands {
    edit clerk = if is_first { first } else { second }
    clerk.find("I6")
    _ = screen_after(edit clerk, errand.keys)
    clerk.dialog = :closed
    for name in outbox().filter(name => not seen.has(name)) {
      expect not is_gone
      text = paper(name)
      if name.ends_with("message.txt") { expect_no_marked_detail(text) }
      if text.contains("found for you has arrived") {
        expect errand is :arrive
        place = "Elver"
      }

      if text.starts_with("FORWARDING") {
        if errand is :stray { place = "Dunmere" }
        expect text.contains("From:  {place}\n")
      }

      if text.contains("It is waiting") or text.contains("Keep it") or text.starts_with("HANDED") {
        expect place == "Elver"
      }

      // All that's left is the slip and the message of each withdrawal.
      if text.contains("IS CANCELLED") {
        withdrawals += 1
        expect outbox().size == 2 * withdrawals
        expect outbox().count(left => paper(left).contains("IS CANCELLED")) == withdrawals
        expect outbox().count(left => paper(left).contains("We are sorry")) == withdrawals
      }
    }

    seen = outbox()
    is_gone = seen.any(name => paper(name).starts_with("HANDED OVER"))
  }

  if is_gone { expect screen_after(edit first, "l").contains("Queue (0)") }
}

// Staff may send any paper that's in the outbox, at any time and in any order.
test "whatever two clerks do, no paper sends Ruth or her item to the wrong station, or too soon" (
  turns: Turns,
) {
  var first = sample_app()
  _ = screen_after(edit first, "cy")
  var second = sample_app()
  for (is_first, turn) in turns {
    edit clerk = if is_first { first } else { second }
    turn.be_taken_by(edit clerk)
    promise = Office.open("office").queue.decided.promises.get("I6") else continue
    for text in outbox().map(name => paper(name)) {
      if text.starts_with("FORWARDING") { expect text.contains("\nTo:    {promise.send_to}") }
      if not text.contains("Collect it from") { continue }
      expect text.contains("\nCollect it from: {promise.send_to}\n")
      if promise.stage() is :in_transit { expect text.contains("Please wait") }
    }
  }
}

// This reads each paper as it appears, as the passenger would.
test "whatever two clerks do, a new station keeps the promise, and is announced with no apology" (
  turns: Turns,
) {
  var first = sample_app()
  _ = screen_after(edit first, "cy")
  var second = sample_app(), last_message = paper("0001-message.txt")
  for (is_first, turn) in turns {
    edit clerk = if is_first { first } else { second }
    (seen, was) = (outbox(), Office.open("office").queue.decided.promises.get("I6"))
    of_withdrawals =
      seen.filter(name => ["IS CANCELLED", "We are sorry"].any(text => paper(name).contains(text)))
    turn.be_taken_by(edit clerk)
    messages = outbox().filter(name => name.ends_with("message.txt") and not seen.has(name))
    if messages.last() is some(name) { last_message = paper(name) }
    now = Office.open("office").queue.decided.promises.get("I6")
    if turn is :change(_) {
      expect now?.pair == was?.pair

      // All that stays is what earlier withdrawals sent.
      staying = if messages.is_empty() { seen } else { of_withdrawals }
      expect outbox().filter(name => seen.has(name)) == staying
      expect messages.size == if now?.send_to == was?.send_to { 0 } else { 1 }
      expect not messages.any(name => paper(name).contains("sorry"))
      expect messages.all(name => paper(name).contains("Please wait"))
    }

    // Her last message has the right station, and asks her to wait just if there's news to come.
    if now is some(promise) and not promise.is_collected() {
      expect last_message.contains("\nCollect it from: {promise.send_to}\n")
      expect last_message.contains("Please wait") == (promise.stage() is :in_transit)
    }
  }
}
