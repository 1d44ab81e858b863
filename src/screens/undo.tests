// Rejecting a pair, undoing that, and putting a pair back.
import ../app { App }
import ../folder { edit_list, outbox }
import ../ledger { Verdict }
import ../office { Office }
import ../samples { pair, sample_disk }
import ./desk { down, expect_refusal, keys_offered, sample_app, screen_after }
import ./strokes { Stroke, Work }

with Fs, Disk, FileInfo, FileControl = sample_disk()

// I6 is held for C3, and then I2 for C1.
fn with_two_holds() -> App {
  var state = sample_app()
  _ = screen_after(edit state, "hWhat colour?\r/c1\rhWhich make?\r")
  _ = screen_after(edit state, "\x1b")
  state
}

// What's saved about the two pairs.
fn two_verdicts() -> (Verdict?, Verdict?) {
  saved = Office.open("office").queue.decided.set_aside
  (saved.get(pair("I6", "C3")), saved.get(pair("I2", "C1")))
}

test "r rejects the selected pair, and u undoes that" {
  var state = sample_app()
  screen = screen_after(edit state, "r")
  expect screen.contains("Rejected item I6 for claim C3.") and screen.contains("Rejected (1)")
  expect screen_after(edit state, "u").contains("Claim C3")
  expect state.office.queue.rejected.is_empty()
}

test "a rejected pair can be put back from its own tab" {
  var state = sample_app()
  expect screen_after(edit state, "r3").contains("Claim C3")
  expect screen_after(edit state, "u").contains("No pairs have been rejected")
}

test "a held pair that's rejected, and put back from the Rejected tab, loses its question" {
  var state = sample_app()
  screen = screen_after(edit state, "hWhat colour?\r2r3u1")
  expect ["Queue (19)", "Held (0)", "Rejected (0)"].all(title => screen.contains(title))
  expect screen.lines()[2].trim().starts_with("185 C3") and screen.contains("Item I6")
  expect not screen.contains("Asked:") and outbox() == ["0001-message.txt"]
}

test "the bottom line has \"put back\" before \"more\", and \"undo\" after it" {
  (keys, offered) = each(
    ("2", "c confirm  h hold  r reject  u put back  enter more"),
    ("2r", "c confirm  h hold  r reject  enter more  u undo"),
    ("2rr", "u undo"),
    ("2r3", "u put back  enter more"),
  )
  var state = with_two_holds()
  expect keys_offered(screen_after(edit state, keys)) == offered
}

test "rejecting the last pair selects the one above it, until there are none" {
  var state = sample_app()
  count = state.office.queue.waiting.size
  expect screen_after(edit state, "\x1b[F" + "r".repeat(count)).contains("No pairs are waiting")
}

test "on the Held tab, u straight after r holds that pair again, and sends nothing" {
  var state = with_two_holds()
  screen = screen_after(edit state, "2r")
  expect screen.contains("u undo") and not screen.contains("u put back")

  undone = screen_after(edit state, "u")
  expect undone.contains("Asked: What colour?") and undone.contains("u put back")
  expect undone.contains("Held (2)") and undone.contains("Rejected (0)")
  expect two_verdicts() == (:held("What colour?"), :held("Which make?"))
  expect outbox() == ["0001-message.txt", "0002-message.txt"]
}

test "on the Held tab, u puts the chosen pair back if any key came after r, even an idle one" {
  var state = with_two_holds()
  key = each(down, "\x1b[A", "z", "\t", "2", "l", "\r\r", "12", "\x15")
  screen = screen_after(edit state, "2r{key}")
  expect screen.contains("u put back") and not screen.contains("u undo")

  _ = screen_after(edit state, "u")
  expect two_verdicts() == (:rejected, none)
}

test "a held pair's rejection can be undone from the queue, or when it was the last one held" {
  var state = with_two_holds()
  expect screen_after(edit state, each("2rr", "2rr1")).contains("u undo")
  _ = screen_after(edit state, "u")
  expect two_verdicts() == (:rejected, :held("Which make?"))
}

test "an undo that's refused can be tried again, and still changes no other pair" {
  var state = with_two_holds()
  _ = screen_after(edit state, "2r")
  edit_list("items.csv", "gym towel", "damp gym towel")
  screen = screen_after(edit state, "u")
  expect screen.contains("nothing was done") and screen.contains("u undo")
  _ = screen_after(edit state, "u")
  expect two_verdicts() == (:held("What colour?"), :held("Which make?"))
}

test "an undo doesn't overrule another clerk, but still works if they've promised the item" {
  var state = with_two_holds()
  _ = screen_after(edit state, "2{down}r")
  var other_clerk = sample_app()
  if each(true, false) {
    _ = screen_after(edit other_clerk, "3u")
    expect_refusal(edit state, "u", "no longer rejected")
    expect two_verdicts() == (:held("What colour?"), none)
  } else {
    _ = other_clerk.decide(:confirm(pair("I2", "C8")))
    _ = screen_after(edit state, "u")
    expect two_verdicts() == (:held("What colour?"), :held("Which make?"))
  }
}

type Deeds = List<Stroke> where it.size <= 4

test "whatever another clerk does next, undo is offered just while the pair is rejected" (
  is_put_back: Bool,
  deeds: Deeds,
) {
  var state = sample_app()
  _ = screen_after(edit state, "r")
  var other_clerk = sample_app()
  _ = screen_after(edit other_clerk, if is_put_back { "3u1" } else { "3" })
  for stroke in deeds { _ = screen_after(edit other_clerk, stroke.keys) }
  is_rejected = other_clerk.office.queue.decided.set_aside.get(pair("I6", "C3")) == :rejected
  expect screen_after(edit state, "l").contains("u undo") == is_rejected
}

type Row = Int where 0 <= it <= 3

test "whatever came before, r and then u leave every decision and paper as it was" (
  work: Work,
  is_held: Bool,
  row: Row,
) {
  var state = with_two_holds()
  for stroke in work { _ = screen_after(edit state, stroke.keys) }

  state.dialog = :closed
  _ = screen_after(edit state, (if is_held { "12" } else { "21" }) + down.repeat(row))
  if state.current() is none { return }
  (saved, papers) = (Office.open("office").queue.decided, outbox())
  expect screen_after(edit state, "r").contains("Rejected item")
  _ = screen_after(edit state, "u")
  expect Office.open("office").queue.decided == saved and outbox() == papers
}
