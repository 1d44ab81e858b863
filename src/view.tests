import io
import ./folder { add_row, edit_list, outbox, paper, remove_row }
import ./ledger
import ./office { Office }
import ./samples { sample_disk }
import ./screens/desk {
  down, expect_refusal, has_row, keys_offered, listed_claims, sample_app, screen_after,
}

with Fs, Disk, FileInfo, FileControl = sample_disk()

test "the selected pair is shown with its route and its shared details" {
  var state = sample_app()
  screen = screen_after(edit state, "{down}{down}")
  expect screen.contains("Claim C1") and screen.contains("Item I2")
  expect screen.contains("Set 158702 then ran 2F11 to Farley Sands.")
  expect screen.contains("duck (1 of 5)")
  expect screen.contains("also offered to C2 (85), C8 (85).")
}

test "Enter shows the pair in full, and Esc closes it" {
  var state = sample_app()
  expect screen_after(edit state, "{down}{down}\r").contains("Claim C1, from jo@example.org")
  expect not screen_after(edit state, "\x1b").contains("jo@example.org")
}

test "an empty queue says so" {
  Fs.files["office/items.csv"] = copy "id,found,train,station,kind,details,proof".bytes
  var state = sample_app()
  expect screen_after(edit state, "\r{down}r").contains("No pairs are waiting")
}

test "l reports a list that has been spoiled, and the queue stays as it was" {
  var state = sample_app()
  Fs.files["office/claims.csv"] = copy "shopping".bytes
  screen = screen_after(edit state, "l")
  expect screen.contains("claims.csv, line 1") and screen.contains("Claim C3")
}

test "c shows what would be sent, and only y sends it" {
  var state = sample_app()
  screen = screen_after(edit state, "{down}{down}c")
  expect screen.contains("Promise item I2 for claim C1?")
  expect screen.contains("Forward it from Farley Sands to Brook End.")
  expect screen.contains("To: jo@example.org")

  expect not screen_after(edit state, "ccr\r" + each("n", "\x1b")).contains("Promise item")
  expect state.office.queue.decided == ledger.Ledger.new()

  expect screen_after(edit state, "cy").contains("See outbox/0001-slip.txt.")
  expect state.office.queue.decided.settled.get("C1") == "I2"
}

test "the clerk is warned of a line that the message has to go without" {
  edit_list("items.csv", "gym towel", "Ruth")
  var state = sample_app()
  expect screen_after(edit state, "c").contains("marked detail: To: ruth@example.org")
}

test "a promise is listed with its slip, and w withdraws it" {
  var state = sample_app()
  screen = screen_after(edit state, "cycy4")
  expect screen.contains("Promised (2)") and screen.contains("FORWARDING SLIP 2")
  expect screen.contains("Carne → Elver")

  expect screen_after(edit state, "w").contains("Withdraw item I4 for claim C2?")
  expect screen_after(edit state, "y").contains("FORWARDING SLIP 1")
  expect screen_after(edit state, "1").contains("Item I4")
  expect paper("0003-slip.txt").starts_with("SLIP 2 IS CANCELLED")
}

test "a promise stands when the lists change under it, and the clerk is told how" {
  var state = sample_app()
  _ = screen_after(edit state, "cy")
  (name, from, to, warning) = each(
    ("items.csv", "10:45", "06:45", "found before the journey began"),
    ("items.csv", "I6", "I60", "The item is no longer on the lists."),
    ("claims.csv", "C3", "C30", "The claim is no longer on the lists."),
    ("claims.csv", "moths,Elver", "moths,Ashby", "has since chosen Ashby."),
  )
  edit_list(name, from, to)
  expect screen_after(edit state, "l4").contains(warning)
  expect screen_after(edit state, "wy").contains("Nothing has been promised.")
}

test "on a short screen the list stays, and so do the keys" {
  var state = sample_app()
  screen = screen_after(edit state, down, (60, each(7, 12, 16, 21, 22)))
  expect screen.contains("C2 Sam Patel") and screen.contains("c confirm")
}

test "/ narrows every tab to one passenger, through decisions, until Esc" {
  var state = sample_app()
  screen = screen_after(edit state, "cy/marsh\r")
  expect screen.contains("Claim C1") and screen.contains("Promised (0)")
  expect not screen.contains("Sam Patel")

  screen_then = screen_after(edit state, "cy")
  expect screen_then.contains("Queue (0)") and screen_then.contains("Promised (1)")
  expect screen_after(edit state, "\x1b").contains("Promised (2)")
}

test "the selection follows its pair when the rows move" {
  var state = sample_app(), other_clerk = Office.open("office")
  expect screen_after(edit state, "{down}{down}").contains("Claim C1")
  other_clerk.decide(:confirm(samples.pair("I6", "C3")))
  expect screen_after(edit state, "l").contains("Claim C1")

  edit_list("claims.csv", "brolly", "kite")
  screen = screen_after(edit state, "r")
  expect screen.contains("The lists have changed") and screen.contains("Claim C1")
  expect screen_after(edit state, "r{down}{down}u").contains("Claim C1")
}

test "an older decisions.json stops all work until the latest is put back" {
  var state = sample_app()
  expect screen_after(edit state, "cy").contains("Promised item I6 for claim C3.")
  older = io.read("office/decisions.json")
  expect screen_after(edit state, "cy").contains("Promised item I4 for claim C2.")
  latest = io.read("office/decisions.json")
  io.remove_tree("office/outbox")
  io.save("office/decisions.json", older)

  changes = Fs.changes_tried
  for keys in ["l", "r", "cy"] {
    screen = screen_after(edit state, keys)
    expect screen.contains("latest decisions.json must be put back")
    expect screen.contains("Promised (2)") and Fs.changes_tried == changes
  }

  io.save("office/decisions.json", latest)
  expect screen_after(edit state, "lcy").contains("I2 for claim C1. See outbox/0003-slip.txt.")
  expect io.exists("office/outbox/0003-slip.txt")
}

test "every tab's count is shown in full, even when the keys' numbers don't fit" {
  var state = sample_app()
  width = each(69..=80)
  bar = screen_after(edit state, "", (width, 24)).lines()[0]
  for tab in Tab.all { expect bar.contains("{tab.title} ({state.row_count(tab)})") }

  expect bar.contains("5 Unmatched") == (width >= 79)
}

test "the box closes on a question that's saved, though its message can't be written yet" {
  var state = sample_app()
  expect screen_after(edit state, "hWhat make is it?\r").contains("Asked about item I6")
  io.rename("office/outbox", "away")
  io.save("office/outbox", "")
  screen = screen_after(edit state, "2hWhich coach were you in?\r")
  expect state.dialog is :closed and screen.contains("Saved, but reload to write its papers")

  _ = screen_after(edit state, "\r\x1b")
  io.remove("office/outbox")
  io.rename("away", "office/outbox")
  expect screen_after(edit state, "l").contains("Reloaded.")
  expect paper("0002-message.txt").contains("Which coach were you in?")
  expect io.list_names("office/outbox") == ["0001-message.txt", "0002-message.txt"]
}

const last_disk_fault = 20

test "whichever write fails, the box stays open just if the question wasn't saved" {
  var state = sample_app()
  _ = screen_after(edit state, "hWhich coach?\r" + each("1", "2"))
  fault = each(0..=last_disk_fault)
  Fs.failing_changes = [fault]
  _ = screen_after(edit state, "hWhich coach?\r")
  Fs.failing_changes = []

  // The faults run from the first write to after the last.
  if fault == 0 or fault == last_disk_fault { expect (state.notice is :done(_)) == (fault > 0) }
  is_saved = io.read_text("office/decisions.json").contains(`"last_number": 2`)
  expect (state.dialog is :closed) == is_saved

  _ = screen_after(edit state, "\r")
  _ = sample_app()
  expect outbox() == ["0001-message.txt", "0002-message.txt"]
}

test "a promise begins Ready if its item is at the chosen station, however that's spelled" {
  edit_list("claims.csv", "wire,Carne", "wire,CARNE")
  var state = sample_app()
  state.confirm(samples.pair("I2", "C1"))
  state.confirm(samples.pair("I3", "C2"))
  screen = screen_after(edit state, "4")
  expect has_row(screen, "1 C1 jo@example.org I2 Farley Sands → Brook End In transit")
  expect has_row(screen, "2 C2 07700 900123 I3 Carne → CARNE Ready")
}

test "whichever write fails, the box stays open just if the arrival wasn't saved" {
  var state = sample_app()
  _ = screen_after(edit state, "cy4aDunmere")
  fault = each(0..=last_disk_fault)
  Fs.failing_changes = [fault]
  _ = screen_after(edit state, "\r")
  Fs.failing_changes = []

  if fault == 0 or fault == last_disk_fault { expect (state.notice is :done(_)) == (fault > 0) }
  is_saved = io.read_text("office/decisions.json").contains(`"last_number": 2`)
  expect (state.dialog is :closed) == is_saved

  _ = screen_after(edit state, "\r")
  _ = sample_app()
  expect outbox() == ["0001-message.txt", "0001-slip.txt", "0002-slip.txt"]
}

// As the program saved it before there were stages.
const older_decisions = """
  \{"ledger": \{"promises": \{
    "I6": \{"pair": \{"item_id": "I6", "claim_id": "C3"}, "number": 1,
      "contact": "ruth@example.org", "kept_at": "Carne", "send_to": "Elver"},
    "I3": \{"pair": \{"item_id": "I3", "claim_id": "C2"}, "number": 2,
      "contact": "07700 900123", "kept_at": "Carne", "send_to": "Carne"}},
    "settled": \{"C3": "I6", "C2": "I3"}, "set_aside": []},
    "last_number": 2, "unwritten": []}
  """

test "promises from before there were stages get one, and opening them changes nothing" {
  io.save("office/decisions.json", older_decisions)
  io.make_folders("office/outbox")
  for name in ["0001-message.txt", "0001-slip.txt", "0002-message.txt", "0002-slip.txt"] {
    io.save("office/outbox/{name}", "as it was")
  }

  changes = Fs.changes_tried
  var state = sample_app()
  screen = screen_after(edit state, "4")
  expect has_row(screen, "1 C3 ruth@example.org I6 Carne → Elver In transit")
  expect has_row(screen, "2 C2 07700 900123 I3 Carne → Carne Ready")
  expect Fs.changes_tried == changes

  _ = screen_after(edit state, "gy")
  expect outbox()[4..] == ["0003-message.txt", "0003-slip.txt"]
  expect state.rows.promised.map(made => made.pair.item_id) == ["I6", "I3"]
}

// As the program saved it when a change to where the item was kept made it Ready at once.
const older_change = """
  \{"ledger": \{"promises": \{
    "I6": \{"pair": \{"item_id": "I6", "claim_id": "C3"}, "number": 2,
      "contact": "ruth@example.org", "kept_at": "Carne", "send_to": "Carne",
      "other_numbers": [1], "replaces": 1, "progress": "promised"}},
    "settled": \{"C3": "I6"}, "set_aside": [], "arrivals": \{}},
    "last_number": 2, "unwritten": []}
  """

test "a promise that an earlier change made Ready stays so" {
  io.save("office/decisions.json", older_change)
  var state = sample_app()
  screen = screen_after(edit state, "4")
  expect has_row(screen, "2 C3 ruth@example.org I6 Carne → Carne Ready")
  expect screen.contains("Carne (already there")
  expect screen_after(edit state, "gy").contains("Handed over item I6 for claim C3.")
}
