// What a clerk sees when a write fails, or decisions.json is behind or is an older program's.
import io
import ../folder { outbox, paper }
import ../samples { sample_disk }
import ./desk { has_row, sample_app, screen_after }

with Fs, Disk, FileInfo, FileControl = sample_disk()

const last_disk_fault = 20

// As the program saved it before there were stages.
const older_decisions = """
  \{"ledger": \{"promises": \{
    "I6": \{"pair": \{"item_id": "I6", "claim_id": "C3"}, "number": 1,
      "contact": "ruth@example.org", "kept_at": "Carne", "send_to": "Elver"},
    "I3": \{"pair": \{"item_id": "I3", "claim_id": "C2"}, "number": 2,
      "contact": "07700 900123", "kept_at": "Carne", "send_to": "Carne"}},
    "settled": \{"C3": "I6", "C2": "I3"}, "set_aside": []},
    "last_number": 2, "unwritten": []}
  """

// As the program saved it when a change to where the item was kept made it Ready at once.
const older_change = """
  \{"ledger": \{"promises": \{
    "I6": \{"pair": \{"item_id": "I6", "claim_id": "C3"}, "number": 2,
      "contact": "ruth@example.org", "kept_at": "Carne", "send_to": "Carne",
      "other_numbers": [1], "replaces": 1, "progress": "promised"}},
    "settled": \{"C3": "I6"}, "set_aside": [], "arrivals": \{}},
    "last_number": 2, "unwritten": []}
  """

test "the box closes on a question that's saved, though its message can't be written yet" {
  var state = sample_app()
  expect screen_after(edit state, "hWhat make is it?\r").contains("Asked about item I6")
  io.rename("office/outbox", "away")
  io.save("office/outbox", "")
  screen = screen_after(edit state, "2hWhich coach were you in?\r")
  expect state.dialog is :closed and screen.contains("Saved, but reload to write its papers")

  _ = screen_after(edit state, "\r\x1b")
  io.remove("office/outbox")
  io.rename("away", "office/outbox")
  expect screen_after(edit state, "l").contains("Reloaded.")
  expect paper("0002-message.txt").contains("Which coach were you in?")
  expect io.list_names("office/outbox") == ["0001-message.txt", "0002-message.txt"]
}

test "whichever write fails, a question's or an arrival's box stays open just if it wasn't saved" {
  (keys, papers) = each(
    ("hWhich coach?\r1hWhich coach?", "0001-message.txt 0002-message.txt"),
    ("hWhich coach?\r2hWhich coach?", "0001-message.txt 0002-message.txt"),
    ("cy4aDunmere", "0001-message.txt 0001-slip.txt 0002-slip.txt"),
  )
  var state = sample_app()
  _ = screen_after(edit state, keys)
  fault = each(0..=last_disk_fault)
  Fs.failing_changes = [fault]
  _ = screen_after(edit state, "\r")
  Fs.failing_changes = []

  // The faults run from the first write to after the last.
  if fault == 0 or fault == last_disk_fault { expect (state.notice is :done(_)) == (fault > 0) }
  is_saved = io.read_text("office/decisions.json").contains(`"last_number": 2`)
  expect (state.dialog is :closed) == is_saved

  _ = screen_after(edit state, "\r")
  _ = sample_app()
  expect outbox().join(" ") == papers
}

test "an older decisions.json stops all work until the latest is put back" {
  var state = sample_app()
  expect screen_after(edit state, "cy").contains("Promised item I6 for claim C3.")
  older = io.read("office/decisions.json")
  expect screen_after(edit state, "cy").contains("Promised item I4 for claim C2.")
  latest = io.read("office/decisions.json")
  io.remove_tree("office/outbox")
  io.save("office/decisions.json", older)

  changes = Fs.changes_tried
  for keys in ["l", "r", "cy"] {
    screen = screen_after(edit state, keys)
    expect screen.contains("latest decisions.json must be put back")
    expect screen.contains("Promised (2)") and Fs.changes_tried == changes
  }

  io.save("office/decisions.json", latest)
  expect screen_after(edit state, "lcy").contains("I2 for claim C1. See outbox/0003-slip.txt.")
  expect io.exists("office/outbox/0003-slip.txt")
}

test "promises from before there were stages get one, and opening them changes nothing" {
  io.save("office/decisions.json", older_decisions)
  io.make_folders("office/outbox")
  for name in ["0001-message.txt", "0001-slip.txt", "0002-message.txt", "0002-slip.txt"] {
    io.save("office/outbox/{name}", "as it was")
  }

  changes = Fs.changes_tried
  var state = sample_app()
  screen = screen_after(edit state, "4")
  expect has_row(screen, "1 C3 ruth@example.org I6 Carne → Elver In transit")
  expect has_row(screen, "2 C2 07700 900123 I3 Carne → Carne Ready")
  expect Fs.changes_tried == changes

  _ = screen_after(edit state, "gy")
  expect outbox()[4..] == ["0003-message.txt", "0003-slip.txt"]
  expect state.rows.promised.map(made => made.pair.item_id) == ["I6", "I3"]
}

test "a promise that an older program's change of station made Ready stays so" {
  io.save("office/decisions.json", older_change)
  var state = sample_app()
  screen = screen_after(edit state, "4")
  expect has_row(screen, "2 C3 ruth@example.org I6 Carne → Carne Ready")
  expect screen.contains("Carne (already there")
  expect screen_after(edit state, "gy").contains("Handed over item I6 for claim C3.")
}
