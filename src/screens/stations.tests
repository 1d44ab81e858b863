// Changing a promise's station.
import io
import ../app { App }
import ../folder { edit_list, outbox, paper, remove_row }
import ../samples { pair, sample_disk }
import ./desk { down, expect_refusal, has_row, keys_offered, sample_app, screen_after }

with Fs, Disk, FileInfo, FileControl = sample_disk()

// I6 is promised to C3 at Elver, and the claim has since been changed to give this station.
fn after_ruth_chooses(station: Str) -> App {
  var state = sample_app()
  _ = screen_after(edit state, "cy4")
  edit_list("claims.csv", "moths,Elver", "moths,{station}")
  _ = screen_after(edit state, "l")
  state
}

// I6 has been sent from Carne to Elver, its station changed to Carne, and the program restarted.
fn after_a_change_to_carne() -> App {
  var state = after_ruth_chooses("Carne")
  _ = screen_after(edit state, "sy")
  sample_app()
}

test "s is neither offered nor taken while the claim gives the promise's own station" {
  var state = after_ruth_chooses(each("Elver", "ELVER"))
  expect keys_offered(screen_after(edit state, "")) == "a arrival  w withdraw"
  expect_refusal(edit state, "sy", "Claim C3 gives the promise's own station, Elver.")
}

test "s shows the message that would go, and only y changes the station" {
  var state = after_ruth_chooses("Ashby")
  expect keys_offered(screen_after(edit state, "")) == "a arrival  s station  w withdraw"
  dialog = screen_after(edit state, "s")
  expect dialog.contains("Forward it from Carne to Ashby.") and not dialog.contains("still at")
  expect dialog.contains("We have changed the station") and dialog.contains("it from: Ashby")

  screen = screen_after(edit state, "ss\r" + each("n", "\x1b"))
  expect has_row(screen, "1 C3 ruth@example.org I6 Carne → Elver In transit")
  expect state.dialog is :closed and outbox() == ["0001-message.txt", "0001-slip.txt"]
}

test "s needs both rows, and its message gets an envelope like any other" {
  var state = after_ruth_chooses("Ashby")
  (name, id) = each(("items.csv", "I6"), ("claims.csv", "C3"))
  list = io.read_text("office/{name}")
  remove_row(name, id)
  expect keys_offered(screen_after(edit state, "l")) == "w withdraw"
  expect_refusal(edit state, "sy", "{id} is missing from {name}")

  io.save("office/{name}", list)
  edit_list("items.csv", "fuse wire", "fuse wire; Ruth")
  expect screen_after(edit state, "ls").contains("marked detail: To: ruth@example.org")
  _ = screen_after(edit state, "y")
  expect not paper("0002-message.txt").contains("To:")
  expect paper("0002-envelope.txt").contains("ruth@example.org")
}

test "a marked detail is kept out of a change of station, even if that loses \"Please wait\"" {
  edit_list("items.csv", "gym towel", "wait")
  var state = after_ruth_chooses("Ashby")
  expect screen_after(edit state, "s", (120, 24)).contains(
    "Left out, as it has a marked detail: Please wait until we tell you that it has arrived."
  )

  screen = screen_after(edit state, "y")
  expect paper("0002-message.txt").ends_with("\nCollect it from: Ashby\n")
  expect has_row(screen, "2 C3 ruth@example.org I6 Carne → Ashby In transit")
  expect_refusal(edit state, "g", "still in transit")
}

test "a change of station replaces the slip, tells the claimant and keeps the item promised" {
  var state = after_ruth_chooses("Ashby")
  expect screen_after(edit state, "sy").contains("Changed the station of item I6 for claim C3.")
  expect outbox() == ["0002-message.txt", "0002-slip.txt"]
  expect paper("0002-slip.txt").starts_with("FORWARDING SLIP 2\nFrom:  Carne\nTo:    Ashby\n")
  expect paper("0002-slip.txt").ends_with("\nReplaces slip 1.\n")
  expect paper("0002-message.txt") == """
    To: ruth@example.org
    Claim: C3

    We have changed the station, as you asked.
    Collect it from: Ashby
    Please wait until we tell you that it has arrived.

    """
  expect_refusal(edit state, "u1u", "Promised (1)")

  state = sample_app()
  screen = screen_after(edit state, "4")
  expect has_row(screen, "2 C3 ruth@example.org I6 Carne → Ashby In transit")
  expect screen.contains("Queue (16)") and screen.contains("Replaces slip 1.")
  expect not screen.contains("has since chosen")
  expect_refusal(edit state, "sy", "own station, Ashby.")
}

test "a change of station takes out all its promise's earlier papers, and no other promise's" {
  edit_list("items.csv", "fuse wire", "fuse wire; Ruth")
  var state = sample_app()
  _ = screen_after(edit state, "cy4aDunmere\ra\r")
  _ = state.decide(:confirm(pair("I4", "C2")))
  edit_list("claims.csv", "moths,Elver", "moths,Ashby")
  _ = screen_after(edit state, "l/i6\rsy")
  expect outbox() == [
    "0004-message.txt", "0004-slip.txt", "0005-envelope.txt", "0005-message.txt", "0005-slip.txt",
  ]
  expect paper("0005-slip.txt").starts_with("FORWARDING SLIP 5\nFrom:  Elver\nTo:    Ashby\n")
  expect paper("0005-slip.txt").ends_with("\nReplaces slip 2.\n")
}

test "after a change of station, arrivals and the counter go by the new station" {
  var state = after_ruth_chooses("Ashby")
  astray = screen_after(edit state, "syaElver\r")
  expect has_row(astray, "3 C3 ruth@example.org I6 Elver → Ashby In transit")
  expect paper("0003-slip.txt").starts_with("FORWARDING SLIP 3\nFrom:  Elver\nTo:    Ashby\n")
  expect not paper("0003-slip.txt").contains("Replaces") and not outbox().has("0003-message.txt")

  expect has_row(screen_after(edit state, "a\r"), "3 C3 ruth@example.org I6 Elver → Ashby Ready")
  expect paper("0004-message.txt").contains("\nCollect it from: Ashby\n")
  _ = screen_after(edit state, "gy")
  expect paper("0005-slip.txt").contains("\nItem I6 for claim C3, at Ashby.\n")

  edit_list("claims.csv", "moths,Ashby", "moths,Carne")
  expect keys_offered(screen_after(edit state, "l")) == ""
  expect_refusal(edit state, "sy", "has been collected")
}

test "a change of station goes to the promise's address, and a withdrawal removes its papers" {
  var state = sample_app()
  _ = state.decide(:confirm(pair("I4", "C2")))
  _ = screen_after(edit state, "4aDunmere\r")
  edit_list("claims.csv", "wire,Carne", "wire,Elver")
  edit_list("claims.csv", "07700 900123", "07700 900999")
  _ = screen_after(edit state, "lsy")
  expect paper("0003-slip.txt").starts_with("FORWARDING SLIP 3\nFrom:  Dunmere\nTo:    Elver\n")
  expect paper("0003-slip.txt").ends_with("\nReplaces slip 2.\n")
  expect paper("0003-message.txt").starts_with("To: 07700 900123\n")

  _ = screen_after(edit state, "wy")
  expect outbox() == ["0004-message.txt", "0004-slip.txt"]
  expect paper("0004-slip.txt").starts_with("SLIP 3 IS CANCELLED\n")
  expect paper("0004-slip.txt").ends_with("If it has gone to Elver, return it to Dunmere.\n")
}

test "a station can be changed again, and its row doesn't move" {
  var state = after_ruth_chooses("Ashby")
  _ = screen_after(edit state, "1cy4{down}sy")
  edit_list("claims.csv", "moths,Ashby", "moths,Brook End")
  _ = screen_after(edit state, "lsy")
  expect paper("0004-slip.txt").starts_with("FORWARDING SLIP 4\nFrom:  Carne\nTo:    Brook End\n")
  expect paper("0004-slip.txt").ends_with("\nReplaces slip 3.\n")
  expect outbox() == ["0002-message.txt", "0002-slip.txt", "0004-message.txt", "0004-slip.txt"]
  expect state.rows.promised.map(made => made.pair.item_id) == ["I4", "I6"]
}

test "a change to the station that last had the item leaves it In transit, and Ruth is to wait" {
  station = each("Carne", "CARNE")
  var state = after_ruth_chooses(station)
  dialog = screen_after(edit state, "s")
  expect dialog.contains("Please wait") and not dialog.contains("Ready")
  expect dialog.contains("If it's still at {station}, record its arrival afterwards.")

  _ = screen_after(edit state, "y")
  expect paper("0002-slip.txt").contains("\nTo:    {station} (if it's here, record its arrival)\n")
  expect paper("0002-slip.txt").ends_with("\nReplaces slip 1.\n")
  expect paper("0002-message.txt")
    .ends_with("from: {station}\nPlease wait until we tell you that it has arrived.\n")

  state = sample_app()
  screen = screen_after(edit state, "4")
  expect has_row(screen, "2 C3 ruth@example.org I6 Carne → {station} In transit")
  expect keys_offered(screen) == "a arrival  w withdraw"
  expect_refusal(edit state, "g", "still in transit")
}

test "an item that had already left its new station is sent back from where it turns up" {
  var state = after_a_change_to_carne()
  _ = screen_after(edit state, "4aElver\r")
  expect paper("0003-slip.txt").starts_with("FORWARDING SLIP 3\nFrom:  Elver\nTo:    Carne\n")
  expect not outbox().has("0003-message.txt")

  expect has_row(screen_after(edit state, "a\r"), "3 C3 ruth@example.org I6 Elver → Carne Ready")
  expect paper("0004-message.txt").contains("\nCollect it from: Carne\n")
}

test "an item that never left its new station is Ready once it's recorded, and keeps its slip" {
  var state = after_a_change_to_carne()
  screen = screen_after(edit state, "4a\r")
  expect has_row(screen, "2 C3 ruth@example.org I6 Carne → Carne Ready")
  expect screen.contains("Carne (if it's here, record its arrival)")
  expect paper("0003-message.txt").contains("has arrived.\nCollect it from: Carne\n")

  _ = screen_after(edit state, "wy")
  expect paper("0004-slip.txt").ends_with("\nKeep it at Carne.\n")
}

test "a withdrawal asks for an item to be returned if it may have left its new station" {
  var state = after_a_change_to_carne()
  _ = screen_after(edit state, "4wy")
  expect paper("0003-slip.txt").starts_with("SLIP 2 IS CANCELLED\n")
  expect paper("0003-slip.txt").ends_with("\nIf it has left Carne, return it there.\n")
}

test "a clerk with an old screen can't change the station of a promise that's been withdrawn" {
  var state = after_ruth_chooses("Ashby")
  var other_clerk = sample_app()
  _ = screen_after(edit state, "wy")
  expect_refusal(edit other_clerk, "4sy", "That's been withdrawn.")
  expect outbox() == ["0002-message.txt", "0002-slip.txt"]
}

test "a change of station is refused if the item or the claim has changed since the clerk looked" {
  var state = after_ruth_chooses("Ashby")
  var other_clerk = sample_app()
  _ = screen_after(edit state, "s")
  if each(true, false) {
    _ = screen_after(edit other_clerk, "4a\r")
  } else {
    edit_list("claims.csv", "moths,Ashby", "moths,Dunmere")
  }

  expect_refusal(edit state, "y", "so nothing was done")
}
