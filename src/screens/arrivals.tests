// Recording an item's arrival, and where it's kept afterwards.
import ../folder { edit_list, outbox, paper, remove_row }
import ../samples { sample_disk }
import ./desk { down, expect_refusal, has_row, keys_offered, sample_app, screen_after }

with Fs, Disk, FileInfo, FileControl = sample_disk()

test "a and Enter record an arrival at the chosen station, and the claimant is told just once" {
  var state = sample_app()
  screen = screen_after(edit state, "cy4")
  expect has_row(screen, "1 C3 ruth@example.org I6 Carne → Elver In transit")
  expect keys_offered(screen) == "a arrival  w withdraw"
  expect paper("0001-message.txt")
    .contains("from: Elver\nPlease wait until we tell you that it has arrived.\n")
  expect_refusal(edit state, "g", "still in transit")

  arrived = screen_after(edit state, each("a\r", "a \r", "aelver\r"))
  expect has_row(arrived, "1 C3 ruth@example.org I6 Carne → Elver Ready")
  expect keys_offered(arrived) == "g give  w withdraw"
  expect paper("0002-message.txt").starts_with("To: ruth@example.org\n")
  expect paper("0002-message.txt").contains("\nCollect it from: Elver\n")
  expect outbox() == ["0001-message.txt", "0001-slip.txt", "0002-message.txt"]
  expect_refusal(edit state, "a", "already at the chosen station")
}

test "an unknown station stays in the box, and one that's known gets the promise a new slip" {
  var state = sample_app()
  _ = screen_after(edit state, "cy4")
  changes = Fs.changes_tried
  expect screen_after(edit state, "aElvar\r").contains("no station named \"Elvar\"")
  expect state.dialog is :arriving(_) and state.typed == "Elvar" and Fs.changes_tried == changes

  screen = screen_after(edit state, "\x15dunmere\r")
  expect has_row(screen, "2 C3 ruth@example.org I6 Dunmere → Elver In transit")
  expect screen.contains("FORWARDING SLIP 2") and screen.contains("From:  Dunmere")
  expect paper("0002-slip.txt").starts_with("FORWARDING SLIP 2\nFrom:  Dunmere\nTo:    Elver\n")
  expect outbox() == ["0001-message.txt", "0001-slip.txt", "0002-slip.txt"]

  queue = screen_after(edit state, "wy1")
  expect queue.contains("185 C3") and queue.contains("Kept at Dunmere")
  expect outbox() == ["0003-message.txt", "0003-slip.txt"]
  expect paper("0003-slip.txt").starts_with("SLIP 2 IS CANCELLED\n")
  expect paper("0003-slip.txt").ends_with("If it has gone to Elver, return it to Dunmere.\n")
}

test "a new slip doesn't move its promise's row" {
  var state = sample_app()
  _ = screen_after(edit state, "cycy4{down}aAshby\r")
  expect state.rows.promised.map(made => "{made.pair.item_id} {made.number}") == ["I4 2", "I6 3"]
}

test "news of an arrival follows the promise, whatever has become of the claim's row" {
  var state = sample_app()
  _ = screen_after(edit state, "cy4")
  edit_list("claims.csv", "ruth@example.org", "rl@example.org")
  edit_list("claims.csv", "moths,Elver", "moths,Ashby")
  edit_list("items.csv", "fuse wire", "fuse wire; Ruth")
  expect screen_after(edit state, "la").contains("marked detail: To: ruth@example.org")
  _ = screen_after(edit state, "\r")
  expect paper("0002-message.txt").contains("Collect it from: Elver")
  expect not paper("0002-message.txt").contains("To:")
  expect paper("0002-envelope.txt").contains("ruth@example.org")

  counter = screen_after(edit state, "g")
  expect counter.contains("has since chosen Ashby.") and counter.contains("detail: To: ruth@")
  remove_row("items.csv", "I6")
  expect keys_offered(screen_after(edit state, "nl")) == "w withdraw"
  expect_refusal(edit state, "g", "I6 is missing from items.csv")
  expect has_row(screen_after(edit state, ""), "1 C3 ruth@example.org I6 Carne → Elver Ready")
}

test "a is neither offered nor taken while the item's or the claim's row is missing" {
  var state = sample_app()
  _ = screen_after(edit state, "cy4")
  (name, id) = each(("items.csv", "I6"), ("claims.csv", "C3"))
  edit_list(name, id, "X1")
  expect keys_offered(screen_after(edit state, "l")) == "w withdraw"
  expect_refusal(edit state, "a", "{id} is missing from {name}")
}

test "the box closes on an arrival that another clerk has got to first" {
  var state = sample_app()
  _ = screen_after(edit state, "cy4a" + each("", "Dunmere"))
  var other_clerk = sample_app()
  _ = screen_after(edit other_clerk, "4" + each("a\r", "aDunmere\r", "wy"))
  changes = Fs.changes_tried
  _ = screen_after(edit state, "\r")
  expect state.notice is :failed(_) and state.dialog is :closed and Fs.changes_tried == changes
}

test "an item is kept where it last arrived, but its pairs still go by items.csv" {
  var state = sample_app()
  offers = state.office.queue.waiting
  _ = screen_after(edit state, "/i9\rcy4aAshby\rwy")

  state = sample_app()
  expect state.office.queue.waiting == offers
  screen = screen_after(edit state, "/i9\r")
  expect has_row(screen, "45 C5 Pat Okafor I9 scarf, red tartan, wool down the line")
  expect screen.contains("Handed in at Dunmere") and screen.contains("Kept at Ashby")
  expect screen_after(edit state, "\r").contains("Kept at Ashby")

  dialog = screen_after(edit state, "\x1bc")
  expect dialog.contains("Keep it at Ashby for collection.") and not dialog.contains("Please wait")
  expect has_row(screen_after(edit state, "y4"), "4 C5 pat@example.org I9 Ashby → Ashby Ready")
  expect paper("0004-message.txt").contains("It is waiting at the station")
  expect not paper("0004-message.txt").contains("Please wait")
}

test "a change of station in items.csv outranks an earlier arrival, but not a later one" {
  var state = sample_app()
  _ = screen_after(edit state, "cy4aDunmere\rwy1")
  (station, kept_at) = each(("Ashby", "Ashby"), ("CARNE", "Dunmere"))
  edit_list("items.csv", "2F14,Carne", "2F14,{station}")
  expect screen_after(edit state, "l").contains("Kept at {kept_at}")
  _ = screen_after(edit state, "cy")
  expect paper("0004-slip.txt").contains("From:  {kept_at}\n")
  expect screen_after(edit state, "4aBrook End\rwy1").contains("Kept at Brook End")
}

test "a clerk with an old screen forwards an item from where it is now" {
  var state = sample_app(), other_clerk = sample_app()
  _ = screen_after(edit state, "c")
  _ = screen_after(edit other_clerk, "cy4aDunmere\rwy")
  _ = screen_after(edit state, "y")
  expect paper("0004-slip.txt").contains("From:  Dunmere\n")
}
