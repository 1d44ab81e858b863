// Confirming a pair, and withdrawing its promise.
import io
import ../folder { edit_list, outbox, paper }
import ../ledger { Ledger }
import ../samples { pair, sample_disk }
import ./desk { down, has_row, sample_app, screen_after }

with Fs, Disk, FileInfo, FileControl = sample_disk()

test "c shows what would be sent, and only y sends it" {
  var state = sample_app()
  screen = screen_after(edit state, "{down}{down}c")
  expect screen.contains("Promise item I2 for claim C1?")
  expect screen.contains("Forward it from Farley Sands to Brook End.")
  expect screen.contains("To: jo@example.org")

  expect not screen_after(edit state, "ccr\r" + each("n", "\x1b")).contains("Promise item")
  expect state.office.queue.decided == Ledger.new()

  expect screen_after(edit state, "cy").contains("See outbox/0001-slip.txt.")
  expect state.office.queue.decided.settled.get("C1") == "I2"
}

test "the clerk is warned of a line that the message has to go without" {
  edit_list("items.csv", "gym towel", "Ruth")
  var state = sample_app()
  expect screen_after(edit state, "c").contains("marked detail: To: ruth@example.org")
}

test "a promise begins Ready if its item is at the chosen station, however that's spelled" {
  edit_list("claims.csv", "wire,Carne", "wire,CARNE")
  var state = sample_app()
  _ = state.decide(:confirm(pair("I2", "C1")))
  _ = state.decide(:confirm(pair("I3", "C2")))
  screen = screen_after(edit state, "4")
  expect has_row(screen, "1 C1 jo@example.org I2 Farley Sands → Brook End In transit")
  expect has_row(screen, "2 C2 07700 900123 I3 Carne → CARNE Ready")
}

test "a promise is listed with its slip, and w withdraws it" {
  var state = sample_app()
  screen = screen_after(edit state, "cycy4")
  expect screen.contains("Promised (2)") and screen.contains("FORWARDING SLIP 2")
  expect screen.contains("Carne → Elver")

  expect screen_after(edit state, "w").contains("Withdraw item I4 for claim C2?")
  expect screen_after(edit state, "y").contains("FORWARDING SLIP 1")
  expect screen_after(edit state, "1").contains("Item I4")
  expect paper("0003-slip.txt").starts_with("SLIP 2 IS CANCELLED")
}

test "a promise stands when the lists change under it, and the clerk is told how" {
  var state = sample_app()
  _ = screen_after(edit state, "cy")
  (name, from, to, warning) = each(
    ("items.csv", "10:45", "06:45", "found before the journey began"),
    ("items.csv", "I6", "I60", "The item is no longer on the lists."),
    ("claims.csv", "C3", "C30", "The claim is no longer on the lists."),
    ("claims.csv", "moths,Elver", "moths,Ashby", "has since chosen Ashby."),
  )
  edit_list(name, from, to)
  expect screen_after(edit state, "l4").contains(warning)
  expect screen_after(edit state, "wy").contains("Nothing has been promised.")
}

test "a promise outlasts its ids being put in lower case, and its withdrawal spares other files" {
  var state = sample_app()
  _ = screen_after(edit state, "cy")
  edit_list("items.csv", "I6", "i6")
  edit_list("claims.csv", "C3", "c3")
  for name in ["0009-slip.txt.bak", "2027-rota.txt"] { io.save("office/outbox/{name}", "ours") }

  state = sample_app()
  screen = screen_after(edit state, "4")
  expect screen.contains("Queue (16)")
  expect has_row(screen, "1 C3 ruth@example.org I6 Carne → Elver In transit")
  _ = screen_after(edit state, "wy")
  expect outbox() == ["0002-message.txt", "0002-slip.txt", "0009-slip.txt.bak", "2027-rota.txt"]
}
