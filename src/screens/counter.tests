// Handing an item over at the counter, or turning its claimant away.
import ../folder { edit_list, outbox, paper }
import ../samples { pair, sample_disk }
import ./desk {
  down, expect_refusal, has_row, keys_offered, listed_claims, rows_with, sample_app, screen_after,
}

with Fs, Disk, FileInfo, FileControl = sample_disk()

test "g shows every marked detail, and y hands the item over for good" {
  var state = sample_app()
  counter = screen_after(edit state, "cy4a\r1cy4{down}g")
  expect counter.contains("tin of humbugs; library book on moths")
  expect counter.contains("book about moths") and counter.contains("y hand it over")
  expect_refusal(edit state, "gg\r" + each("n", "\x1b"), "Ready")

  expect screen_after(edit state, "gy").contains("Handed over item I6 for claim C3.")
  expect paper("0004-slip.txt") == "HANDED OVER\nItem I6 for claim C3, at Elver.\nSigned:\n"
  expect paper("0004-message.txt") == """
    To: ruth@example.org
    Claim: C3

    What we found for you has been collected.
    If you did not collect it, please tell us at once.

    """

  state = sample_app()
  screen = screen_after(edit state, "4{down}")
  expect screen.contains("Promised (1)") and screen.contains("Queue (10)")
  expect state.rows.promised.map(made => made.pair.item_id) == ["I4", "I6"]
  expect has_row(screen, "1 C3 ruth@example.org I6 Carne → Elver Collected")
  expect keys_offered(screen) == ""
  for key in ["w", "a", "g"] {
    expect_refusal(edit state, "14{down}{key}", "has been collected")
  }

  expect listed_claims(screen_after(edit state, "5")) == ["C9"]
}

test "collected rows come last on the Promised tab, with the latest promise first" {
  var state = sample_app()
  screen = screen_after(edit state, "cycycy/i4\r4a\rgy/i6\ra\rgy/\r")
  expect screen.contains("Promised (1)")
  expect rows_with(screen, " → ") == [
    "3 C1 jo@example.org I2 Farley Sands → Brook End In transit",
    "2 C2 07700 900123 I4 Ashby → Carne Collected",
    "1 C3 ruth@example.org I6 Carne → Elver Collected",
  ]
}

test "a Ready item is handed over at the chosen station, though items.csv has since moved it" {
  var state = sample_app()
  _ = screen_after(edit state, "cy4a\r")
  edit_list("items.csv", "2F14,Carne", "2F14,Ashby")
  expect has_row(screen_after(edit state, "l"), "1 C3 ruth@example.org I6 Carne → Elver Ready")
  expect_refusal(edit state, "a", "already at the chosen station")
  expect screen_after(edit state, "g").contains("Kept at Ashby")
  _ = screen_after(edit state, "y")
  expect paper("0003-slip.txt").contains("\nItem I6 for claim C3, at Elver.\n")
}

test "marked details that don't fit at the counter can be scrolled to" {
  edit_list("items.csv", "tin of humbugs", "{"a long list of things; ".repeat(80)}tin of humbugs")
  var state = sample_app()
  expect screen_after(edit state, "cy4a\rg").contains("book about moths")
  expect screen_after(edit state, "g\x1b[6~\x1b[6~").contains("Kept at Elver")
}

test "the counter warns of a line that either message would go without" {
  edit_list("items.csv", "gym towel", "at once; still looking")
  var state = sample_app()
  screen = screen_after(edit state, "cy4a\rg")
  expect screen.contains("detail: If you did not") and screen.contains("detail: Please do not")
}

test "x withdraws the promise and rejects the pair, and the item is forwarded from where it is" {
  var state = sample_app()
  _ = state.decide(:confirm(pair("I4", "C2")))
  expect screen_after(edit state, "4aCarne\rgx").contains("Nothing has been promised.")
  expect outbox() == ["0003-message.txt", "0003-slip.txt"]
  expect paper("0003-slip.txt").starts_with("SLIP 1 IS CANCELLED\n")
  expect paper("0003-slip.txt").ends_with("\nKeep it at Carne.\n")
  expect_refusal(edit state, "1u", "Rejected (1)")
  expect screen_after(edit state, "3").contains("C2 Sam Patel")
  expect screen_after(edit state, "1/i4\r").lines().any(line => line.trim().starts_with("106 C8"))

  station = each("Ashby", "Dunmere")
  edit_list("items.csv", "10:58,1A15,Ashby", "10:58,1A15,{station}")
  from = if station == "Ashby" { "Carne" } else { "Dunmere" }
  expect has_row(
    screen_after(edit state, "lcy4"),
    "4 C8 lee@example.org I4 {from} → Ashby In transit",
  )
  expect paper("0004-slip.txt").starts_with("FORWARDING SLIP 4\nFrom:  {from}\nTo:    Ashby\n")
}

test "putting back a pair that was turned away doesn't bring its promise back" {
  var state = sample_app()
  screen = screen_after(edit state, "cy4a\rgx3u1")
  expect screen.contains("Promised (0)") and screen.contains("185 C3")
  expect outbox() == ["0003-message.txt", "0003-slip.txt"]
}

test "a clerk with an old screen can't withdraw or hand over what another has handed over" {
  var state = sample_app()
  _ = state.decide(:confirm(pair("I3", "C2")))
  var other_clerk = sample_app()
  _ = screen_after(edit state, "4gy")
  screen = screen_after(edit other_clerk, each("4wy", "4gy", "4gx"))
  expect screen.contains("has been collected") and screen.contains("Promised (0)")
  expect has_row(screen, "1 C2 07700 900123 I3 Carne → Carne Collected")
  expect outbox() == ["0001-message.txt", "0001-slip.txt", "0002-message.txt", "0002-slip.txt"]
}
