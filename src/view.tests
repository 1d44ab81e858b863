// The list, its panels and its tabs. The tests of each kind of work are in screens/.
import ./folder { edit_list }
import ./office { Office }
import ./samples { sample_disk }
import ./screens/desk { down, sample_app, screen_after }

with Fs, Disk, FileInfo, FileControl = sample_disk()

test "the selected pair is shown with its route and its shared details" {
  var state = sample_app()
  screen = screen_after(edit state, "{down}{down}")
  expect screen.contains("Claim C1") and screen.contains("Item I2")
  expect screen.contains("Set 158702 then ran 2F11 to Farley Sands.")
  expect screen.contains("duck (1 of 5)")
  expect screen.contains("also offered to C2 (85), C8 (85).")
}

test "Enter shows the pair in full, and Esc closes it" {
  var state = sample_app()
  expect screen_after(edit state, "{down}{down}\r").contains("Claim C1, from jo@example.org")
  expect not screen_after(edit state, "\x1b").contains("jo@example.org")
}

test "an empty queue says so" {
  Fs.files["office/items.csv"] = copy "id,found,train,station,kind,details,proof".bytes
  var state = sample_app()
  expect screen_after(edit state, "\r{down}r").contains("No pairs are waiting")
}

test "l reports a list that has been spoiled, and the queue stays as it was" {
  var state = sample_app()
  Fs.files["office/claims.csv"] = copy "shopping".bytes
  screen = screen_after(edit state, "l")
  expect screen.contains("claims.csv, line 1") and screen.contains("Claim C3")
}

test "on a short screen the list stays, and so do the keys" {
  var state = sample_app()
  screen = screen_after(edit state, down, (60, each(7, 12, 16, 21, 22)))
  expect screen.contains("C2 Sam Patel") and screen.contains("c confirm")
}

test "/ narrows every tab to one passenger, through decisions, until Esc" {
  var state = sample_app()
  screen = screen_after(edit state, "cy/marsh\r")
  expect screen.contains("Claim C1") and screen.contains("Promised (0)")
  expect not screen.contains("Sam Patel")

  screen_then = screen_after(edit state, "cy")
  expect screen_then.contains("Queue (0)") and screen_then.contains("Promised (1)")
  expect screen_after(edit state, "\x1b").contains("Promised (2)")
}

test "the selection follows its pair when the rows move" {
  var state = sample_app(), other_clerk = Office.open("office")
  expect screen_after(edit state, "{down}{down}").contains("Claim C1")
  other_clerk.decide(:confirm(samples.pair("I6", "C3")))
  expect screen_after(edit state, "l").contains("Claim C1")

  edit_list("claims.csv", "brolly", "kite")
  screen = screen_after(edit state, "r")
  expect screen.contains("The lists have changed") and screen.contains("Claim C1")
  expect screen_after(edit state, "r{down}{down}u").contains("Claim C1")
}

test "every tab's count is shown in full, even when the keys' numbers don't fit" {
  var state = sample_app()
  width = each(69..=80)
  bar = screen_after(edit state, "", (width, 24)).lines()[0]
  for tab in Tab.all { expect bar.contains("{tab.title} ({state.row_count(tab)})") }

  expect bar.contains("5 Unmatched") == (width >= 79)
}
