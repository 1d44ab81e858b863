// Holding a pair, and asking its claimant a question.
import io
import ../folder { edit_list, paper }
import ../office { Office }
import ../samples { pair, sample_disk }
import ./desk { sample_app, screen_after }

with Fs, Disk, FileInfo, FileControl = sample_disk()

test "h holds a pair for a question, and it can be confirmed once that's answered" {
  var state = sample_app()
  screen = screen_after(edit state, "hWhich  coach, exactly? \r")
  expect screen.contains("Asked about item I6 for claim C3.") and screen.contains("Held (1)")
  expect paper("0001-message.txt").contains("\nWhich coach, exactly?\n")
  expect screen_after(edit state, "2").contains("Asked: Which coach, exactly?")
  expect screen_after(edit state, "cy").contains("No pairs are held")
  expect state.office.queue.decided.settled.get("C3") == "I6"
}

test "a question that gives a marked detail away isn't sent, and stays to be reworded" {
  var state = sample_app()
  screen = screen_after(edit state, "hAny humbugs\r")
  expect screen.contains("\"humbugs\" is marked as proof") and screen.contains("Any humbugs")
  expect not io.exists("office/outbox")
  expect screen_after(edit state, "\x15What was in it?\r").contains("Held (1)")
}

test "a two-letter marked word is refused in the plural or the singular, and nothing is written" {
  (proof, question) = each(
    ("CD", "Were there any CDs in it?"),
    ("Abba CDs", "Was there a CD in it?"),
    ("student ID", "Were there any ids in it?"),
  )
  edit_list("items.csv", "tin of humbugs; library book on moths", proof)
  var state = sample_app()
  changes = Fs.changes_tried
  expect screen_after(edit state, "/i6\rh{question}\r").contains("is marked as proof")
  expect Fs.changes_tried == changes
}

test "a small word isn't taken for the plural of marked initials" {
  edit_list("items.csv", "tin of humbugs; library book on moths", "initials HA")
  var state = sample_app()
  _ = screen_after(edit state, "/i6\rhHas it a strap?\r")
  expect paper("0001-message.txt").contains("\nHas it a strap?\n")
}

test "a question isn't passed on to another pair when its own has gone" {
  var state = sample_app(), other_clerk = Office.open("office")
  _ = screen_after(edit state, "hWhich coach?")
  other_clerk.decide(:confirm(pair("I6", "C3")))
  expect screen_after(edit state, "\r").contains("already promised")
  expect state.dialog is :closed
}
