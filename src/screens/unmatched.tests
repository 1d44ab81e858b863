// The Unmatched tab.
import ../app { Tab }
import ../folder { edit_list }
import ../samples { sample_disk }
import ./desk { has_row, listed_claims, sample_app, screen_after }
import ./strokes { Work }

with Fs, Disk, FileInfo, FileControl = sample_disk()

test "Unmatched lists a claim while it has no pair that's waiting or held" {
  var state = sample_app()
  screen = screen_after(edit state, "5")
  expect screen.contains("5 Unmatched (1)") and has_row(screen, "C9 Ada Brandt hat Nothing found")
  expect screen.contains("Claim C9") and screen.contains("hat, orange bobble")

  expect screen_after(edit state, "1/c5\rr").contains("Rejected item I9 for claim C5.")
  _ = screen_after(edit state, "\x1b")
  expect listed_claims(screen_after(edit state, "5")) == ["C5", "C9"]
  expect listed_claims(screen_after(edit state, "1u5")) == ["C9"]
  expect screen_after(edit state, "1/c5\rhWhich coach?\r").contains("Asked about item I9")
  _ = screen_after(edit state, "\x1b")
  expect listed_claims(screen_after(edit state, "5")) == ["C9"]
}

test "Unmatched lists a claim with a leg that no train fits, until it has a promise" {
  edit_list("claims.csv", "08:30,Ashby; Carne", "08:30,Ashbee; Carne")
  var state = sample_app()
  screen = screen_after(edit state, "5")
  expect listed_claims(screen) == ["C1", "C9"]
  expect has_row(screen, "C1 Jo Marsh umbrella No train: Ashbee → Carne")

  queue = screen_after(edit state, "1/c1\r")
  expect queue.contains("I2 umbrella") and queue.contains("I5 umbrella")
  expect screen_after(edit state, "cy").contains("Promised item I2 for claim C1.")
  _ = screen_after(edit state, "\x1b")
  expect listed_claims(screen_after(edit state, "5")) == ["C9"]
}

test "Unmatched is reached by the arrows and narrowed by /, and nothing is decided there" {
  edit_list("claims.csv", "; Elver,", "; Elva,")
  var state = sample_app()
  expect listed_claims(screen_after(edit state, "r4\x1b[C")) == ["C3", "C9"]
  changes = Fs.changes_tried
  _ = screen_after(edit state, "cyrhuwy\r")
  expect Fs.changes_tried == changes and state.dialog is :closed

  expect listed_claims(screen_after(edit state, each("/brandt\r", "/c9\r"))) == ["C9"]
  expect screen_after(edit state, "/i6\r").contains("No claims are unmatched.")
  expect screen_after(edit state, "\x1b[D").contains("Nothing has been promised.")
}

test "the selection follows an unmatched claim when the rows move" {
  edit_list("claims.csv", ",violin,", ",viola,")
  var state = sample_app()
  expect screen_after(edit state, "5l").contains("Claim C4")
  edit_list("claims.csv", "brolly", "kite")
  screen = screen_after(edit state, "l")
  expect listed_claims(screen) == ["C2", "C4", "C9"] and screen.contains("Claim C4")
}

table Typo   | from: Str      | to: Str {
  first_stop | ",Ashby; "     | ",Ashbee; "
  last_stop  | "; Elver,"     | "; Elva,"
  day        | "2027-01-05,0" | "2027-01-09,0"
  hour       | ",08:15,"      | ",18:15,"
  kind       | ",violin,"     | ",viola,"
}

type Typos = List<Typo> where it.size <= 2

test "whatever is mistyped or decided, every claim is on some tab besides Rejected" (
  typos: Typos,
  work: Work,
) {
  for typo in typos { edit_list("claims.csv", typo.from, typo.to) }
  var clerk = sample_app()
  for stroke in work { _ = screen_after(edit clerk, stroke.keys) }

  var state = sample_app()
  for lost in samples.sample_claims() {
    state.find(lost.id)
    expect Tab.all.any(tab => tab is not :rejected and state.row_count(tab) > 0)
  }
}
