// Which pairs are in the queue, and their scores.
import ../folder { add_row }
import ../samples { sample_disk }
import ./desk { has_row, sample_app, screen_after }

with Fs, Disk, FileInfo, FileControl = sample_disk()

test "an item from a train whose halves keep one name is offered to the passengers of both" {
  add_row("workings.csv", "2027-01-06,2B21,158701,Carne 12:50; Dunmere 13:20")
  add_row("workings.csv", "2027-01-06,2B21,158702,Carne 12:55; Elver 13:10; Farley Sands 13:35")
  add_row("items.csv", "I13,2027-01-06 13:40,2B21,Dunmere,camera,silver,")
  add_row("claims.csv", "C10,Al Dunn,al@example.org,2027-01-06,12:50,Carne; Dunmere,camera,,,Carne")
  add_row("claims.csv", "C11,Bo Ray,bo@example.org,2027-01-06,12:55,Carne; Elver,camera,,,Carne")
  var state = sample_app()
  screen = screen_after(edit state, "/i13\r")
  expect screen.contains("Queue (2)")
  expect has_row(screen, "100 C10 Al Dunn I13 camera, silver same train")
  expect has_row(screen, "100 C11 Bo Ray I13 camera, silver same train")
}

test "a claim for CDs is offered the CD from its own train, and the other way round" {
  (lost_kind, found_kind) = each(("CDs", "CD"), ("CD", "CDs"))
  add_row("claims.csv", "C20,X,x,2027-01-05,08:05,Ashby; Carne,{lost_kind},,,Carne")
  add_row("items.csv", "I20,2027-01-05 08:50,1A10,Carne,{found_kind},,")
  var state = sample_app()
  expect has_row(screen_after(edit state, "/c20\r"), "100 C20 X I20 {found_kind} same train")
}

test "an item that's handed in next morning is offered where the passenger got on, as elsewhere" {
  (found, offer) = each(
    ("09:00", "42 C8 Lee Wong I13 umbrella, black, folding down the line"),
    ("07:50", "67 C8 Lee Wong I13 umbrella, black, folding own station"),
  )
  add_row("items.csv", "I13,2027-01-06 {found},,Ashby,umbrella,black; folding,")
  add_row("items.csv", "I14,2027-01-06 09:00,,Dunmere,umbrella,black; folding,")
  var state = sample_app()
  screen = screen_after(edit state, "/c8\r", (80, 40))
  expect has_row(screen, offer)
  expect has_row(screen, "42 C8 Lee Wong I14 umbrella, black, folding down the line")
}

test "a rough time keeps a station's day open until a day after the last train that fits" {
  left = each("08:00-23:40", "23:00-23:40")
  (found, is_offered) = each(("06 09:00", true), ("07 00:15", true), ("07 00:16", false))
  add_row("claims.csv", "C20,X,x,2027-01-05,{left},Ashby; Carne,flute,,,Carne")
  add_row("items.csv", "I20,2027-01-{found},,Carne,flute,,")
  var state = sample_app()
  screen = screen_after(edit state, "/c20\r")
  expect has_row(screen, "50 C20 X I20 flute own station") == is_offered
  expect screen.contains("No pairs are waiting") == not is_offered
}
