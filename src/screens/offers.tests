// Which pairs are in the queue, and their scores.
import ../app { App }
import ../folder { add_row }
import ../samples { sample_disk }
import ./desk { has_row, rows_with, sample_app, screen_after }

with Fs, Disk, FileInfo, FileControl = sample_disk()

fn add_flute_claim(id: Str, date: Str, left: Str) {
  add_row("claims.csv", "{id},X,x,{date},{left},Ashby; Carne,flute,,,Carne")
}

fn with_five_claims_to_a_flute() -> App {
  add_row("items.csv", "I20,2027-01-05 08:50,1A10,Carne,flute,,")
  for id in 20..=24 { add_flute_claim("C{id}", "2027-01-05", "08:05") }
  sample_app()
}

test "an item from a train whose halves keep one name is offered to the passengers of both" {
  add_row("workings.csv", "2027-01-06,2B21,158701,Carne 12:50; Dunmere 13:20")
  add_row("workings.csv", "2027-01-06,2B21,158702,Carne 12:55; Elver 13:10; Farley Sands 13:35")
  add_row("items.csv", "I13,2027-01-06 13:40,2B21,Dunmere,camera,silver,")
  add_row("claims.csv", "C10,Al Dunn,al@example.org,2027-01-06,12:50,Carne; Dunmere,camera,,,Carne")
  add_row("claims.csv", "C11,Bo Ray,bo@example.org,2027-01-06,12:55,Carne; Elver,camera,,,Carne")
  var state = sample_app()
  screen = screen_after(edit state, "/i13\r")
  expect screen.contains("Queue (2)")
  expect has_row(screen, "100 C10 Al Dunn I13 camera, silver same train")
  expect has_row(screen, "100 C11 Bo Ray I13 camera, silver same train")
}

test "a claim for CDs is offered the CD from its own train, and the other way round" {
  (lost_kind, found_kind) = each(("CDs", "CD"), ("CD", "CDs"))
  add_row("claims.csv", "C20,X,x,2027-01-05,08:05,Ashby; Carne,{lost_kind},,,Carne")
  add_row("items.csv", "I20,2027-01-05 08:50,1A10,Carne,{found_kind},,")
  var state = sample_app()
  expect has_row(screen_after(edit state, "/c20\r"), "100 C20 X I20 {found_kind} same train")
}

test "an item that's handed in next morning is offered where the passenger got on, as elsewhere" {
  (found, offer) = each(
    ("09:00", "42 C8 Lee Wong I13 umbrella, black, folding down the line"),
    ("07:50", "67 C8 Lee Wong I13 umbrella, black, folding own station"),
  )
  add_row("items.csv", "I13,2027-01-06 {found},,Ashby,umbrella,black; folding,")
  add_row("items.csv", "I14,2027-01-06 09:00,,Dunmere,umbrella,black; folding,")
  var state = sample_app()
  screen = screen_after(edit state, "/c8\r", (80, 40))
  expect has_row(screen, offer)
  expect has_row(screen, "42 C8 Lee Wong I14 umbrella, black, folding down the line")
}

test "a rough time keeps a station's day open until a day after the last train that fits" {
  left = each("08:00-23:40", "23:00-23:40")
  (found, is_offered) = each(("06 09:00", true), ("07 00:15", true), ("07 00:16", false))
  add_flute_claim("C20", "2027-01-05", left)
  add_row("items.csv", "I20,2027-01-{found},,Carne,flute,,")
  var state = sample_app()
  screen = screen_after(edit state, "/c20\r")
  expect has_row(screen, "50 C20 X I20 flute own station") == is_offered
  expect screen.contains("No pairs are waiting") == not is_offered
}

test "a route scores less for each later service down to 60, and ties keep the order of items.csv" {
  add_flute_claim("C20", "2027-01-08", "08:00")
  for hour in reverse 8..=15 {
    (from, to) = if hour % 2 == 0 { ("Ashby", "Carne") } else { ("Carne", "Ashby") }
    add_row("workings.csv", "2027-01-08,X{hour},900,{from} {hour}:00; {to} {hour}:40")
    add_row("items.csv", "F{hour},2027-01-08 {hour}:45,X{hour},{to},flute,,")
  }

  var state = sample_app()
  screen = screen_after(edit state, "/c20\r", (80, 40))
  expect rows_with(screen, "C20 X") == [
    "100 C20 X F8 flute same train",
    "85 C20 X F9 flute 1 service on",
    "80 C20 X F10 flute 2 services on",
    "75 C20 X F11 flute 3 services on",
    "70 C20 X F12 flute 4 services on",
    "65 C20 X F13 flute 5 services on",
    "60 C20 X F15 flute 7 services on",
    "60 C20 X F14 flute 6 services on",
  ]
}

test "a pair names three of its rivals, with those that are held first" {
  var state = with_five_claims_to_a_flute()
  expect screen_after(edit state, "/c20\r")
    .contains("The item is also offered to C21 (100), C22 (100), C23 (100) and 1 more.")
  expect screen_after(edit state, "/c24\rhWhich coach?\r/c20\r")
    .contains("The item is also offered to C24 (held), C21 (100), C22 (100) and 1 more.")
}

test "a held pair is hidden while its item is promised, and comes back with its question" {
  var state = with_five_claims_to_a_flute()
  expect screen_after(edit state, "/c24\rhWhich coach?\r/c20\rcy").contains("I20 for claim C20.")
  expect screen_after(edit state, "\x1b").contains("Held (0)")
  screen = screen_after(edit state, "4wy2")
  expect screen.contains("Held (1)") and has_row(screen, "100 C24 X I20 flute same train")
  expect screen.contains("Asked: Which coach?")
}
