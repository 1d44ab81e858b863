// Works the built program on a large office: 1,600 services, 3,200 items and 1,600 claims.
import io
import ./clerk { Clerk }

const sets = 100

// Each set shuttles between Central and the end of one of ten branches, leaving once an hour.
fn stations(set: Int, hour: Int) -> List<Text> {
  outward = List.filled_by(10, stop => if stop == 0 { "Central" } else { "Halt {set % 10}-{stop}" })
  if hour % 2 == 0 { outward } else { outward.reversed() }
}

// One passenger on each service leaves an umbrella with a number of its own, beside a plain one.
fn write_office() {
  var workings = "date,service,sets,calls\n"
  var items = "id,found,train,station,kind,details,proof\n"
  var claims = "id,passenger,contact,date,left,journey,kind,details,proof,send_to\n"
  for set in 0..sets {
    for hour in 6..22 {
      (service, line, serial) = ("S{set}H{hour}", stations(set, hour), 100_000 + 100 * set + hour)
      calls = List.filled_by(10, stop => "{line[stop]} {hour}:{(4 * stop).zero_pad(2)}")
      workings.add("2027-01-05,{service},{set},{calls.join("; ")}\n")
      found = "2027-01-05 {hour}:45,{service},{line[9]},umbrella,black"
      items.add("I{serial},{found},serial {serial}\nP{serial},{found},\n")
      journey = "2027-01-05,{hour}:10,{line[1]}; {line[9]}"
      claims.add("C{set}-{hour},Pat,pat@example.org,{journey},umbrella,black,{serial},Ashby\n")
    }
  }

  io.make_folders("office")
  io.save("office/workings.csv", workings)
  io.save("office/items.csv", items)
  io.save("office/claims.csv", claims)
}

fn main() {
  write_office()
  var desk = Clerk.start()
  desk.press("", "Item I100006")
  desk.press("", "Unmatched (0)")
  desk.press("r", "Rejected item I100006 for claim C0-6.")
  desk.press("hWhich coach?\r", "Asked about item I100007 for claim C0-7.")
  desk.press("2r", "No pairs are held")
  desk.press("u", "Held item I100007 for claim C0-7 again.")
  desk.press("1/c57-13\r", "Item I105713")
  desk.press("cy", "Promised item I105713 for claim C57-13.")
  desk.press("4wy", "Withdrew item I105713 for claim C57-13.")
  desk.press("1cy", "Promised item I105713 for claim C57-13.")
  desk.press("4aNowhere\r", "no station named")
  desk.press("\x15halt 9-9\r", "Halt 9-9 → Ashby")
  desk.press("a\r", "Item I105713 is ready at Ashby.")
  claims = io.read_text("office/claims.csv")
  io.save("office/claims.csv", claims.replace("105713,Ashby", "105713,Central"))
  desk.press("l", "s station")
  desk.press("sy", "Ashby → Central")
  desk.press("a\r", "Item I105713 is ready at Central.")
  desk.press("gx", "Withdrew and rejected item I105713")
  desk.press("3u1cy4g", "Proof: serial 105713")
  desk.press("y", "Handed over item I105713 for claim C57-13.")
  desk.press("5", "No claims are unmatched.")
  desk.quit()
}
