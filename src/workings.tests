const sample: [u8] = embed "../sample/workings.csv"

fn at(text: Str) -> Moment { times.parse(text) else panic("that's a time") }

fn services_after(service: Str, set: Str) -> List<Text> {
  workings = parse(sample.utf8_lossy())
  run = workings.run_near(Name(service), at("2027-01-05 18:00")) else panic("it's in the sample")
  workings.runs_after(Name(set), run).map(next => workings.runs[next].service.text)
}

test "each half of a train that divides is followed by itself" {
  expect services_after("1A10", "158701") == ["2D11", "1A15"]
  expect services_after("1a10", "158 702") == ["2F11", "2F14"]
}

test "a service runs past midnight, and its cars are followed into the next day" {
  expect parse(sample.utf8_lossy()).runs[9].arrives() == at("2027-01-06 00:45")
  expect services_after("1A40", "170301") == ["1A01"]
}

const header = "date,service,sets,calls\n"

test "a service's name means the run that's nearest in time, if any is near" {
  workings = parse(header + "2027-01-06,X,1,A 08:00; B 09:00\n2027-01-05,X,1,A 08:00; B 09:00\n")
  expect workings.run_near(Name("X"), at("2027-01-05 15:00")) == 0
  expect workings.run_near(Name("X"), at("2027-01-06 07:55")) == 1
  expect workings.run_near(Name("X"), at("2027-01-07 08:30")) is none
  expect workings.run_near(Name("Y"), at("2027-01-05 08:30")) is none
}

test "a run is near from six hours before it leaves until eighteen after it arrives" {
  workings = parse(header + "2027-01-05,X,1,A 08:00; B 09:00\n2027-01-06,X,2,A 08:00; B 09:00\n")
  expect workings.run_near(Name("X"), at("2027-01-05 01:59")) is none
  expect workings.run_near(Name("X"), at(each("2027-01-05 02:00", "2027-01-06 01:59"))) == 0
  expect workings.run_near(Name("X"), at(each("2027-01-06 02:00", "2027-01-07 03:00"))) == 1
  expect workings.run_near(Name("X"), at("2027-01-07 03:01")) is none
}

test "calls stay in order even after the last midnight that has a date" {
  calls =
    parse(header + "9999-12-31,X,1,A 23:50; B 00:10; C 11:00; D 22:00; E 01:00\n").runs[0].calls
  expect calls.map(call => call.at - calls[0].at) == [0m, 20m, 670m, 1330m, 1510m]
}

test "workings that can't be true are refused" {
  row = each(
    "2027-01-05,Y,1,B 08:59; A 10:00",
    "2027-01-05,Y,2,A 08:20; B 08:15",
    "2027-01-05,Y,2,A 08:20",
    "2027-01-05,Y,2,A 08:20; B",
    "2027-01-05,Y,,A 08:20; B 08:30",
  )
  expect parse("{header}2027-01-05,X,1,A 08:00; B 09:00\n{row}") fails sheet.Problem { line: 3, .. }
}
