const item_header = "id,found,train,station,kind,details,proof\n"

test "an item is read with its open and its marked details apart" {
  items = parse_items(item_header + "i2,2027-01-05 09:42,2F11,Carne,umbrella,green; long,J.M.\n")
  expect items == [
    Item {
      id: "I2",
      found: times.parse("2027-01-05 09:42") else panic("that's a time"),
      train: "2F11",
      station: "Carne",
      description: Description { kind: "umbrella", details: ["green", "long"], proof: ["J.M."] },
    },
  ]
}

test "two items can't share an id, even in different cases" {
  rows = "I1,2027-01-05 09:42,,Carne,hat,,\ni1,2027-01-05 09:50,,Carne,hat,,\n"
  expect parse_items(item_header + rows) fails sheet.Problem { line: 3, .. }
}

test "an item needs a time, a station and a kind" {
  row = each(
    "I1,09:42,,Carne,hat,,",
    "I1,2027-01-05 09:42,,,hat,,",
    "I1,2027-01-05 09:42,,Carne,,,",
  )
  expect parse_items(item_header + row) fails sheet.Problem { line: 2, .. }
}
