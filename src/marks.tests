fn gives_away(text: Str, detail: Text) -> Bool { first_in(text, [detail]) is not none }

test gives_away {
  "Is it RED?", "red"                 => true
  "one of a hundred", "red"           => false
  "is it jm?", "J.M."                 => true
  "a grey-hound", "greyhound"         => true
  "Is it Zoe's?", "Zoë"               => true
  "SN4471", "4471"                    => true
  "call 07700900123", "07700 900123"  => true
  "山田さんですか", "山田"            => true
  "is there a ♥ on it", "♥"           => true
  "a tin, and humbugs", "tin humbugs" => false
  "htwo jars?", "two jars"            => true
  "patokafor@example.org", "Okafor"   => true
  "SN0044718", "4471"                 => true
  "anything - at all", "-"            => false
  "is there an ∞ on it?", "(∞)"       => true
  "5€", "€"                           => true
  "a ❶ sticker", "❶"                  => true
  "a bmw™ badge", "BMW"               => true
  "size 7½", "7"                      => true
  "Köln", "K"                         => false
}

test "only the lines that would give a detail away are left out" {
  lines: List<Text> = ["Claim C1", "Station: Carne", "a tin of", "humbugs", "Goodbye"]
  expect screen(lines, []) == "Claim C1\nStation: Carne\na tin of\nhumbugs\nGoodbye\n"
  expect screen(lines, ["carne", "tin of humbugs"]) == "Claim C1\na tin of\nGoodbye\n"
}

test "a detail that's copied into a line never survives" (before: Text, detail: Text, after: Text) {
  // Punctuation alone isn't a detail.
  has_substance = detail.char_list().any(char => "LNS".has(unicode.category(char).label[0]))
  if words.key(detail).is_empty() and not has_substance { return }
  expect screen(["{before} {detail} {after}"], [detail]) == ""
}

test "a question can't borrow a word from a marked detail, unless it's open too" {
  marked: List<Text> = ["initials J.M. inside the handle", "two stickers"]
  open: List<Text> = ["umbrella, duck handle", "umbrella, green"]
  expect hint_in("Does it say JM?", marked, open) == "jm"
  expect hint_in("Which sticker?", marked, open) == "sticker"
  expect hint_in("What is inside the handle?", marked, open) is none
}
