import sim

fn gives_away(text: Str, detail: Text) -> Bool { first_in(text, [detail]) is not none }

test gives_away {
  "Is it RED?", "red"                 => true
  "one of a hundred", "red"           => false
  "is it jm?", "J.M."                 => true
  "a grey-hound", "greyhound"         => true
  "Is it Zoe's?", "Zoë"               => true
  "SN4471", "4471"                    => true
  "call 07700900123", "07700 900123"  => true
  "山田さんですか", "山田"            => true
  "is there a ♥ on it", "♥"           => true
  "a tin, and humbugs", "tin humbugs" => false
  "htwo jars?", "two jars"            => true
  "patokafor@example.org", "Okafor"   => true
  "SN0044718", "4471"                 => true
  "anything - at all", "-"            => false
  "is there an ∞ on it?", "(∞)"       => true
  "5€", "€"                           => true
  "a ❶ sticker", "❶"                  => true
  "a bmw™ badge", "BMW"               => true
  "size 7½", "7"                      => true
  "Ko\u{308}ln", "Ko"                 => false
  "hund\u{ad}red", "red"              => false
  "Köln", "K"                         => false
}

test "only the lines that would give a detail away are left out" {
  lines: List<Text> = ["Claim C1", "Station: Carne", "a tin of", "humbugs", "Goodbye"]
  expect screen(lines, []) == "Claim C1\nStation: Carne\na tin of\nhumbugs\nGoodbye\n"
  expect screen(lines, ["carne", "tin of humbugs"]) == "Claim C1\na tin of\nGoodbye\n"
}

test "a detail that's copied into a line never survives" (before: Text, detail: Text, after: Text) {
  // Punctuation alone isn't a detail.
  has_substance = detail.char_list().any(char => "LNS".has(unicode.category(char).label[0]))
  if words.key(detail).is_empty() and not has_substance { return }
  expect screen(["{before} {detail} {after}"], [detail]) == ""
}

test "a question can't borrow a word from a marked detail, unless it's open too" {
  marked: List<Text> = ["initials J.M. inside the handle", "two stickers"]
  open: List<Text> = ["umbrella, duck handle", "umbrella, green"]
  expect hint_in("Does it say JM?", marked, open) == "jm"
  expect hint_in("Does it say AB?", ["initials a b"], open) == "ab"
  expect hint_in("Which sticker?", marked, open) == "sticker"
  expect hint_in("What is inside the handle?", marked, open) is none
}

// A small alphabet, with each character's reading written out by hand. The model below has no other
// source, so it can't share a slip with words.stet.
table Glyph    | typed: Str   | reads: Str {
  a            | "a"          | "a"
  s            | "s"          | "s"
  space        | " "          | " "
  seven        | "7"          | "7"
  capital      | "A"          | "a"
  accented     | "Å"          | "a"
  combining    | "s\u{30c}"   | "s"
  wide         | "Ａ"         | "a"
  wide_seven   | "７"         | "7"
  sharp_s      | "ß"          | "ss"
  full_stop    | "."          | " "
  dash         | "–"          | " "
  apostrophe   | "’"          | " "
  line_break   | "\n"         | " "
  ideograph    | "山"         | " 山 "
  heart        | "♥"          | " ♥ "
  hidden_space | "a\u{200b}a" | "aa"
}

type Phrase = List<Glyph> where it.size <= 6

fn as_typed(glyphs: [Glyph]) -> Text { glyphs.map(glyph => glyph.typed).join("") }

fn as_words(glyphs: [Glyph]) -> List<Text> {
  var reading = glyphs.map(glyph => glyph.reads).join("")
  for letter in ["a", "s"] {
    reading = reading.replace("{letter}7", "{letter} 7").replace("7{letter}", "7 {letter}")
  }

  reading.words().map(word => "{word}")
}

test "a disguised detail is caught just when a reader of the small alphabet would see it" (
  before: Phrase,
  detail: Phrase,
  after: Phrase,
  is_planted: Bool,
) {
  key = as_words(detail).join("")
  disguised = detail.map(glyph => sim.one_of(Glyph.all.filter(other => other.reads == glyph.reads)))
  glyphs = if is_planted { before + disguised + after } else { before + after }
  parts = as_words(glyphs)
  expect words.split(as_typed(glyphs)) == parts

  var is_seen = key.size >= 4 and parts.join("").contains(key)
  for end in 1..=parts.size {
    for start in 0..end {
      if parts[start..end].join("") == key { is_seen = true }
    }
  }

  expect gives_away(as_typed(glyphs), as_typed(detail)) == is_seen
}

test "every plain letter and digit is a detail in either case, and only where it stands alone" {
  byte = u8(each(0..128))
  if not (byte.is_letter() or byte.is_digit()) { return }
  detail = "{Char(byte)}"
  expect words.split("{detail}{detail}") == [detail.repeat(2).lower_ascii()]
  expect gives_away("({detail.upper_ascii()})", detail) and not gives_away(detail.repeat(2), detail)
}

// These can spell "a", "I", "as", "at", "is" and "it", and the endings of "Ann's" and "don't".
type Initial = a | i | s | t | k
type Initials = List<Initial> where 1 <= it.size <= 3

table Compound | first: Str | second: Str {
  greyhound    | "grey"     | "hound"
  sunflower    | "sun"      | "flower"
  serial       | "4471"     | "9928"
}

type Secret = initials(Initials) | word(Compound) | symbol

table Joint | typed: Str {
  closed    | ""
  dot       | "."
  space     | " "
  both      | ". "
  hyphen    | "-"
}

table Frame  | before: Str | after: Str {
  bare       | ""          | ""
  article    | "a "        | ""
  capital    | "A "        | ""
  followed   | ""          | " a"
  pronoun    | ""          | " I"
  quoted     | "'"         | "'"
  curly      | "’"         | "’"
  possessive | ""          | "'s"
  shouted    | ""          | "’S"
}

data Spelling { joint: Joint, frame: Frame }

fn Secret.written(self, spelling: Spelling) -> Text {
  parts: List<Text> = match self {
    :initials(letters) => letters.map(letter => letter.name.upper_ascii())
    :word(word) => [word.first, word.second]
    :symbol => ["∞"]
  }

  "{spelling.frame.before}{parts.join(spelling.joint.typed)}{spelling.frame.after}"
}

test "a marked word is a hint however it's written on either side, unless it's open too" (
  secret: Secret,
  listed: Spelling,
  asked: Spelling,
  is_among_others: Bool,
) {
  // By themselves, these can't be told from the words "a" and "I".
  if secret is :initials([:a] | [:i]) { return }
  marked: List<Text> = ["stitched with {secret.written(listed)} on it"]
  others = if is_among_others { "X.Y., " } else { "" }
  question = "Does it say {others}{secret.written(asked)} anywhere?"
  expect hint_in(question, marked, []) is not none
  expect hint_in(question, marked, marked) is none
  expect hint_in("I'm sorry, I don't know: is it as big as a child's, at all?", marked, []) is none
}

// Every short word that ends in "s" and is to be read as itself.
const not_plurals = ["bus", "gas", "has", "his", "its", "was", "yes"]

test "any word of two letters or more is one with its plural, as a mark, a detail and a kind" {
  (first, second) = (Char(u8(each(65..=90))), Char(u8(each(65..=90))))
  for start in ["", "Q", "QQ"] {
    one = "{start}{first}{second}"
    if one.ends_with("S") { continue }

    // A word in capitals stands out, so not even a small one is passed over.
    (single, many) = ("some {one}", "some {one}S")
    is_plural = not not_plurals.has("{one}s".lower_ascii())
    expect (hint_in(many, [single], []) is not none) == is_plural
    expect (hint_in(single, [many], []) is not none) == is_plural
    expect (words.keywords([single]).keys() == words.keywords([many]).keys()) == is_plural
    expect (words.kinds(single) == words.kinds(many)) == is_plural
  }
}
