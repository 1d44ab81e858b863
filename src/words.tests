test "case, accents, punctuation and invisible characters don't matter" {
  expect split("Café-au-LAIT, SN4471!") == ["cafe", "au", "lait", "sn", "4471"]
  expect split("du\u{200b}ck ＤＵＣＫ Straße") == ["duck", "duck", "strasse"]
  expect key("St. Ives") == key(" st ives")
  expect split(" - ?").is_empty()
}

test "an ideograph or a symbol is a word by itself" {
  expect split("山田さん♥x") == ["山", "田", "さ", "ん", "♥", "x"]
}

test "keywords leave out fillers, and treat plurals, synonyms and initials as one" {
  expect keywords(["Ann's gray watches", "with J.M. on the strap"]).keys()
    == keywords(["Ann", "grey watch", "JM straps"]).keys()
  expect keywords(["yellow zips"]).values() == ["yellow", "zips"]
}

test "an article isn't an initial, and only an ending is dropped after an apostrophe" {
  expect keywords(["a J.M. badge", "a 'sock'", "O'Shea’S"]).values()
    == ["jm", "badge", "sock", "o", "shea"]
  expect keywords(["marked AS, as it's Ann's/Bo's"]).values() == ["marked", "as", "ann", "bo"]
  expect keywords(["A BUNCH OF KEYS"]).values() == ["bunch", "keys"]
}

fn are_alike(first: Str, second: Str) -> Bool { kinds(first).any(kind => kinds(second).has(kind)) }

test are_alike {
  "Brolly", "umbrellas"     => true
  "backpack", "carrier bag" => true
  "violin case", "violin"   => true
  "specs", "glasses"        => true
  "beanie", "hats"          => true
  "T-shirt", "tshirt"       => true
  "bunch of keys", "key"    => true
  "bag of keys", "tin of x" => false
  "umbrella", "bag"         => false
}

test "any text can be split, and into no empty word" (text: Text) {
  expect split(text).all(word => not word.is_empty())
  expect not kinds(text).is_empty()
}

table Noun | one: Str    | many: Str {
  plain    | "glove"     | "gloves"
  in_ch    | "watch"     | "watches"
  in_che   | "moustache" | "moustaches"
  in_sh    | "brush"     | "brushes"
  in_ss    | "dress"     | "dresses"
  in_x     | "box"       | "boxes"
  in_xe    | "axe"       | "axes"
  in_s     | "lens"      | "lenses"
  in_as    | "atlas"     | "atlases"
  in_os    | "thermos"   | "thermoses"
  in_us    | "bus"       | "buses"
  in_se    | "case"      | "cases"
  in_y     | "diary"     | "diaries"
  in_ey    | "key"       | "keys"
  in_ie    | "hoodie"    | "hoodies"
  short_ie | "tie"       | "ties"
  in_fe    | "knife"     | "knives"
  in_rf    | "scarf"     | "scarves"
  in_lf    | "wolf"      | "wolves"
  in_af    | "leaf"      | "leaves"
  in_ve    | "valve"     | "valves"
  in_o     | "domino"    | "dominoes"
  in_oe    | "shoe"      | "shoes"
  mouse    | "mouse"     | "mice"
  tooth    | "tooth"     | "teeth"
}

test "a noun is one kind with its plural, however a compound is joined, and with no other noun" {
  (noun, other) = (each(Noun.all), each(Noun.all))
  expect are_alike(noun.one, other.many) == (noun == other)
  expect keywords([noun.one]).keys() == keywords([noun.many]).keys()
  if noun != other { return }
  (first, second) = (each("head", "head ", "Head-"), each("head", "head ", "Head-"))
  expect are_alike("{first}{noun.one}", "{second}{noun.many}")
}
