// Turns what people type into words that can be compared.
import text_search
import unicode

// What a character does to the word that it's in.
type Role = letter | digit | word_by_itself | ignored | separator

fn role(char: Char) -> Role {
  category = unicode.category(char)
  if unicode.is_default_ignorable(char) { return :ignored }

  // Chinese and Japanese have no spaces, and a symbol such as ♥ is a detail by itself.
  if category is :other_symbol or (unicode.is_letter(char) and unicode.char_width(char) == 2) {
    return :word_by_itself
  }

  if unicode.is_letter(char) or category is :nonspacing_mark | :spacing_mark { return :letter }
  if unicode.is_digit(char) { :digit } else { :separator }
}

// Returns the words and the numbers in the text, in lower case and without accents.
pub fn split(text: Str) -> List<Text> {
  var found = List<Text>(), previous = Role.separator
  for char in text_search.fold(unicode.fold_full(unicode.nfkc(text))).chars {
    current = role(char)
    if current is :ignored { continue }
    if current is not :separator {
      if current != previous or current is :word_by_itself { found.push("") }
      found[found.size - 1].push_char(char)
    }

    previous = current
  }

  found
}

// Two names have the same key if they differ only in case, accents, spaces and punctuation.
pub fn key(name: Str) -> Text { split(name).join("") }

const fillers = Set.of(split("""
  a an and are as at by for from had has have i in inside into is it its my of on one or outside
  some that the there this to very was with
  """))

// Returns the words that say something about an item. Each is stored under the form that it shares
// with its plural and its synonyms.
pub fn keywords(phrases: [Text]) -> Map<Text, Text> {
  var found = Map<Text, Text>()
  for phrase in phrases {
    for word in join_initials(split(phrase.replace("'s", "").replace("’s", ""))) {
      if not fillers.has(word) { _ = found.get_or_insert(standard_form(word), word) }
    }
  }

  found
}

// Makes "J.M." the same word as "JM".
fn join_initials(parts: [Text]) -> List<Text> {
  var joined = List<Text>(), follows_initial = false
  for part in parts {
    is_initial = part.size == 1 and part[0].is_letter()
    if is_initial and follows_initial {
      joined[joined.size - 1].add(part)
    } else {
      joined.push(part)
    }

    follows_initial = is_initial
  }

  joined
}

fn standard_form(word: Str) -> Text {
  single = singular(word)
  synonym(single) else single
}

fn singular(word: Str) -> Str {
  if ["ches", "shes", "sses", "xes"].any(ending => word.ends_with(ending)) {
    return word.trim_suffix("es")
  }

  if word.size > 3 and not word.ends_with("ss") { word.trim_suffix("s") } else { word }
}

table synonym(word: Str) -> Str? {
  "brolly"                                => "umbrella"
  "backpack" or "knapsack"                => "rucksack"
  "mobile" or "smartphone" or "cellphone" => "phone"
  "spec" or "spectacle"                   => "glass"
  "gray"                                  => "grey"
  "wooden"                                => "wood"
  "woollen" or "woolen" or "woolly"       => "wool"
  "scarve"                                => "scarf"
  else                                    => none
}

// Kinds that a passenger and a cleaner might each call by the other's name.
table family_of(word: Str) -> Str? {
  "bag" or "rucksack" or "handbag" or "holdall" or "satchel" or "tote" => "bag"
  "suitcase" or "briefcase" or "luggage" => "bag"
  "coat" or "jacket" or "anorak" or "raincoat" or "parka" => "coat"
  "hat" or "cap" or "beanie" or "beret"  => "hat"
  "glove" or "mitten"                    => "glove"
  "wallet" or "purse"                    => "wallet"
  "phone" or "iphone"                    => "phone"
  "laptop" or "computer" or "macbook" or "tablet" or "ipad" => "computer"
  "headphone" or "earphone" or "earbud" or "airpod" => "headphone"
  "glass" or "sunglass"                  => "glass"
  "key" or "keyring"                     => "key"
  else                                   => none
}

// Returns what a kind of item can be matched by: each of its words, and their families. So a
// "violin case" may be a "violin", and a "rucksack" a "carrier bag".
pub fn kinds(kind: Text) -> List<Text> {
  claim not result.is_empty()

  forms = keywords([kind]).keys()
  if forms.is_empty() { return [key(kind)] }
  Set.of(forms.map(form => "{family_of(form) else form}")).keys()
}
