// Turns what people type into words that can be compared.
import text_search
import unicode

// What a character does to the word that it's in.
type Role = letter | digit | word_by_itself | ignored | separator

fn role(char: Char) -> Role {
  category = unicode.category(char)
  if unicode.is_default_ignorable(char) { return :ignored }

  // Chinese and Japanese have no spaces, and a symbol such as ♥ is a detail by itself.
  if category is :other_symbol or (unicode.is_letter(char) and unicode.char_width(char) == 2) {
    return :word_by_itself
  }

  if unicode.is_letter(char) or category is :nonspacing_mark | :spacing_mark { return :letter }
  if unicode.is_digit(char) { :digit } else { :separator }
}

// Returns the words and the numbers in the text, in lower case and without accents.
pub fn split(text: Str) -> List<Text> {
  var found = List<Text>(), previous = Role.separator
  for char in text_search.fold(unicode.fold_full(unicode.nfkc(text))).chars {
    current = role(char)
    if current is :ignored { continue }
    if current is not :separator {
      if current != previous or current is :word_by_itself { found.push("") }
      found[found.size - 1].push_char(char)
    }

    previous = current
  }

  found
}

// Two names have the same key if they differ only in case, accents, spaces and punctuation.
pub fn key(name: Str) -> Text { split(name).join("") }

const fillers = Set.of(split("""
  an and are as at by for from had has have in inside into is it its my of on one or outside
  some that the there this to very was with
  """))

// What follows the apostrophe in "Ann's" or "don't".
const endings = Set.of(split("s t m d ll re ve"))

// Returns the phrase's words, in the stretches that fillers separate. "A" and "I" are kept, since
// they may be initials, and so is a filler that stands out in capitals, as in "marked AS".
fn stretches(phrase: Str) -> List<List<Text>> {
  var found: List<List<Text>> = [[]]
  for piece in phrase.words().list().flat_map(typed => cut_at_apostrophes(typed)) {
    stands_out = is_in_capitals(piece) and not is_in_capitals(phrase)
    for word in split(piece) {
      if fillers.has(word) and not stands_out {
        found.push([])
      } else {
        found[found.size - 1].push(word)
      }
    }
  }

  found
}

// Drops the "s" of "Ann's", but not that of "'sock'" or "O'Shea".
fn cut_at_apostrophes(typed: Str) -> List<Str> {
  pieces = unicode.split_where(typed, char => char is '\'' | '’')
  List.filled_by(pieces.size, at => {
    letters = unicode.split_where(pieces[at], char => not unicode.is_letter(char)).first() else ""
    is_ending = at > 0 and not key(pieces[at - 1]).is_empty() and endings.has(key(letters))
    if is_ending { pieces[at].trim_prefix(letters) } else { pieces[at] }
  })
}

fn is_in_capitals(text: Str) -> Bool { text == unicode.upper(text) }

fn is_a_or_i(word: Str) -> Bool { word is "a" | "i" }

// Returns the words that say something about an item. Each is stored under the form that it shares
// with its plural and its synonyms.
pub fn keywords(phrases: [Text]) -> Map<Text, Text> {
  var found = Map<Text, Text>()
  for stretch in phrases.flat_map(phrase => stretches(without_articles(phrase))) {
    for word in join_initials(stretch) {
      if not is_a_or_i(word) { _ = found.get_or_insert(standard_form(word), word) }
    }
  }

  found
}

// Keeps "a J.M." from being read as three initials.
fn without_articles(phrase: Str) -> Text { phrase.words().filter(word => word != "a").join(" ") }

// Enough for a long set of initials, or a serial number in groups.
const most_words_run_together = 8

// Like `keywords`, but it doesn't guess where a word ends. It has each word by itself, and also run
// together with its neighbours, so "grey hound" has "grey", "greyhound" and "hound".
pub fn readings(phrases: [Text]) -> Map<Text, Text> {
  var found = Map<Text, Text>()
  for stretch in phrases.flat_map(phrase => stretches(phrase)) {
    for start in 0..stretch.size {
      for end in start + 1..=min(start + most_words_run_together, stretch.size) {
        (parts, joined) = (stretch[start..end], stretch[start..end].join(""))
        if not is_a_or_i(joined) {
          _ = found.get_or_insert(standard_form(joined), parts.join(" "))
        }
      }
    }
  }

  found
}

// Makes "J.M." the same word as "JM".
fn join_initials(parts: [Text]) -> List<Text> {
  var joined = List<Text>(), follows_initial = false
  for part in parts {
    is_initial = part.size == 1 and part[0].is_letter()
    if is_initial and follows_initial {
      joined[joined.size - 1].add(part)
    } else {
      joined.push(part)
    }

    follows_initial = is_initial
  }

  joined
}

fn standard_form(word: Str) -> Text {
  common = stem(word)
  synonym(common) else common
}

// Spelling can't tell "diaries" from "hoodies", or "watches" from "moustaches", so the singulars of
// both lose their "e" too.
const plural_endings: [(Str, Str)] = [
  ("ies", "y"),
  ("ie", "y"),
  ("ches", "ch"),
  ("che", "ch"),
  ("xes", "x"),
  ("xe", "x"),
  ("shes", "sh"),
  ("sses", "ss"),
  ("lenses", "lens"),
  ("atlases", "atlas"),
  ("buses", "bus"),
  ("thermoses", "thermos"),
  ("dominoes", "domino"),
  ("knives", "knife"),
  ("scarves", "scarf"),
  ("wolves", "wolf"),
  ("leaves", "leaf"),
  ("mice", "mouse"),
  ("teeth", "tooth"),
]

// These aren't the plurals of initials such as "HA".
const small_words_in_s = Set.of(split("bus gas has his its was yes"))

// Returns what a noun has in common with its plural, which isn't always a word.
fn stem(word: Str) -> Text {
  var single = "{word}"
  if plural_endings.first_where(((ending, _)) => word.ends_with(ending)) is some((ending, kept)) {
    single = "{word.trim_suffix(ending)}{kept}"
  }

  if single.size <= 2 or single.ends_with("ss") or small_words_in_s.has(single) { return single }
  single.trim_suffix("s")
}

table synonym(word: Str) -> Str? {
  "brolly"                                => "umbrella"
  "backpack" or "knapsack"                => "rucksack"
  "mobile" or "smartphone" or "cellphone" => "phone"
  "spec" or "spectacle"                   => "glass"
  "gray"                                  => "grey"
  "wooden"                                => "wood"
  "woollen" or "woolen" or "woolly"       => "wool"
  else                                    => none
}

// Kinds that a passenger and a cleaner might each call by the other's name, as `stem` spells them.
table family_of(word: Str) -> Str? {
  "bag" or "rucksack" or "handbag" or "holdall" or "satchel" or "tote" => "bag"
  "suitcase" or "briefcase" or "luggage" => "bag"
  "coat" or "jacket" or "anorak" or "raincoat" or "parka" => "coat"
  "hat" or "cap" or "beany" or "beret"   => "hat"
  "glove" or "mitten"                    => "glove"
  "wallet" or "purse"                    => "wallet"
  "phone" or "iphone"                    => "phone"
  "laptop" or "computer" or "macbook" or "tablet" or "ipad" => "computer"
  "headphone" or "earphone" or "earbud" or "airpod" => "headphone"
  "glass" or "sunglass"                  => "glass"
  "key" or "keyring"                     => "key"
  else                                   => none
}

// Returns what a kind of item can be matched by: each of its words, and their families. So a
// "violin case" may be a "violin", and a "back pack" a "carrier bag".
pub fn kinds(kind: Text) -> List<Text> {
  claim not result.is_empty()

  forms = readings([kind]).keys()
  if forms.is_empty() { return [key(kind)] }
  Set.of(forms.map(form => "{family_of(form) else form}")).keys()
}
