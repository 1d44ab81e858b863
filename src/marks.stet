// Keeps the details that are marked for proving ownership out of messages to claimants.
import unicode
import ./lists { Claim, Item }
import ./words

// A shorter detail turns up by chance inside other words, as "red" does in "hundred".
const shortest_inside_a_word = 4

pub spec fn appears(detail: Str, text: Str) -> Bool {
  is_spelled(detail, text) or is_copied(detail, text)
}

// The text has the detail as it was written, in either case, and no word runs into it. This is the
// harm itself, so it mustn't use words.stet. A slip there then can't let such a copy through.
spec fn is_copied(detail: Str, text: Str) -> Bool {
  not text.is_empty()
    and stands_alone(unicode.lower_simple(trimmed(detail)), unicode.lower_simple(text))
}

spec fn stands_alone(wanted: Str, text: Str) -> Bool {
  opaque

  if wanted.is_empty() or not text.contains(wanted) { return false }
  (part, chars) = (wanted.char_list(), text.char_list())
  any start in 0..chars.size - part.size + 1 {
    chars[start..start + part.size] == part
      and not is_inside_a_word(chars, start)
      and not is_inside_a_word(chars, start + part.size)
  }
}

spec fn is_inside_a_word(chars: [Char], at: Int) -> Bool {
  0 < at < chars.size and belongs_in_a_word(chars[at - 1]) and belongs_in_a_word(chars[at])
}

spec fn belongs_in_a_word(char: Char) -> Bool {
  unicode.is_letter(char)
    or unicode.is_digit(char)
    or unicode.category(char) is :nonspacing_mark
    or unicode.is_default_ignorable(char)
}

// The text spells the detail, whatever its case, accents, spaces and punctuation, so "J.M." appears
// in "is it jm?". A short detail has to be whole words. Any other counts even if it has been run
// into the words around it, as by a slip of the finger or in an e-mail address.
spec fn is_spelled(detail: Str, text: Str) -> Bool {
  key = words.key(detail)
  not text.is_empty()
    and if key.size < 4 { spells(words.split(text), key) } else { words.key(text).contains(key) }
}

spec fn spells(parts: [Text], key: Str) -> Bool {
  any start in 0..parts.size { begins_by_spelling(parts[start..], key) }
}

spec fn begins_by_spelling(parts: [Text], key: Str) -> Bool {
  any count in 1..=parts.size { parts[..count].join("") == key }
}

fn starts_with_key(parts: [Text], key: Str) -> Bool {
  claim result == begins_by_spelling(parts, key)

  var spelled = ""
  for done, part in parts {
    spelled.add(part)
    if spelled == key { return true }
    if spelled.size > key.size {
      // More words only make it longer, so none of them can spell the key either.
      prove every count in done + 1..=parts.size { parts[..count].join("").size > key.size }

      return false
    }
  }

  false
}

// Words miss a symbol such as ∞, and read "BMW™" as "bmwtm", so this compares the characters.
fn has_copy(text: Str, wanted: Str) -> Bool {
  claim result == stands_alone(wanted, text)

  if wanted.is_empty() or not text.contains(wanted) { return false }
  (part, chars) = (wanted.char_list(), text.char_list())
  for start in 0..chars.size - part.size + 1 {
    end = start + part.size
    if chars[start..end] == part and is_a_break(chars, start) and is_a_break(chars, end) {
      return true
    }
  }

  false
}

fn is_a_break(chars: [Char], at: Size) -> Bool {
  at == 0 or at >= chars.size or not is_word_part(chars[at - 1]) or not is_word_part(chars[at])
}

fn is_word_part(char: Char) -> Bool {
  unicode.is_letter(char)
    or unicode.is_digit(char)
    or unicode.category(char) is :nonspacing_mark
    or unicode.is_default_ignorable(char)
}

// The detail from its first letter, number or symbol to its last.
fn trimmed(detail: Str) -> Str {
  claim if detail.bytes.first() is some('a'..='z' | 'A'..='Z' | '0'..='9')
      and detail.bytes.last() is some('a'..='z' | 'A'..='Z' | '0'..='9') {
    result == detail
  }

  unicode.trim_where(detail, char => unicode.category(char).label[0] is not 'L' | 'N' | 'S')
}

pub fn marked_details(items: [Item], claims: [Claim]) -> List<Text> {
  claim every item in items {
    every detail in item.description.proof { result.has(detail) }
  }

  claim every lost in claims {
    every detail in lost.description.proof { result.has(detail) }
  }

  items.flat_map(item => item.description.proof) + claims.flat_map(lost => lost.description.proof)
}

// Returns the first of the marked details that appears in the text.
pub fn first_in(text: Str, marked: [Text]) -> Text? {
  claim (result is none) == every detail in marked { not appears(detail, text) }

  if text.is_empty() { return none }
  (parts, letters, lowered) = (words.split(text), words.key(text), unicode.lower_simple(text))
  for done, detail in marked {
    invariant every earlier in marked[..done] { not appears(earlier, text) }

    if has_copy(lowered, unicode.lower_simple(trimmed(detail))) { return detail }
    key = words.key(detail)
    if key.size >= shortest_inside_a_word {
      if letters.contains(key) { return detail }
    } else {
      for start in 0..parts.size {
        if starts_with_key(parts[start..], key) { return detail }
      }
    }

    // Ruling out a copy by itself keeps the search short.
    prove not is_copied(detail, text)
  }

  none
}

// The message has each of the lines in turn, unless a marked detail would appear once it's added.
pub spec fn is_screened(message: Text, lines: [Text], marked: [Text]) -> Bool {
  line = lines.last() else return message.is_empty()
  any start: Text {
    is_screened(start, lines[..lines.size - 1], marked)
      and adds_if_safe(start, line, message, marked)
  }
}

spec fn adds_if_safe(start: Text, line: Text, message: Text, marked: [Text]) -> Bool {
  any longer: Text {
    longer == "{start}{line}\n" and message == if is_safe(longer, marked) { longer } else { start }
  }
}

spec fn is_safe(text: Text, marked: [Text]) -> Bool {
  every detail in marked { not appears(detail, text) }
}

// Joins the lines, leaving out each one that would give a marked detail away, alone or together
// with the lines before it.
pub fn screen(lines: [Text], marked: [Text]) -> Text {
  claim every detail in marked { not appears(detail, result) }
  claim is_screened(result, lines, marked)

  var message = ""
  for done, line in lines {
    invariant is_screened(message, lines[..done], marked)

    longer = "{message}{line}\n"
    spec start = message
    spec tried = longer
    if first_in(longer, marked) is none { message = longer }
    prove message == if is_safe(tried, marked) { tried } else { start }
    prove adds_if_safe(start, line, message, marked)
  }

  message
}

// Part of a detail can give it away too. This returns a word, a phrase or a symbol of the question
// that's in one of the marked details and in none of the open ones.
pub fn hint_in(question: Text, marked: [Text], open: [Text]) -> Text? {
  (secret_parts, open_parts) = (parts_of(marked), parts_of(open))
  for form, part in parts_of([question]) {
    if secret_parts.has(form) and not open_parts.has(form) { return part }
  }

  none
}

fn parts_of(details: [Text]) -> Map<Text, Text> {
  var parts = words.readings(details)
  for char in details.join("").chars {
    if unicode.category(char).label[0] is 'S' { parts["{char}"] = "{char}" }
  }

  parts
}
