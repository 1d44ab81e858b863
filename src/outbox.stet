// Names the papers in the outbox, and finds any that the saved decisions don't account for.
import io
import ./book { Book }
import ./bundles { Bundle }
import ./wording

// They're removed in this order, so that a message never outlasts its envelope.
pub type Kind = slip | message | envelope

pub data Paper { number: Int, kind: Kind }

pub fn Paper.name(self) -> Text { "{@number.zero_pad(4)}-{@kind.name}.txt" }

pub fn Paper.path(self, folder: Path) -> Path { "{folder}/outbox/{@name()}" }

// It's none for any other file that staff keep there.
fn paper_named(name: Str) -> Paper? {
  (digits, rest) = name.cut('-')
  kind = try Kind.from_name(try (try rest).strip_suffix(".txt"))
  Paper { number: try digits.parse_digits(10), kind }
}

// Returns the highest number of a paper that came from a decision which the book doesn't have.
pub fn last_unrecorded(folder: Path, saved: Book) -> Int? {
  names = io.list_names("{folder}/outbox") catch io.Error { reason: :missing | :not_folder, .. } {
    return none
  }

  names
    .filter_map(name => paper_named(name))
    .filter(paper => not is_recorded(paper, folder, saved))
    .map(paper => paper.number)
    .max()
}

fn is_recorded(paper: Paper, folder: Path, saved: Book) -> Bool {
  if paper.number > saved.last_number { return false }

  // Papers that are still to be written may replace only what a crash left of themselves.
  waiting = saved.unwritten.first_where(each => each.number == paper.number) else return true
  is_one_of(waiting, paper.kind, io.read(paper.path(folder)).utf8_lossy())
}

fn is_one_of(waiting: Bundle, kind: Kind, text: Str) -> Bool {
  match kind {
    :slip => waiting.slip == text
    // It may have lost more lines when it was screened again.
    :message => waiting.message is some(lines) and text.lines().all(line => lines.has(line))
    :envelope => waiting.message is not none
      and (waiting.address is not some(address)
        or text == wording.envelope(waiting.number, address))
  }
}

test paper_named {
  "0001-slip.txt"     => Paper { number: 1, kind: :slip }
  "10000-message.txt" => Paper { number: 10_000, kind: :message }
  "0002-envelope.txt" => Paper { number: 2, kind: :envelope }
  "2027-rota.txt"     => none
  "0009-slip.txt.bak" => none
  ".0009-slip.txt"    => none
  "slip.txt"          => none
}
