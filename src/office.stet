// The office's folder: the three lists, the saved decisions and the outbox.
//
// Several clerks can share a folder. Each decision takes the folder's lock and reads what the
// others have saved, so none is made on the strength of an old screen.
import io
import json
import ./book { Book, Decision, Papers }
import ./ledger { Ledger }
import ./lists
import ./marks
import ./matching { Matcher }
import ./queue { Queue }
import ./sheet
import ./workings

const time_to_wait_for_others = 5s

// What went wrong, in words for the clerk.
pub data Trouble { message: Text }

// The lists' text, which is kept to tell whether somebody has edited them.
data Sources { items: Text, claims: Text, workings: Text }

pub type Office { folder: Path, sources: Sources, pub readonly queue: Queue }

pub fn Office.open(folder: Path) -> Office {
  sources = read_sources(folder)
  var office = Office { folder, queue: Queue(sources.parse(), Ledger.new()), sources }
  office.refresh()
  office
}

// Reads whatever has changed, and writes any papers that a crash or a failure left unwritten.
pub fn Office.refresh(edit self) {
  claim before write_papers(_, _, _) { save returned _ }

  _lock = lock(@folder)
  _ = @reread_lists()
  var saved = load(@folder)
  @queue.update(saved.ledger)
  if saved.unwritten.is_empty() { return }

  // The run that left these may not have got its save as far as the disk.
  save(@folder, saved)
  @send_papers(edit saved)
}

// When this returns, the decision is saved and its papers are in the outbox.
pub fn Office.decide(edit self, decision: Decision) {
  claim before write_papers(_, _, _) { save returned _ }
  claim if succeeds { save returned _ }

  _lock = lock(@folder)
  were_edited = @reread_lists()
  var saved = load(@folder)
  @queue.update(saved.ledger)
  if were_edited {
    fail Trouble { message: "The lists have changed, so nothing was done. Look again first." }
  }

  saved.decide(decision, @queue.matcher)
  save(@folder, saved)
  @queue.update(saved.ledger)
  if not saved.unwritten.is_empty() { @send_papers(edit saved) }
}

fn lock(folder: Path) -> io.Lock {
  io.lock("{folder}/", time_to_wait_for_others) catch e {
    fail Trouble { message: "Can't take a turn at the folder: {e.unquoted()}" }
  }
}

// Returns whether they had changed.
fn Office.reread_lists(edit self) -> Bool {
  sources = read_sources(@folder)
  if sources == @sources { return false }
  @queue = Queue(sources.parse(), @queue.decided)
  @sources = sources
  true
}

fn read_sources(folder: Path) -> Sources {
  Sources {
    items: read(folder, "items.csv"),
    claims: read(folder, "claims.csv"),
    workings: read(folder, "workings.csv"),
  }
}

fn read(folder: Path, name: Str) -> Text {
  io.read_text("{folder}/{name}") catch e { fail Trouble { message: "{e.unquoted()}" } }
}

fn Sources.parse(self) -> Matcher {
  items = lists.parse_items(@items) catch problem { fail trouble_in("items.csv", problem) }
  claims = lists.parse_claims(@claims) catch problem { fail trouble_in("claims.csv", problem) }
  day = workings.parse(@workings) catch problem { fail trouble_in("workings.csv", problem) }
  Matcher(items, claims, day)
}

fn trouble_in(name: Str, problem: sheet.Problem) -> Trouble {
  Trouble { message: "{name}, {problem}" }
}

fn load(folder: Path) -> Book {
  contents = io.read("{folder}/decisions.json") catch e {
    if e.reason is :missing { return Book.new() }
    fail Trouble { message: "{e.unquoted()}" }
  }

  json.decode_saved<Book>(contents) catch e {
    fail Trouble { message: "decisions.json is damaged: {e}" }
  }
}

fn save(folder: Path, saved: Book) {
  claim if succeeds { io.save returned _ }

  io.save("{folder}/decisions.json", json.pretty(json.encode(saved))) catch e {
    fail Trouble { message: "Can't save, so reload to see what stands: {e.unquoted()}" }
  }
}

// Each paper is written just once, so that staff can take it out of the outbox when it's gone.
fn Office.send_papers(self, edit saved: Book) {
  for papers in saved.unwritten {
    write_papers(@folder, papers, @queue.matcher) catch e {
      fail Trouble { message: "Saved, but reload to write its papers: {e.unquoted()}" }
    }
  }

  saved.unwritten.clear()
  save(@folder, saved)
}

fn write_papers(folder: Path, papers: Papers, matcher: Matcher) {
  io.make_folders("{folder}/outbox")
  if papers.cancels is some(number) {
    io.remove(slip_path(folder, number))
    io.remove(message_path(folder, number))
  }

  if papers.slip is some(slip) { io.save(slip_path(folder, papers.number), slip) }
  write_message(message_path(folder, papers.number), papers.message, matcher)
}

// The lines are screened again, since a detail may have been marked while they were waiting.
fn write_message(path: Path, lines: [Text], matcher: Matcher) {
  claim before io.save(_, contents, _) {
    contents.utf8() is some(text) and keeps_every_secret(text, matcher)
  }

  io.save(path, marks.screen(lines, matcher.marked_details()))
}

spec fn keeps_every_secret(text: Str, matcher: Matcher) -> Bool {
  (every item in matcher.items {
    every detail in item.description.proof { not marks.appears(detail, text) }
  })
    and every lost in matcher.claims {
      every detail in lost.description.proof { not marks.appears(detail, text) }
    }
}

pub fn slip_name(number: Int) -> Text { "{number.zero_pad(4)}-slip.txt" }

fn slip_path(folder: Path, number: Int) -> Path { "{folder}/outbox/{slip_name(number)}" }

fn message_path(folder: Path, number: Int) -> Path {
  "{folder}/outbox/{number.zero_pad(4)}-message.txt"
}
