// The office's folder: the three lists, the saved decisions and the outbox.
//
// Several clerks can share a folder. Each decision takes the folder's lock and reads what the
// others have saved, so none is made on the strength of an old screen.
import io
import json
import ./book { Book }
import ./bundles { Bundle }
import ./decisions { Decision }
import ./ledger { Ledger }
import ./lists
import ./marks
import ./matching { Matcher }
import ./outbox { Paper }
import ./queue { Queue }
import ./sheet
import ./wording
import ./workings

const time_to_wait_for_others = 5s

// What went wrong, in words for the clerk.
pub data Trouble { message: Text }

// Something went wrong, but the decision is saved or may be, so it mustn't be made again.
pub data Unfinished { message: Text }

// The lists' text, which is kept to tell whether somebody has edited them.
data Sources { items: Text, claims: Text, workings: Text }

pub type Office {
  folder: Path,
  sources: Sources,
  pub readonly queue: Queue,
  // The highest paper number that this run of the program has read or saved.
  last_number: Size = 0,
}

pub fn Office.open(folder: Path) -> Office {
  sources = read_sources(folder)
  var office = Office { folder, queue: Queue(sources.parse(), Ledger.new()), sources }
  office.refresh()
  office
}

// Reads whatever has changed, and writes any papers that a crash or a failure left unwritten.
pub fn Office.refresh(edit self) {
  claim before load(_) { lock returned _ }
  claim before save(_, _) { last load returned was and is_latest(was, old self) }
  claim @last_number >= old @last_number
  claim every Office.load_latest(_) returned was { @last_number >= was.last_number }
  claim before save(_, now) {
    last load returned was
      and identical(now.ledger, was.ledger)
      and now.last_number == was.last_number
      and drops_no_papers(was, now)
  }

  claim before write_papers(_, bundle, _) {
    last save(_, now) returned _ and now.unwritten.has(bundle)
  }

  claim if succeeds {
    last load returned was
      and every bundle in was.unwritten { write_papers(_, bundle, _) returned _ }
  }

  _lock = lock(@folder)
  var saved = @load_latest()
  _ = @reread_lists()
  @queue.update(saved.ledger)
  if saved.unwritten.is_empty() { return }

  // The run that left these may not have got its save as far as the disk.
  save(@folder, saved)
  @send_papers(edit saved)
}

// When this returns, the decision is saved and its papers are in the outbox.
pub fn Office.decide(edit self, decision: Decision) {
  claim before load(_) { lock returned _ }

  // Nothing is built on a book that's behind, and no number that's read or saved is forgotten.
  claim before save(_, _) { last load returned was and is_latest(was, old self) }
  claim @last_number >= old @last_number
  claim every Office.load_latest(_) returned was { @last_number >= was.last_number }
  claim every save(_, now) returned _ { @last_number >= now.last_number }

  // Every save has this decision, and loses nothing that any clerk had saved before.
  claim before save(_, now) { decision.stands_in(now.ledger) }
  claim before save(_, now) {
    last load returned was and decision.spares(was.ledger, now.ledger)
  }

  // Nothing that any clerk has handed over comes back.
  claim before save(_, now) {
    last load returned was and now.ledger.keeps_collected(was.ledger)
  }

  // What it replaces is what the clerk had been shown.
  claim before save(_, _) {
    last load returned was and was.ledger.agrees_with((old self).queue.decided, decision.pair())
  }

  claim before save(_, now) {
    last load returned was and now.last_number >= was.last_number
  }

  claim before save(_, now) { last load returned was and drops_no_papers(was, now) }

  claim if succeeds { save returned _ }
  claim if save returned _ { succeeds or fails Unfinished }
  claim before write_papers(_, bundle, _) {
    last save(_, now) returned _ and now.unwritten.has(bundle)
  }

  // The slip that goes out is the saved promise's.
  claim if succeeds and decision is :confirm(pair) {
    last save(_, now) returned _
      and now.ledger.promises.get(pair.item_id) is some(made)
      and any write_papers(_, bundle, _) returned _ { bundle.carries_out(made, @queue.matcher) }
  }

  // A change of station that's reported has had its slip and its message written.
  claim if succeeds and decision is :change_station(pair) {
    last load returned was
      and was.ledger.promises.get(pair.item_id) is some(earlier)
      and last save(_, now) returned _
      and now.ledger.promises.get(pair.item_id) is some(made)
      and any write_papers(_, bundle, _) returned _ {
        bundle.reports_change(earlier, made, @queue.matcher)
      }
  }

  shown = @queue.decided.standing(decision.pair())
  _lock = lock(@folder)
  var saved = @load_latest()
  were_edited = @reread_lists()
  @queue.update(saved.ledger)
  if were_edited {
    fail Trouble { message: "The lists have changed, so nothing was done. Look again first." }
  }

  spec waiting = saved.unwritten
  saved.decide(decision, @queue.matcher)

  // This comes second, since the book's own refusal says more, such as who has the item now.
  if @queue.decided.standing(decision.pair()) != shown {
    fail Trouble { message: "That pair has just changed, so nothing was done. Look again first." }
  }

  // A decision only adds to the papers. Saying so spares the prover a long search.
  prove every bundle in waiting { saved.unwritten.has(bundle) }

  save(@folder, saved) catch trouble {
    if @may_have_saved(saved) { fail Unfinished { message: trouble.message } }
    fail trouble
  }

  @last_number = saved.last_number
  @queue.update(saved.ledger)
  if saved.unwritten.is_empty() { return }
  @send_papers(edit saved) catch trouble { fail Unfinished { message: trouble.message } }
}

// A save can fail after its file is in place.
fn Office.may_have_saved(edit self, wanted: Book) -> Bool {
  found = @load_latest() catch _ { return true }
  found == wanted
}

spec fn drops_no_papers(was: Book, now: Book) -> Bool {
  every bundle in was.unwritten {
    now.unwritten.has(bundle) or write_papers(_, bundle, _) returned _
  }
}

spec fn is_latest(saved: Book, office: Office) -> Bool {
  saved.last_number >= office.last_number and last outbox.last_unrecorded returned none
}

// A book that's been removed or set back would offer promised items again, and reuse numbers.
fn Office.load_latest(edit self) -> Book {
  saved = load(@folder)
  unrecorded = outbox.last_unrecorded(@folder, saved) catch e {
    fail Trouble { message: "Can't check the outbox: {e.unquoted()}" }
  }

  if unrecorded is some(number) { fail behind(number) }
  if saved.last_number < @last_number { fail behind(@last_number) }
  @last_number = saved.last_number
  saved
}

fn behind(number: Int) -> Trouble {
  paper = "paper {number.zero_pad(4)}"
  Trouble { message: "The latest decisions.json must be put back, as {paper} isn't on record." }
}

fn lock(folder: Path) -> io.Lock {
  io.lock("{folder}/", time_to_wait_for_others) catch e {
    fail Trouble { message: "Can't take a turn at the folder: {e.unquoted()}" }
  }
}

// Returns whether they had changed.
fn Office.reread_lists(edit self) -> Bool {
  sources = read_sources(@folder)
  if sources == @sources { return false }
  @queue = Queue(sources.parse(), @queue.decided)
  @sources = sources
  true
}

fn read_sources(folder: Path) -> Sources {
  Sources {
    items: read(folder, "items.csv"),
    claims: read(folder, "claims.csv"),
    workings: read(folder, "workings.csv"),
  }
}

fn read(folder: Path, name: Str) -> Text {
  io.read_text("{folder}/{name}") catch e { fail Trouble { message: "{e.unquoted()}" } }
}

fn Sources.parse(self) -> Matcher {
  items = lists.parse_items(@items) catch problem { fail trouble_in("items.csv", problem) }
  claims = lists.parse_claims(@claims) catch problem { fail trouble_in("claims.csv", problem) }
  day = workings.parse(@workings) catch problem { fail trouble_in("workings.csv", problem) }
  Matcher(items, claims, day)
}

fn trouble_in(name: Str, problem: sheet.Problem) -> Trouble {
  Trouble { message: "{name}, {problem}" }
}

fn load(folder: Path) -> Book {
  // Only a missing file counts as an empty book. Any other failure would have it saved over.
  claim if succeeds {
    io.read failed io.Error { reason: :missing, .. } or any io.read(_, _) returned contents {
      json.means_as_saved(json.unmarked(contents), result)
    }
  }

  contents = io.read("{folder}/decisions.json") catch e {
    if e.reason is :missing { return Book.new() }
    fail Trouble { message: "{e.unquoted()}" }
  }

  json.decode_saved<Book>(contents) catch e {
    fail Trouble { message: "decisions.json is damaged: {e}" }
  }
}

fn save(folder: Path, saved: Book) {
  claim if succeeds {
    any io.save(_, contents, is_durable) returned _ {
      is_durable and json.means_as_saved(contents, saved)
    }
  }

  io.save("{folder}/decisions.json", json.pretty(json.encode(saved))) catch e {
    fail Trouble { message: "Can't save, so reload to see what stands: {e.unquoted()}" }
  }
}

// Each paper is written just once, so that staff can take it out of the outbox when it's gone.
fn Office.send_papers(self, edit saved: Book) {
  claim before save(_, now) { drops_no_papers(old saved, now) }
  claim if succeeds {
    (last save(_, now) returned _ and identical(now.ledger, (old saved).ledger))
      and every bundle in (old saved).unwritten {
        any write_papers(_, written, _) returned _ { identical(written, bundle) }
      }
  }

  for bundle in saved.unwritten {
    write_papers(@folder, bundle, @queue.matcher) catch e {
      fail Trouble { message: "Saved, but reload to write its papers: {e.unquoted()}" }
    }
  }

  saved.unwritten.clear()
  save(@folder, saved)
}

fn write_papers(folder: Path, bundle: Bundle, matcher: Matcher) {
  // All that's written is the slip and the envelope, which are for staff, and screened text.
  claim before io.save(_, contents, _) {
    contents.utf8() is some(text)
      and (bundle.slip == text
        or last Bundle.envelope_for returned some(envelope) and envelope == text
        or keeps_every_secret(text, matcher))
  }

  claim before write_message(_, text) { keeps_every_secret(text, matcher) }

  // No message is written until staff can tell where to send it.
  claim before write_message(_, text) {
    if bundle.address is some(address) {
      text.starts_with("To: {address.contact}\nClaim: {address.claim_id}\n")
        or any io.save(_, contents, is_durable) returned _ {
          is_durable and contents == wording.envelope(bundle.number, address)
        }
    }
  }

  claim if succeeds and bundle.slip is some(slip) {
    any io.save(_, contents, is_durable) returned _ { is_durable and contents == slip }
  }

  claim if succeeds and bundle.message is some(lines) {
    any write_message(_, text) returned _ { text == marks.screen(lines, matcher.marked_details()) }
  }

  claim never uses files except [io.make_folders, io.remove, io.save]

  io.make_folders("{folder}/outbox")
  for earlier in bundle.superseded() {
    for kind in outbox.Kind.all { io.remove(Paper { number: earlier, kind }.path(folder)) }
  }

  number = bundle.number
  if bundle.slip is some(slip) { io.save(Paper { number, kind: :slip }.path(folder), slip) }

  // The lines are screened again, since a detail may have been marked while they were waiting.
  lines = bundle.message else return
  message = marks.screen(lines, matcher.marked_details())
  if bundle.envelope_for(message, matcher) is some(envelope) {
    io.save(Paper { number, kind: :envelope }.path(folder), envelope)
  }

  write_message(Paper { number, kind: :message }.path(folder), message)
}

// This has a name of its own so that claims can tell a claimant's paper from those for staff.
fn write_message(path: Path, message: Text) {
  claim before io.save(_, contents, _) { contents == message }
  claim if succeeds {
    any io.save(_, _, is_durable) returned _ { is_durable }
  }

  io.save(path, message)
}

spec fn keeps_every_secret(text: Str, matcher: Matcher) -> Bool {
  (every item in matcher.items {
    every detail in item.description.proof { not marks.appears(detail, text) }
  })
    and every lost in matcher.claims {
      every detail in lost.description.proof { not marks.appears(detail, text) }
    }
}
