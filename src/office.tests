import sim
import tasks
import ./decisions { Refused }
import ./folder { edit_list, outbox, paper }
import ./samples { pair, sample_disk }

with Fs, Disk, FileInfo, FileControl = sample_disk()

const rucksack = pair("I6", "C3")
const asking = Decision.hold(pair("I8", "C4"), "Which coach?")

// What may be marked on some other item.
table Mark  | detail: Str {
  nothing   | "gym towel"
  name      | "Ruth"
  domain    | "example"
  claim_id  | "C3"
  label     | "to"
  both      | "Ruth; claim"
  two_lines | "org claim"
  body      | "lost"
}

fn Mark.apply(self) {
  io.save("office/items.csv", samples.items_csv)
  edit_list("items.csv", "gym towel", @detail)
}

// How far an office has got, and what's then in its outbox.
table Scene  | papers: Str {
  new        | ""
  // I2 is promised to C1, and I3 is rejected for C2.
  at_work    | "1-message 1-slip"
  // From here on Ruth's name is a marked detail, so her messages need envelopes.
  marked     | ""
  // I6 is promised to her at Elver.
  on_its_way | "1-envelope 1-message 1-slip"
  // She now wants it at Ashby.
  new_choice | "1-envelope 1-message 1-slip"
  // Or it has gone astray, and then arrived.
  ready      | "1-envelope 1-message 1-slip 2-slip 3-envelope 3-message"
}

fn Scene.needs_envelopes(self) -> Bool { self is not :new | :at_work }

fn Scene.open(self) -> Office {
  if @needs_envelopes() { Mark.name.apply() }
  var office = Office.open("office")
  if self is :on_its_way | :new_choice | :ready { office.decide(:confirm(rucksack)) }
  match self {
    :new | :marked | :on_its_way => {}
    :at_work => {
      office.decide(:confirm(pair("I2", "C1")))
      office.decide(:reject(pair("I3", "C2")))
    }
    :new_choice => {
      edit_list("claims.csv", "moths,Elver", "moths,Ashby")
      office.refresh()
    }
    :ready => {
      office.decide(:arrive(rucksack, "Dunmere"))
      office.decide(:arrive(rucksack, "Elver"))
    }
  }

  office
}

// A decision, in a scene that allows it, and the outbox once it's made.
type Outcome = (Scene, Decision, Text)

// These have every kind of decision.
const outcomes: List<Outcome> = [
  (:new, :confirm(pair("I2", "C1")), "1-message 1-slip"),
  (:at_work, :confirm(rucksack), "1-message 1-slip 2-message 2-slip"),
  (:at_work, asking, "1-message 1-slip 2-message"),
  (:at_work, :reject(pair("I9", "C5")), "1-message 1-slip"),
  (:at_work, :put_back(pair("I3", "C2")), "1-message 1-slip"),
  (:at_work, :hold_again(pair("I3", "C2"), "Which coach?"), "1-message 1-slip"),
  (:at_work, :withdraw(pair("I2", "C1")), "2-message 2-slip"),
  (:at_work, :arrive(pair("I2", "C1"), "Brook End"), "1-message 1-slip 2-message"),
  (:at_work, :arrive(pair("I2", "C1"), "Carne"), "1-message 1-slip 2-slip"),
  (:marked, :confirm(rucksack), "1-envelope 1-message 1-slip"),
  (:marked, :hold(rucksack, "Which coach?"), "1-envelope 1-message"),
  (:on_its_way, :withdraw(rucksack), "2-envelope 2-message 2-slip"),
  (:new_choice, :change_station(rucksack), "2-envelope 2-message 2-slip"),
  (:ready, :hand_over(rucksack), "{Scene.ready.papers} 4-envelope 4-message 4-slip"),
  (:ready, :turn_away(rucksack), "4-envelope 4-message 4-slip"),
  (:ready, :withdraw(rucksack), "4-envelope 4-message 4-slip"),
]

fn Scene.papers_after(self, decision: Decision) -> Text {
  outcome = outcomes.first_where(((scene, made, _)) => scene == self and made == decision)
  (outcome else panic("it's among the outcomes")).2
}

// Five decisions for an office that's at work. No two are about one pair, so any order will do.
const independent_decisions: List<Decision> = [
  :confirm(rucksack),
  asking,
  :reject(pair("I9", "C5")),
  :put_back(pair("I3", "C2")),
  :withdraw(pair("I2", "C1")),
]

// The outbox, with 0001-slip.txt shortened to 1-slip.
fn outbox_in_brief() -> Text {
  outbox().map(name => name.trim_prefix("000").trim_suffix(".txt")).join(" ")
}

// Returns whether the clerk was told that it's done.
fn is_reported(edit office: Office, decision: Decision) -> Bool {
  office.decide(decision) catch _ { return false }
  true
}

fn is_saved(decision: Decision) -> Bool {
  decided = load("office").ledger
  match decision {
    :confirm(chosen) => decided.settled.get(chosen.claim_id) == chosen.item_id
    :hold(chosen, question) | :hold_again(chosen, question) =>
      decided.set_aside.get(chosen) == :held(question)
    :reject(chosen) => decided.set_aside.get(chosen) == :rejected
    :put_back(chosen) => not decided.set_aside.has(chosen)
    :withdraw(chosen) => not decided.settled.has(chosen.claim_id)
    :arrive(chosen, _) => not decided.promises[chosen.item_id].other_numbers.is_empty()
    :change_station(chosen) => decided.promises[chosen.item_id].replaces is not none
    :hand_over(chosen) => decided.promises[chosen.item_id].is_collected()
    :turn_away(chosen) =>
      not decided.settled.has(chosen.claim_id) and decided.set_aside.get(chosen) == :rejected
  }
}

// A clerk makes each of the decisions, all at once. Returns the one that isn't refused.
fn sole_winner(decisions: [Decision]) -> Decision {
  successes = simulate(only: [], () => tasks.map_index(decisions.size, clerk => {
    var office = Office.open("office")
    office.decide(decisions[clerk]) catch Refused(_) { return false }
    true
  }))

  expect successes.count(succeeded => succeeded) == 1
  decisions[successes.find(true) else panic("one succeeded")]
}

// This goes by the outbox alone, as staff do.
fn expect_every_message_to_be_addressed() {
  for name in outbox() {
    number = name.strip_suffix("-message.txt") else continue
    if not paper(name).starts_with("To: ruth@example.org\nClaim: C3\n") {
      expect outbox().has("{number}-envelope.txt")
      expect paper("{number}-envelope.txt")
        == "FOR STAFF: DO NOT SEND\nSend message {number} to: ruth@example.org\nClaim: C3\n"
    }
  }
}

// ## Saving decisions and writing their papers

test "a decision is there next time, and its papers are written just once" {
  var office = Office.open("office")
  office.decide(:confirm(pair("I2", "C1")))
  expect outbox() == ["0001-message.txt", "0001-slip.txt"]
  expect paper("0001-slip.txt").contains("To:    Brook End")

  io.remove_tree("office/outbox")
  expect Office.open("office").queue.decided.settled.get("C1") == "I2"
  expect outbox().is_empty()
}

test "nothing is decided on lists that have changed since the clerk looked" {
  var office = Office.open("office")
  edit_list("items.csv", "2027-01-05 09:42", "2027-01-05 07:42")
  expect office.decide(:confirm(pair("I2", "C1"))) fails Trouble { .. }
  expect office.decide(:confirm(pair("I2", "C1"))) fails Refused { .. }
  expect outbox().is_empty()
}

test "papers that couldn't be written follow later, screened for newly marked details" {
  var office = Office.open("office")
  Fs.files["office/outbox"] = []
  expect office.decide(:confirm(pair("I2", "C1"))) fails Unfinished { .. }
  expect office.queue.decided.promises.has("I2")

  io.remove("office/outbox")
  edit_list("items.csv", "gym towel", "Brook End")
  office.refresh()
  expect paper("0001-message.txt").contains("C1")
    and not paper("0001-message.txt").contains("Brook")
}

test "damaged decisions are refused and left alone" {
  Fs.files["office/decisions.json"] = copy "shopping".bytes
  expect Office.open("office") fails Trouble { .. }
  expect Fs.files["office/decisions.json"] == "shopping"
}

// ## Taking papers out of the outbox

test "a withdrawal takes its promise's papers out of the outbox" {
  var office = Office.open("office")
  office.decide(:confirm(pair("I2", "C1")))
  office.decide(:withdraw(pair("I2", "C1")))
  expect outbox() == ["0002-message.txt", "0002-slip.txt"]
  expect paper("0002-slip.txt").starts_with("SLIP 1 IS CANCELLED")
}

test "a withdrawal cancels the latest slip, and takes out every arrival's papers but no others" {
  Mark.name.apply()
  var office = Office.open("office")
  office.decide(:confirm(rucksack))
  office.decide(:arrive(rucksack, "Dunmere"))
  office.decide(asking)
  office.decide(:arrive(rucksack, "Ashby"))
  office.decide(:arrive(rucksack, "Elver"))
  expect outbox()[3..] == [
    "0002-slip.txt", "0003-message.txt", "0004-slip.txt", "0005-envelope.txt", "0005-message.txt",
  ]

  office = Office.open("office")
  office.decide(:withdraw(rucksack))
  expect outbox() == ["0003-message.txt", "0006-envelope.txt", "0006-message.txt", "0006-slip.txt"]
  expect paper("0006-slip.txt")
    == "SLIP 4 IS CANCELLED\nDon't hand item I6 over for claim C3.\nKeep it at Elver.\n"
}

test "a withdrawal that was saved before there were arrivals still removes its promise's papers" {
  io.make_folders("office/outbox")
  io.save("office/outbox/0001-slip.txt", "FORWARDING SLIP 1")
  io.save("office/decisions.json", concat([
    `{"ledger": {}, "last_number": 2, "unwritten": [{"number": 2, "slip": "CANCELLED", `,
    `"message": ["To: ruth@example.org", "Claim: C3", "", "Sorry."], "cancels": 1}]}`,
  ]))

  _ = Office.open("office")
  expect outbox() == ["0002-message.txt", "0002-slip.txt"]
}

test "an arrival's papers that were still waiting don't outlast their promise's withdrawal" {
  var office = Office.open("office")
  Fs.files["office/outbox"] = []
  decisions: List<Decision> = [
    :confirm(rucksack),
    :arrive(rucksack, "Dunmere"),
    :arrive(rucksack, "Elver"),
    :turn_away(rucksack),
  ]
  for decision in decisions { expect office.decide(decision) fails Unfinished { .. } }

  io.remove("office/outbox")
  office.refresh()
  expect outbox() == ["0004-message.txt", "0004-slip.txt"]
}

test "papers that were still waiting don't outlast a change of station" {
  var office = Office.open("office")
  Fs.files["office/outbox"] = []
  expect office.decide(:confirm(rucksack)) fails Unfinished { .. }
  edit_list("claims.csv", "moths,Elver", "moths,Ashby")
  expect office.refresh() fails Trouble { .. }
  expect office.decide(:change_station(rucksack)) fails Unfinished { .. }

  io.remove("office/outbox")
  _ = Office.open("office")
  expect outbox() == ["0002-message.txt", "0002-slip.txt"]
}

// ## Envelopes

type Letter = good_news | inquiry | apology

// Returns an office that's ready to send it to C3, and the decision that does.
fn Letter.prepare(self) -> (Office, Decision) {
  var office = Office.open("office")
  chosen = pair("I6", "C3")
  if self is :apology { office.decide(:confirm(chosen)) }
  decision: Decision = match self {
    :good_news => :confirm(chosen)
    :inquiry => :hold(chosen, "Which coach?")
    :apology => :withdraw(chosen)
  }

  (office, decision)
}

test "a message that loses its address has an envelope, and no other does" {
  edit_list("items.csv", "fuse wire", "fuse wire; 07700 900123")
  var office = Office.open("office")
  office.decide(:hold(pair("I4", "C2"), "What make is it?"))
  expect paper("0001-message.txt").contains("What make is it?")
  expect not paper("0001-message.txt").contains("900123")
  expect outbox() == ["0001-envelope.txt", "0001-message.txt"]
  expect paper("0001-envelope.txt")
    == "FOR STAFF: DO NOT SEND\nSend message 0001 to: 07700 900123\nClaim: C2\n"

  office.decide(:confirm(pair("I6", "C3")))
  expect outbox()[2..] == ["0002-message.txt", "0002-slip.txt"]
}

test "a withdrawal removes its promise's envelope, and its own has the promise's address" {
  edit_list(
    "items.csv",
    "left thumb\n",
    "left thumb\nI13,2027-01-05 12:00,,Ashby,bracelet,silver,Ruth\n",
  )
  var office = Office.open("office")
  office.decide(:confirm(pair("I6", "C3")))
  expect outbox() == ["0001-envelope.txt", "0001-message.txt", "0001-slip.txt"]
  expect paper("0001-envelope.txt").contains("ruth@example.org")
  expect not paper("0001-message.txt").contains("ruth@example.org")

  edit_list("claims.csv", "ruth@example.org", "rl@example.org")
  office.refresh()
  office.decide(:withdraw(pair("I6", "C3")))
  expect outbox() == ["0002-envelope.txt", "0002-message.txt", "0002-slip.txt"]
  expect paper("0002-envelope.txt").contains("to: ruth@example.org")
}

test "whatever is marked, before a decision or while its papers wait, a message can be sent" (
  letter: Letter,
  at_first: Mark,
  meanwhile: Mark,
) {
  at_first.apply()
  var (office, decision) = letter.prepare()
  io.remove_tree("office/outbox")
  io.save("office/outbox", "")
  expect office.decide(decision) fails _

  io.remove("office/outbox")
  meanwhile.apply()
  edit_list("claims.csv", "ruth@example.org", "rl@example.org")
  _ = Office.open("office")
  expect_every_message_to_be_addressed()
  messages = outbox().filter(name => name.ends_with("message.txt")).map(name => paper(name))
  [message] = messages else panic("there's just one")
  expect outbox().any(name => name.ends_with("envelope.txt"))
    == not message.starts_with("To: ruth@example.org\nClaim: C3\n")
  for detail in "{at_first.detail}; {meanwhile.detail}".split_text("; ") {
    expect marks.first_in(message, ["{detail}"]) is none
  }
}

test "papers that were saved before there were envelopes get one too" {
  Mark.name.apply()
  heading = each(`"To: ruth@example.org", "Claim: C3"`, `"Claim: C3"`)
  io.save("office/decisions.json", concat([
    `{"ledger": {}, "last_number": 1, "unwritten": [{"number": 1, "message": [`,
    heading,
    `, "", "Which coach?"]}]}`,
  ]))

  _ = Office.open("office")
  expect paper("0001-message.txt") == "Claim: C3\n\nWhich coach?\n"
  expect_every_message_to_be_addressed()
}

// ## Disk faults and power cuts

// Makes the decision on a disk that loses power after `cut` changes, and looks at what's left once
// it's restarted. Returns whether the power lasted, with a change to spare.
fn try_power_cut(outcome: Outcome, cut: Int, seed: Int) -> Bool {
  (scene, decision, papers) = outcome
  var office = scene.open()
  Disk.power_loss_after = cut
  was_reported = is_reported(edit office, decision)
  has_lasted = Disk.power_loss_after > 0
  if cut == 0 or has_lasted { expect was_reported == has_lasted }

  // Staff can look in the outbox before the program is started again.
  Disk.restart(seed)
  stands = is_saved(decision)
  if not stands {
    expect not was_reported and outbox_in_brief() == scene.papers
  }

  if scene.needs_envelopes() { expect_every_message_to_be_addressed() }
  if decision is :change_station(_) {
    expect outbox().count(name => name.ends_with("slip.txt")) <= 1
  }

  promises = Office.open("office").queue.decided.promises
  expect is_saved(decision) == stands
  expect outbox_in_brief() == if stands { papers } else { "{scene.papers}" }
  if scene.needs_envelopes() { expect_every_message_to_be_addressed() }
  if decision is :change_station(_) {
    expect promises["I6"].send_to == if stands { "Ashby" } else { "Elver" }
  }

  has_lasted
}

test "whatever the disk does, a promise and its papers stand or fall together" {
  var office = Office.open("office")
  was_reported = simulate(() => is_reported(edit office, :confirm(pair("I2", "C1"))))
  Disk.restart(Sim.below(9))
  is_promised = Office.open("office").queue.decided.promises.has("I2")
  expect is_promised or not was_reported
  expect outbox_in_brief() == if is_promised { "1-message 1-slip" } else { "" }
}

test "every kind of decision survives a power cut once it's reported, and its papers go with it" {
  outcome = outcomes[each(0..outcomes.size)]

  // This chooses which of the changes that weren't synced are lost. With 0, they all are.
  seed = each(0..4)

  // The cuts run from before the first change to after the last.
  var cut = 0
  loop {
    has_lasted = with Fs, Disk, FileInfo, FileControl = sample_disk() {
      try_power_cut(outcome, cut, seed)
    }

    if has_lasted { break }
    cut += 1
  }
}

// ## Clerks who act at the same time

test "of three clerks who confirm one item at once, just one succeeds" {
  decisions = ["C1", "C2", "C8"].map(claim_id => Decision.confirm(pair("I2", claim_id)))
  winner = sole_winner(decisions).pair().claim_id
  expect Office.open("office").queue.decided.settled.keys() == [winner]
  expect outbox() == ["0001-message.txt", "0001-slip.txt"]
  expect paper("0001-message.txt").contains("Claim: {winner}")
}

test "of three clerks who change one promise's station at once, just one succeeds" {
  sim.set_max_delay(2ms)
  _ = Scene.new_choice.open()
  winner = sole_winner(List.filled(3, Decision.change_station(rucksack)))
  expect outbox_in_brief() == Scene.new_choice.papers_after(winner)
}

test "of four clerks who hand over, turn away and withdraw one item at once, just one succeeds" {
  sim.set_max_delay(2ms)
  _ = Scene.ready.open()
  winner = sole_winner([
    :hand_over(rucksack),
    :turn_away(rucksack),
    :withdraw(rucksack),
    :hand_over(rucksack),
  ])
  expect is_saved(winner) and outbox_in_brief() == Scene.ready.papers_after(winner)
}

test "five clerks who decide different things at once lose none of them, nor any papers" {
  // With longer delays at every disk call, four turns can outlast the fifth clerk's wait.
  sim.set_max_delay(2ms)
  _ = Scene.at_work.open()
  decisions = independent_decisions
  _ = simulate(only: [], () => tasks.map_index(decisions.size, clerk => {
    var office = Office.open("office")
    office.decide(decisions[clerk])
  }))

  expect decisions.all(decision => is_saved(decision))
  expect outbox().filter(name => name.ends_with("message.txt"))
    == ["0002-message.txt", "0003-message.txt", "0004-message.txt"]
  expect outbox().count(name => name.ends_with("slip.txt")) == 2
}

test "a clerk who can't get a turn in five seconds is told so, and nothing is decided" {
  var office = Scene.at_work.open()
  decision = independent_decisions[each(0..independent_decisions.size)]
  _other_clerks_turn = lock("office")
  asked = Clock.now()
  expect office.decide(decision) fails Trouble { .. }
  expect 5s <= Clock.now() - asked < 6s
  expect not is_saved(decision) and outbox_in_brief() == Scene.at_work.papers
}

// ## A record that has been set back

// What clerks may do, and what may be done to the folder behind their backs.
type Event =
  | ask
  | promise_or_withdraw
  | reload
  | back_up
  | restore
  | remove_record
  | empty_outbox
  | edit_lists
  | restart
  | other_clerk_asks

type Events = List<Event> where it.size <= 16

fn Event.happen(self, edit office: Office) {
  match self {
    :ask => office.decide(asking)
    :promise_or_withdraw if office.queue.decided.promises.has("I2") =>
      office.decide(:withdraw(pair("I2", "C1")))
    :promise_or_withdraw => office.decide(:confirm(pair("I2", "C1")))
    :reload => office.refresh()
    :restart => office = Office.open("office")
    :other_clerk_asks => {
      var other = Office.open("office")
      other.decide(asking)
    }
    :back_up if io.exists("office/decisions.json") => io.copy_file("office/decisions.json", "copy")
    :restore if io.exists("copy") => io.copy_file("copy", "office/decisions.json")
    :back_up | :restore => {}
    :remove_record => io.remove("office/decisions.json")
    :empty_outbox => io.remove_tree("office/outbox")
    :edit_lists => edit_list("items.csv", "gym towel", "damp gym towel")
  }
}

const put_it_back = "latest decisions.json must be put back"

test "whatever befalls the record, work stops just while it's behind, and no paper is replaced" (
  events: Events,
) {
  var office = Office.open("office"), known = 0
  for event in [Event.promise_or_withdraw] + events {
    (files, queue, recorded) = (copy Fs.files, office.queue, load("office").last_number)
    sent = outbox().filter_map(name => name[..4].to_int()).max() else 0
    is_behind = match event {
      :ask | :promise_or_withdraw | :reload => recorded < max(sent, known)
      :restart | :other_clerk_asks => recorded < sent
      else => false
    }

    var is_stopped = false
    event.happen(edit office) catch e {
      is_stopped = e is Trouble(trouble) and trouble.message.contains(put_it_back)
    }

    expect is_stopped == is_behind
    if is_behind {
      expect Fs.files == files and office.queue == queue
    } else if event is :ask | :promise_or_withdraw | :reload | :restart {
      known = load("office").last_number
    }

    for path, contents in files {
      if path.contains("/outbox/") { expect (Fs.files.get(path) else contents) == contents }
    }
  }
}

test "papers that were left waiting in an older record don't replace those with their number" {
  _ = Scene.at_work.open()
  older = io.read("office/decisions.json")
  issuing = outcomes.filter(((scene, _, papers)) => scene is :at_work and papers != scene.papers)
  (first, second) = (issuing[each(0..issuing.size)].1, issuing[each(0..issuing.size)].1)
  if first == second { return }
  var office = Office.open("office")
  office.decide(first)
  latest = io.read("office/decisions.json")

  // While the outbox is out of reach, nothing shows that the record has been set back.
  io.rename("office/outbox", "away")
  io.save("office/outbox", "")
  io.save("office/decisions.json", older)
  office = Office.open("office")
  expect office.decide(second) fails _
  io.remove("office/outbox")
  io.rename("away", "office/outbox")

  files = copy Fs.files
  expect office.refresh() fails Trouble { .. }
  expect Fs.files == files
  io.save("office/decisions.json", latest)
  expect office.refresh() succeeds
}

test "an outbox that can't be looked into stops work, since it may have later papers" {
  var office = Scene.at_work.open()
  Fs.denied = ["office/outbox"]
  expect office.decide(asking) fails Trouble { .. }
  expect not is_saved(asking)
}
