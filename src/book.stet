// Turns a clerk's decision into a change to the ledger and the papers that go with it.
import json { Json }
import ./bundles { Bundle }
import ./decisions { Decision, Refused }
import ./ledger { Arrival, Ledger, Pair }
import ./matching { Matcher, Offer }
import ./promises { Promise }
import ./questions
import ./screening { screened }
import ./steps { Listed, listed_for }
import ./wording
import ./words

// All that's saved. Papers are saved with their decision, so that a crash can't part them.
pub data Book { ledger: Ledger, last_number: Size = 0, unwritten: List<Bundle> = [] }

pub Book is Json { is_saved = true }

pub fn Book.new() -> Book { Book { ledger: Ledger.new() } }

pub fn Book.decide(edit self, decision: Decision, matcher: Matcher) {
  // A decision does what it says, and to its own pair alone.
  claim if succeeds { decision.stands_in(@ledger) }
  claim if succeeds { decision.spares((old self).ledger, @ledger) }

  // Promises begin, change and end only as they should, and a pair on offer can be confirmed.
  claim decision.keeps_promises((old self).ledger, @ledger)
  claim decision.accounts_for_promises((old self).ledger, @ledger, matcher)
  claim if decision is :confirm(pair) and (old self).ledger.is_open(pair) {
    succeeds == (matcher.offer_for(pair) is not none)
  }

  // Only an arrival at the chosen station ends the wait, or is announced as one.
  claim decision.waits_for_arrivals((old self).ledger, @ledger)
  claim before wording.news_of_arrival(promise) { decision.delivers(promise) }

  // Whichever decision gives a promise another station, its claimant is told, with no apology.
  claim if decision is :change_station(_) { wording.apology never called }
  claim every item_id, was in (old self).ledger.promises {
    if @ledger.promises.get(item_id) is some(now) and now.send_to != was.send_to {
      succeeds and @unwritten.last() is some(issued) and issued.reports_change(was, now, matcher)
    }
  }

  // Only what's at the chosen station is handed over or turned away.
  claim if succeeds and decision is :hand_over(pair) | :turn_away(pair) {
    (old self).ledger.has_at_chosen_station(pair)
  }

  // An item that's been handed over is never promised, withdrawn or handed over again.
  claim @ledger.keeps_collected((old self).ledger)
  claim if succeeds and (old self).ledger.has_handed_over(decision.pair().item_id) {
    decision is :put_back(_) | :hold_again(_, _)
  }

  // Papers take the next number, join any that are still waiting, and say what was decided.
  claim if succeeds and decision.has_papers() {
    @has_one_more_than(old self)
      and @announces(decision, (old self).ledger, matcher)
      and @carries_out(decision, (old self).ledger, matcher)
  } else {
    @last_number == old @last_number and @unwritten == old @unwritten
  }

  match decision {
    :confirm(pair) => @confirm(required_offer(pair, matcher), matcher)
    :reject(pair) => @ledger.put_aside(pair, :rejected) catch refusal { fail explained(refusal) }
    :hold(pair, question) => @hold(required_offer(pair, matcher), question, matcher)
    :put_back(pair) => @ledger.forget_verdict(pair)
    :hold_again(pair, question) => @hold_again(pair, question)
    :withdraw(pair) => @withdraw(pair, matcher)
    :arrive(pair, station) =>
      @arrive(listed_for(:arrival, pair, @ledger, matcher), station, matcher)
    :change_station(pair) =>
      @change_station(listed_for(:change_of_station, pair, @ledger, matcher), matcher)
    :hand_over(pair) => @hand_over(listed_for(:counter, pair, @ledger, matcher).promise, matcher)
    :turn_away(pair) => @turn_away(listed_for(:counter, pair, @ledger, matcher).promise, matcher)
  }
}

fn required_offer(pair: Pair, matcher: Matcher) -> Offer {
  matcher.offer_for(pair) else fail Refused { reason: "That pair is no longer on offer." }
}

fn Book.confirm(edit self, offer: Offer, matcher: Matcher) {
  claim if succeeds {
    @has_done(:confirm(matcher.pair_of(offer)), old self, matcher)
  }

  claim if succeeds and matcher.is_timely(offer) {
    @ledger.promises.get(matcher.items[offer.item].id) is some(made)
      and @unwritten.last() is some(issued)
      and issued.carries_out(made, matcher)
  }

  item = matcher.items[offer.item]
  lost = matcher.claims[offer.lost]
  promise = Promise {
    pair: matcher.pair_of(offer),
    number: @last_number + 1,
    contact: lost.contact,
    send_from: @ledger.kept_at(item),
    send_to: lost.send_to,
  }

  @ledger.promise(promise) catch refusal { fail explained(refusal) }
  @issue(Bundle {
    number: promise.number,
    slip: wording.forwarding_slip(promise, item, lost),
    message: screened(wording.good_news(promise.travel(), lost), matcher),
    address: wording.promisee(promise),
  })
}

fn Book.hold(edit self, offer: Offer, question: Text, matcher: Matcher) {
  claim if succeeds {
    @has_done(:hold(matcher.pair_of(offer), question), old self, matcher)
  }

  message = questions.message_asking(question, offer, matcher, @ledger)
  @ledger.put_aside(matcher.pair_of(offer), :held(question)) catch refusal {
    fail explained(refusal)
  }

  address = wording.claimant(matcher.claims[offer.lost])
  @issue(Bundle { number: @last_number + 1, message, address })
}

fn Book.hold_again(edit self, pair: Pair, question: Text) {
  if @ledger.set_aside.get(pair) is not some(:rejected) {
    fail Refused { reason: "That pair is no longer rejected." }
  }

  @ledger.hold_again(pair, question)
}

fn Book.withdraw(edit self, pair: Pair, matcher: Matcher) {
  claim if succeeds { @has_done(:withdraw(pair), old self, matcher) }

  promise = @ledger.withdraw(pair) else {
    standing = @ledger.standing(pair).promise
    fail Refused { reason: standing?.stage().in_words else "That's already been withdrawn." }
  }

  @call_off(promise, matcher)
}

fn Book.turn_away(edit self, promise: Promise, matcher: Matcher) {
  proved require @ledger.promises.get(promise.pair.item_id) == promise

  claim if succeeds { @has_done(:turn_away(promise.pair), old self, matcher) }

  claim every item_id, made in (old self).ledger.promises {
    made.pair == promise.pair or @ledger.promises.get(item_id) == made
  }

  claim every item_id, made in @ledger.promises { (old self).ledger.promises.get(item_id) == made }

  _ = @ledger.withdraw(promise.pair) else panic("it's ready to be collected")
  @ledger.put_aside(promise.pair, :rejected) catch refusal { fail explained(refusal) }
  @call_off(promise, matcher)
}

fn Book.call_off(edit self, promise: Promise, matcher: Matcher) {
  @issue(Bundle {
    number: @last_number + 1,
    slip: wording.cancellation_slip(promise),
    message: screened(wording.apology(promise), matcher),
    address: wording.promisee(promise),
    cancels: promise.number,
    also_supersedes: promise.other_numbers,
  })
}

fn Book.arrive(edit self, listed: Listed, name: Text, matcher: Matcher) {
  proved require @ledger.promises.get(listed.promise.pair.item_id) == listed.promise
  proved require listed.promise.stage() is :in_transit,
    listed.item.id == listed.promise.pair.item_id

  claim if succeeds {
    @has_done(:arrive(listed.promise.pair, name), old self, matcher)
  }

  claim every item_id, made in (old self).ledger.promises {
    @ledger.promises.get(item_id) is some(now)
      and Decision.arrive(listed.promise.pair, name).carries_on(made, now)
      and Decision.arrive(listed.promise.pair, name).waits_for_arrival(made, now)
  }

  claim if succeeds {
    @ledger.promises.get(listed.item.id) is some(made)
      and @unwritten.last() is some(issued)
      and issued.reports_arrival(name, made)
  }

  station = station_named(name, listed.promise, matcher)
  number = @last_number + 1
  arrival = Arrival { station, listed_station: listed.item.station }
  promise = @ledger.record_arrival(listed.promise, arrival, number)
  if promise.stage() is :ready {
    message = screened(wording.news_of_arrival(promise), matcher)
    @issue(Bundle { number, message, address: wording.promisee(promise) })
  } else {
    @issue(Bundle { number, slip: wording.forwarding_slip(promise, listed.item, listed.lost) })
  }
}

// The chosen station needn't be in the workings.
fn station_named(name: Text, promise: Promise, matcher: Matcher) -> Text {
  claim if succeeds { words.key(result) == words.key(name) }

  if promise.is_bound_for(name) { return promise.send_to }
  matcher.day.spelling_of(name)
    else fail Refused { reason: "There's no station named \"{name}\" in the workings." }
}

fn Book.change_station(edit self, listed: Listed, matcher: Matcher) {
  proved require @ledger.promises.get(listed.promise.pair.item_id) == listed.promise
  proved require not listed.promise.is_collected(), listed.has_rows_in(matcher)
  claim @has_done(:change_station(listed.promise.pair), old self, matcher)
  claim every item_id, made in (old self).ledger.promises {
    @ledger.promises.get(item_id) is some(now)
      and Decision.change_station(listed.promise.pair).carries_on(made, now)
      and Decision.change_station(listed.promise.pair).waits_for_arrival(made, now)
  }

  claim @ledger.promises.get(listed.item.id) is some(now)
    and @unwritten.last() is some(issued)
    and issued.reports_change(listed.promise, now, matcher)

  (was, number) = (listed.promise, @last_number + 1)
  promise = @ledger.change_station(was, listed.item, listed.lost.send_to, number)
  @issue(Bundle {
    number,
    slip: wording.forwarding_slip(promise, listed.item, listed.lost),
    message: screened(wording.news_of_change(was, promise.send_to), matcher),
    address: wording.promisee(was),
    replaces: was.number,
    also_supersedes: was.other_numbers,
  })
}

fn Book.hand_over(edit self, promise: Promise, matcher: Matcher) {
  proved require @ledger.promises.get(promise.pair.item_id) == promise, promise.stage() is :ready
  claim @has_done(:hand_over(promise.pair), old self, matcher)
  claim every item_id, made in (old self).ledger.promises {
    @ledger.promises.get(item_id) is some(now)
      and Decision.hand_over(promise.pair).carries_on(made, now)
  }

  @ledger.hand_over(promise)
  @issue(Bundle {
    number: @last_number + 1,
    slip: wording.handover_slip(promise),
    message: screened(wording.receipt(promise), matcher),
    address: wording.promisee(promise),
  })
}

fn Book.issue(edit self, take issued: Bundle) {
  @last_number += 1
  @unwritten.push(issued)
}

fn explained(refusal: ledger.Refusal) -> Refused {
  reason = match refusal {
    :item_is_promised(claim_id) => "That item is already promised to claim {claim_id}."
    :claim_is_settled(item_id) => "That claim has already been promised item {item_id}."
    :was_rejected => "That pair has been rejected."
  }

  Refused { reason }
}

// ## Terms for claims

spec fn Book.has_one_more_than(self, was: Book) -> Bool {
  @last_number == was.last_number + 1
    and @unwritten.last() is some(issued)
    and issued.number == @last_number
    and @unwritten == was.unwritten + [issued]
}

// The latest papers have a message with its address, unless they're for an arrival and have none.
spec fn Book.announces(self, decision: Decision, was: Ledger, matcher: Matcher) -> Bool {
  opaque

  @unwritten.last() is some(issued)
    and if issued.message is none {
      decision is :arrive(_, _)
    } else {
      issued.address is some(address) and decision.concerns(address, was, matcher)
    }
}

// If the decision sends an item somewhere, or says that it has come, so do the latest papers.
spec fn Book.carries_out(self, decision: Decision, was: Ledger, matcher: Matcher) -> Bool {
  (made, latest) = (@ledger.promises.get(decision.pair().item_id), @unwritten.last())
  match decision {
    :confirm(pair) => made is some(now)
      and now.pair == pair
      and latest is some(issued)
      and issued.carries_out(now, matcher)
    :arrive(pair, station) => made is some(now)
      and now.pair == pair
      and latest is some(issued)
      and issued.reports_arrival(station, now)
    :change_station(pair) => was.promises.get(pair.item_id) is some(earlier)
      and made is some(now)
      and latest is some(issued)
      and issued.reports_change(earlier, now, matcher)
    else => true
  }
}

// Each kind of decision with papers claims this of itself, which keeps the proof of `decide` short.
spec fn Book.has_done(self, decision: Decision, was: Book, matcher: Matcher) -> Bool {
  decision.stands_in(@ledger)
    and decision.spares(was.ledger, @ledger)
    and @announces(decision, was.ledger, matcher)
    and @has_one_more_than(was)
}
