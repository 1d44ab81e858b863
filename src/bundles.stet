// A bundle is the papers that one decision adds to the outbox, all under one number.
import json { Json }
import ./decisions { is_faithful }
import ./matching { Matcher }
import ./promises { Promise }
import ./screening { screened }
import ./wording { Address }
import ./words

pub data Bundle {
  number: Int,
  slip: Text? = none,
  message: List<Text>? = none,
  // It's none if there's no message, and in papers that were saved before there were envelopes.
  address: Address? = none,
  // The number of the slip that it calls off, for a withdrawal.
  cancels: Int? = none,
  // The numbers of the promise's other papers, if its slip is called off or replaced.
  also_supersedes: List<Int> = [],
  // The number of the slip that its own replaces, for a change of station.
  replaces: Int? = none,
}

pub Bundle is Json { also_supersedes as "also_cancels" }

// The numbers of the papers that leave the outbox when it's written.
pub fn Bundle.superseded(self) -> List<Int> {
  slip_number = (@cancels else @replaces) else return []
  [slip_number] + @also_supersedes
}

// Returns the envelope that the message needs, if any, when this is what's left of it.
pub fn Bundle.envelope_for(self, screened_message: Str, matcher: Matcher) -> Text? {
  address = try (@address else wording.address_in(try @message, matcher.claims))
  if wording.has_heading(screened_message, address) { return none }
  wording.envelope(@number, address)
}

// ## Terms for claims

// It has a slip that sends the promise's item to the station that its claim chose.
pub spec fn Bundle.carries_out(self, promise: Promise, matcher: Matcher) -> Bool {
  opaque

  is_faithful(promise, matcher)
    and @number == promise.number
    and @slip is some(slip)
    and wording.forwards(slip, promise)
}

// The claimant hears of an arrival just if it's at their station. Otherwise a slip sends it there.
pub spec fn Bundle.reports_arrival(self, station: Text, promise: Promise) -> Bool {
  opaque

  if words.key(station) == words.key(promise.send_to) {
    promise.progress is :arrived and @message is not none and @slip is none
  } else {
    promise.progress is :promised
      and @message is none
      and @number == promise.number
      and words.key(promise.send_from) == words.key(station)
      and @slip is some(slip)
      and wording.forwards(slip, promise)
  }
}

// A slip sends the item to the station that its claim gives, and a message says so to the address
// that the promise went to. They supersede all its earlier papers, but don't call the promise off,
// and an arrival at the old station doesn't count.
pub spec fn Bundle.reports_change(self, was: Promise, now: Promise, matcher: Matcher) -> Bool {
  opaque

  (any lost in matcher.claims { lost.id == was.pair.claim_id and lost.send_to == now.send_to })
    and now.stage() is :in_transit
    and @number == now.number
    and @slip is some(slip)
    and wording.forwards(slip, now)
    and @message == screened(wording.news_of_change(was, now.send_to), matcher)
    and @address == Address { contact: was.contact, claim_id: was.pair.claim_id }
    and @replaces == was.number
    and @also_supersedes == was.other_numbers
    and @cancels is none
}
