// What a clerk can decide, and what each decision may do to the ledger.
import ./journeys
import ./ledger { Ledger, Pair }
import ./matching { Matcher }
import ./promises { Promise }
import ./wording { Address }
import ./words

pub type Decision =
  | confirm(Pair)
  | reject(Pair)
  | hold(Pair, question: Text)
  // Returns a held or a rejected pair to the queue.
  | put_back(Pair)
  // Undoes a held pair's rejection. Its question has already been sent.
  | hold_again(Pair, question: Text)
  | withdraw(Pair)
  // The promised item is at this station, which may not be the chosen one.
  | arrive(Pair, station: Text)
  // The promise is to go to the station that its claim now gives.
  | change_station(Pair)
  | hand_over(Pair)
  // At the counter it proved not to be theirs, so the promise is withdrawn and the pair rejected.
  | turn_away(Pair)

pub fn Decision.pair(self) -> Pair {
  match self {
    :confirm(pair) | :reject(pair) | :hold(pair, _) | :put_back(pair) => pair
    :hold_again(pair, _) | :withdraw(pair) => pair
    :arrive(pair, _) | :change_station(pair) | :hand_over(pair) | :turn_away(pair) => pair
  }
}

// Why a decision can't be made, in words for the clerk.
pub data Refused { reason: Text }

// ## Terms for claims

pub spec fn Decision.stands_in(self, decided: Ledger) -> Bool {
  match self {
    :confirm(pair) => decided.promises.get(pair.item_id) is some(made) and made.pair == pair
    :reject(pair) => decided.set_aside.get(pair) is some(:rejected)
    :hold(pair, question) | :hold_again(pair, question) =>
      decided.set_aside.get(pair) is some(:held(asked)) and asked == question
    :put_back(pair) => not decided.set_aside.has(pair)
    :withdraw(pair) => not decided.promises.has(pair.item_id)
    :arrive(pair, station) => decided.arrivals.get(pair.item_id) is some(last)
      and words.key(last.station) == words.key(station)
    :change_station(pair) => decided.promises.get(pair.item_id) is some(made)
      and made.pair == pair
      and made.replaces is not none
    :hand_over(pair) =>
      decided.promises.get(pair.item_id) is some(made) and made.pair == pair and made.is_collected()
    :turn_away(pair) =>
      not decided.promises.has(pair.item_id) and decided.set_aside.get(pair) is some(:rejected)
  }
}

// Whatever had been decided about any other pair still stands.
pub spec fn Decision.spares(self, was: Ledger, now: Ledger) -> Bool {
  opaque

  (every item_id, made in was.promises {
    made.pair == @pair() or now.promises.get(item_id) == made
  })
    and (every pair, verdict in was.set_aside {
      pair == @pair() or now.set_aside.get(pair) == verdict
    })
    and every item_id, last in was.arrivals {
      (self is :arrive(pair, _) and pair.item_id == item_id) or now.arrivals.get(item_id) == last
    }
}

// Only a withdrawal, or turning its claimant away, ends a promise.
pub spec fn Decision.keeps_promises(self, was: Ledger, now: Ledger) -> Bool {
  every item_id, made in was.promises {
    self == :withdraw(made.pair)
      or self == :turn_away(made.pair)
      or now.promises.get(item_id) is some(kept) and @carries_on(made, kept)
  }
}

// Only a confirmation makes a promise.
pub spec fn Decision.accounts_for_promises(
  self,
  was: Ledger,
  now: Ledger,
  matcher: Matcher,
) -> Bool {
  every item_id, made in now.promises {
    (was.promises.get(item_id) is some(earlier) and @carries_on(earlier, made))
      or (self == :confirm(made.pair) and is_faithful(made, matcher))
  }
}

// The item wasn't found before the claim's journey, and it's bound for the passenger's station.
pub spec fn is_faithful(promise: Promise, matcher: Matcher) -> Bool {
  any item in matcher.items {
    any lost in matcher.claims {
      promise.pair == Pair { item_id: item.id, claim_id: lost.id }
        and item.found >= lost.earliest
        and journeys.has_begun(lost, item.found, matcher.day.runs)
        and promise.send_to == lost.send_to
    }
  }
}

// The promise is as it was, or this decision has taken it further on the same terms, or changed its
// station.
pub spec fn Decision.carries_on(self, was: Promise, now: Promise) -> Bool {
  now == was
    or (self is :arrive(pair, _) | :hand_over(pair) and pair == was.pair and now.has_terms_of(was))
    or (self is :change_station(pair) and pair == was.pair and now.has_parties_of(was))
}

// An item that's on its way, or has been given another station, is waited for until it arrives.
pub spec fn Decision.waits_for_arrivals(self, was: Ledger, now: Ledger) -> Bool {
  every item_id, earlier in was.promises {
    if now.promises.get(item_id) is some(made) { @waits_for_arrival(earlier, made) }
  }
}

pub spec fn Decision.waits_for_arrival(self, was: Promise, now: Promise) -> Bool {
  if was.stage() is :in_transit or now.send_to != was.send_to {
    now.stage() is :in_transit
      or self is :arrive(pair, station)
        and pair == was.pair
        and words.key(station) == words.key(now.send_to)
  }
}

// It records that the promise's item has arrived at the promise's own station.
pub spec fn Decision.delivers(self, promise: Promise) -> Bool {
  self is :arrive(pair, station)
    and pair == promise.pair
    and words.key(station) == words.key(promise.send_to)
}

pub spec fn Decision.has_papers(self) -> Bool {
  self is not :reject(_) | :put_back(_) | :hold_again(_, _)
}

// The address is that of the pair's claim, or once it's promised, the one that the promise went to.
pub spec fn Decision.concerns(self, address: Address, was: Ledger, matcher: Matcher) -> Bool {
  address.claim_id == @pair().claim_id
    and if self is not :confirm(_) | :hold(_, _) {
      was.promises.get(@pair().item_id) is some(made) and made.contact == address.contact
    } else {
      any lost in matcher.claims {
        lost.id == address.claim_id and lost.contact == address.contact
      }
    }
}
