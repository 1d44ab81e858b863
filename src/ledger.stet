// The clerks' decisions. Pairs are named by their ids, so decisions outlast edits to the lists.
import json { Json }
import ./lists { Claim, Item, is_same_station }
import ./promises { Promise, Travel }
import ./words

pub data Pair { item_id: Text, claim_id: Text }

// Where an item arrived, and the station that items.csv gave for it at the time.
pub data Arrival { station: Text, listed_station: Text }

pub Arrival is Json { listed_station as "listed_at" }

// A hold doesn't reserve the item, since it's only waiting for the claimant's answer.
pub type Verdict = held(question: Text) | rejected

pub type Refusal =
  | item_is_promised(to_claim: Text)
  | claim_is_settled(with_item: Text)
  | was_rejected

pub type Ledger {
  // Each promise is under its item's id, so an item can't have two.
  pub readonly promises: Map<Text, Promise> = Map(),
  // The other way round: the id of the item that each claim has been promised.
  pub readonly settled: Map<Text, Text> = Map(),
  pub readonly set_aside: Map<Pair, Verdict> = Map(),
  // Each item's last arrival, under its id. It outlasts the promise.
  pub readonly arrivals: Map<Text, Arrival> = Map(),
}
  claim every item_id, made in @promises {
    made.pair.item_id == item_id and @settled.get(made.pair.claim_id) == item_id
  }
  claim every claim_id, item_id in @settled {
    @promises.get(item_id) is some(made) and made.pair.claim_id == claim_id
  }
  // Only a withdrawal can end a promise, or make way for another.
  claim every method except [withdraw] {
    every item_id, made in (old self).promises {
      @promises.get(item_id) is some(now) and now.has_parties_of(made)
    }
  }
  claim every method except [withdraw, change_station] {
    every item_id, made in (old self).promises {
      @promises.get(item_id) is some(now) and now.has_terms_of(made)
    }
  }
  claim every method except [withdraw, record_arrival, change_station, hand_over] {
    every item_id, made in (old self).promises { @promises.get(item_id) == made }
  }
  claim every method { @keeps_collected(old self) }

pub Ledger is Json

// Two promises that share an item or a claim are one and the same.
pub proof fn nothing_is_promised_twice(ledger: Ledger) {
  claim every _, first in ledger.promises {
    every _, second in ledger.promises {
      if first.pair.item_id == second.pair.item_id or first.pair.claim_id == second.pair.claim_id {
        first == second
      }
    }
  }
}

pub fn Ledger.new() -> Ledger { Ledger {} }

// Nothing has been decided that rules this pair out.
pub spec fn Ledger.is_open(self, pair: Pair) -> Bool {
  @set_aside.get(pair) is not some(:rejected) and every _, made in @promises {
    made.pair.item_id != pair.item_id and made.pair.claim_id != pair.claim_id
  }
}

// The pair's item has arrived at the chosen station, or was there when it was promised.
pub spec fn Ledger.has_at_chosen_station(self, pair: Pair) -> Bool {
  @promises.get(pair.item_id) is some(made)
    and made.pair == pair
    and (made.progress is :arrived
      or not made.is_redirected and words.key(made.send_from) == words.key(made.send_to))
}

pub spec fn Ledger.has_handed_over(self, item_id: Text) -> Bool {
  @promises.get(item_id) is some(made) and made.progress is :handed_over
}

// Every promise whose item had been handed over is still just as it was.
pub spec fn Ledger.keeps_collected(self, was: Ledger) -> Bool {
  every item_id, made in was.promises {
    if made.progress is :handed_over { @promises.get(item_id) == made }
  }
}

// The two have the same verdict on this pair, and the same promise of it, or none.
pub spec fn Ledger.agrees_with(self, other: Ledger, pair: Pair) -> Bool {
  (ours, theirs) = (@promises.get(pair.item_id), other.promises.get(pair.item_id))
  @set_aside.get(pair) == other.set_aside.get(pair)
    and if ours?.pair == pair or theirs?.pair == pair { ours == theirs }
}

// All that has been decided about one pair.
pub data Standing { verdict: Verdict?, promise: Promise? }

pub fn Ledger.standing(self, pair: Pair) -> Standing {
  made: read Promise? = @promises.get(pair.item_id)
  Standing { verdict: @set_aside.get(pair), promise: if made?.pair == pair { made } else { none } }
}

// Where the item is now, as far as anyone has recorded. If staff have changed its station in
// items.csv since it last arrived, they know better.
pub fn Ledger.kept_at(self, item: Item) -> Text {
  last = @arrivals.get(item.id) else return item.station
  if is_same_station(last.listed_station, item.station) { last.station } else { item.station }
}

// What a slip would ask for if it were made now, to send the item to the claim's station. If the
// item is already promised, that slip would be a change of station.
pub fn Ledger.travel_to(self, lost: Claim, item: Item) -> Travel {
  Travel.between(@kept_at(item), lost.send_to, is_redirected: @promises.has(item.id))
}

pub fn Ledger.refusal(self, pair: Pair) -> Refusal? {
  claim (result is none) == @is_open(pair)

  if @promises.get(pair.item_id) is some(made) { return :item_is_promised(made.pair.claim_id) }
  if @settled.get(pair.claim_id) is some(item_id) { return :claim_is_settled(item_id) }
  if @set_aside.get(pair) is some(:rejected) { :was_rejected } else { none }
}

pub fn Ledger.promise(edit self, promise: Promise) {
  claim succeeds == (old self).is_open(promise.pair)
  claim if succeeds { @promises.get(promise.pair.item_id) == promise }
  claim if fails { identical(self, old self) }
  claim every pair, verdict in old @set_aside {
    pair == promise.pair or @set_aside.get(pair) == verdict
  }

  if @refusal(promise.pair) is some(reason) { fail reason }
  @forget_verdict(promise.pair)
  @promises[promise.pair.item_id] = promise
  @settled[promise.pair.claim_id] = promise.pair.item_id
}

// Returns the promise as it now is. `number` is that of the arrival's papers.
pub fn Ledger.record_arrival(edit self, was: Promise, arrival: Arrival, number: Int) -> Promise {
  proved require @promises.get(was.pair.item_id) == was, was.stage() is :in_transit

  now = was.after_arrival(arrival.station, number)
  @promises[was.pair.item_id] = now
  @arrivals[was.pair.item_id] = arrival
  now
}

// Returns the promise as it now is. `number` is that of its new slip.
pub fn Ledger.change_station(
  edit self,
  was: Promise,
  item: Item,
  send_to: Text,
  number: Int,
) -> Promise {
  proved require @promises.get(was.pair.item_id) == was, not was.is_collected()

  now = was.redirected(@kept_at(item), send_to, number)
  @promises[was.pair.item_id] = now
  now
}

// The promise is kept for good, so that its item and its claim can't be promised again.
pub fn Ledger.hand_over(edit self, was: Promise) {
  proved require @promises.get(was.pair.item_id) == was, was.stage() is :ready

  @promises[was.pair.item_id] = Promise { ..was, progress: :handed_over }
}

// Holds the pair or rejects it. A held pair can be held again, for another question.
pub fn Ledger.put_aside(edit self, pair: Pair, verdict: Verdict) {
  claim succeeds == (old self).is_open(pair)
  claim if succeeds { @set_aside.get(pair) == verdict }

  if @refusal(pair) is some(reason) { fail reason }
  @set_aside[pair] = verdict
}

// Undoes a held pair's rejection. It may be held though its item or claim has since been promised,
// as it would have been if it had never been rejected.
pub fn Ledger.hold_again(edit self, pair: Pair, question: Text) {
  proved require @set_aside.get(pair) is some(:rejected)

  @set_aside[pair] = :held(question)
}

// Puts a pair that was held or rejected back in the queue.
pub fn Ledger.forget_verdict(edit self, pair: Pair) { @set_aside.retain((each, _) => each != pair) }

// Takes back the pair's promise and returns it, or none if it has none or it's been collected.
pub fn Ledger.withdraw(edit self, pair: Pair) -> Promise? {
  claim every item_id, made in old @promises {
    if made.pair == pair and made.progress is not :handed_over {
      not @promises.has(item_id)
    } else {
      @promises.get(item_id) == made
    }
  }

  withdrawn = try @promises.get(pair.item_id)
  if withdrawn.pair != pair or withdrawn.is_collected() { return none }
  @promises.retain((item_id, _) => item_id != pair.item_id)
  @settled.retain((claim_id, _) => claim_id != pair.claim_id)
  withdrawn
}
