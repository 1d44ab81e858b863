// When a promise can be taken a step further. The book asks before it decides, and the screen asks
// before it offers a key.
import ./decisions { Refused }
import ./ledger { Ledger, Pair }
import ./lists { Claim, Item }
import ./matching { Matcher }
import ./promises { Promise, Stage }
import ./words

// At the counter an item is handed over, or its claimant is turned away. A withdrawal isn't a step,
// since it can be made after the promise's rows have left the lists.
pub type Step = arrival | counter | change_of_station

table suits(step: Step, stage: Stage) -> Bool {
  :arrival           | :in_transit           => true
  :counter           | :ready                => true
  :change_of_station | :in_transit or :ready => true
  _                  | _                     => false
}

// A promise, with its rows in the lists.
pub data Listed { promise: Promise, item: Item, lost: Claim }

pub spec fn Listed.has_rows_in(self, matcher: Matcher) -> Bool {
  @item.id == @promise.pair.item_id and any lost in matcher.claims {
    lost.id == @promise.pair.claim_id and lost.send_to == @lost.send_to
  }
}

// Returns the pair's promise and its rows, or fails with the reason that it can't take this step.
pub fn listed_for(step: Step, pair: Pair, decided: Ledger, matcher: Matcher) -> Listed {
  claim if succeeds {
    decided.promises.get(pair.item_id) == result.promise
      and result.promise.pair == pair
      and result.has_rows_in(matcher)
      and match step {
        :arrival => result.promise.stage() is :in_transit
        :counter => result.promise.stage() is :ready
        :change_of_station => not result.promise.is_collected()
          and words.key(result.lost.send_to) != words.key(result.promise.send_to)
      }
  }

  promise = decided.standing(pair).promise else fail Refused { reason: "That's been withdrawn." }
  stage = promise.stage()
  if not suits(step, stage) { fail Refused { reason: stage.in_words } }
  listed = with_rows(promise, matcher)
  if step is :change_of_station and promise.is_bound_for(listed.lost.send_to) {
    fail Refused {
      reason: "Claim {pair.claim_id} gives the promise's own station, {promise.send_to}.",
    }
  }

  listed
}

fn with_rows(promise: Promise, matcher: Matcher) -> Listed {
  pair = promise.pair
  item = matcher.items.first_where(each => each.id == pair.item_id) else fail Refused {
    reason: "Item {pair.item_id} is missing from items.csv. Put it back first.",
  }

  lost = matcher.claims.first_where(each => each.id == pair.claim_id) else fail Refused {
    reason: "Claim {pair.claim_id} is missing from claims.csv. Put it back first.",
  }

  Listed { promise, item, lost }
}
