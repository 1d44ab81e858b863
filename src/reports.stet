// Tells the clerk what a decision has done.
import ./decisions { Decision }
import ./ledger { Ledger, Pair }
import ./outbox { Paper }
import ./promises { Promise }

pub fn name_of(pair: Pair) -> Text { "item {pair.item_id} for claim {pair.claim_id}" }

// `decided` is the ledger as the decision left it.
pub fn report_of(decision: Decision, decided: Ledger) -> Text {
  name = name_of(decision.pair())
  match decision {
    :confirm(pair) => {
      slip = Paper { number: promise_of(pair, decided).number, kind: :slip }
      "Promised {name}. See outbox/{slip.name()}."
    }
    :reject(_) => "Rejected {name}."
    :hold(_, _) => "Asked about {name}."
    :put_back(_) => "Put {name} back."
    :hold_again(_, _) => "Held {name} again. Nothing was sent."
    :withdraw(_) => "Withdrew {name}. The cancellation is in the outbox."
    :arrive(pair, _) => arrival_report(promise_of(pair, decided))
    :change_station(_) => "Changed the station of {name}. The new slip is in the outbox."
    :hand_over(_) => "Handed over {name}. The slip to sign is in the outbox."
    :turn_away(_) => "Withdrew and rejected {name}. The cancellation is in the outbox."
  }
}

fn arrival_report(promise: Promise) -> Text {
  if promise.stage() is :ready {
    "Item {promise.pair.item_id} is ready at {promise.send_to}. The message is in the outbox."
  } else {
    "Item {promise.pair.item_id} has gone astray. Its new slip is in the outbox."
  }
}

fn promise_of(pair: Pair, decided: Ledger) -> Promise {
  decided.promises.get(pair.item_id) else panic("the decision made this promise, or kept it")
}
