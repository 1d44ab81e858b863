import ./samples { pair }

fn promise_of(promised: Pair) -> Promise {
  Promise { pair: promised, number: 1, contact: "jo", send_from: "Ashby", send_to: "Carne" }
}

test "a promised item is refused to others until the promise is withdrawn" {
  var ledger = Ledger.new()
  ledger.promise(promise_of(pair("I1", "C1")))
  expect ledger.promise(promise_of(pair("I1", "C2"))) fails :item_is_promised("C1")
  expect ledger.promise(promise_of(pair("I2", "C1"))) fails :claim_is_settled("I1")
  expect ledger.put_aside(pair("I1", "C1"), :rejected) fails :item_is_promised("C1")

  expect ledger.withdraw(pair("I1", "C2")) is none
  expect ledger.withdraw(pair("I1", "C1")) is not none
  expect ledger.promise(promise_of(pair("I1", "C2"))) succeeds
}

test "a rejected pair can't be promised until it's put back" {
  var ledger = Ledger.new()
  ledger.put_aside(pair("I1", "C1"), :rejected)
  expect ledger.promise(promise_of(pair("I1", "C1"))) fails :was_rejected
  ledger.forget_verdict(pair("I1", "C1"))
  expect ledger.promise(promise_of(pair("I1", "C1"))) succeeds
}

test "a hold reserves nothing, and ends when its pair is promised" {
  var ledger = Ledger.new()
  ledger.put_aside(pair("I1", "C1"), :held("Which coach?"))
  ledger.put_aside(pair("I1", "C2"), :held("Which seat?"))
  ledger.promise(promise_of(pair("I1", "C2")))
  expect ledger.set_aside.keys() == [pair("I1", "C1")]
}

test "a saved ledger reads back, but not if it's edited to promise twice" {
  var ledger = Ledger.new()
  ledger.promise(promise_of(pair("I1", "C1")))
  ledger.promise(promise_of(pair("I2", "C2")))
  ledger.put_aside(pair("I3", "C3"), :held("Which coach?"))
  saved = json.encode(ledger)
  expect json.try_decode<Ledger>(saved) == ledger
  expect json.try_decode<Ledger>(saved.replace("I2", "I1")) is none
  expect json.try_decode<Ledger>(saved.replace("C2", "C1")) is none
}
