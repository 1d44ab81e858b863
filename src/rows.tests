import ./ledger { Ledger }
import ./samples { sample_matcher }

fn waiting_for(query: Str) -> Text {
  queue = Queue(sample_matcher(), Ledger.new())
  pairs = Rows(queue, query).waiting.map(offer => queue.matcher.pair_of(offer))
  pairs.map(pair => "{pair.item_id}/{pair.claim_id}").join(" ")
}

test waiting_for {
  " i2"        => "I2/C1 I2/C2 I2/C8"
  "I1"         => ""
  "c4"         => "I8/C4"
  "rhys"       => "I8/C4"
  "Cole, Mina" => "I10/C7"
  "Mina Rhys"  => ""
  "?"          => ""
}

test "a blank query keeps every row" {
  queue = Queue(sample_matcher(), Ledger.new())
  expect Rows(queue, each("", " ")).waiting == queue.waiting
}
