// The rows of each tab, narrowed to what the clerk is looking for.
import ./lists { Claim }
import ./matching { Matcher, Offer }
import ./promises { Promise }
import ./queue { Queue }
import ./words

pub data Rows {
  waiting: List<Offer>,
  held: List<Offer>,
  rejected: List<Offer>,
  promised: List<Promise>,
  // Positions in the list of claims.
  unmatched: List<Size>,
}

// `query` is an item's id, a claim's id, or words from a passenger's name. If it's blank, every row
// is kept.
pub fn Rows.new(queue: Queue, query: Str) -> Rows {
  claim every offer in result.waiting + result.held + result.rejected {
    queue.matcher.is_timely(offer)
  }

  claim if lists.as_id(query).is_empty() { result.waiting == queue.waiting }

  wanted = Wanted(query, queue.matcher.claims)
  Rows {
    waiting: wanted.among(queue.waiting, queue.matcher),
    held: wanted.among(queue.held, queue.matcher),
    rejected: wanted.among(queue.rejected, queue.matcher),
    promised: queue.promised.filter(made => wanted.has(made.pair.item_id, made.pair.claim_id)),
    unmatched: queue.unmatched().filter(lost => wanted.has_claim(queue.matcher.claims[lost].id)),
  }
}

type Wanted { id: Text, claims_by_name: Set<Text> }

fn Wanted.new(query: Str, claims: [Claim]) -> Wanted {
  names = Set.of(words.split(query))
  named = claims.filter(lost => {
    not names.is_empty() and Set.of(words.split(lost.passenger)).has_all(names)
  })

  Wanted { id: lists.as_id(query), claims_by_name: Set.of(named.map(lost => lost.id)) }
}

fn Wanted.has(self, item_id: Str, claim_id: Str) -> Bool { item_id == @id or @has_claim(claim_id) }

fn Wanted.has_claim(self, claim_id: Str) -> Bool {
  @id.is_empty() or claim_id == @id or @claims_by_name.has(claim_id)
}

fn Wanted.among(self, offers: [Offer], matcher: Matcher) -> List<Offer> {
  offers.filter(offer => @has(matcher.items[offer.item].id, matcher.claims[offer.lost].id))
}
