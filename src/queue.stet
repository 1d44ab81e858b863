// Sorts the offers by what has been decided about them.
import ./ledger { Ledger, Pair, Verdict }
import ./matching { Matcher, Offer }
import ./promises { Promise }

pub type Queue {
  pub readonly matcher: Matcher,
  pub readonly decided: Ledger,
  // The best first.
  pub readonly waiting: List<Offer>,
  // These two are in the order that they were set aside.
  pub readonly held: List<Offer>,
  pub readonly rejected: List<Offer>,
  // The latest first, but with those that have been collected after the rest.
  pub readonly promised: List<Promise>,
  plausible: List<Offer>,
}
  // No item is offered for a journey that began after it was found.
  claim every offer in @plausible { @matcher.is_timely(offer) }
  claim every offer in @waiting { @matcher.is_timely(offer) }
  claim every offer in @held { @matcher.is_timely(offer) }
  claim every offer in @rejected { @matcher.is_timely(offer) }
  // Nor is one that's promised, or has been handed over.
  claim every offer in @waiting { not @decided.promises.has(@matcher.items[offer.item].id) }
  claim every offer in @held { not @decided.promises.has(@matcher.items[offer.item].id) }
  // An item from the passenger's cars or stations waits in the queue until a decision takes it out.
  claim misses_nothing(@waiting, @matcher, @decided)
  claim every lost in 0..@matcher.claims.size {
    every item in 0..@matcher.items.size {
      if @matcher.must_offer(item, lost) { matching.has_pair(@plausible, item, lost) }
    }
  }

pub spec fn misses_nothing(offers: [Offer], matcher: Matcher, decided: Ledger) -> Bool {
  every lost in 0..matcher.claims.size {
    every item in 0..matcher.items.size {
      pair = Pair { item_id: matcher.items[item].id, claim_id: matcher.claims[lost].id }
      if matcher.must_offer(item, lost)
          and decided.is_open(pair)
          and not decided.set_aside.has(pair) {
        matching.has_pair(offers, item, lost)
      }
    }
  }
}

pub fn Queue.new(take matcher: Matcher, take decided: Ledger) -> Queue {
  plausible = matcher.offers()
  var queue = Queue {
    matcher,
    decided: Ledger.new(),
    waiting: plausible,
    held: [],
    rejected: [],
    promised: [],
    plausible,
  }

  queue.update(decided)
  queue
}

pub fn Queue.update(edit self, take decided: Ledger) {
  claim identical(@decided, decided) and identical(@matcher, old @matcher)

  @waiting = @plausible.filter(offer => {
    pair = @matcher.pair_of(offer)
    decided.refusal(pair) is none and not decided.set_aside.has(pair)
  })

  @held = offers_set_aside(@matcher, decided, verdict => verdict is :held(_))
    .filter(offer => decided.refusal(@matcher.pair_of(offer)) is none)
  @rejected = offers_set_aside(@matcher, decided, verdict => verdict is :rejected)
  @promised = decided.promises.values()
    .sorted_by(made => (not made.is_collected(), made.first_number()))
    .reversed()
  @decided = decided
}

// These don't have to be plausible any more. New finds can make a detail less unusual, and a pair
// shouldn't vanish while its claimant is answering a question.
fn offers_set_aside(
  matcher: Matcher,
  decided: Ledger,
  is_wanted: fn(Verdict) -> Bool,
) -> List<Offer> {
  claim every offer in result { matcher.is_timely(offer) }

  var offers = List<Offer>()
  for pair, verdict in decided.set_aside {
    if is_wanted(verdict) and matcher.offer_for(pair) is some(offer) { offers.push(offer) }
  }

  offers
}

// The positions of the claims with no promise that have a leg which no train fits, or no open pair.
pub fn Queue.unmatched(self) -> List<Size> {
  // No claim is out of sight.
  claim every lost in 0..@matcher.claims.size {
    result.has(lost)
      or @decided.settled.has(@matcher.claims[lost].id)
      or any offer in @waiting + @held { offer.lost == lost }
  }

  offered = Set.of(@waiting.map(offer => offer.lost) + @held.map(offer => offer.lost))
  var unmatched = List<Size>()
  for position, lost in @matcher.claims {
    if @decided.settled.has(lost.id) { continue }
    if @matcher.searches[position].trail.unknown_leg is not none or not offered.has(position) {
      unmatched.push(position)
    }
  }

  unmatched
}

// The question that the pair is held for, if it's held.
pub fn Queue.question_about(self, offer: Offer) -> Text? {
  match try @decided.set_aside.get(@matcher.pair_of(offer)) {
    :held(question) => question
    :rejected => none
  }
}

// The other open offers of the same item. The held ones come first.
pub fn Queue.rivals(self, offer: Offer) -> List<Offer> {
  @held.filter(other => is_rival(other, offer)) + @waiting.filter(other => is_rival(other, offer))
}

fn is_rival(other: Offer, offer: Offer) -> Bool {
  other.item == offer.item and other.lost != offer.lost
}
