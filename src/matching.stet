// Finds the pairs of an item and a claim that are worth a clerk's time, and ranks them.
import ./journeys
import ./ledger { Pair }
import ./lists { Claim, Description, Item }
import ./marks
import ./route { Place, Route, Trail }
import ./words
import ./workings { Workings }

// With no route, an item is offered only if no more than this many fit the description as well.
const unlinked_per_claim = 3

// `item` and `lost` are positions in a Matcher's items and claims.
pub data Offer { item: Size, lost: Size, route: Route, detail_points: Int }

pub fn Offer.score(self) -> Int { route_points(@route) + @detail_points }

fn route_points(link: Route) -> Int {
  match link {
    :on_cars(cars) => if cars.later == 0 { 100 } else { max(90 - 5 * cars.later, 60) }
    :own_station => 50
    :down_the_line(_) => 25
    :unlinked => 0
  }
}

// A word of a claim that `count` of the items of its kind have too.
pub data Clue { word: Text, count: Size, points: Int }

// Ten points for each time that the word halves the items to choose from.
fn rarity_points(count: Int, out_of: Int) -> Int {
  (10.0 * (F64(out_of + 1) / F64(count)).log2()).ceil().to_int() else panic("the count isn't 0")
}

// What's worked out once for each item.
data Find { place: Place, kinds: List<Text>, keywords: Set<Text> }

// What's worked out once for each claim.
pub data Search { trail: Trail, same_kind: List<Size>, clues: Map<Text, Clue> }

pub type Matcher {
  pub readonly items: List<Item>,
  pub readonly claims: List<Claim>,
  pub readonly day: Workings,
  pub readonly searches: List<Search>,
  finds: List<Find>,
}
  claim @searches.size == @claims.size
  claim every at in 0..@claims.size { @searches[at].trail.began >= @claims[at].earliest }
  claim every at in 0..@claims.size {
    journeys.begins_at(@searches[at].trail.began, @claims[at], @day.runs)
  }
  claim @finds.size == @items.size
  claim every at in 0..@items.size { @finds[at].is_for(@items[at], @day) }
  claim every at in 0..@claims.size { @searches[at].misses_nothing(@claims[at], @finds, @day) }

spec fn Find.is_for(self, item: Item, day: Workings) -> Bool {
  opaque

  @place.locates(item, day.runs)
    and @kinds == words.kinds(item.description.kind)
    and not @kinds.is_empty()
}

spec fn Search.misses_nothing(self, lost: Claim, finds: [Find], day: Workings) -> Bool {
  opaque

  kinds = words.kinds(lost.description.kind)
  route.has_every_ride(@trail.rides, lost.stations.size, lost, day.runs)
    and @trail.has_every_stay(lost, day.runs)
    and every item, find in finds {
      if find.kinds.any(kind => kinds.has(kind)) { @same_kind.has(item) }
    }
}

pub fn Matcher.new(
  take items: List<Item>,
  take claims: List<Claim>,
  take day: Workings,
) -> Matcher {
  claim result.items == items and result.claims == claims and identical(result.day, day)

  finds = items.map(item => Find {
    place: route.place_of(item, day),
    kinds: words.kinds(item.description.kind),
    keywords: Set.of(keywords_of(item.description).keys()),
  })

  searches = claims.map(lost => search_for(lost, finds, day))
  Matcher { items, claims, day, searches, finds }
}

fn keywords_of(description: Description) -> Map<Text, Text> {
  words.keywords([description.kind] + description.details + description.proof)
}

fn search_for(lost: Claim, finds: [Find], day: Workings) -> Search {
  claim result.trail.began >= lost.earliest
  claim journeys.begins_at(result.trail.began, lost, day.runs)
  claim result.misses_nothing(lost, finds, day)

  kinds = words.kinds(lost.description.kind)
  var same_kind = List<Size>()
  for item, find in finds {
    if find.kinds.any(kind => kinds.has(kind)) { same_kind.push(item) }
  }

  kind_words = words.keywords([lost.description.kind])
  var clues = Map<Text, Clue>()
  for form, word in keywords_of(lost.description) {
    count = same_kind.count(item => finds[item].keywords.has(form))

    // Among umbrellas, "umbrella" isn't a detail. Among bags, "rucksack" is.
    if count == 0 or (count == same_kind.size and kind_words.has(form)) { continue }
    clues[form] = Clue { word, count, points: rarity_points(count, same_kind.size) }
  }

  Search { trail: Trail(lost, day), same_kind, clues }
}

// The pair is of an item and a claim on the lists, and the item wasn't found before the journey.
pub spec fn Matcher.is_timely(self, offer: Offer) -> Bool {
  offer.item < @items.size
    and offer.lost < @claims.size
    and @items[offer.item].found >= @claims[offer.lost].earliest
    and journeys.has_begun(@claims[offer.lost], @items[offer.item].found, @day.runs)
}

// The item is of the kind that was lost, and was found later on cars that the passenger rode in, or
// within a day at a station where they got on, changed or got off.
pub spec fn Matcher.must_offer(self, item: Size, lost: Size) -> Bool {
  opaque

  item < @items.size
    and lost < @claims.size
    and is_same_kind(@items[item].description.kind, @claims[lost].description.kind)
    and (journeys.may_have_left(@items[item], @claims[lost], @day.runs)
      or journeys.may_have_dropped(@items[item], @claims[lost], @day.runs))
}

// Kinds that are written alike are the same, whatever `words.kinds` makes of them.
spec fn is_same_kind(first: Text, second: Text) -> Bool {
  others = words.kinds(second)
  first == second or words.kinds(first).any(kind => others.has(kind))
}

pub spec fn has_pair(offers: [Offer], item: Size, lost: Size) -> Bool {
  any offer in offers { offer.item == item and offer.lost == lost }
}

// Scores one pair, however poor it is. It's none if the item was found before the journey began.
pub fn Matcher.assess(self, item: Size, lost: Size) -> Offer? {
  claim if result is some(offer) {
    offer.item == item and offer.lost == lost and @is_timely(offer)
  }

  claim if @must_offer(item, lost) {
    result is some(offer)
      and if journeys.may_have_left(@items[item], @claims[lost], @day.runs) {
        offer.route is :on_cars(_)
      } else {
        offer.route is :own_station
      }
  }

  search = @searches[lost]
  find = @finds[item]
  link = try search.trail.route_to(find.place, @items[item].found, @day)
  var detail_points = 0
  for form, clue in search.clues {
    if find.keywords.has(form) { detail_points += clue.points }
  }

  Offer { item, lost, route: link, detail_points }
}

pub fn Matcher.pair_of(self, offer: Offer) -> Pair {
  Pair { item_id: @items[offer.item].id, claim_id: @claims[offer.lost].id }
}

// Like `assess`, by ids. It's also none if either has left the lists.
pub fn Matcher.offer_for(self, pair: Pair) -> Offer? {
  claim if result is some(offer) { @is_timely(offer) and @pair_of(offer) == pair }

  item = try @items.find_where(each => each.id == pair.item_id)
  @assess(item, try @claims.find_where(each => each.id == pair.claim_id))
}

pub fn Matcher.marked_details(self) -> List<Text> { marks.marked_details(@items, @claims) }

// The words that the two descriptions share, with the most unusual first.
pub fn Matcher.shared_clues(self, offer: Offer) -> List<Clue> {
  @searches[offer.lost].clues
    .filter_map((form, clue) => if @finds[offer.item].keywords.has(form) { clue } else { none })
    .sorted_by(clue => clue.count)
}

// Every plausible pair, with the best first. Ties keep the order of the claims, then of the items.
pub fn Matcher.offers(self) -> List<Offer> {
  claim every offer in result { @is_timely(offer) }
  claim every lost in 0..@claims.size {
    every item in 0..@items.size {
      if @must_offer(item, lost) { has_pair(result, item, lost) }
    }
  }

  var ranked = List<Offer>()
  for lost in 0..@claims.size { ranked.append(@offers_to(lost)) }
  ranked.sort_by(offer => -offer.score())
  ranked
}

pub fn Matcher.offers_to(self, lost: Size) -> List<Offer> {
  claim every offer in result { @is_timely(offer) }
  claim every item in 0..@items.size {
    if @must_offer(item, lost) { has_pair(result, item, lost) }
  }

  possible = @searches[lost].same_kind.filter_map(item => @assess(item, lost))
  prove every item in 0..@items.size {
    if @must_offer(item, lost) { @searches[lost].same_kind.has(item) }
  } by {
    is_among_its_kind(self, item, lost)
  }

  fits = possible.map(offer => offer.detail_points).sorted().reversed()
  best_of_the_rest = fits.get(unlinked_per_claim) else 0
  possible.filter(offer => is_plausible(offer, best_of_the_rest))
}

proof fn is_among_its_kind(matcher: Matcher, item: Size, lost: Size) {
  require matcher.must_offer(item, lost), item < matcher.items.size, lost < matcher.claims.size
  claim matcher.searches[lost].same_kind.has(item)

  find = matcher.finds[item]
  kinds = words.kinds(matcher.claims[lost].description.kind)
  prove if find.kinds == kinds { kinds.has(find.kinds[0]) }
}

// The weaker the route, the more the details have to say.
fn is_plausible(offer: Offer, best_of_the_rest: Int) -> Bool {
  match offer.route {
    :on_cars(_) | :own_station => true
    :down_the_line(_) => offer.detail_points > 0
    :unlinked => offer.detail_points > best_of_the_rest
  }
}
