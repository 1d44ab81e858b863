import ./book { Book }
import ./decisions { Decision }
import ./lists { Claim, Item }
import ./samples {
  a_claim, an_item, at, pair, sample_claims, sample_items, sample_matcher, sample_workings,
  umbrella,
}

fn names(offers: [Offer], matcher: Matcher) -> List<Text> {
  offers.map(offer => "{matcher.items[offer.item].id}/{matcher.claims[offer.lost].id}")
}

test "a held pair stays when it's no longer plausible, but not if it was found too early" {
  var decided = Ledger.new()
  decided.put_aside(pair("I10", "C1"), :held("Which coach?"))
  expect Queue(sample_matcher(), decided).held.size == 1

  corrected = sample_items().map(item => Item { ..item, found: at("07:00") })
  expect Queue(Matcher(corrected, sample_claims(), sample_workings()), decided).held.is_empty()
}

test "an item's rivals are the other claims that it's offered to" {
  queue = Queue(sample_matcher(), Ledger.new())
  offer = queue.matcher.offer_for(pair("I2", "C1")) else panic("it's in the sample")
  expect names(queue.rivals(offer), queue.matcher) == ["I2/C2", "I2/C8"]
}

// Each of these umbrellas is offered to each of these claims.
table Umbrella | id: Str | station: Str {
  duck         | "I2"    | "Farley Sands"
  plain        | "I3"    | "Carne"
  mended       | "I4"    | "Ashby"
}

table Owner | id: Str | station: Str {
  jo        | "C1"    | "Brook End"
  sam       | "C2"    | "Carne"
  lee       | "C8"    | "Ashby"
}

type Verb =
  | confirm
  | reject
  | hold
  | put_back
  | hold_again
  | withdraw
  | arrive
  | stray
  | change_station
  | hand_over
  | turn_away

// Before a step, its claim may be edited to give the station that some owner chose at first.
data Step { verb: Verb, item: Umbrella, owner: Owner, new_choice: Owner? }
type Steps = List<Step> where it.size <= 50

test "the queue agrees with a plain grid of decisions" (steps: Steps) {
  var queue = Queue(sample_matcher(), Ledger.new()), saved = Book.new()
  var grid = Map<(Umbrella, Owner), Verb>()
  var places = Map.of(Umbrella.all, item => (item, "{item.station}"))
  var choices = Map.of(Owner.all, owner => (owner, "{owner.station}"))
  var destinations = copy choices

  // The promised items that are at their stations, as far as anyone knows.
  var ready = Set<Umbrella>()
  for drawn in steps {
    step = drawn.aimed(grid)
    if step.new_choice is some(choice) {
      choices[step.owner] = choice.station
      queue = Queue(with_choices(choices), saved.ledger)
    }

    cell = (step.item, step.owner)
    destination = destinations[step.owner]
    (is_promised, is_there) = (grid.get(cell) == :confirm, ready.has(step.item))
    allowed = match step.verb {
      :confirm | :reject | :hold => is_free(cell, grid) and grid.get(cell) != :reject
      :put_back => true
      :hold_again => grid.get(cell) == :reject
      :withdraw => is_promised
      :arrive | :stray => is_promised and not is_there
      :change_station => is_promised and choices[step.owner] != destination
      :hand_over | :turn_away => is_promised and is_there
    }

    if allowed {
      if step.verb is :confirm | :change_station { destinations[step.owner] = choices[step.owner] }
      match step.verb {
        :change_station => {}
        :arrive => places[step.item] = destination
        :stray => places[step.item] = "Dunmere"
        :turn_away => grid[cell] = :reject
        :hold_again => grid[cell] = :hold
        :put_back if grid.get(cell) is some(:confirm | :hand_over) => {}
        else => grid[cell] = step.verb
      }

      if step.verb is :confirm | :change_station { _ = ready.swap_remove(step.item) }
      if step.verb is :confirm | :arrive and places[step.item] == destinations[step.owner] {
        ready.add(step.item)
      }
    }

    var succeeded = true
    saved.decide(step.decision(destination), queue.matcher) catch _ { succeeded = false }
    expect succeeded == allowed
    queue.update(saved.ledger)
    for item in Umbrella.all {
      for owner in Owner.all { expect_shown(queue, (item, owner), grid) }
      expect_whereabouts(queue, item, places[item], ready.has(item), destinations, grid)
    }
  }
}

fn with_choices(choices: Map<Owner, Text>) -> Matcher {
  var claims = sample_claims()
  for owner, station in choices {
    for edit lost in claims {
      if lost.id == owner.id { lost.send_to = station }
    }
  }

  Matcher(sample_items(), claims, sample_workings())
}

// A promise would seldom get far if each of its steps had to draw the same owner.
fn Step.aimed(self, grid: Map<(Umbrella, Owner), Verb>) -> Step {
  if @verb is not :arrive | :stray | :change_station | :hand_over | :turn_away { return self }
  Step { ..self, owner: promisee(@item, grid) else @owner }
}

fn promisee(item: Umbrella, grid: Map<(Umbrella, Owner), Verb>) -> Owner? {
  Owner.all.first_where(owner => grid.get((item, owner)) is some(:confirm | :hand_over))
}

fn Step.decision(self, destination: Text) -> Decision {
  chosen = pair(@item.id, @owner.id)
  match @verb {
    :confirm => :confirm(chosen)
    :reject => :reject(chosen)
    :hold => :hold(chosen, "Which coach?")
    :put_back => :put_back(chosen)
    :hold_again => :hold_again(chosen, "Which coach?")
    :withdraw => :withdraw(chosen)
    :arrive => :arrive(chosen, destination)
    :stray => :arrive(chosen, "Dunmere")
    :change_station => :change_station(chosen)
    :hand_over => :hand_over(chosen)
    :turn_away => :turn_away(chosen)
  }
}

fn is_free(cell: (Umbrella, Owner), grid: Map<(Umbrella, Owner), Verb>) -> Bool {
  not grid.any((other, verb) => {
    verb is :confirm | :hand_over and (other.0 == cell.0 or other.1 == cell.1)
  })
}

fn expect_shown(queue: Queue, cell: (Umbrella, Owner), grid: Map<(Umbrella, Owner), Verb>) {
  name = "{cell.0.id}/{cell.1.id}"
  last = grid.get(cell) else :put_back
  expect names(queue.waiting, queue.matcher).has(name)
    == (is_free(cell, grid) and last is :put_back | :withdraw)
  expect names(queue.held, queue.matcher).has(name) == (is_free(cell, grid) and last is :hold)
  expect names(queue.rejected, queue.matcher).has(name) == (last is :reject)
  expect (queue.decided.settled.get(cell.1.id) == cell.0.id) == (last is :confirm | :hand_over)
}

fn expect_whereabouts(
  queue: Queue,
  item: Umbrella,
  place: Str,
  is_ready: Bool,
  destinations: Map<Owner, Text>,
  grid: Map<(Umbrella, Owner), Verb>,
) {
  row = queue.matcher.items.first_where(each => each.id == item.id) else panic("it's in the sample")
  expect queue.decided.kept_at(row) == place
  owner = promisee(item, grid) else return
  expect queue.decided.promises[item.id].send_to == destinations[owner]
  stage = if is_ready { "Ready" } else { "In transit" }
  expect queue.decided.promises[item.id].stage().title
    == if grid[(item, owner)] is :hand_over { "Collected" } else { stage }
}

table Spot  | train: Str | station: Str {
  own_train | "1A10"     | "Carne"
  passed_by | ""         | "Dunmere"
  far_away  | ""         | "Depot"
}

data Stray { spot: Spot, is_tweed: Bool, earlier: Earlier }
type Earlier = undecided | held | rejected
type Strays = List<Stray> where it.size <= 8

test "no question hints at the marks of an item that any tab shows for that claim" (
  strays: Strays,
) {
  var items: List<Item> = [an_item("08:50", "1A10")], saved = Book.new()
  for id, stray in strays {
    description = umbrella(if stray.is_tweed { "tweed" } else { "" }, proof: "serial {700 + id}")
    found = an_item("11:00", stray.spot.train, stray.spot.station)
    items.push(Item { ..found, id: "S{id}", description })
    if stray.earlier is :held { saved.ledger.put_aside(pair("S{id}", "C1"), :held("When?")) }
    if stray.earlier is :rejected { saved.ledger.put_aside(pair("S{id}", "C1"), :rejected) }
  }

  lost = Claim { ..a_claim("08:05", "Ashby; Carne"), description: umbrella("tweed") }
  queue = Queue(Matcher(items, [lost], sample_workings()), saved.ledger)
  shown = names(queue.waiting + queue.held + queue.rejected, queue.matcher)
  for id in 0..strays.size {
    var is_refused = false
    saved.decide(:hold(pair("I1", "C1"), "Is it {700 + id}?"), queue.matcher) catch _ {
      is_refused = true
    }

    expect is_refused == shown.has("S{id}/C1")
  }
}
