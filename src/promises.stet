// A promise of an item to a claim: where the item is bound, and how far it has got.
import json { Json }
import ./ledger { Pair }
import ./lists { is_same_station }

// It holds what's needed to call the promise off, even after the pair has left the lists.
pub data Promise {
  pair: Pair,
  // The number of its latest slip, which sends the item from `send_from` to `send_to`. For where
  // the item is now, see `Ledger.kept_at`.
  number: Int,
  contact: Text,
  send_from: Text,
  send_to: Text,
  // The numbers of its earlier slips, and of the messages that say that it has arrived.
  other_numbers: List<Int> = [],
  // The slip that its latest one replaces, if that was made for a change of station.
  replaces: Int? = none,
  // Its station has been changed, so the item may have left `send_from` under an earlier slip. It's
  // false if the change was saved before such promises had to wait for an arrival.
  is_redirected: Bool = false,
  progress: Progress = :promised,
}

pub Promise is Json { send_from as "kept_at" }

// The last thing that's been recorded of a promise, apart from its item going astray. A change of
// station starts it again.
pub type Progress = promised | arrived | handed_over

// Whether a slip's item has to travel to the station that its claimant chose.
pub type Travel =
  // It's kept at another station.
  | needed
  // It's already there, and no slip can have taken it away.
  | not_needed
  // It was last recorded there, but it may have left under an earlier slip.
  | uncertain

pub fn Travel.between(from: Str, to: Str, is_redirected: Bool) -> Travel {
  if not is_same_station(from, to) { return :needed }
  if is_redirected { :uncertain } else { :not_needed }
}

// This is what its latest slip asked for, so it's the same after the item has arrived.
pub fn Promise.travel(self) -> Travel { Travel.between(@send_from, @send_to, @is_redirected) }

pub table Stage | title: Str   | in_words: Str {
  in_transit    | "In transit" | "That item is still in transit."
  ready         | "Ready"      | "That item is already at the chosen station."
  collected     | "Collected"  | "That item has been collected, which is final."
}

// It's worked out and not saved, so promises from before there were stages have one too.
pub fn Promise.stage(self) -> Stage {
  match @progress {
    :promised => if @travel() is :not_needed { :ready } else { :in_transit }
    :arrived => :ready
    :handed_over => :collected
  }
}

pub fn Promise.is_collected(self) -> Bool { @progress is :handed_over }

pub fn Promise.is_bound_for(self, station: Str) -> Bool { is_same_station(@send_to, station) }

pub fn Promise.first_number(self) -> Int { min(@number, @other_numbers.min() else @number) }

// The promise once its item has turned up at this station. `number` is that of the arrival's
// papers, which are a new slip if the item has gone astray.
pub fn Promise.after_arrival(self, station: Text, number: Int) -> Promise {
  if not @is_bound_for(station) { return @with_new_slip(number, station) }
  Promise { ..self, progress: :arrived, other_numbers: @other_numbers + [number] }
}

// The promise once the slip with this number sends its item to another station.
pub fn Promise.redirected(self, send_from: Text, send_to: Text, number: Int) -> Promise {
  Promise {
    ..@with_new_slip(number, send_from),
    send_to,
    replaces: @number,
    is_redirected: true,
    progress: :promised,
  }
}

fn Promise.with_new_slip(self, number: Int, send_from: Text) -> Promise {
  Promise { ..self, number, send_from, other_numbers: @other_numbers + [@number], replaces: none }
}

// ## Terms for claims

// It's of the same item, to the same passenger.
pub spec fn Promise.has_parties_of(self, other: Promise) -> Bool {
  @pair == other.pair and @contact == other.contact
}

// It's at the same station too.
pub spec fn Promise.has_terms_of(self, other: Promise) -> Bool {
  @has_parties_of(other) and @send_to == other.send_to
}
