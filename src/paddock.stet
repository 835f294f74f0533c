// The guests who are here now, as they enter, move and leave. None of this is saved. The parts in
// paddock/ each do one more job with the same state.
import rate_limit { Bucket, BucketLimit }
import shared_state { SharedState, Table, Tx, Visitor }
import tasks
import ./herd { Broom }
import ./news { News, Stretch }
import ./places { Headcounts, Place }
import ./rides { RideKind }

part paddock/calls, paddock/mounts, paddock/outboxes, paddock/roll, paddock/shed

data Guest {
  place: Place,
  sign: Text? = none,
  has_left: Bool = false,
  outbox: Outbox,
  shed_trip: List<Broom>? = none,  // The `out` of the ShedTrip that they hold.
}

pub shared port Present = SharedState<Paddock>

// Only `enter` adds a row to a table, since that panics when memory is short.
pub type Paddock {
  guests: Table<Text, Guest> = Table(),
  news: News = News(),
  pub readonly riders: Map<Broom, Rider> = Map(),
  noise: Map<Place, Bucket> = Map(),

  // A tally of the guests' places, so that a call needn't go through every guest. `enter`, `stand`
  // and `leave` keep it, and nothing else adds, moves or removes a guest.
  headcounts: Headcounts = Headcounts(),
}
  claim every method except [mount, dismount, leave] { identical(@riders, old @riders) }
  claim every method except [set_sign, leave] {
    every name: Text { @guests.get(name)?.sign == (old @guests).get(name)?.sign }
  }

fn Paddock.list_tables(edit self, edit visitor: Visitor) {
  @guests.visit(edit visitor)
  @news.list_tables(edit visitor)
}

pub fn new() -> SharedState<Paddock> { shared_state.new(Paddock {}, Paddock.list_tables) }

pub fn Paddock.guest_count(self) -> Size { @guests.size() }

pub fn Paddock.has_guest(self, name: Str) -> Bool {
  claim result == @guests.has(name)

  @guests.has(name)
}

pub fn Paddock.enter(edit self, name: Str) {
  require not @guests.has(name)

  // Those who are in are left alone.
  claim every other: Text {
    other == name or @guests.get(other) == (old @guests).get(other)
  }

  @guests.put(name, Guest { place: :fence, outbox: Outbox { since: @news.end(:fence) } })
  @headcounts.count_in(:fence)
}

// Takes a guest off the roll. They keep their name and their broom until `leave`, since a ride may
// still have to be saved.
pub fn Paddock.see_off(edit self, name: Str) {
  claim every other: Text {
    @is_here(other) == (other != name and (old self).is_here(other))
  }

  @guests.at_to_edit(name).has_left = true
}

pub fn Paddock.leave(edit self, name: Str) {
  claim frees_only(name, old @riders, @riders)

  // Their sign goes with them, and nobody else's does.
  claim not @guests.has(name)
  claim every other: Text {
    other == name or @guests.get(other) == (old @guests).get(other)
  }

  @headcounts.count_out(@place_of(name))
  @guests.remove(name)
  @riders.retain((_, rider) => rider.name != name)
}

pub fn Paddock.stand(edit self, name: Str, place: Place) {
  claim every other: Text {
    other == name or @guests.get(other) == (old @guests).get(other)
  }

  @headcounts.count_out(@place_of(name))
  @headcounts.count_in(place)

  // An outbox holds a position in the news of its guest's place, so it's made again for the new
  // one. They keep what they had yet to hear, and get nothing that was told here before they came.
  unread = @unread(name)
  @guests.at_to_edit(name).place = place
  @set_unread(name, unread)
}

pub fn Paddock.place_of(self, name: Str) -> Place { @guests.at(name).place }
