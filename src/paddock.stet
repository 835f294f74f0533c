// Who is here now, who is on which broom, and what each has yet to be told. None of this is saved.
import rate_limit { Bucket, BucketLimit }
import shared_state { SharedState, Table, Tx, Visitor }
import tasks
import ./herd { Broom }
import ./news { News, Stretch }
import ./places { Headcounts, Place }
import ./rides { RideKind }

// A call that more than `small_audience` would hear costs its place one token for each of them.
const small_audience = 100
const noise_limit = BucketLimit { n: 5_000, per: 1s, burst: 50_000 }

const news_added = tasks.Notify.new()
const trip_ended = tasks.Notify.new()

// The news that a guest has yet to be sent: `earlier`, and then their place's from `since` on.
data Outbox { earlier: List<Stretch> = [], since: Size }

data Guest {
  place: Place,
  sign: Text? = none,
  has_left: Bool = false,
  outbox: Outbox,
  shed_trip: List<Broom>? = none,  // The `out` of the ShedTrip that they hold.
}

pub data Rider { name: Text, kind: RideKind }

pub shared port Present = SharedState<Paddock>

// Only `enter` adds a row to a table, since that panics when memory is short.
pub type Paddock {
  guests: Table<Text, Guest> = Table(),
  news: News = News(),
  pub readonly riders: Map<Broom, Rider> = Map(),
  noise: Map<Place, Bucket> = Map(),

  // A tally of the guests' places, so that a call needn't go through every guest. `enter`, `stand`
  // and `leave` keep it, and nothing else adds, moves or removes a guest.
  headcounts: Headcounts = Headcounts(),
}
  claim every method except [mount, dismount, leave] { identical(@riders, old @riders) }
  claim every method except [set_sign, leave] {
    every name: Text { @guests.get(name)?.sign == (old @guests).get(name)?.sign }
  }

fn Paddock.list_tables(edit self, edit visitor: Visitor) {
  @guests.visit(edit visitor)
  @news.list_tables(edit visitor)
}

pub fn new() -> SharedState<Paddock> { shared_state.new(Paddock {}, Paddock.list_tables) }

pub fn Paddock.guest_count(self) -> Size { @guests.size() }

pub fn Paddock.has_guest(self, name: Str) -> Bool {
  claim result == @guests.has(name)

  @guests.has(name)
}

pub fn Paddock.enter(edit self, name: Str) {
  require not @guests.has(name)

  // Those who are in are left alone.
  claim every other: Text {
    other == name or @guests.get(other) == (old @guests).get(other)
  }

  @guests.put(name, Guest { place: :fence, outbox: Outbox { since: @news.end(:fence) } })
  @headcounts.count_in(:fence)
}

// Takes a guest off the roll. They keep their name and their broom until `leave`, since a ride may
// still have to be saved.
pub fn Paddock.see_off(edit self, name: Str) {
  claim every other: Text {
    @is_here(other) == (other != name and (old self).is_here(other))
  }

  @guests.at_to_edit(name).has_left = true
}

pub fn Paddock.leave(edit self, name: Str) {
  claim frees_only(name, old @riders, @riders)

  // Their sign goes with them, and nobody else's does.
  claim not @guests.has(name)
  claim every other: Text {
    other == name or @guests.get(other) == (old @guests).get(other)
  }

  @headcounts.count_out(@place_of(name))
  @guests.remove(name)
  @riders.retain((_, rider) => rider.name != name)
}

// Returns false if the broom has a rider.
pub fn Paddock.mount(edit self, name: Str, broom: Broom, kind: RideKind) -> Bool {
  claim result == not (old @riders).has(broom)
  claim if result { @riders.get(broom) == Rider { name, kind } }

  // Mounting never unseats anyone.
  claim every ridden, rider in old @riders { @riders.get(ridden) == rider }

  if @riders.has(broom) { return false }
  @stand(name, :beside(broom))
  @riders[broom] = Rider { name, kind }
  true
}

pub fn Paddock.dismount(edit self, name: Str) {
  claim frees_only(name, old @riders, @riders)
  claim every other: Text {
    other == name or @guests.get(other) == (old @guests).get(other)
  }

  // Moving leaves a rider on trial with no news of it, so that has to come before it ends.
  claim if (old @guests).has(name) { @unread(name) == (old self).unread(name) }

  @stand(name, :fence)
  @riders.retain((_, rider) => rider.name != name)
}

// The player's own broom is freed, and nobody else's.
spec fn frees_only(name: Str, before: Map<Broom, Rider>, after: Map<Broom, Rider>) -> Bool {
  every broom, rider in before {
    if rider.name == name { not after.has(broom) } else { after.get(broom) == rider }
  }
}

pub fn Paddock.is_broom_on_trial(self, broom: Broom) -> Bool {
  claim result == (@riders.get(broom) is some(Rider { kind: :trial, .. }))

  @riders.get(broom)?.kind == :trial
}

fn Paddock.is_rider_on_trial(self, name: Str) -> Bool {
  @riders.any((_, rider) => rider.kind is :trial and rider.name == name)
}

pub fn Paddock.stand(edit self, name: Str, place: Place) {
  claim every other: Text {
    other == name or @guests.get(other) == (old @guests).get(other)
  }

  unread = @unread(name)
  @headcounts.count_out(@place_of(name))
  @headcounts.count_in(place)
  @guests.at_to_edit(name).place = place
  @set_unread(name, unread)
}

pub fn Paddock.place_of(self, name: Str) -> Place { @guests.at(name).place }

// ## Who is here

// With none, the guest's sign comes down.
pub fn Paddock.set_sign(edit self, name: Str, words: Text?) {
  claim @guests.get(name)?.sign == words
  claim every other: Text {
    other == name or @guests.get(other) == (old @guests).get(other)
  }

  @guests.at_to_edit(name).sign = words
}

pub type Whereabouts = riding(Broom) | watching(Broom) | at_the_fence

pub data Sighting { name: Text, whereabouts: Whereabouts, sign: Text? }

// `more` is how many guests there was no room to list.
pub data Roll { listed: List<Sighting>, more: Size }

spec fn Paddock.is_here(self, name: Str) -> Bool { @guests.get(name)?.has_left == false }

// Lists the riders and then the rest, each in order of name.
pub fn Paddock.roll(self, viewer: Str, max_listed: Size) -> Roll {
  // Nobody is left out while there's room.
  claim result.listed.size == max_listed or every name: Text {
    if @is_here(name) {
      any row in result.listed { row.name == name }
    }
  }

  // Those who are listed haven't left, and are where the roll says.
  claim every row in result.listed { @is_here(row.name) }
  claim every row in result.listed {
    match row.whereabouts {
      :riding(broom) => @riders.get(broom)?.name == row.name
      :watching(broom) => {
        @guests.get(row.name)?.place == :beside(broom) and @riders.get(broom)?.name != row.name
      }
      :at_the_fence => @guests.get(row.name)?.place == :fence
    }
  }

  // A sign is only shown in its holder's row, and never to another player who is on trial.
  claim every row in result.listed { row.sign is none or row.sign == @guests.get(row.name)?.sign }
  claim every _, rider in @riders {
    if rider == Rider { name: viewer, kind: :trial } {
      every row in result.listed { row.name == viewer or row.sign is none }
    }
  }

  var names = @guests.keys_where((_, guest) => not guest.has_left)
  prove every name: Text { names.has(name) == @is_here(name) }
  names.sort_by(name => (@whereabouts(name) is not :riding(_), name[..]))
  prove every name in names { @is_here(name) }
  listed = names.first_items(max_listed).map(name => @sighting(viewer, name))
  Roll { listed, more: names.size - listed.size }
}

// A sign could hold advice, so a rider on trial sees only their own.
fn Paddock.sighting(self, viewer: Str, name: Str) -> Sighting {
  may_read = name == viewer or not @is_rider_on_trial(viewer)
  sign = if may_read { @guests.at(name).sign } else { none }
  Sighting { name, whereabouts: @whereabouts(name), sign }
}

fn Paddock.whereabouts(self, name: Str) -> Whereabouts {
  :beside(broom) = @place_of(name) else return :at_the_fence
  if @riders.get(broom)?.name == name { :riding(broom) } else { :watching(broom) }
}

// ## The shed

// A player holds this while a swap or the end of a ride is being saved. `out` is the brooms that
// were away on rides when it began.
pub unique type ShedTrip { name: Text, pub readonly out: List<Broom> } cleanup end_trip(name)

pub fn go_to_shed(name: Str) -> ShedTrip {
  ShedTrip { name, out: shared_state.change(Present, (here, _) => here.enter_shed(name)) }
}

fn end_trip(name: Str) {
  shared_state.change(Present, (here, tx) => here.leave_shed(edit tx, name))
}

// Returns the brooms that are out. One whose rider is in the shed is home, though not yet free.
fn Paddock.enter_shed(edit self, name: Str) -> List<Broom> {
  out = Broom.all.filter(broom => {
    @riders.get(broom)?.name is some(rider)
      and rider != name
      and @guests.at(rider).shed_trip is none
  })

  @guests.at_to_edit(name).shed_trip = out
  out
}

fn Paddock.leave_shed(edit self, edit tx: Tx, name: Str) {
  if edit @guests.get_to_edit(name) is some(guest) { guest.shed_trip = none }
  tx.wake_all(trip_ended)
}

// Waits until a broom that has just been mounted can hear no more tricks. Only the trips that
// began before then can teach it, so later ones don't hold it up. Like a save, it outlasts a
// cancel.
pub fn wait_until_out(broom: Broom) {
  _ = as_cleanup(() => trip_ended.wait_until(forever, () => {
    shared_state.read(
      Present,
      here => not here.guests.any((_, guest) => guest.shed_trip?.has(broom) == false),
    )
  }))
}

// ## News

// All that a guest has yet to be sent, oldest first. Nothing is added for a rider on trial.
fn Paddock.unread(self, name: Str) -> List<Stretch> {
  claim if @is_rider_on_trial(name) { @guests.get(name)?.outbox.earlier == result }

  guest = @guests.at(name)
  if @is_rider_on_trial(name) { return guest.outbox.earlier }
  latest = Stretch { place: guest.place, from: guest.outbox.since, to: @news.end(guest.place) }
  if latest.from == latest.to { guest.outbox.earlier } else { guest.outbox.earlier + [latest] }
}

// Of all that has been told so far, the guest will be sent just this.
fn Paddock.set_unread(edit self, name: Str, take unread: List<Stretch>) {
  claim @guests.get(name)?.outbox.earlier == old unread
  claim every other: Text {
    other == name or @guests.get(other) == (old @guests).get(other)
  }

  since = @news.end(@place_of(name))
  @guests.at_to_edit(name).outbox = Outbox { earlier: unread, since }
}

// How many are in one place, apart from the speaker and a rider on trial.
fn Paddock.audience_size(self, speaker: Str, place: Place) -> Size {
  var size = @headcounts.at(place)
  if @place_of(speaker) == place { size -= 1 }
  if place is :beside(broom) and @is_broom_on_trial(broom) and @riders[broom].name != speaker {
    size -= 1
  }

  size
}

// Tells the others where the caller is, and returns how many heard. Returns none if it's too noisy
// there, since sending each of a crowd's calls to all of it would hold everyone up.
pub fn Paddock.call(edit self, edit tx: Tx, caller: Str, text: Str, now: MonotonicTime) -> Size? {
  // A small audience, such as a class, never has a call refused. Nobody is sent one that was.
  claim if (old self).audience_size(caller, (old self).place_of(caller)) <= 100 {
    result is not none
  }

  claim (result is none) == (Paddock.tell never called)

  place = @place_of(caller)
  listeners = @audience_size(caller, place)
  if listeners > small_audience {
    edit bucket = @noise.get_or_insert(place, Bucket.full(noise_limit, now))
    cost = min(listeners, noise_limit.burst)
    decision = bucket.try_take_many(noise_limit, now, cost) catch _ { panic("a burst covers it") }
    if decision is not :allowed { return none }
  }

  @tell(edit tx, caller, place, text)
}

// Sends text to everyone in one place but the speaker and a rider on trial, and returns how many
// that is.
pub fn Paddock.tell(edit self, edit tx: Tx, speaker: Str, place: Place, text: Str) -> Size {
  // Nothing is kept for a rider on trial, so it can't reach them later either.
  claim every _, rider in @riders {
    if rider.kind is :trial and @guests.has(rider.name) {
      @unread(rider.name) == (old self).unread(rider.name)
    }
  }

  listeners = @audience_size(speaker, place)
  if listeners == 0 { return 0 }
  unread = @unread(speaker)
  @news.add(place, text)
  @set_unread(speaker, unread)
  tx.wake_all(news_at(place))
  listeners
}

pub fn news_at(place: Place) -> tasks.Notify { news_added.derive_from_text(place.label()) }

pub fn Paddock.has_news(self, name: Str) -> Bool {
  not @is_rider_on_trial(name) and not @unread(name).is_empty()
}

// Takes as many whole lines as fit in `max_size` bytes. A call can be in the outbox as a trial
// begins, so what's there waits until the trial is over.
pub fn Paddock.take_news(edit self, name: Str, max_size: Size) -> Text {
  claim every _, rider in @riders {
    if rider == Rider { name, kind: :trial } { result == "" }
  }

  if @is_rider_on_trial(name) { return "" }
  var unread = @unread(name)
  text = @news.read(edit unread, max_size)
  @set_unread(name, unread)
  text
}
