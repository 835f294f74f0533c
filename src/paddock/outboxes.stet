// Telling guests the news, and what each has yet to be sent. The text is kept in news.stet.
part of paddock

const news_added = tasks.Notify.new()

// The news that a guest has yet to be sent: `earlier`, and then their place's from `since` on.
data Outbox { earlier: List<Stretch> = [], since: Size }

// All that a guest has yet to be sent, oldest first. Nothing is added for a rider on trial.
fn Paddock.unread(self, name: Str) -> List<Stretch> {
  claim if @is_rider_on_trial(name) { @guests.get(name)?.outbox.earlier == result }

  guest = @guests.at(name)
  if @is_rider_on_trial(name) { return guest.outbox.earlier }
  latest = Stretch { place: guest.place, from: guest.outbox.since, to: @news.end(guest.place) }
  if latest.from == latest.to { guest.outbox.earlier } else { guest.outbox.earlier + [latest] }
}

// Of all that has been told so far, the guest will be sent just this.
fn Paddock.set_unread(edit self, name: Str, take unread: List<Stretch>) {
  claim @guests.get(name)?.outbox.earlier == old unread
  claim every other: Text {
    other == name or @guests.get(other) == (old @guests).get(other)
  }

  since = @news.end(@place_of(name))
  @guests.at_to_edit(name).outbox = Outbox { earlier: unread, since }
}

// How many are in one place, apart from the speaker and a rider on trial.
fn Paddock.audience_size(self, speaker: Str, place: Place) -> Size {
  var size = @headcounts.at(place)
  if @place_of(speaker) == place { size -= 1 }
  if place is :beside(broom) and @is_broom_on_trial(broom) and @riders[broom].name != speaker {
    size -= 1
  }

  size
}

// Sends text to everyone in one place but the speaker and a rider on trial, and returns how many
// that is.
pub fn Paddock.tell(edit self, edit tx: Tx, speaker: Str, place: Place, text: Str) -> Size {
  // Nothing is kept for a rider on trial, so it can't reach them later either.
  claim every _, rider in @riders {
    if rider.kind is :trial and @guests.has(rider.name) {
      @unread(rider.name) == (old self).unread(rider.name)
    }
  }

  listeners = @audience_size(speaker, place)
  if listeners == 0 { return 0 }

  // New text is unread for everyone in that place. Putting the speaker's unread news back as it was
  // keeps them from being sent their own words.
  unread = @unread(speaker)
  @news.add(place, text)
  @set_unread(speaker, unread)
  tx.wake_all(news_at(place))
  listeners
}

pub fn news_at(place: Place) -> tasks.Notify { news_added.derive_from_text(place.label()) }

pub fn Paddock.has_news(self, name: Str) -> Bool {
  not @is_rider_on_trial(name) and not @unread(name).is_empty()
}

// Takes as many whole lines as fit in `max_size` bytes. A call can be in the outbox as a trial
// begins, so what's there waits until the trial is over.
pub fn Paddock.take_news(edit self, name: Str, max_size: Size) -> Text {
  claim every _, rider in @riders {
    if rider == Rider { name, kind: :trial } { result == "" }
  }

  if @is_rider_on_trial(name) { return "" }
  var unread = @unread(name)
  text = @news.read(edit unread, max_size)
  @set_unread(name, unread)
  text
}
