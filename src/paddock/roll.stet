// What `who` shows: who is here, where they are, and their signs.
part of paddock

// With none, the guest's sign comes down.
pub fn Paddock.set_sign(edit self, name: Str, words: Text?) {
  claim @guests.get(name)?.sign == words
  claim every other: Text {
    other == name or @guests.get(other) == (old @guests).get(other)
  }

  @guests.at_to_edit(name).sign = words
}

pub type Whereabouts = riding(Broom) | watching(Broom) | at_the_fence

pub data Sighting { name: Text, whereabouts: Whereabouts, sign: Text? }

// `more` is how many guests there was no room to list.
pub data Roll { listed: List<Sighting>, more: Size }

spec fn Paddock.is_here(self, name: Str) -> Bool { @guests.get(name)?.has_left == false }

// Lists the riders and then the rest, each in order of name.
pub fn Paddock.roll(self, viewer: Str, max_listed: Size) -> Roll {
  // Nobody is left out while there's room.
  claim result.listed.size == max_listed or every name: Text {
    if @is_here(name) {
      any row in result.listed { row.name == name }
    }
  }

  // Those who are listed haven't left, and are where the roll says.
  claim every row in result.listed { @is_here(row.name) }
  claim every row in result.listed {
    match row.whereabouts {
      :riding(broom) => @riders.get(broom)?.name == row.name
      :watching(broom) => {
        @guests.get(row.name)?.place == :beside(broom) and @riders.get(broom)?.name != row.name
      }
      :at_the_fence => @guests.get(row.name)?.place == :fence
    }
  }

  // A sign is only shown in its holder's row, and never to another player who is on trial.
  claim every row in result.listed { row.sign is none or row.sign == @guests.get(row.name)?.sign }
  claim every _, rider in @riders {
    if rider == Rider { name: viewer, kind: :trial } {
      every row in result.listed { row.name == viewer or row.sign is none }
    }
  }

  var names = @guests.keys_where((_, guest) => not guest.has_left)
  prove every name: Text { names.has(name) == @is_here(name) }
  names.sort_by(name => (@whereabouts(name) is not :riding(_), name[..]))
  prove every name in names { @is_here(name) }
  listed = names.first_items(max_listed).map(name => @sighting(viewer, name))
  Roll { listed, more: names.size - listed.size }
}

// A sign could hold advice, so a rider on trial sees only their own.
fn Paddock.sighting(self, viewer: Str, name: Str) -> Sighting {
  may_read = name == viewer or not @is_rider_on_trial(viewer)
  sign = if may_read { @guests.at(name).sign } else { none }
  Sighting { name, whereabouts: @whereabouts(name), sign }
}

fn Paddock.whereabouts(self, name: Str) -> Whereabouts {
  :beside(broom) = @place_of(name) else return :at_the_fence
  if @riders.get(broom)?.name == name { :riding(broom) } else { :watching(broom) }
}
