// Who is on which broom.
part of paddock

pub data Rider { name: Text, kind: RideKind }

// Returns false if the broom has a rider.
pub fn Paddock.mount(edit self, name: Str, broom: Broom, kind: RideKind) -> Bool {
  claim result == not (old @riders).has(broom)
  claim if result { @riders.get(broom) == Rider { name, kind } }

  // Mounting never unseats anyone.
  claim every ridden, rider in old @riders { @riders.get(ridden) == rider }

  if @riders.has(broom) { return false }
  @stand(name, :beside(broom))
  @riders[broom] = Rider { name, kind }
  true
}

pub fn Paddock.dismount(edit self, name: Str) {
  claim frees_only(name, old @riders, @riders)
  claim every other: Text {
    other == name or @guests.get(other) == (old @guests).get(other)
  }

  // Moving leaves a rider on trial with no news of it, so that has to come before it ends.
  claim if (old @guests).has(name) { @unread(name) == (old self).unread(name) }

  @stand(name, :fence)
  @riders.retain((_, rider) => rider.name != name)
}

// The player's own broom is freed, and nobody else's.
spec fn frees_only(name: Str, before: Map<Broom, Rider>, after: Map<Broom, Rider>) -> Bool {
  every broom, rider in before {
    if rider.name == name { not after.has(broom) } else { after.get(broom) == rider }
  }
}

pub fn Paddock.is_broom_on_trial(self, broom: Broom) -> Bool {
  claim result == (@riders.get(broom) is some(Rider { kind: :trial, .. }))

  @riders.get(broom)?.kind == :trial
}

fn Paddock.is_rider_on_trial(self, name: Str) -> Bool {
  @riders.any((_, rider) => rider.kind is :trial and rider.name == name)
}
