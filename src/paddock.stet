// Who is here now, and who is on which broom. None of this is saved.
import shared_state { SharedState, Table, Visitor }
import ./herd { Broom }

data Guest {}

pub shared port Present = SharedState<Paddock>

pub type Paddock {
  guests: Table<Text, Guest> = Table(),
  pub readonly riders: Map<Broom, Text> = Map(),
}

fn Paddock.visit_tables(edit self, edit visitor: Visitor) { @guests.visit(edit visitor) }

pub fn new() -> SharedState<Paddock> { shared_state.new(Paddock {}, Paddock.visit_tables) }

// Returns false if someone here already has that name.
pub fn Paddock.enter(edit self, name: Str) -> Bool {
  if @guests.has(name) { return false }
  @guests.put(name, Guest {})
  true
}

pub fn Paddock.leave(edit self, name: Str) {
  @dismount(name)
  @guests.remove(name)
}

// Returns false if the broom has a rider.
pub fn Paddock.mount(edit self, name: Str, broom: Broom) -> Bool {
  claim result == not (old @riders).has(broom)
  claim if result { @riders.get(broom) == name }

  // Mounting never unseats anyone.
  claim every ridden, rider in old @riders { @riders.get(ridden) == rider }

  if @riders.has(broom) { return false }
  @riders[broom] = name
  true
}

pub fn Paddock.dismount(edit self, name: Str) {
  // This frees the player's own broom, and nobody else's.
  claim every broom, rider in old @riders { @riders.has(broom) == (rider != name) }

  @riders.retain((_, rider) => rider != name)
}
