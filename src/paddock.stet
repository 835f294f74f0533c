// Who is here now. None of this is saved.
import shared_state { SharedState, Table, Visitor }

data Guest {}

pub shared port Present = SharedState<Paddock>

pub type Paddock { guests: Table<Text, Guest> = Table() }

fn Paddock.visit_tables(edit self, edit visitor: Visitor) { @guests.visit(edit visitor) }

pub fn new() -> SharedState<Paddock> { shared_state.new(Paddock {}, Paddock.visit_tables) }

// Returns false if someone here already has that name.
pub fn Paddock.enter(edit self, name: Str) -> Bool {
  if @guests.has(name) { return false }
  @guests.put(name, Guest {})
  true
}

pub fn Paddock.leave(edit self, name: Str) { @guests.remove(name) }
