// The saved data, and the rules that every change to it has to follow.
import server/saved_state
import server/store
import ./herd { Broom }

pub type State {
  // By the broom's name. A broom that has never been moved has no row.
  stalls: store.Table<Text, Int> = store.Table(),
}

pub State is store.Tables

pub const database = saved_state.Database<State>.new()

pub State is saved_state.Stored {
  fn rules(_before: State, _after: State, edit _tx: saved_state.Tx) {}
}

pub fn State.stall_of(self, broom: Broom) -> Int { @stalls.get(broom.name) else broom.first_stall }
