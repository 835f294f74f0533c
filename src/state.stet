// The saved data, and the rules that every change to it has to follow.
import server/saved_state
import server/store
import ./herd { Broom }
import ./memories { Memories }
import ./replays { Replay }
import ./rides { Ride }

pub type State {
  pub memories: Memories = Memories(),

  // By the broom's name. A broom that has never been moved has no row.
  stalls: store.Table<Text, Int> = store.Table(),

  // Each rider's latest ride.
  pub readonly replays: store.Table<Text, Replay> = store.Table(),
}

pub State is store.Tables

pub const database = saved_state.Database<State>.new()

pub State is saved_state.Stored {
  // This runs after every change, and nothing is saved if a rule is broken.
  fn rules(before: State, after: State, edit tx: saved_state.Tx) {
    tx.guard_rule("a broom never forgets", after.memories.forgets_nothing(before.memories))
  }
}

pub fn State.stall_of(self, broom: Broom) -> Int { @stalls.get(broom.name) else broom.first_stall }

pub fn State.finish(edit self, ride: Ride) { @replays.put(ride.rider, Replay.of(ride)) }
