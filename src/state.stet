// The saved data, and the rules that every change to it has to follow.
import server/saved_state
import server/store
import ./herd { Broom }
import ./memories { Lesson, Memories }
import ./replays { Replay }
import ./rides { Ride }
import ./scores { Scores }
import ./trust { Apprentice, Bond }

data Ranking { by_trust: store.Index<(Int, Int)> }

Ranking is store.Indexes<Text, Apprentice> {
  fn add_keys(edit self, _name: Text, apprentice: Apprentice) {
    @by_trust.add((-apprentice.tamed(), -apprentice.total_trust()))
  }
}

pub type State {
  pub readonly memories: Memories = Memories(),

  // By the broom's name. A broom that has never been moved has no row.
  stalls: store.Table<Text, Int> = store.Table(),

  // By the rider's name. A rider gets a row with their first lean.
  apprentices: store.Table<Text, Apprentice, store.InMemory, Ranking> = store.Table(),

  // Each rider's latest ride.
  pub readonly replays: store.Table<Text, Replay> = store.Table(),

  pub readonly scores: Scores = Scores(),
}

pub State is store.Tables

pub const database = saved_state.Database<State>.new()

pub State is saved_state.Stored {
  // This runs after every change, and nothing is saved if a rule is broken.
  fn rules(before: State, after: State, edit tx: saved_state.Tx) {
    forgets_nothing = after.memories.forgets_nothing(before.memories)
    kept_memories = tx.keeps_rule("a broom never forgets a lean or a catch", forgets_nothing)
    proved require kept_memories

    keeps_tricks = after.memories.keeps_tricks(before.memories)
    tx.guard_rule("a broom never forgets a trick", keeps_tricks)
    has_only_true_tricks = after.memories.has_only_true_tricks(before.memories)
    tx.guard_rule("no trick is made up", has_only_true_tricks)

    // A proof starts from any rows at all, so those two are proved from a fact that a new paddock
    // starts with, and that every change keeps.
    if not tx.skips_proof {
      proved require if before.memories.is_honest() { after.memories.is_honest() }
      proved require if before.memories.is_honest() { keeps_tricks and has_only_true_tricks }
    }

    keeps_trust = after.apprentices.all_changes(before.apprentices, (_, old_row, new_row) => {
      earlier = old_row else return true
      later = new_row else return false
      Broom.all.all(broom => later.bond(broom).trust >= earlier.bond(broom).trust)
    })

    kept_trust = tx.keeps_rule("trust is never lost", keeps_trust)
    proved require kept_trust

    keeps_bests = after.scores.keeps_bests(before.scores)
    kept_bests = tx.keeps_rule("a best score never goes down", keeps_bests)
    proved require kept_bests
  }
}

pub proof fn new_paddock_is_honest() { claim State {}.memories.is_honest() }

// ## Riders

pub fn State.apprentice(self, name: Str) -> Apprentice { @apprentices.get(name) else Apprentice {} }

// Those who have tamed the most brooms come first, and then those with the most trust.
pub fn State.best_apprentices(self, count: Size) -> List<(Text, Apprentice)> {
  @apprentices.all_by(it => it.by_trust).limit(count).to_list()
}

spec fn State.trust_between(self, name: Str, broom: Broom) -> Int {
  @apprentices.row(name)?.bonds.get(broom.name)?.trust else 0
}

// Saves all that follows from the tick that took a ride from `before` to `after`. A ride's last
// tick is saved together with its replay and the talk in the shed.
pub fn State.advance(edit self, before: Ride, after: Ride, out: [Broom]) -> List<Lesson> {
  claim State.record.calls.size == 1
  claim before State.record(_, from, to) { from == before and to == after }
  claim if after.is_over() { @replays.row(after.rider)?.ticks == after.ticks }

  @record(before, after)
  if after.is_over() { @finish(after, out) } else { [] }
}

// Counts a tick's lean, and pays the trust that it earned. A trial's score is kept with each tick,
// so that it stands after a crash.
fn State.record(edit self, before: Ride, after: Ride) {
  require not after.ticks.is_empty()
  claim @memories.has_counted(old @memories, before, after.ticks[after.ticks.size - 1])

  // Staying on for a tenth tick earns this rider 1 trust from this broom. No other trust changes.
  spec has_earned = after.ticks.size % 10 == 0 and after.grip > 0
  claim every name: Text {
    every broom: Broom {
      gain = if has_earned and name == after.rider and broom == after.broom { 1 } else { 0 }
      @trust_between(name, broom) == (old self).trust_between(name, broom) + gain
    }
  }

  // A trial raises this rider's best on this broom to the ticks that they stayed on, if that's
  // more. No other best changes, and an ordinary ride changes none.
  spec stayed_on = if after.grip > 0 { after.ticks.size } else { after.ticks.size - 1 }
  claim every name: Text {
    every broom: Broom {
      is_scored = after.kind is :trial and name == after.rider and broom == after.broom
      earlier = (old @scores).saved_best(name, broom)
      @scores.saved_best(name, broom) == if is_scored { max(earlier, stayed_on) } else { earlier }
    }
  }

  @memories.record(before, after.latest_tick())

  var apprentice = @apprentice(after.rider)
  apprentice.bonds.get_or_insert(after.broom.name, Bond {}).credit(after)
  @apprentices.put(after.rider, apprentice)

  if after.score() is some(score) { @scores.raise(after.rider, after.broom, score) }
}

// Leans, catches, trust and scores come from ticks alone, so every other change claims this.
spec fn State.has_no_new_tick(self, before: State) -> Bool {
  @memories.has_felt_the_same(before.memories)
    and identical(@apprentices, before.apprentices)
    and identical(@scores, before.scores)
}

// Keeps a ride's replay, and returns its broom to the shed. `out` is the brooms that are away.
pub fn State.finish(edit self, ride: Ride, out: [Broom]) -> List<Lesson> {
  claim @has_no_new_tick(old self)
  claim @replays.row(ride.rider) is some(kept)
    and kept.ticks == ride.ticks
    and kept.broom == ride.broom
    and kept.kind == ride.kind
    and kept.has_fallen == ride.has_fallen()

  @replays.put(ride.rider, Replay.of(ride))
  @share_tricks(ride.broom, ride.rider, out)
}

// ## The shed

pub fn State.stall_of(self, broom: Broom) -> Int { @stalls.get(broom.name) else broom.first_stall }

pub type SwapRefusal = same_stall | being_ridden

// Has two brooms trade stalls, where each meets its new stablemate.
pub fn State.swap(edit self, one: Broom, other: Broom, rider: Str, out: [Broom]) -> List<Lesson> {
  claim @has_no_new_tick(old self)

  (first, second) = (@stall_of(one), @stall_of(other))
  if first == second { fail SwapRefusal.same_stall }
  if out.has(one) or out.has(other) { fail SwapRefusal.being_ridden }
  @stalls.put(one.name, second)
  @stalls.put(other.name, first)
  @share_tricks(one, rider, out) + @share_tricks(other, rider, out)
}

fn State.share_tricks(edit self, broom: Broom, rider: Str, out: [Broom]) -> List<Lesson> {
  claim @has_no_new_tick(old self) and identical(@replays, old @replays)

  mate = Broom.all.first_where(it => it != broom and @stall_of(it) == @stall_of(broom))
    else panic("every stall has two brooms")
  if out.has(mate) { [] } else { @memories.exchange(broom, mate, rider) }
}
