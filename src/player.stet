// Carries out one player's commands. A ride in progress belongs to its rider's connection alone.
import codec
import error
import shared_state
import server/rules
import ./boards
import ./command { Command }
import ./habits { Lean }
import ./herd { Broom }
import ./memories { Lesson }
import ./narration
import ./paddock { Present }
import ./replays { Replay }
import ./rides { Buck, Ride, Turn }
import ./state { database, SwapRefusal }
import ./trust

const salt_size = 12

pub type Player { pub readonly name: Text, turn: Turn? = none }

pub fn Player.new(name: Str) -> Player { Player { name } }

// Returns the reply.
pub fn Player.run(edit self, wish: Command) -> Text {
  match wish {
    :lean(lean) => @lean(lean)
    :mount(broom) => @mount(broom)
    :dismount => @dismount()
    :replay(rider) => show_latest_ride(rider else @name, replay => replay.text())
    :seals(rider) => show_latest_ride(rider else @name, replay => replay.seals())
    :swap(one, other) => @swap(one, other)
    :brooms => {
      boards.brooms(database.state(), shared_state.read(Present, here => here.riders), @name)
    }
    :ranks => boards.ranks(database.state())
    :help => command.help
    :quit => "Mind the gate on your way out."
  }
}

fn show_latest_ride(rider: Str, show: fn(Replay) -> Text) -> Text {
  show(database.state().replays.get(rider) else return "{rider} hasn't finished a ride yet.")
}

fn Player.mount(edit self, broom: Broom) -> Text {
  if @turn is some(turn) { return "You're still on {turn.ride.broom.title}." }
  if not shared_state.change(Present, (here, _) => here.mount(@name, broom)) {
    return "Someone is riding {broom.title} already."
  }

  prompt = @begin_turn(Ride(broom, @name, trust.standing(@trust_of(broom)).grip))
  "You swing onto {broom.title}, {broom.temper}. Don't lean the way it expects.\n{prompt}"
}

// Has the broom commit to its next buck, and returns the prompt that shows the seal.
fn Player.begin_turn(edit self, take ride: Ride) -> Text {
  prediction = database.state().memories.predict(ride)
  turn = ride.commit(Buck { prediction, salt: codec.hex(Random.bytes(salt_size)) })
  @turn = turn
  narration.prompt(turn)
}

fn Player.lean(edit self, lean: Lean) -> Text {
  turn = @turn.take() else return "You aren't on a broom. Try: ride clover"
  ride = turn.play(lean)

  // The buck is only revealed once the broom is sure to remember this tick.
  lessons = save_tick(turn.ride, ride) catch e {
    Log.line("can't save a tick: {e}")
    @step_down()
    return "That tick may not have been saved, so the ride is called off."
  }

  var story = narration.latest_tick(turn.ride, ride)
  if trust.is_earned(ride) {
    story.add("\n{narration.trust_earned(ride, @trust_of(ride.broom))}")
  }

  "{story}\n{if ride.is_over() { @end_ride(ride, lessons) } else { @begin_turn(ride) }}"
}

// A ride's last tick is saved together with its replay and the talk in the shed.
fn save_tick(before: Ride, after: Ride) -> List<Lesson> {
  out = brooms_out()
  database.change(rules.no_caller(), (state, _) => {
    state.record(before, after)
    if after.is_over() { state.finish(after, out) } else { List<Lesson>() }
  })
}

pub fn Player.dismount(edit self) -> Text {
  turn = @turn.take() else return "You aren't on a broom."
  if turn.ride.ticks.is_empty() { return @end_ride(turn.ride, []) }
  out = brooms_out()
  lessons = database.change(rules.no_caller(), (state, _) => state.finish(turn.ride, out)) catch e {
    Log.line("can't save the end of a ride: {e}")
    return "{@end_ride(turn.ride, [])}\nIts replay may not have been saved."
  }

  @end_ride(turn.ride, lessons)
}

fn Player.end_ride(self, ride: Ride, lessons: [Lesson]) -> Text {
  @step_down()
  var story = narration.ending(ride)
  if ride.has_fallen() { story.add("\n{Replay.of(ride).text()}") }
  story + narration.lessons(lessons)
}

fn Player.swap(self, one: Broom, other: Broom) -> Text {
  if @turn is not none { return "You can't reach the shed from up there." }
  out = brooms_out()
  lessons = database.change(rules.no_caller(), (state, _) => {
    state.swap(one, other, @name, out)
  }) catch e {
    return match e {
      SwapRefusal(:same_stall) => "Pick brooms from two different stalls."
      SwapRefusal(:being_ridden) => "Wait until both brooms are back in the shed."
      error.Error(failure) => {
        Log.line("can't save a swap: {failure}")
        "That may not have been saved. Type brooms to see the stalls."
      }
    }
  }

  "{@name} has {one.title} and {other.title} trade stalls.{narration.lessons(lessons)}"
}

fn brooms_out() -> List<Broom> { shared_state.read(Present, here => here.riders.keys()) }

fn Player.trust_of(self, broom: Broom) -> Size {
  database.state().apprentice(@name).bond(broom).trust
}

fn Player.step_down(self) {
  shared_state.change(Present, (here, _) => here.dismount(@name))
}
