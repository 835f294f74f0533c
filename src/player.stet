// Carries out one player's commands. A ride in progress belongs to its rider's connection alone.
import codec
import error
import rate_limit { Bucket, BucketLimit }
import shared_state
import server/rules
import server/saved_state
import ./boards
import ./command { Command }
import ./habits { Lean }
import ./herd { Broom }
import ./memories { Lesson, Memories }
import ./narration
import ./paddock { Paddock, Present }
import ./places { Place }
import ./replays { Replay }
import ./rides { Buck, Ride, RideKind, Turn }
import ./scores { Marks }
import ./state { database, State, SwapRefusal }
import ./trust

const salt_size = 12

// How often one player may do the things that others hear of, apart from leaning.
const pace = BucketLimit { n: 1, per: 1s, burst: 10 }

pub type Player {
  pub readonly name: Text,
  turn: Turn? = none,
  turn_began: MonotonicTime,
  marks: Marks = Marks {},  // As they stood when the ride began, since its own ticks raise them.
  breath: Bucket,
}

pub fn Player.new(name: Str) -> Player {
  now = Clock.monotonic()
  Player { name, turn_began: now, breath: Bucket.full(pace, now) }
}

pub fn Player.is_riding(self) -> Bool { @turn is not none }

// How much longer the player may take over their next lean.
pub fn Player.time_left(self) -> Duration {
  turn = @turn else return forever
  turn.ride.kind.time_to_lean - (Clock.monotonic() - @turn_began)
}

// Returns the reply.
pub fn Player.run(edit self, wish: Command) -> Text {
  // Only leaning or getting off ends a turn, so nothing else can have a buck picked again.
  claim if old @turn is not none and wish is not :lean(_) | :dismount { @turn == old @turn }
  claim before Player.lean(_, lean) { wish == :lean(lean) }
  claim Player.lean.calls.size <= 1

  // A player sets no sign but their own, and only as they asked. Nor can they look as someone else.
  claim before Paddock.set_sign(_, name, words) { name == old @name and wish == :sign(words) }
  claim before Paddock.roll(_, viewer, _) { viewer == old @name }

  if wish is :mount(_, _) | :swap(_, _) | :call(_)
      and @breath.try_take(pace, Clock.monotonic()) is :wait(_) {
    return "Catch your breath, and try again in a second."
  }

  match wish {
    :lean(lean) => @lean(lean)
    :mount(broom, kind) => @mount(broom, kind)
    :dismount => @dismount()
    :replay(rider) => show_latest_ride(rider else @name, replay => replay.text())
    :seals(rider) => show_latest_ride(rider else @name, replay => replay.seals())
    :swap(one, other) => @swap(one, other)
    :watch(broom) => @walk_to(:beside(broom))
    :unwatch => @walk_to(:fence)
    :call(words) => @call(words)
    :study(broom, rider, after) => @study(broom, rider, after)
    :who => shared_state.read(Present, here => boards.who(here, @name))
    :sign(words) => @set_sign(words)
    :brooms => {
      boards.brooms(database.state(), shared_state.read(Present, here => here.riders), @name)
    }
    :ranks => boards.ranks(database.state())
    :trials(board) => boards.trials(database.state().scores, board, @name)
    :help => command.help
    :quit => {
      @see_off()
      "Mind the gate on your way out."
    }
  }
}

pub fn Player.see_off(self) {
  shared_state.change(Present, (here, _) => here.see_off(@name))
}

fn show_latest_ride(rider: Str, show: fn(Replay) -> Text) -> Text {
  show(database.state().replays.get(rider) else return "{rider} hasn't finished a ride yet.")
}

fn Player.mount(edit self, broom: Broom, kind: RideKind) -> Text {
  // A ride only begins on a broom that the paddock has given to this player.
  claim before Player.begin_turn(_, ride) {
    ride.broom == broom
      and ride.rider == old @name
      and ride.kind == kind
      and any Paddock.mount(_, name, taken, taken_for) returned true {
        name == old @name and taken == broom and taken_for == kind
      }
  }

  // A trial starts from nothing, with 3 grip.
  claim before Player.begin_turn(_, ride) {
    ride.ticks.is_empty() and if kind is :trial { ride.full_grip == 3 and ride.grip == 3 }
  }

  if @turn is some(turn) { return "You're still on {turn.ride.broom.title}." }

  // A broom that's taken is refused for that reason, whatever its trust.
  if kind is :trial and rider_of(broom) is none and @trust_of(broom) < trust.needed_for_trial {
    needed = trust.needed_for_trial
    return "{broom.title} doesn't trust you enough for a trial. It takes {needed} trust."
  }

  if not shared_state.change(Present, (here, _) => here.mount(@name, broom, kind)) {
    return "Someone is riding {broom.title} already."
  }

  paddock.wait_until_out(broom)
  ride = Ride(broom, @name, trust.full_grip(kind, @trust_of(broom)), kind)
  @marks = database.state().scores.marks(@name, broom)
  news = narration.mounting(ride)
  prompt = @begin_turn(ride)
  @tell(:fence, "{news} To see it, type: watch {broom.name}")
  @tell(:beside(broom), "{news}\n{prompt}")
  "{news} Lean l, r or f, but not the way it expects.\n{prompt}"
}

// Has the broom commit to its next buck, and returns the prompt that shows the seal.
fn Player.begin_turn(edit self, take ride: Ride) -> Text {
  claim @turn is some(turn) and turn.ride == old ride and result == narration.prompt(turn)

  // The buck is the broom's prediction for this ride.
  claim last Memories.predict(_, asked) returned predicted
    and asked == old ride
    and @turn?.sealed_buck().prediction == predicted

  // Its salt is at least 96 random bits, drawn for this turn.
  claim last Random.bytes(size) returned drawn
    and size >= 12
    and @turn?.sealed_buck().salt == codec.hex(drawn)

  prediction = database.state().memories.predict(ride)
  turn = ride.commit(Buck { prediction, salt: codec.hex(Random.bytes(salt_size)) })
  @turn = turn
  @turn_began = Clock.monotonic()
  narration.prompt(turn)
}

fn Player.lean(edit self, lean: Lean) -> Text {
  // The lean is played once, against the buck that was sealed before it came.
  claim before Turn.play(turn, played) { old @turn == turn and played == lean }
  claim Turn.play.calls.size <= 1

  // That tick is saved once, before it's shown and before the next buck is sealed.
  claim save_tick.calls.size <= 1
  claim before save_tick(earlier, ride) {
    ride.follows(earlier) and last Turn.play returned played and played == ride
  }

  claim before narration.latest_tick(_, ride) { save_tick(after: ride) returned _ }
  claim before Player.begin_turn(_, ride) { save_tick(after: ride) returned _ }

  turn = @turn.take() else return "You aren't on a broom. Try: ride clover"
  ride = turn.play(lean)

  // The buck is only revealed once the broom is sure to remember this tick.
  lessons = save_tick(turn.ride, ride) catch e {
    Log.line("can't save a tick: {e}")
    score = narration.score(turn.ride, @marks)
    @step_down(ride.broom, "{@name}'s ride is called off.{score}")
    return "That tick may not have been saved, so the ride is called off.{score}"
  }

  var story = narration.latest_tick(turn.ride, ride)
  if trust.is_earned(ride) {
    story.add("\n{narration.trust_earned(ride, @trust_of(ride.broom))}")
  }

  broom = ride.broom
  if ride.is_over() {
    @tell(:beside(broom), story)
    return "{story}\n{@end_ride(ride, lessons)}"
  }

  story.add("\n{@begin_turn(ride)}")
  @tell(:beside(broom), story)
  story
}

// A shutdown cancels every connection, so this and `save_dismount` run as cleanups. Otherwise the
// ride would have no replay.
fn save_tick(before: Ride, after: Ride) -> List<Lesson> {
  claim before State.advance(_, from, to, _) { from == before and to == after }
  claim saved_state.Database.change.calls.size <= 1
  claim if succeeds {
    saved_state.Database.change returned _ and State.advance returned _
  }

  // Only a ride's last tick takes its broom to the shed.
  trip = if after.is_over() { some(paddock.go_to_shed(after.rider)) } else { none }
  out = trip?.out else []
  as_cleanup(
    () => database.change(rules.no_caller(), (state, _) => state.advance(before, after, out))
  )
}

fn save_dismount(ride: Ride) -> List<Lesson> {
  trip = paddock.go_to_shed(ride.rider)
  as_cleanup(() => database.change(rules.no_caller(), (state, _) => state.finish(ride, trip.out)))
}

pub fn Player.dismount(edit self) -> Text {
  turn = @turn.take() else return "You aren't on a broom."
  if turn.ride.ticks.is_empty() { return @end_ride(turn.ride, []) }
  lessons = save_dismount(turn.ride) catch e {
    Log.line("can't save the end of a ride: {e}")
    return "{@end_ride(turn.ride, [])}\nIts replay may not have been saved."
  }

  @end_ride(turn.ride, lessons)
}

fn Player.end_ride(self, ride: Ride, lessons: [Lesson]) -> Text {
  var story = narration.ending(ride) + narration.score(ride, @marks)
  @tell(:fence, story)
  if ride.has_fallen() { story.add("\n{Replay.of(ride).text()}") }
  story.add(narration.lessons(lessons))
  @step_down(ride.broom, story)
  story
}

fn Player.swap(self, one: Broom, other: Broom) -> Text {
  if @turn is not none { return "You can't reach the shed from up there." }
  trip = paddock.go_to_shed(@name)
  lessons = database.change(rules.no_caller(), (state, _) => {
    state.swap(one, other, @name, trip.out)
  }) catch e {
    return match e {
      SwapRefusal(:same_stall) => "Pick brooms from two different stalls."
      SwapRefusal(:being_ridden) => "Wait until both brooms are back in the shed."
      error.Error(failure) => {
        Log.line("can't save a swap: {failure}")
        "That may not have been saved. Type brooms to see the stalls."
      }
    }
  }

  news = "{@name} has {one.title} and {other.title} trade stalls.{narration.lessons(lessons)}"
  @tell(:fence, news)
  news
}

fn Player.walk_to(self, place: Place) -> Text {
  if @turn is not none { return "You need both eyes on your own broom." }
  shared_state.change(Present, (here, _) => here.stand(@name, place))
  :beside(broom) = place else return "You wander back to the fence."
  match rider_of(broom) {
    some(rider) => "You're watching {rider} on {broom.title}."
    none => "You're watching {broom.title}, who has no rider yet."
  }
}

fn Player.study(self, broom: Broom, named: Text?, after: Text?) -> Text {
  // A rider can't look the buck up.
  claim before boards.study(_, _, _, _) { @turn is none }

  // Nor can anyone else, unless the paddock has just said that this broom isn't on trial.
  claim before boards.study(_, studied, _, _) {
    last Paddock.is_broom_on_trial(_, asked) returned false and asked == studied
  }

  if @turn?.ride.kind == :trial { return "You can't study from up there." }
  if shared_state.read(Present, here => here.is_broom_on_trial(broom)) {
    return "{broom.title} is on trial. Study it afterward."
  }

  if @turn is not none {
    return "You can't study from up there. Listen to the spectators!"
  }

  rider = named else rider_of(broom) else @name
  boards.study(database.state(), broom, rider, after)
}

fn Player.call(self, words: Str) -> Text {
  listeners = shared_state.change(Present, (here, tx) => {
    here.call(edit tx, @name, "{@name} calls: {words}", Clock.monotonic())
  }) else return "It's too noisy here for your call to be heard. Try again in a moment."

  if listeners == 0 { "Nobody is near enough to hear." } else { "Heard by {listeners}." }
}

fn Player.set_sign(self, words: Text?) -> Text {
  shared_state.change(Present, (here, _) => here.set_sign(@name, words))
  if words is none { "Your sign is down." } else { "Your sign is up." }
}

// Tells the others who are in that place.
fn Player.tell(self, place: Place, text: Str) {
  _ = shared_state.change(Present, (here, tx) => here.tell(edit tx, @name, place, text))
}

fn rider_of(broom: Broom) -> Text? {
  shared_state.read(Present, here => here.riders.get(broom)?.name)
}

fn Player.trust_of(self, broom: Broom) -> Size {
  database.state().apprentice(@name).bond(broom).trust
}

// Frees the broom, once its spectators have been told how the ride ended.
fn Player.step_down(self, broom: Broom, story: Str) {
  claim before Paddock.dismount(_, name) { name == @name }

  @tell(:beside(broom), story)
  shared_state.change(Present, (here, _) => here.dismount(@name))
}
