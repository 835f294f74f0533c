// The server against the plain model in src/model.tests.
import random
import server/scenarios { close, wait }
import ../habits { Lean }
import ../model { Crowd, Model, Mount, Person }
import ./players { join, mount_and_lean, qualify, ride, send, with_server }
import ./replies { longer_patterns, rows_of, shed_lines, single_spaced }

with scenarios

// These leans, and every ride of up to five that ends in them. No pattern is that long.
fn rides_ending_in(latest: Str) -> List<Text> {
  if latest.size == 5 { return [latest] }
  [Text(latest)] + Lean.all.flat_map(lean => rides_ending_in(lean.letter + latest))
}

test "each broom remembers as many leans as the model's does" {
  with_server(() => {
    join(["ann"])
    broom = each(Mount.all)
    _ = ride("ann", broom.name, "llrfl", then: "off")
    study = send("ann", "study {broom.name} after llrf")
    for size in 1..=4 {
      expect study.contains("ann after {"LLRF".last_bytes(size)} ") == (size <= broom.span)
    }
  })
}

// A new paddock's first rides are much alike, so this plays a long evening from a seed.
test "every replay and every trick is what a plain model gives" (seed: u64) {
  with_server(() => {
    var dice = random.new(seed), model = Model()
    names: List<Str> = ["ann", "bo"]
    join(names)
    for _ in 0..32 {
      wait(1s)
      (name, broom) = (names[dice.below(2)], Mount.all[dice.below(6)])
      if dice.below(4) == 0 {
        other = Mount.all[dice.below(6)]
        told = send(name, "swap {broom.name} {other.name}")
        expect shed_lines(told) == model.swap(broom, other, name)
        continue
      }

      // A routine gives the broom something to learn, and a long one is as good as dice.
      routine = List.filled_by(1 + dice.below(20), _ => Lean.all[dice.below(3)].letter).join("")
      letters = routine.repeat(60).first_bytes(1 + dice.below(60))
      outcome = model.ride(broom, name, letters, is_trial: false)
      told = ride(name, broom.name, letters.first_bytes(outcome.ticks), then: "off")
      replay = send(name, "replay")
      expect single_spaced(replay) == outcome.replay
      expect told.contains(replay) == outcome.has_fallen
      expect shed_lines(told) == outcome.shed
    }
  })
}

test "a study with no warning shows first what's expected after any ride that ends so" (seed: u64) {
  with_server(() => {
    var dice = random.new(seed), model = Model()
    (names, stall) = (["ann", "bo"], each([Mount.thistle, :hemlock], [Mount.clover, :bramble]))
    join(names)
    for _ in 0..8 {
      (name, broom) = (names[dice.below(2)], stall[dice.below(2)])
      routine = List.filled_by(1 + dice.below(6), _ => Lean.all[dice.below(3)].letter).join("")
      letters = routine.repeat(20).first_bytes(1 + dice.below(20))
      outcome = model.ride(broom, name, letters, is_trial: false)
      _ = ride(name, broom.name, letters.first_bytes(outcome.ticks), then: "off")
    }

    for _ in 0..20 {
      (name, broom) = (names[dice.below(2)], stall[dice.below(2)])
      given = List.filled_by(1 + dice.below(4), _ => Lean.all[dice.below(3)].letter).join("")
      study = send("bo", "study {broom.name} {name} after {given}")
      if not study.contains("longer patterns") {
        first_row = rows_of(study).get(1)
        for whole in rides_ending_in(given) {
          match model.expectation(broom, name, whole) {
            some(expected) => expect first_row?.starts_with("{expected} ") == true
            none => expect study == "{broom.title} doesn't know what to expect of {name} yet.\n"
          }
        }
      }

      match model.leans_wanted(broom, name, given) {
        some(size) => expect study.ends_with("\n{longer_patterns(broom.title, size)}\n")
        none => expect not study.contains("longer patterns")
      }
    }
  })
}

test "every trial, score and board is what a plain model gives" (seed: u64) {
  with_server(() => {
    var dice = random.new(seed), model = Model()
    names: List<Str> = ["ann", "bo"]
    join(names)
    for name in names {
      qualify(name)
      _ = model.ride(:clover, name, "LRF".repeat(10), is_trial: false)
    }

    for _ in 0..24 {
      wait(1s)
      (name, broom) = (names[dice.below(2)], [Mount.clover, :thistle][dice.below(2)])
      var is_trial = dice.below(4) > 0
      if is_trial and not model.allows_trial(broom, name) {
        expect send(name, "trial {broom.name}").contains("doesn't trust you enough")
        is_trial = false
      }

      size = [1, 3, 3, 6, 12, 40][dice.below(6)]
      letters = List.filled_by(size, _ => Lean.all[dice.below(3)].letter).join("")
      outcome = model.ride(broom, name, letters, is_trial)
      mount = "{if is_trial { "trial" } else { "ride" }} {broom.name}"
      told = mount_and_lean(name, mount, letters.first_bytes(outcome.ticks), then: "off")
      expect told.lines().map(line => copy line).filter(line => line.contains(" scores "))
        == outcome.score
      expect single_spaced(send(name, "replay")) == outcome.replay
      expect shed_lines(told) == outcome.shed
      expect rows_of(send(name, "trials {broom.name}")) == model.trials.board([broom], name)
      expect rows_of(send(name, "trials")) == model.trials.board(Mount.all, name)
    }
  })
}

test "whoever comes, moves, signs or goes, who is what a plain model gives" (seed: u64) {
  with_server(() => {
    var dice = random.new(seed), crowd = Crowd {}
    names: List<Str> = ["bo", "ann", "a1", "cy"]
    for name in names {
      join([name])
      qualify(name)
      close(name)
    }

    // These take under 20 seconds in all, so no trial runs out of time.
    for step in 0..30 {
      (name, broom) = (names[dice.below(4)], Mount.all[dice.below(2)])
      if not crowd.people.has(name) {
        join([name])
        crowd.people[name] = Person { name }
      }

      match dice.below(8) {
        0 => {
          _ = send(name, "ride {broom.name}")
          crowd.go(name, "riding", broom)
        }
        1 => {
          _ = send(name, "trial clover")
          crowd.go(name, "riding", :clover, is_trial: true)
        }
        2 => {
          _ = send(name, "watch {broom.name}")
          crowd.go(name, "watching", broom)
        }
        3 => {
          _ = send(name, "off")
          crowd.stop(name, "riding")
        }
        4 => {
          _ = send(name, "unwatch")
          crowd.stop(name, "watching")
        }
        5 => {
          close(name)
          _ = crowd.people.swap_remove(name)
        }
        else => {
          words = if dice.below(4) == 0 { "" } else { "step {step}" }
          _ = send(name, "sign {words}")
          crowd.people[name].sign = words
        }
      }

      viewer = names[dice.below(4)]
      if crowd.people.has(viewer) { expect rows_of(send(viewer, "who")) == crowd.who(viewer) }
    }
  })
}
