// A slow, plain paddock, written from README.md and NOTES.md. It shares no code with the server,
// and the tests compare the two. A lean is a letter here, and a count is a string of them.

// In the order that the server lists them.
pub table Mount | title: Str | span: Int | stall: Int {
  clover        | "Clover"   | 0         | 1
  thistle       | "Thistle"  | 1         | 2
  sorrel        | "Sorrel"   | 1         | 3
  bramble       | "Bramble"  | 2         | 1
  nettle        | "Nettle"   | 3         | 3
  hemlock       | "Hemlock"  | 4         | 2
}

// `whose` is a rider's name, or "anyone". `heard` is each teacher's leans, the latest told last.
data Note {
  broom: Mount,
  whose: Text,
  pattern: Text,
  felt: Text = "",
  heard: List<(Mount, Text)> = [],
  catches: Int = 0,
}

fn Note.leans(self) -> Text { @felt + @heard.map(((_, leans)) => leans).join("") }

fn Note.expected(self) -> Text? {
  leans = @leans()
  letters: List<Text> = ["L", "R", "F"]
  letters.first_where(
    it => letters.all(other => other == it or leans.count(it) > leans.count(other))
  )
}

// With counts this small, two different fractions never round to the same float.
fn Note.rank(self) -> (F64, Int, Bool) {
  leans = @leans()
  sureness =
    F64(leans.count(@expected() else panic("it expects nothing")) + 2) / F64(leans.size + 6)
  (sureness, @pattern.size, @whose != "anyone")
}

fn Note.occasion(self) -> Text {
  if @pattern == "" { "at any time" } else { "after {@pattern}" }
}

table word(letter: Str) -> Str {
  "L"  => "left"
  "R"  => "right"
  else => "forward"
}

fn tally(leans: Str) -> Text { "{leans.count("L")} {leans.count("R")} {leans.count("F")}" }

// A catch, with the note as it stood just before.
data Catch { tick: Int, lean: Text, note: Note }

pub type Model {
  notes: List<Note> = [],
  stalls: List<Int> = Mount.all.map(broom => broom.stall),
  trust: Map<(Text, Mount), Int> = Map(),
  pub readonly trials: Scorebook = Scorebook {},
}

pub fn Model.new() -> Model { Model {} }

// `score`, `replay` and `shed` are the lines to expect, with single spaces between their words.
pub data Outcome {
  ticks: Int,
  has_fallen: Bool,
  score: List<Text>,
  replay: List<Text>,
  shed: List<Text>,
}

pub fn Model.allows_trial(self, broom: Mount, rider: Str) -> Bool {
  (@trust.get((rider, broom)) else 0) >= 3
}

// Leans until the ride is over, or else dismounts after the last letter.
pub fn Model.ride(edit self, broom: Mount, rider: Str, letters: Str, is_trial: Bool) -> Outcome {
  trust = @trust.get((rider, broom)) else 0
  full_grip = if is_trial { 3 } else if trust >= 10 { 5 } else if trust >= 3 { 4 } else { 3 }
  var grip = full_grip, clean = 0, ticks = 0, catches = List<Catch>()
  var replay: List<Text> = [
    "--- Replay: {rider} on {broom.title} {if is_trial { "(trial) " } else { "" }}---",
    "tick lean expected L R F counted for",
  ]
  while grip > 0 and ticks < min(letters.size, 40) {
    (earlier, lean) = (letters[..ticks], letters[ticks..ticks + 1])
    used = @tick(broom, rider, earlier, lean)
    ticks += 1
    replay.append(rows(ticks, lean, used))
    if used is some(note) and note.expected() == lean {
      catches.push(Catch { tick: ticks, lean, note })
      grip -= 1
      clean = 0
    } else {
      clean += 1
      if clean % 5 == 0 { grip = min(grip + 1, full_grip) }
    }
  }

  has_fallen = grip == 0
  if has_fallen { replay.append(verdict(broom, rider, catches)) }
  stayed_on = if has_fallen { ticks - 1 } else { ticks }
  @trust[(rider, broom)] = trust + stayed_on / 10
  score: List<Text> = if is_trial and ticks > 0 {
    [@trials.add(rider, broom, stayed_on)]
  } else {
    []
  }

  Outcome { ticks, has_fallen, score, replay, shed: @go_to_shed(broom, rider) }
}

// Counts a lean, and returns the note that the broom had acted on.
fn Model.tick(edit self, broom: Mount, rider: Str, earlier: Str, lean: Str) -> Note? {
  for size in 0..=min(broom.span, earlier.size) {
    for whose in [rider, "anyone"] { _ = @open(broom, whose, earlier.last_bytes(size)) }
  }

  fitting = List.filled_by(@notes.size, at => at).filter(at => {
    note = @notes[at]
    note.broom == broom and [rider, "anyone"].has(note.whose) and earlier.ends_with(note.pattern)
  })

  best =
    copy fitting.filter(at => @notes[at].expected() is not none).max_by(at => @notes[at].rank())
  used = best.map(at => copy @notes[at])
  if best is some(at) and @notes[at].expected() == lean { @notes[at].catches += 1 }
  for at in fitting { @notes[at].felt.add(lean) }
  used
}

// Returns where a note is, and starts it if it's new.
fn Model.open(edit self, broom: Mount, whose: Str, pattern: Str) -> Int {
  @notes.find_where(it => it.broom == broom and it.whose == whose and it.pattern == pattern) else {
    @notes.push(Note { broom, whose, pattern })
    return @notes.size - 1
  }
}

fn rows(tick: Int, lean: Str, used: Note?) -> List<Text> {
  note = used else return ["{tick} {word(lean)} -"]
  expected = note.expected() else panic("it was acted on")
  buck = "{word(expected)}{if expected == lean { " !!" } else { "" }}"
  ["{tick} {word(lean)} {buck} {tally(note.leans())} {note.whose} {note.occasion()}"]
    + note.heard.map(((teacher, leans)) => {
      "{tally(leans)} of those came from {teacher.title}'s trick"
    })
}

fn alike(catches: [Catch], sample: Catch) -> List<Catch> {
  catches.filter(it => it.lean == sample.lean and it.note.pattern == sample.note.pattern)
}

fn verdict(broom: Mount, rider: Str, catches: [Catch]) -> List<Text> {
  last = catches.max_by(it => (alike(catches, it).size, it.tick)) else panic("a fall is a catch")
  ticks = alike(catches, last).map(it => "{it.tick}")
  when = "{if ticks.size == 1 { "tick" } else { "ticks" }} {ticks.join(", ")}"
  who = if last.note.whose == "anyone" { "riders in general" } else { rider }
  leans = last.note.leans()
  record = "{leans.count(last.lean)} of {leans.size.with_noun("time", "times")}"
  [
    "What gave {rider} away: leaning {word(last.lean)} {last.note.occasion()}, caught on {when}.",
    "By then {broom.title} knew that {who} had done so {record}.",
  ]
}

// Returns the lines about the shed.
pub fn Model.swap(edit self, one: Mount, other: Mount, rider: Str) -> List<Text> {
  if @stalls[Int(one)] == @stalls[Int(other)] { return [] }
  @stalls.swap(Int(one), Int(other))
  @go_to_shed(one, rider) + @go_to_shed(other, rider)
}

fn Model.go_to_shed(edit self, broom: Mount, rider: Str) -> List<Text> {
  mate = Mount.all.first_where(it => it != broom and @stalls[Int(it)] == @stalls[Int(broom)])
    else panic("a stall holds two")
  var lines = List<Text>()
  for (teacher, learner) in [(broom, mate), (mate, broom)] {
    for whose in [rider, "anyone"] {
      tricks = @notes
        .filter(it => it.broom == teacher and it.whose == whose and it.catches > 0)
        .sorted_by(it => (-it.catches, -it.pattern.size, it.pattern[..]))
      for trick in tricks.first_items(2) {
        at = @open(learner, whose, trick.pattern)
        edit heard = @notes[at].heard
        if not heard.any(((from, _)) => from == teacher) {
          lesson =
            "watch {whose} {trick.occasion()} ({trick.catches.with_noun("catch", "catches")})"
          lines.push("In the shed, {teacher.title} shows {learner.title} a trick: {lesson}.")
        }

        heard.retain(((from, _)) => from != teacher)
        heard.push((teacher, trick.felt))
      }
    }
  }

  lines
}

// ## Studies

// The broom's notes about this rider or anyone which favor a lean.
fn Model.hunches(self, broom: Mount, rider: Str) -> List<Note> {
  @notes.filter(it => {
    it.broom == broom and [rider, "anyone"].has(it.whose) and it.expected() is not none
  })
}

// The habit that the broom would act on after a whole ride of these leans, and what it expects.
pub fn Model.expectation(self, broom: Mount, rider: Str, ride: Str) -> Text? {
  fitting = @hunches(broom, rider).filter(it => ride.ends_with(it.pattern))
  note = try fitting.max_by(it => it.rank())
  "{note.whose} {note.occasion()} {word(try note.expected())}"
}

// The number in the warning that ends a study after these leans.
pub fn Model.leans_wanted(self, broom: Mount, rider: Str, given: Str) -> Int? {
  var longest = 0
  for note in @hunches(broom, rider) {
    if note.pattern.ends_with(given) { longest = max(longest, note.pattern.size) }
  }

  if longest > given.size { longest } else { none }
}

// ## Trials

pub data Trial { rider: Text, broom: Mount, score: Int }

// Every scored trial, oldest first.
pub data Scorebook { trials: List<Trial> = [] }

// Returns the line that tells the score.
pub fn Scorebook.add(edit self, rider: Str, broom: Mount, score: Int) -> Text {
  unbeaten = @trials.filter(it => it.broom == broom and it.score >= score)
  var line = "{rider} scores {score} in a trial on {broom.title}."
  if unbeaten.is_empty() {
    line.add(" A paddock record!")
  } else if not unbeaten.any(it => it.rider == rider) {
    line.add(" A personal best!")
  }

  @trials.push(Trial { rider, broom, score })
  line
}

fn sum_of_bests(trials: [Trial], rider: Str, brooms: [Mount]) -> Int {
  brooms.sum(broom => {
    trials.filter(it => it.rider == rider and it.broom == broom).map(it => it.score).max() else 0
  })
}

// Returns the rows of the board for one broom, or for all six.
pub fn Scorebook.board(self, brooms: [Mount], viewer: Str) -> List<Text> {
  var entries = List<(Int, Int, Text)>()
  for rider in Set.of(@trials.filter(it => brooms.has(it.broom)).map(it => it.rider)) {
    total = sum_of_bests(@trials, rider, brooms)
    var trials_taken = 0
    while sum_of_bests(@trials[..trials_taken], rider, brooms) < total { trials_taken += 1 }
    entries.push((-total, trials_taken, rider))
  }

  var lines = List<Text>()
  for at, (negated, _, rider) in entries.sorted() {
    if at >= 10 and rider != viewer { continue }
    var line = "{at + 1} {rider} {-negated}"
    for broom in brooms {
      best = sum_of_bests(@trials, rider, [broom])
      if brooms.size > 1 {
        line.add(if best == 0 { " -" } else { " {best}" })
      }
    }

    lines.push(line)
  }

  lines
}

// ## Arrivals

// One address's arrivals, as the seconds that it has saved up. Each arrival costs 30.
pub data Allowance { seconds: Int = 60 * 30 }

pub fn Allowance.pass(edit self, seconds: Int) { @seconds = min(@seconds + seconds, 60 * 30) }

pub fn Allowance.arrive(edit self) -> Bool {
  if @seconds < 30 { return false }
  @seconds -= 30
  true
}

// ## Who is here

// `doing` is "riding", "watching" or "at", and `place` is a broom's title or "the fence".
pub data Person {
  name: Text,
  doing: Text = "at",
  place: Text = "the fence",
  is_on_trial: Bool = false,
  sign: Text = "",
}

pub data Crowd { people: Map<Text, Person> = Map() }

// A rider can't go to another broom, and nobody can mount one that's being ridden.
pub fn Crowd.go(edit self, name: Str, doing: Str, broom: Mount, is_trial: Bool = false) {
  is_taken = @people.any((_, it) => it.doing == "riding" and it.place == broom.title)
  if @people[name].doing == "riding" or (doing == "riding" and is_taken) { return }
  @people[name] = Person { ..@people[name], doing, place: broom.title, is_on_trial: is_trial }
}

pub fn Crowd.stop(edit self, name: Str, doing: Str) {
  if @people[name].doing == doing { @people[name] = Person { name, sign: @people[name].sign } }
}

// Returns the rows of `who`, for a crowd of up to 30.
pub fn Crowd.who(self, viewer: Str) -> List<Text> {
  by_name = @people.values().sorted_by(it => it.name)
  in_order = by_name.filter(it => it.doing == "riding") + by_name.filter(it => it.doing != "riding")
  in_order.map(it => {
    sign = if @people[viewer].is_on_trial and it.name != viewer { "" } else { it.sign }
    Text("{it.name} {it.doing} {it.place} {sign}".trim())
  })
}
