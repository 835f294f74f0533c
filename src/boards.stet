// The lists that a player can ask for.
import unicode
import ./habits { Prediction }
import ./herd { Broom }
import ./paddock { Paddock, Rider, Whereabouts }
import ./scores { Board, Scores }
import ./state { State }
import ./trust

const ranks_shown = 10
const trials_shown = 10
const habits_shown = 12
const guests_shown = 30

pub fn who(here: Paddock, viewer: Str) -> Text {
  roll = here.roll(viewer, guests_shown)
  var rows: List<List<Text>> = [["Apprentice", "Where", "Sign"]]
  for guest in roll.listed {
    rows.push([guest.name, describe(guest.whereabouts), guest.sign else ""])
  }

  var text = lined_up(rows)
  if roll.more > 0 { text.add("\nAnd {roll.more} more.") }
  text
}

fn describe(whereabouts: Whereabouts) -> Text {
  match whereabouts {
    :riding(broom) => "riding {broom.title}"
    :watching(broom) => "watching {broom.title}"
    :at_the_fence => "at the fence"
  }
}

pub fn brooms(state: State, riders: Map<Broom, Rider>, viewer: Str) -> Text {
  apprentice = state.apprentice(viewer)
  var rows: List<List<Text>> = [["Broom", "Stall", "Remembers", "Your trust", "Your best", "Notes"]]
  for broom in Broom.all {
    bond = apprentice.bond(broom)
    rows.push([
      broom.title,
      "{state.stall_of(broom)}",
      memory_of(broom),
      "{bond.trust} ({trust.standing(bond.trust).name})",
      "{bond.longest_ride}",
      match riders.get(broom) {
        some(Rider { name, kind: :ordinary }) => "out with {name}"
        some(Rider { name, kind: :trial }) => "on trial with {name}"
        none => "{broom.temper}"
      },
    ])
  }

  lined_up(rows)
}

fn memory_of(broom: Broom) -> Text {
  if broom.span == 0 { "totals only" } else { "last {broom.span.with_noun("lean", "leans")}" }
}

// The broom's surest habits. Of those that fit a ride, it acts on the one that's listed first.
// With `after`, only those that fit these leans are listed.
pub fn study(state: State, broom: Broom, rider: Str, after: Text?) -> Text {
  known = state.memories.habits_of(broom, :rider(rider)) + state.memories.habits_of(broom, :anyone)
  var readings = habits.readings(known)
  var warning = ""
  if after is some(leans) {
    warning = longer_patterns(broom, readings, leans)
    readings.retain(reading => leans.ends_with(reading.cue.pattern))
  }

  if readings.is_empty() {
    return "{broom.title} doesn't know what to expect of {rider} yet.{warning}"
  }

  readings.sort_with((one, other) => one.outranks(other))

  var rows: List<List<Text>> = [
    ["Habit", "Expects", "Sure", "L", "R", "F", "Catches", "Tricks from"],
  ]
  for reading in readings.first_items(habits_shown) { rows.push(habit_row(reading)) }
  var text = "{broom.title} bucks against the first of these that fits.\n{lined_up(rows)}"
  if readings.size > habits_shown {
    text.add("\nIt has {readings.size - habits_shown} more that it's no surer of.")
    text.add(" To narrow them: study {broom.name} {rider} after LEANS")
  }

  text + warning
}

// The leans given may not be the whole ride, and then a longer pattern could fit. If there's one,
// returns a line that says so, with a line break before it.
fn longer_patterns(broom: Broom, readings: [Prediction], leans: Str) -> Text {
  patterns = readings.map(reading => reading.cue.pattern[..])
  longer = patterns.filter(pattern => pattern.size > leans.size and pattern.ends_with(leans))
  longest = longer.map(pattern => pattern.size).max() else return ""
  advice = "If the ride has had more leans, give the last {longest}."
  "\n{broom.title} also knows longer patterns. {advice}"
}

fn habit_row(reading: Prediction) -> List<Text> {
  counts = reading.habit.counts()
  [
    reading.cue.describe(),
    reading.lean.name,
    "{reading.sureness().percent()}%",
    "{counts.left}",
    "{counts.right}",
    "{counts.forward}",
    "{reading.habit.catches}",
    reading.habit.tricks.map(trick => trick.teacher.title).join(", "),
  ]
}

pub fn ranks(state: State) -> Text {
  best = state.best_apprentices(ranks_shown)
  if best.is_empty() { return "Nobody has ridden yet." }
  var rows: List<List<Text>> = [["Apprentice", "Tamed", "Trust"]]
  for (name, apprentice) in best {
    rows.push([name, "{apprentice.tamed()} of {Broom.all.size}", "{apprentice.total_trust()}"])
  }

  lined_up(rows)
}

pub fn trials(scores: Scores, board: Board, viewer: Str) -> Text {
  var placings = scores.leaders(board, trials_shown)
  if placings.is_empty() { return "Nobody has a trial score here yet." }
  if scores.placing(board, viewer) is some(own) and own.place > trials_shown { placings.push(own) }

  columns: List<Broom> = if board is :totals { copy Broom.all } else { [] }
  heading: List<Text> = ["Place", "Apprentice", if board is :totals { "Total" } else { "Score" }]
  var rows = List<List<Text>>()
  rows.push(heading + columns.map(broom => Text(broom.title)))
  for placing in placings {
    card = placing.card
    row: List<Text> = ["{placing.place}", placing.rider, "{card.on_board(board).score}"]
    rows.push(row + columns.map(broom => best_or_dash(card.best(broom))))
  }

  lined_up(rows)
}

fn best_or_dash(score: Size) -> Text {
  if score == 0 { "-" } else { "{score}" }
}

fn lined_up(rows: [List<Text>]) -> Text { unicode.format_table(rows, []).trim_end() }
