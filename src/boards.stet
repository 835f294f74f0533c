// The lists that a player can ask for.
import unicode
import ./herd { Broom }
import ./state { State }
import ./trust

const ranks_shown = 10

pub fn brooms(state: State, riders: Map<Broom, Text>, viewer: Str) -> Text {
  apprentice = state.apprentice(viewer)
  var rows: List<List<Text>> = [["Broom", "Stall", "Remembers", "Your trust", "Your best", "Notes"]]
  for broom in Broom.all {
    bond = apprentice.bond(broom)
    rows.push([
      broom.title,
      "{state.stall_of(broom)}",
      memory_of(broom),
      "{bond.trust} ({trust.standing(bond.trust).name})",
      "{bond.longest_ride}",
      if riders.get(broom) is some(rider) { "out with {rider}" } else { "{broom.temper}" },
    ])
  }

  lined_up(rows)
}

fn memory_of(broom: Broom) -> Text {
  if broom.span == 0 { "totals only" } else { "last {broom.span.with_noun("lean", "leans")}" }
}

pub fn ranks(state: State) -> Text {
  best = state.best_apprentices(ranks_shown)
  if best.is_empty() { return "Nobody has ridden yet." }
  var rows: List<List<Text>> = [["Apprentice", "Tamed", "Trust"]]
  for (name, apprentice) in best {
    rows.push([name, "{apprentice.tamed()} of {Broom.all.size}", "{apprentice.total_trust()}"])
  }

  lined_up(rows)
}

fn lined_up(rows: [List<Text>]) -> Text { unicode.format_table(rows, []).trim_end() }
