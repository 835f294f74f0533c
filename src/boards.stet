// The lists that a player can ask for.
import ./herd { Broom }
import ./state { State }

pub fn brooms(state: State, riders: Map<Broom, Text>) -> Text {
  var lines: List<Text> = ["Broom    Stall  Remembers     Notes"]
  for broom in Broom.all {
    stall = "{state.stall_of(broom)}".pad_end(7)
    doing = if riders.get(broom) is some(rider) { "out with {rider}" } else { "{broom.temper}" }
    lines.push("{broom.title.pad_end(9)}{stall}{memory_of(broom).pad_end(14)}{doing}")
  }

  lines.join("\n")
}

fn memory_of(broom: Broom) -> Text {
  if broom.span == 0 { "totals only" } else { "last {broom.span.with_noun("lean", "leans")}" }
}
