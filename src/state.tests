fn is_allowed(before: State, after: State) -> Bool {
  var tx = saved_state.fake_tx("", Moment.epoch())
  saved_state.run_rules(before, after, edit tx)
  tx.broken_rule is none
}

fn with_trust(trust: Size) -> State {
  var state = State {}
  state.apprentices.put("ann", Apprentice { bonds: Map.of_pairs([("nettle", Bond { trust })]) })
  state
}

test "a change that takes trust away is refused" {
  expect is_allowed(with_trust(2), with_trust(3))
  expect not is_allowed(with_trust(2), with_trust(1))
  expect not is_allowed(with_trust(2), State {})
}
