test "the cheapest effect counts its own lines, and the earlier one wins a tie" {
  line = line_cost(:ignored)
  expect cheapest_effect(_ => 0) == (no_effect, 0)
  expect cheapest_effect(effect => if effect == no_effect { line } else { 0 }) == (no_effect, line)
  expect cheapest_effect(effect => if effect == no_effect { line + 1 } else { 0 }) == (1, line)
}

test "an effect that won't do is never chosen" {
  expect cheapest_effect(effect => if effect == 5 { 0 } else { none }) == (5, effects[5].cost())
  expect cheapest_effect(_ => none) is none
}
