test "an order is the best once its climb and its minutes meet the floor, whatever its steps" {
  found = Cost { climbed: 100, state_minutes: 20, state_steps: 4 }
  expect certainty_of(found, floor: Cost { ..found, climbed: 99 }) == :unsure
  expect certainty_of(found, floor: Cost { ..found, state_minutes: 19 }) == :least_climb
  expect certainty_of(found, floor: Cost { ..found, state_steps: 2 }) == :best_order
}

test "several orders are only as sure as the least sure of them" {
  expect weakest([:best_order, :unsure, :least_climb]) == :unsure
  expect weakest([:best_order, :least_climb]) == :least_climb
  expect weakest([:best_order]) == :best_order
}
