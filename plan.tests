import ./grid { Grid }

// This counts a hat and its twin as one.
fn terms_at(places: [F64]) -> Int {
  spots = places.map(place => Spot.at(place, 5))
  plan = Plan.new(Corrections.new(Grid.new(places.size, 5)), 5, spots)
  1 + plan.root_children.size + plan.batches.sum(batch => Int(batch.count))
}

test "a question off the grid lines has a term for each way to choose its levels" {
  expect terms_at(List.filled(8, 0.3)) == 1287
}

test "with every slider at its middle, only single edge hats are left" {
  expect terms_at(List.filled(8, 16.0)) == 1 + 8 * 5
}
