import ./seats { row_of }

test "a deal seats eight different people, with the sister in row two" (seed: Int) {
  night = deal(seed)
  expect Set.of(night.seating).size == seat_count and night.seat_of(:you) == you
  expect row_of(night.seat_of(:anjali)) == 2 and night.seating.has(:priya)
  expect Ride(night).ending() is none and deal(seed) == night
}

// The page deals until it finds a fair night, so they mustn't be rare.
test "at least a third of deals are fair, and some aren't" {
  set_time_limit(120s)
  var fair = 0
  for seed in 0..18 {
    if is_fair(deal(seed)) { fair += 1 }
  }

  expect 6 <= fair < 18
}
