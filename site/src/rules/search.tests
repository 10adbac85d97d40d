import ./model { every_order, model_readings, tiles }

test "the search finds just the orders that the model can read" {
  hand = tiles("THE ROSE TURNS GOLD NEAR OLD")
  expect sentences(hand) == every_order(hand).filter(order => not model_readings(order).is_empty())
}
