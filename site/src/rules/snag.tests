import ./grammar { readings }
import ./model { every_order, tiles }

test "there's a snag exactly when there's no reading" {
  for order in every_order(tiles("THE ROSE TURNS GOLD NEAR OLD")) {
    expect (find_snag(order) is none) == not readings(order).is_empty()
  }
}
