import ./samples { carton, cube, ground, holding, item }
import ./sides { Sides }

// Returns how many items go in each parcel.
fn counts(items: [Item]) -> List<Int>? {
  service = ground()
  original_box = carton(2000, 300, 300)
  boxes = [carton(200, 100, 100)]
  measured = items.map(each => Item { ..each, sides: each.sides else Sides(1, 1, 1) })
  best_split(Job { service, boxes, original_box }, measured)
    ?.map(packed => packed.parcel.items.size)
}

test "items stay together if they can" { expect counts([cube("a", 100), cube("b", 100)]) == [2] }

test "items are divided by room" {
  expect counts([cube("a", 100), cube("b", 100), cube("c", 100)]) == [2, 1]
}

// In these two, taking the items as they're listed would need three parcels.
test "items are divided by weight, heaviest first" {
  expect counts([item("a", 8000), item("b", 8000), item("c", 12_000), item("d", 12_000)]) == [2, 2]
}

test "items are divided by allowance, largest share first" {
  items = [
    holding("lithium", 40),
    holding("lithium", 40),
    holding("lithium", 60),
    holding("lithium", 60),
  ]
  expect counts(items) == [2, 2]
}

test "goods that can't travel together are parted" {
  expect counts([holding("aerosol", 1), holding("lithium", 1), holding("aerosol", 1)]) == [2, 1]
}

test "an item is never divided" {
  expect counts([cube("a", 10), each(holding("lithium", 101), item("b", 20_001), cube("c", 101))])
    is none
}
