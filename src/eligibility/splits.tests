import ./parcels { Carton }
import ./samples { bar, carton, cube, ground, holding, item }
import ./sides { Millimeters, Sides }

// Returns how many items go in each parcel.
fn counts(items: [Item]) -> List<Int>? {
  service = ground()
  original_box = carton(2000, 300, 300)
  boxes = [carton(200, 100, 100)]
  measured = items.map(each => Item { ..each, sides: each.sides else Sides(1, 1, 1) })
  best_split(Job { service, boxes, original_box }, measured)
    ?.map(packed => packed.parcel.items.size)
}

test "items stay together if they can" { expect counts([cube("a", 100), cube("b", 100)]) == [2] }

test "items are divided by room" {
  expect counts([cube("a", 100), cube("b", 100), cube("c", 100)]) == [2, 1]
}

// In these two, taking the items as they're listed would need three parcels.
test "items are divided by weight, heaviest first" {
  expect counts([item("a", 8000), item("b", 8000), item("c", 12_000), item("d", 12_000)]) == [2, 2]
}

test "items are divided by allowance, largest share first" {
  items = [
    holding("lithium", 40),
    holding("lithium", 40),
    holding("lithium", 60),
    holding("lithium", 60),
  ]
  expect counts(items) == [2, 2]
}

test "an item's share is of the allowance that it comes closest to using up" {
  var kit = holding("lithium", 50)
  kit.contents["aerosol"] = 100
  kit.contents["food"] = 9999
  expect largest_share(ground(), kit) == 500_000_000
}

test "goods that can't travel together are parted" {
  expect counts([holding("aerosol", 1), holding("lithium", 1), holding("aerosol", 1)]) == [2, 1]
}

test "an item is never divided" {
  expect counts([cube("a", 10), each(holding("lithium", 101), item("b", 20_001), cube("c", 101))])
    is none
}

fn chosen_boxes(boxes: [Carton], items: [Item]) -> Text {
  service = ground()
  original_box = carton(2000, 300, 300)
  split = best_split(Job { service, boxes, original_box }, items) else return "none"
  split.map(packed => packed.parcel.box.name).sorted().join(" ")
}

// Either light bar can go with the heavy one, but all three weigh too much. Taking the bulkiest
// first pairs it with the longer one, and taking the heaviest first with the shorter.
fn three_bars(heavy_length: Millimeters) -> List<Item> {
  [bar("heavy", heavy_length, 12_000), bar("longer", 300, 5000), bar("shorter", 200, 6000)]
}

test "fewer oversize parcels are preferred, even in larger boxes" {
  boxes = [carton(700, 100, 100), carton(600, 150, 150)]
  expect chosen_boxes(boxes, three_bars(400)) == "600x150x150 600x150x150"
}

test "smaller boxes are preferred, whichever order finds them" {
  expect chosen_boxes([carton(200, 100, 100), carton(600, 100, 100)], three_bars(300))
    == "200x100x100 600x100x100"
  expect chosen_boxes([carton(500, 100, 100), carton(600, 150, 150)], three_bars(300))
    == "500x100x100 500x100x100"
}

test "fewer parcels are preferred, even if they're oversize" {
  boxes = [carton(400, 100, 100), carton(700, 100, 100)]
  items = [bar("a", 100, 8000), bar("b", 100, 8000), bar("c", 400, 12_000), bar("d", 400, 12_000)]
  expect chosen_boxes(boxes, items) == "700x100x100 700x100x100"
}
