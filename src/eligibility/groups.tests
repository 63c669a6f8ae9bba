import ./samples { carton, cube, ground, holding, item, names }

// Offers each item in turn to one group, and describes the parcel that results.
fn fill(boxes: [Carton], items: [Item]) -> Text {
  service = ground()
  original_box = carton(300, 200, 200)
  job = Job { service, boxes, original_box }
  var group = Group.start(job, items[0]) else return "no box"
  for next in items[1..] { _ = group.add(job, next) }
  parcel = group.packed(job).parcel
  "{parcel.box.name}: {names(parcel.items)}"
}

test "the smallest box that holds everything is chosen" {
  boxes = [carton(300, 100, 100), carton(200, 100, 100), carton(150, 100, 100)]
  expect fill(boxes, [cube("a", 100)]) == "150x100x100: a"
  expect fill(boxes, [cube("a", 100), cube("b", 100)]) == "200x100x100: a,b"
  expect fill(boxes, [cube("a", 100), cube("b", 101), cube("c", 100)]) == "200x100x100: a,c"
}

test "a standard box is preferred to a smaller oversize one" {
  expect fill([carton(700, 100, 100), carton(400, 200, 200)], [cube("a", 100)]) == "400x200x200: a"
}

test "a box's walls, weight and strength count" {
  small = carton(200, 100, 100)
  box = each(
    Carton { ..small, wall: 1 },
    Carton { ..small, grams: 19_901 },
    Carton { ..small, max_load_grams: 99 },
  )
  expect fill([box], [cube("a", 100)]) == "no box"
}

test "an unmeasured item needs all the room that it had" {
  expect fill([carton(299, 200, 200)], [item("a", 1)]) == "no box"
  expect fill([carton(299, 200, 200), carton(200, 300, 200)], [item("a", 1)]) == "200x300x200: a"
}

test "an item that would break a limit is left out" {
  items = [
    holding("lithium", 60),
    holding("aerosol", 1),
    holding("lithium", 41),
    item("anvil", 19_901),
    holding("food", 1),
  ]
  expect fill([carton(300, 200, 200)], items) == "300x200x200: lithium,food"
}
