fn how_many_fit(item: Sides, inside: Sides) -> Int {
  var layout = Layout(inside)
  while layout.has_room_for(item) { layout.place(item) }
  layout.placed.size
}

test how_many_fit {
  Sides(10, 20, 30), Sides(30, 10, 20) => 1
  Sides(10, 20, 31), Sides(30, 10, 20) => 0
  Sides(10, 10, 10), Sides(50, 40, 39) => 60
  Sides(30, 20, 10), Sides(40, 30, 30) => 6
  Sides(20, 10, 10), Sides(30, 20, 10) => 3
}

test "the first item is turned to make room for the second, and the rest of the box is still used" {
  var layout = Layout(Sides(300, 200, 100))
  for sides in [
    Sides(200, 150, 100),
    Sides(250, 50, 50),
    Sides(150, 100, 100),
    Sides(300, 50, 50),
  ] {
    expect layout.has_room_for(sides)
    layout.place(sides)
  }
}

type Short = Int where 1 <= it <= 4

fn cells(block: Block) -> List<(Int, Int, Int)> {
  var all = List<(Int, Int, Int)>()
  for x in block.x.start..block.x.end {
    for y in block.y.start..block.y.end {
      for z in block.z.start..block.z.end { all.push((x, y, z)) }
    }
  }

  all
}

test "each cell of the box is used once, and no empty one is lost" (
  items: List<(Short, Short, Short)>,
) {
  var layout = Layout(Sides(6, 5, 4))
  for (a, b, c) in items {
    if layout.has_room_for(Sides(a, b, c)) { layout.place(Sides(a, b, c)) }
  }

  while layout.has_room_for(Sides(1, 1, 1)) { layout.place(Sides(1, 1, 1)) }
  used = layout.placed.flat_map(block => cells(block))
  expect used.size == 120 and Set.of(used).size == 120
  expect used.all(((x, y, z)) => x < 6 and y < 5 and z < 4)
}

test "no space is kept that lies within another" (items: List<(Short, Short, Short)>) {
  var layout = Layout(Sides(9, 8, 7))
  for (a, b, c) in items {
    if layout.has_room_for(Sides(a, b, c)) { layout.place(Sides(a, b, c)) }
    expect layout.spaces.all(space => layout.spaces.count(other => other.contains(space)) == 1)
  }
}
