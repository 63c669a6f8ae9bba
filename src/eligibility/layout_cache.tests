type Short = Int where 1 <= it <= 3
type Fill = List<(Short, Short)> where it.size <= 8

// The two boxes share a cache, and with so few shapes, fills often start alike.
test "a layout is the same as one made afresh, however little is remembered" (
  fills: List<(Bool, Fill)>,
) {
  var cache = LayoutCache(each(0, 10, max_blocks))
  for (is_long, fill) in fills + fills {
    inside = Sides(if is_long { 5 } else { 3 }, 3, 2)
    var cached = CachedLayout(inside), plain = Layout(inside)
    for (a, b) in fill {
      sides = Sides(a, b, 2)
      has_room = plain.has_room_for(sides)
      if has_room { plain.place(sides) }
      expect cache.place(edit cached, sides) == has_room
      expect cached.layout.placed == plain.placed
    }
  }
}

test "no more is remembered once the cache is full" {
  var cache = LayoutCache(20), cached = CachedLayout(Sides(9, 9, 9))
  for _ in 0..100 { expect cache.place(edit cached, Sides(1, 1, 1)) }
  expect 0 < cache.known.size < 10
}
