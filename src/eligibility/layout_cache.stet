// Remembers the layouts that a search has made. Each band of each service fills a box with much the
// same items in the same order, and laying them out takes the longest.
import ./layout { Layout }
import ./sides { Sides }

// That's about 50 MB. Beyond it, layouts are made and not remembered.
const max_blocks = 1_000_000

internal type LayoutCache {
  // Each key is a box's inside, a layout's number and the next item. None means it has no room.
  known: Map<(Sides, Size, Sides), CachedLayout?>,
  spare_blocks: Int,
}

// An empty layout's number is 0, and one that isn't remembered has none.
internal type CachedLayout { layout: Frozen<Layout>, number: Size? }

internal fn LayoutCache.new(spare_blocks: Int = max_blocks) -> LayoutCache {
  LayoutCache { known: Map(), spare_blocks }
}

internal fn CachedLayout.new(inside: Sides) -> CachedLayout {
  CachedLayout { layout: Frozen.of(Layout(inside)), number: 0 }
}

// Returns false, and leaves the layout as it was, if it has no room.
internal fn LayoutCache.place(edit self, edit cached: CachedLayout, sides: Sides) -> Bool {
  claim never panics

  number = cached.number else return cached.place(sides)
  key = (cached.layout.inside, number, sides)
  if @known.get(key) is some(known) {
    cached = copy known else return false
    return true
  }

  has_room = cached.place(sides)
  if @spare_blocks > 0 {
    if has_room { cached.number = @known.size + 1 }
    @known[key] = if has_room { cached } else { none }
    @spare_blocks -= if has_room { cached.layout.block_count() } else { 1 }
  }

  has_room
}

fn CachedLayout.place(edit self, sides: Sides) -> Bool {
  if not @layout.has_room_for(sides) { return false }
  @layout.edit_value((edit layout) => layout.place(sides))
  @number = none
  true
}
