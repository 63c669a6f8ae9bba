// What the packing staff supply: boxes, and the items that go in them.
import json { Json }
import ./rules
import ./sides { Sides }

// With this many items at most, a parcel's total weight or amount stays within an Int.
pub const max_items = 1_000_000_000

// The upper limit is a thousand tonnes.
pub type Grams = Int where 0 <= it <= 1_000_000_000
pub type Thickness = Int where 0 <= it <= 1_000_000

// The name of a class of goods, and a quantity of it in whatever unit the carriers limit it by.
pub type Goods = Text
pub type Amount = Int where 1 <= it <= 1_000_000_000

pub data Carton is Json {
  name: Text,
  sides: Sides,  // These are measured on the outside, as a carrier does.
  wall: Thickness = 0,
  grams: Grams = 0,
  max_load_grams: Grams? = none,
} where 2 * wall < sides.shortest, "the walls leave no room inside"

pub data Item is Json {
  name: Text,
  grams: Grams,
  sides: Sides? = none,
  contents: Map<Goods, Amount> = Map(),  // Ordinary goods aren't listed.
}

pub data Parcel is Json { box: Carton, items: List<Item> }
  where items.size > 0, "a parcel needs at least one item",
    items.size <= max_items, "a parcel has too many items"

// The items may be nested or lie diagonally, or a size may be mistyped. Suggestions can't rely on
// such sides, and verdicts don't need them.
// This doesn't look for an arrangement, because the packer may have one that a search would miss.
pub fn Parcel.items_seem_too_large(self) -> Bool {
  claim result == not rules.is_large_enough(@box, @items)

  inside = @box.inside()
  var free_volume = inside.volume()
  for item in @items {
    sides = item.sides else continue
    if not sides.fits_within(inside) or sides.volume() > free_volume { return true }
    free_volume -= sides.volume()
  }

  false
}

pub fn Carton.inside(self) -> Sides {
  claim result.longest + 2 * @wall == @sides.longest
  claim result.middle + 2 * @wall == @sides.middle
  claim result.shortest + 2 * @wall == @sides.shortest

  walls = 2 * @wall
  Sides(@sides.longest - walls, @sides.middle - walls, @sides.shortest - walls)
}

// An unmeasured item counts for nothing.
internal fn Item.known_volume(self) -> Int {
  claim result == rules.known_volume(self)

  @sides?.volume() else 0
}

// An unmeasured item takes up at least a cubic millimeter.
internal fn Item.least_volume(self) -> i128 {
  claim result == rules.least_volume(self)
  claim 1 <= result <= 1_000_000_000_000_000_000

  i128(@sides?.volume() else 1)
}

pub fn total_grams(items: [Item]) -> Int {
  require items.size <= max_items
  claim never panics
  claim 0 <= result <= items.size * 1_000_000_000

  items.sum(item => item.grams)
}

pub fn total_amount(items: [Item], goods: Goods) -> Int {
  require items.size <= max_items
  claim never panics

  items.sum(item => item.contents.get(goods) else 0)
}

pub fn contain(items: [Item], goods: Goods) -> Bool { items.any(item => item.contents.has(goods)) }
