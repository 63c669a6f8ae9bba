// Lists a plan's parcels and items in the shipment's order, which the searches don't keep.
import ./choices { Planned }
import ./groups { Packed }
import ./parcels { Item }

// Each parcel's items follow the order of `listed`, and the parcels that of their first items.
internal fn in_order_of(listed: [Item], take parcels: List<Planned>) -> List<Planned> {
  // Equal items can't be told apart, so each position goes to the first parcel that has a match.
  var is_taken = List.filled(listed.size, false)
  var numbered = List<(Size, Planned)>()
  for planned in take parcels {
    var packed = planned.packed
    first = sort_items(edit packed, listed, edit is_taken)
    numbered.push((first, Planned { ..planned, packed }))
  }

  numbered.sorted_by(each => each.0).map(each => each.1)
}

// Returns the position in `listed` of the parcel's first item.
fn sort_items(edit packed: Packed, listed: [Item], edit is_taken: [Bool]) -> Size {
  var sorted: Size = 0, first: Size = 0
  for position, item in listed {
    if is_taken[position] { continue }
    offset = packed.parcel.items[sorted..].find(item) else continue
    swap_items(edit packed, sorted, sorted + offset)
    is_taken[position] = true
    if sorted == 0 { first = position }
    sorted += 1
  }

  first
}

// Each item keeps its place in the box.
fn swap_items(edit packed: Packed, a: Size, b: Size) {
  packed.parcel.items.swap(a, b)
  if edit packed.fit is :placed(blocks) { blocks.swap(a, b) }
}
