// Lists a plan's parcels and items in the shipment's order, which the searches don't keep.
import ./choices { Planned, have_same_items }
import ./groups { Packed }
import ./parcels { Carton, Item }

// Nothing differs but the order of the items, and the evidence of their fit is as good as it was.
internal spec fn is_reordering(after: Planned, before: Planned) -> Bool {
  after.service_at == before.service_at
    and after.price == before.price
    and is_shuffled(after.packed, before.packed)
}

spec fn is_shuffled(after: Packed, before: Packed) -> Bool {
  identical(after.parcel.box, before.parcel.box)
    and after.is_oversize == before.is_oversize
    and is_permutation(after.parcel.items, before.parcel.items)
    and (after.fit is :untried) == (before.fit is :untried)
    and every box: Carton {
      if before.fits_as_stated(box) { after.fits_as_stated(box) }
    }
}

// Each parcel's items follow the order of `listed`, and the parcels that of their first items.
internal fn in_order_of(listed: [Item], parcels: [Planned]) -> List<Planned> {
  proved require every planned in parcels { planned.packed.has_a_place_for_each_item() }
  claim never panics
  claim have_same_items(result, parcels)
  claim result.sum(planned => planned.price) == parcels.sum(planned => planned.price)
  claim every planned in result {
    any before in parcels { is_reordering(planned, before) }
  }

  // Equal items can't be told apart, so each position goes to the first parcel that has a match.
  var is_taken = List.filled(listed.size, false)
  var numbered = List<(Size, Planned)>()
  for at, planned in parcels {
    invariant numbered.size == at and is_taken.size == listed.size
    invariant every done in 0..at { is_reordering(numbered[done].1, parcels[done]) }
    invariant have_same_items(numbered.map(each => each.1), parcels[..at])

    var packed = planned.packed
    first = sort_items(edit packed, listed, edit is_taken)
    numbered.push((first, Planned { ..planned, packed }))
  }

  numbered.sorted_by(each => each.0).map(each => each.1)
}

// Returns the position in `listed` of the parcel's first item.
fn sort_items(edit packed: Packed, listed: [Item], edit is_taken: [Bool]) -> Size {
  proved require is_taken.size == listed.size, packed.has_a_place_for_each_item()
  claim never panics
  claim is_shuffled(packed, old packed)

  var sorted: Size = 0, first: Size = 0
  for position, item in listed {
    if is_taken[position] { continue }
    offset = packed.parcel.items[sorted..].find(item) else continue
    swap_items(edit packed, sorted, sorted + offset)
    is_taken[position] = true
    if sorted == 0 { first = position }
    sorted += 1
  }

  first
}

// Each item keeps its place in the box.
fn swap_items(edit packed: Packed, a: Size, b: Size) {
  proved require max(a, b) < packed.parcel.items.size, packed.has_a_place_for_each_item()
  claim never panics
  claim is_shuffled(packed, old packed) and packed.has_a_place_for_each_item()

  packed.parcel.items.swap(a, b)
  if edit packed.fit is :placed(blocks) { blocks.swap(a, b) }
}
