// Finds the cheapest of all the ways to divide a few items among parcels. A set of items is a
// number, with a bit for each.
import ./choices { Choices, Planned, cost }
import ./parcels { Item }

// Each further item triples the work.
internal const max_divided = 8

spec fn has_bit(set: Int, at: Int) -> Bool { 0 <= at < max_divided and ((set >> at) & 1) == 1 }

spec fn items_in(items: [Item], set: Int) -> [Item] {
  claim every item: Item { result.count_of(item) <= items.count_of(item) }

  last = items.last() else return []
  items_in(items[..items.size - 1], set) + if has_bit(set, items.size - 1) { [last] } else { [] }
}

// Returns none if some item has no price.
internal fn cheapest_division(choices: Choices, items: [Item]) -> List<Planned>? {
  proved require items.size <= max_divided, choices.include(items)
  claim never panics
  claim if result is some(parcels) { choices.is_division(parcels, items) }

  proof all_bits_is_all_items(items, (1 << items.size) - 1)

  // Both lists have an entry for each set so far. A set's subsets all come before it.
  var as_one: List<Planned?> = [none]
  var divided: List<List<Planned>?> = [some([])]
  for set in 1..1 << items.size {
    invariant as_one.size == set and divided.size == set
    invariant every at in 0..set {
      if as_one[at] is some(planned) { choices.is_division([planned], items_in(items, at)) }
    }

    invariant every at in 0..set {
      if divided[at] is some(parcels) { choices.is_division(parcels, items_in(items, at)) }
    }

    proof some_bit_is_some_item(items, set)
    as_one.push(choices.cheapest_parcel(members(items, set)))
    var best: List<Planned>? = none
    for subset in 1..=set {
      invariant if best is some(parcels) { choices.is_division(parcels, items_in(items, set)) }

      // This is the parcel that has the set's last item, and the rest are divided already.
      if (subset & set) != subset or subset < set - subset { continue }
      last = as_one[subset] else continue
      rest = divided[set - subset] else continue
      proof subset_and_rest_make_set(items, set, subset)
      parcels = rest + [last]
      if best is not some(known) or cost(parcels) < cost(known) { best = parcels }
    }

    divided.push(best)
  }

  divided[divided.size - 1]
}

fn members(items: [Item], set: Int) -> List<Item> {
  proved require items.size <= max_divided
  claim never panics
  claim identical(result, items_in(items, set))

  var found = List<Item>()
  for at, item in items {
    if ((set >> at) & 1) == 1 { found.push(item) }
  }

  found
}

proof fn all_bits_is_all_items(items: [Item], set: Int) {
  require items.size <= max_divided, every at in 0..items.size { has_bit(set, at) }
  claim identical(items_in(items, set), items)
}

proof fn some_bit_is_some_item(items: [Item], set: Int) {
  require items.size <= max_divided, 0 < set < 1 << items.size
  claim not items_in(items, set).is_empty()

  if items.size > 0 and set < 1 << (items.size - 1) {
    some_bit_is_some_item(items[..items.size - 1], set)
  }
}

proof fn subset_and_rest_make_set(items: [Item], set: Int, subset: Int) {
  require 0 <= subset <= set < 1 << max_divided, (subset & set) == subset
  claim every item: Item {
    items_in(items, subset).count_of(item) + items_in(items, set - subset).count_of(item)
      == items_in(items, set).count_of(item)
  }

  if items.size > 0 {
    subset_and_rest_make_set(items[..items.size - 1], set, subset)
    if items.size <= max_divided { bit_is_in_subset_or_rest(set, subset, items.size - 1) }
  }
}

proof fn bit_is_in_subset_or_rest(set: Int, subset: Int, at: Int) {
  require 0 <= subset <= set < 1 << max_divided, (subset & set) == subset, 0 <= at < max_divided
  claim ((set >> at) & 1) == ((subset >> at) & 1) + (((set - subset) >> at) & 1) by bits
}
