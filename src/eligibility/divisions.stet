// Finds the cheapest of all the ways to divide a few items among parcels. A set of items is a
// number, with a bit for each.
import ./choices { Choices, Planned, cost }
import ./parcels { Item }

// Each further item triples the work.
internal const max_divided = 8

// Returns none if some item has no price.
internal fn cheapest_division(choices: Choices, items: [Item]) -> List<Planned>? {
  // Both lists have an entry for each set so far. A set's subsets all come before it.
  var as_one: List<Planned?> = [none]
  var divided: List<List<Planned>?> = [some([])]
  for set in 1..1 << items.size {
    as_one.push(choices.cheapest_parcel(members(items, set)))
    var best: List<Planned>? = none
    for subset in 1..=set {
      // This is the parcel that has the set's last item, and the rest are divided already.
      if (subset & set) != subset or subset < set - subset { continue }
      last = as_one[subset] else continue
      rest = divided[set - subset] else continue
      parcels = rest + [last]
      if best is not some(known) or cost(parcels) < cost(known) { best = parcels }
    }

    divided.push(best)
  }

  divided[divided.size - 1]
}

fn members(items: [Item], set: Int) -> List<Item> {
  var found = List<Item>()
  for at, item in items {
    if ((set >> at) & 1) == 1 { found.push(item) }
  }

  found
}
