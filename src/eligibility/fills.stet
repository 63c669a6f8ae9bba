// A quick search for a cheap plan, for when there are too many items to try every division. It
// starts with a parcel for each item, and keeps taking the fill that saves the most for its price.
import ./choices { Choices, Planned, copies, cost, have_same_items, items_of, total_price }
import ./layout_cache { CachedLayout, LayoutCache }
import ./parcels { Carton, Grams, Item, max_items }
import ./places { Destination }
import ./prices { Price, charge }
import ./rates { RateCard }
import ./rule_lemmas { part_is_no_larger }
import ./services { Service }
import ./sides { Sides }
import ./verdicts { bans, box_reasons, delivers_to, mixing_reasons }

// One box, filled up to one of a service's bands. `share` is that of its latest fill.
data Route {
  service: read Service,
  card: read RateCard,
  box: read Carton,
  up_to_grams: Grams,
  share: F64 = 0.0,
}

// `share` compares the parcel's price with what its items would cost alone, so lower is better.
data Fill { positions: List<Size>, share: F64, is_limited_by_band: Bool }

// What has gone into a box so far.
data Load {
  inside: Sides,
  spare_volume: Int,
  grams: Int = 0,
  restricted: List<Item> = [],  // These are the items that hold any goods.
  price_alone: F64 = 0.0,
}

// `alone` has a parcel for each item.
internal fn quick_division(choices: Choices, alone: [Planned]) -> List<Planned> {
  proved require choices.can_regroup(alone)
  claim never panics
  claim choices.allow_all(result) and have_same_items(result, alone)

  lightest = alone.sorted_by(planned => only_item(planned).grams)
  heaviest = alone.sorted_by(planned => -only_item(planned).grams)
  var best = join_pairs(choices, fill_with_goods_apart(choices, alone))
  for sorted in [lightest, heaviest] {
    parcels = join_pairs(choices, take_best_fills(choices, sorted))
    if cost(parcels) < cost(best) { best = parcels }
  }

  if join(choices, alone) is some(all) and cost([all]) < cost(best) { [all] } else { best }
}

fn only_item(planned: Planned) -> read Item { planned.packed.parcel.items[0] }

// Restricted goods that are spread among the parcels could bring a surcharge on each.
fn fill_with_goods_apart(choices: Choices, alone: [Planned]) -> List<Planned> {
  proved require choices.can_regroup(alone)
  claim never panics
  claim choices.allow_all(result) and have_same_items(result, alone)

  var restricted = List<Planned>(), ordinary = List<Planned>()
  bulkiest = alone.sorted_by(each => -only_item(each).known_volume())
  for at, planned in bulkiest {
    invariant choices.allow_all(restricted) and choices.allow_all(ordinary)
    invariant every item: Item {
      copies(restricted, item) + copies(ordinary, item) == copies(bulkiest[..at], item)
    }

    if only_item(planned).contents.is_empty() {
      ordinary.push(planned)
    } else {
      restricted.push(planned)
    }
  }

  take_best_fills(choices, restricted) + take_best_fills(choices, ordinary)
}

fn take_best_fills(choices: Choices, alone: [Planned]) -> List<Planned> {
  proved require choices.can_regroup(alone)
  claim never panics
  claim choices.allow_all(result) and have_same_items(result, alone)

  proof are_few_enough(choices, alone)
  var routes = all_routes(choices, alone)
  var parcels = List<Planned>(), waiting = copy alone
  while best_fill(choices, edit routes, waiting) is some(fill) {
    invariant choices.allow_all(parcels) and choices.allow_all(waiting)
    invariant every item: Item {
      copies(parcels, item) + copies(waiting, item) == copies(alone, item)
    }

    invariant waiting.size <= alone.size
    decreases waiting.size

    var chosen = List<Planned>(), rest = List<Planned>()
    for at, planned in waiting {
      invariant choices.allow_all(chosen)
        and choices.allow_all(rest)
        and chosen.size + rest.size == at
      invariant every item: Item {
        copies(chosen, item) + copies(rest, item) == copies(waiting[..at], item)
      }

      if fill.positions.has(at) { chosen.push(planned) } else { rest.push(planned) }
    }

    parcels.push(join(choices, chosen) else break)
    waiting = rest
  }

  parcels + waiting
}

fn all_routes(choices: Choices, alone: [Planned]) -> List<Route> {
  proved require alone.size <= max_items
  claim never panics

  var routes = List<Route>()
  for service in choices.services {
    card = service.card_for(choices.destination.country) else continue
    if not delivers_to(service, choices.destination) { continue }
    for box in choices.boxes {
      for band in card.bands {
        // Laying items out is slow, so the first share is a guess that does without.
        route = Route { service, card, box, up_to_grams: band.up_to_grams }
        guess = route.fill_without_layout(alone, choices.destination) else continue
        routes.push(Route { ..route, share: guess.share })
        if not guess.is_limited_by_band { break }
      }
    }
  }

  routes
}

// A route seldom does better once there are fewer items to choose from, so it's only filled again
// if its latest fill would beat the best so far.
fn best_fill(choices: Choices, edit routes: [Route], waiting: [Planned]) -> Fill? {
  proved require waiting.size <= max_items
  claim never panics

  routes.sort_by(route => route.share)
  var best: Fill? = none, layouts = LayoutCache()
  for edit route in routes {
    if best is some(known) and known.share <= route.share { break }
    fill = route.fill_sure_to_fit(choices, waiting, edit layouts)
    route.share = fill?.share else F64.infinity()
    if best is not some(known) or route.share < known.share { best = fill }
  }

  best
}

// Lays the items out, unless the box has all the room of the original.
fn Route.fill_sure_to_fit(
  self,
  choices: Choices,
  waiting: [Planned],
  edit layouts: LayoutCache,
) -> Fill? {
  proved require waiting.size <= max_items
  claim never panics

  inside = @box.inside()
  if choices.original.box.inside().fits_within(inside) {
    return @fill_without_layout(waiting, choices.destination)
  }

  var layout = CachedLayout(inside)
  @fill(waiting, choices.destination, item => {
    item.sides is some(sides) and layouts.place(edit layout, sides)
  })
}

fn Route.fill_without_layout(self, waiting: [Planned], destination: Destination) -> Fill? {
  proved require waiting.size <= max_items
  claim never panics

  @fill(waiting, destination, _ => true)
}

// Puts in each item that can still go in. `place` is asked last, and finds the item a place or
// returns false. Returns none if that makes no parcel with a price. This runs thousands of times,
// so it only proposes a parcel, and `join` checks the one that's chosen.
fn Route.fill(
  self,
  waiting: [Planned],
  destination: Destination,
  place: fn(Item) -> Bool,
) -> Fill? {
  proved require waiting.size <= max_items
  claim never panics

  var load = Load(@box), positions = List<Size>(), is_limited_by_band = false
  for at, planned in waiting {
    invariant 0 <= load.grams <= @up_to_grams and load.restricted.size <= at

    item = only_item(planned)
    if not load.has_room_for(item) { continue }
    if not @is_within_band(load.grams + item.grams) {
      is_limited_by_band = true
    } else if @takes_weight(load.grams + item.grams)
        and load.may_add_goods(@service, item, destination)
        and place(item) {
      load.add(item, planned.price)
      positions.push(at)
    }
  }

  if positions.is_empty() { return none }
  Fill { positions, share: try @share_of(load), is_limited_by_band }
}

fn Route.is_within_band(self, load_grams: Int) -> Bool { @box.grams + load_grams <= @up_to_grams }

fn Route.takes_weight(self, load_grams: Int) -> Bool {
  box_reasons(@service, @box, load_grams).is_empty()
}

// Returns none if the card has no band for the parcel.
fn Route.share_of(self, load: Load) -> F64? {
  proved require 0 <= load.grams <= @up_to_grams

  pence = try charge(@service, @card, @box, load.grams, load.restricted)
  weighed(pence) / load.price_alone
}

fn Load.new(box: Carton) -> Load {
  inside = box.inside()
  Load { inside, spare_volume: inside.volume() }
}

// This only looks at the item's sides and its volume, and not for a place.
fn Load.has_room_for(self, item: Item) -> Bool {
  item.known_volume() <= @spare_volume
    and (item.sides is not some(sides) or sides.fits_within(@inside))
}

// The load is left as it was, and only edited to save copying all its restricted items.
fn Load.may_add_goods(edit self, service: Service, item: Item, destination: Destination) -> Bool {
  proved require @restricted.size < max_items
  claim identical(self, old self)

  if item.contents.is_empty() { return true }
  if not bans(service, [item], destination).is_empty() { return false }
  @restricted.push(item)
  may_mix = mixing_reasons(service, @restricted).is_empty()
  _ = @restricted.pop()
  may_mix
}

fn Load.add(edit self, item: Item, price_alone: Price) {
  if not item.contents.is_empty() { @restricted.push(item) }
  @grams += item.grams
  @spare_volume -= item.known_volume()
  @price_alone += weighed(price_alone)
}

// A parcel counts for a sliver more than its price, so the fuller fill wins a tie, and no share
// divides by zero.
fn weighed(pence: Price) -> F64 { F64(pence) + 0.001 }

// Two parcels become one wherever that costs no more, as it often does for the last small fills.
fn join_pairs(choices: Choices, parcels: [Planned]) -> List<Planned> {
  proved require choices.can_regroup(parcels)
  claim never panics
  claim choices.allow_all(result) and have_same_items(result, parcels)

  var joined = List<Planned>()
  for at, next in parcels {
    invariant choices.allow_all(joined) and have_same_items(joined, parcels[..at])

    if not join_to_first(choices, edit joined, next) { joined.push(next) }
  }

  joined
}

fn join_to_first(choices: Choices, edit parcels: [Planned], next: Planned) -> Bool {
  proved require choices.can_regroup(parcels + [next])
  claim never panics
  claim choices.allow_all(parcels)
  claim if result {
    have_same_items(parcels, old parcels + [next])
  } else {
    identical(parcels, old parcels)
  }

  for edit planned in parcels {
    planned = join(choices, [copy planned, copy next]) else continue
    return true
  }

  false
}

// Returns none if one parcel for them all would cost more.
fn join(choices: Choices, parcels: [Planned]) -> Planned? {
  proved require choices.can_regroup(parcels)
  claim never panics
  claim if result is some(planned) {
    choices.allow(planned) and have_same_items([planned], parcels) and not parcels.is_empty()
  }

  if parcels.is_empty() { return none }
  choices.cheapest_parcel(items_of(parcels), most: total_price(parcels))
}

spec fn first_items(parcels: [Planned]) -> [Item] {
  claim result.size == parcels.size
  claim every item: Item { result.count_of(item) <= copies(parcels, item) }

  last = parcels.last() else return []
  first_items(parcels[..parcels.size - 1]) + [last.packed.parcel.items[0]]
}

proof fn are_few_enough(choices: Choices, parcels: [Planned]) {
  require choices.can_regroup(parcels)
  claim parcels.size <= max_items

  part_is_no_larger(first_items(parcels), choices.original.items)
}
