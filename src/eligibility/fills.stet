// A quick search for a cheap plan, for when there are too many items to try every division. It
// starts with a parcel for each item, and keeps taking the fill that saves the most for its price.
import ./choices { Choices, Planned, cost, total_price }
import ./groups { Group, Job }
import ./parcels { Carton, Grams, Item, Parcel }
import ./prices { Price, price }
import ./services { Service }
import ./verdicts { bans }

// One box, filled up to one of a service's bands. `share` is that of its latest fill.
data Route { service: read Service, box: read Carton, up_to_grams: Grams, share: F64 = 0.0 }

// `share` compares the parcel's price with what its items would cost alone, so lower is better.
data Fill { positions: List<Size>, share: F64, is_limited_by_band: Bool }

// `alone` has a parcel for each item.
internal fn quick_division(choices: Choices, alone: [Planned]) -> List<Planned> {
  lightest = alone.sorted_by(planned => only_item(planned).grams)
  heaviest = alone.sorted_by(planned => -only_item(planned).grams)
  var best = join_pairs(choices, fill_with_goods_apart(choices, alone))
  for sorted in [lightest, heaviest] {
    parcels = join_pairs(choices, take_best_fills(choices, sorted))
    if cost(parcels) < cost(best) { best = parcels }
  }

  if join(choices, alone) is some(all) and cost([all]) < cost(best) { [all] } else { best }
}

fn only_item(planned: Planned) -> read Item { planned.packed.parcel.items[0] }

// Restricted goods that are spread among the parcels could bring a surcharge on each.
fn fill_with_goods_apart(choices: Choices, alone: [Planned]) -> List<Planned> {
  var restricted = List<Planned>(), ordinary = List<Planned>()
  for planned in alone.sorted_by(each => -(only_item(each).sides?.volume() else 0)) {
    if only_item(planned).contents.is_empty() {
      ordinary.push(planned)
    } else {
      restricted.push(planned)
    }
  }

  take_best_fills(choices, restricted) + take_best_fills(choices, ordinary)
}

fn take_best_fills(choices: Choices, alone: [Planned]) -> List<Planned> {
  var routes = all_routes(choices, alone)
  var parcels = List<Planned>(), waiting = copy alone
  while best_fill(choices, edit routes, waiting) is some(fill) {
    var chosen = List<Planned>(), rest = List<Planned>()
    for at, planned in waiting {
      if fill.positions.has(at) { chosen.push(planned) } else { rest.push(planned) }
    }

    parcels.push(join(choices, chosen) else break)
    waiting = rest
  }

  parcels + waiting
}

fn all_routes(choices: Choices, alone: [Planned]) -> List<Route> {
  var routes = List<Route>()
  for service in choices.services {
    card = service.card_for(choices.destination.country) else continue
    for box in choices.boxes {
      for band in card.bands {
        // Laying items out is slow, so the first share is a guess, as if they'd come in this box.
        route = Route { service, box, up_to_grams: band.up_to_grams }
        guess = route.fill(Choices { ..choices, original_box: box }, alone) else continue
        routes.push(Route { ..route, share: guess.share })
        if not guess.is_limited_by_band { break }
      }
    }
  }

  routes
}

// A route seldom does better once there are fewer items to choose from, so it's only filled again
// if its latest fill would beat the best so far.
fn best_fill(choices: Choices, edit routes: [Route], waiting: [Planned]) -> Fill? {
  routes.sort_by(route => route.share)
  var best: Fill? = none
  for edit route in routes {
    if best is some(known) and known.share <= route.share { break }
    fill = route.fill(choices, waiting)
    route.share = fill?.share else F64.infinity()
    if best is not some(known) or route.share < known.share { best = fill }
  }

  best
}

// Puts in each item that can still go in. Returns none if that makes no parcel with a price.
fn Route.fill(self, choices: Choices, waiting: [Planned]) -> Fill? {
  job = Job { service: @service, boxes: [@box], original_box: choices.original_box }
  inside = @box.inside()
  var group: Group? = none
  var spare_grams = @up_to_grams - @box.grams, spare_volume = inside.volume()
  var positions = List<Size>(), price_alone = 0.0, is_limited_by_band = false
  for at, planned in waiting {
    item = only_item(planned)
    volume = item.sides?.volume() else 0
    if volume > spare_volume or (item.sides is some(sides) and not sides.fits_within(inside)) {
      continue
    }

    if item.grams > spare_grams {
      is_limited_by_band = true
    } else if bans(@service, [item], choices.destination).is_empty()
        and add_to(edit group, job, item) {
      positions.push(at)
      spare_grams -= item.grams
      spare_volume -= volume
      price_alone += weighed(planned.price)
    }
  }

  pence = try price(@service, Parcel { box: @box, items: (try group).items }, choices.destination)

  Fill { positions, share: weighed(pence) / price_alone, is_limited_by_band }
}

// A parcel counts for a sliver more than its price, so the fuller fill wins a tie, and no share
// divides by zero.
fn weighed(pence: Price) -> F64 { F64(pence) + 0.001 }

fn add_to(edit group: Group?, job: Job, item: Item) -> Bool {
  if edit group is some(started) { return started.add(job, item) }
  group = Group.start(job, item)
  group is not none
}

// Two parcels become one wherever that costs no more, as it often does for the last small fills.
fn join_pairs(choices: Choices, parcels: [Planned]) -> List<Planned> {
  var joined = List<Planned>()
  for next in parcels {
    if not join_to_first(choices, edit joined, next) { joined.push(next) }
  }

  joined
}

fn join_to_first(choices: Choices, edit parcels: [Planned], next: Planned) -> Bool {
  for edit planned in parcels {
    planned = join(choices, [copy planned, copy next]) else continue
    return true
  }

  false
}

// Returns none if one parcel for them all would cost more.
fn join(choices: Choices, parcels: [Planned]) -> Planned? {
  if parcels.is_empty() { return none }
  choices.cheapest_parcel(
    parcels.flat_map(planned => planned.packed.parcel.items),
    most: total_price(parcels),
  )
}
