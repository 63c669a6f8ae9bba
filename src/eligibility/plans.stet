// The library's call for prices: the cheapest way to send a parcel's items, by any mix of services.
import ./advice { advise }
import ./choices { Choices, Planned, cost, total_price }
import ./divisions { cheapest_division, max_divided }
import ./fills { quick_division }
import ./groups { Packed }
import ./ordering { in_order_of }
import ./parcels { Carton, Item, Parcel }
import ./places { Destination }
import ./prices { cheapest_quote }
import ./services { Service }

// An item is left out if no service has a price for it alone, in a box that it's sure to fit.
pub data Plan { parcels: List<Planned>, left_out: List<Item> }

// Returns the total in pence.
pub fn Plan.total(self) -> i128 { total_price(@parcels) }

// `stock` lists the boxes that may be used, besides the parcel's own. Returns none if the items
// seem too large for that, since no fit is then sure.
pub fn cheapest_plan(
  services: [Service],
  parcel: Parcel,
  destination: Destination,
  stock: [Carton],
) -> Plan? {
  if parcel.items_seem_too_large() { return none }

  boxes = [parcel.box] + stock
  choices = Choices { services, boxes, original_box: parcel.box, destination }
  var alone = List<Planned>(), left_out = List<Item>()
  for item in parcel.items {
    match choices.cheapest_parcel([item]) {
      some(planned) => alone.push(planned)
      none => left_out.push(item)
    }
  }

  var best = search(choices, alone)
  if left_out.is_empty() { best = weigh_known_packings(choices, parcel, stock, best) }
  Plan { parcels: in_order_of(parcel.items, best), left_out }
}

// `alone` has a parcel for each item.
fn search(choices: Choices, alone: [Planned]) -> List<Planned> {
  items = alone.flat_map(planned => planned.packed.parcel.items)
  if items.size <= max_divided and cheapest_division(choices, items) is some(parcels) {
    return parcels
  }

  quick_division(choices, alone)
}

// The search may miss a layout or a split, so it has to compete with each service's suggestion,
// and with the parcel as packed, which wins a tie.
fn weigh_known_packings(
  choices: Choices,
  parcel: Parcel,
  stock: [Carton],
  take found: List<Planned>,
) -> List<Planned> {
  var best = found
  for service in choices.services {
    :repack(split) = advise(service, parcel, choices.destination, stock).suggestion else continue
    if priced(choices, split) is some(parcels) and cost(parcels) < cost(best) { best = parcels }
  }

  // `priced` works out whether it's oversize.
  untouched = Packed { parcel, is_oversize: false, fit: :as_before }
  if priced(choices, [untouched]) is some(parcels) and total_price(parcels) <= total_price(best) {
    return parcels
  }

  best
}

// Gives each parcel its cheapest service, or returns none if one has no price.
fn priced(choices: Choices, split: [Packed]) -> List<Planned>? {
  var parcels = List<Planned>()
  for packed in split {
    quote = try cheapest_quote(choices.services, packed.parcel, choices.destination)
    parcels.push(Planned {
      packed: Packed { ..packed, is_oversize: quote.is_oversize },
      service_at: quote.service_at,
      price: quote.price,
    })
  }

  parcels
}
