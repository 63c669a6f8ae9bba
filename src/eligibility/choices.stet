// Chooses the service and the box for items that are to go in one parcel.
import ./groups { Job, Packed }
import ./parcels { Carton, Item, Parcel }
import ./places { Destination }
import ./prices { Price, Quote, cheapest_quote }
import ./services { Service }
import ./splits { one_parcel }

// `service_at` is the service's position in the catalog.
pub data Planned { packed: Packed, service_at: Size, price: Price }

// What stays the same throughout the search for a plan.
internal data Choices {
  services: [Service],
  boxes: [Carton],
  original_box: read Carton,
  destination: read Destination,
}

// Returns none if no service has a price for the items in a box that they're found to fit, or if
// it would be more than `most`.
internal fn Choices.cheapest_parcel(self, items: [Item], most: i128? = none) -> Planned? {
  var trial = Parcel { box: @original_box, items }
  var best: Planned? = none
  for box in @boxes {
    trial.box = box
    if trial.items_seem_too_large() { continue }
    quote = cheapest_quote(@services, trial, @destination) else continue

    // Laying the items out takes the longest, so it's only done where it would pay.
    if most is some(limit) and quote.price > limit { continue }
    if best is some(known) and known.rank() <= rank(quote, box) { continue }
    job = Job { service: @services[quote.service_at], boxes: [box], original_box: @original_box }
    packed = one_parcel(job, items) else continue
    best = Planned { packed, service_at: quote.service_at, price: quote.price }
  }

  best
}

// The lowest rank is the best.
fn rank(quote: Quote, box: Carton) -> (Price, Bool, Int, Size) {
  (quote.price, quote.is_oversize, box.sides.volume(), quote.service_at)
}

fn Planned.rank(self) -> (Price, Bool, Int, Size) {
  (@price, @packed.is_oversize, @packed.parcel.box.sides.volume(), @service_at)
}

internal fn total_price(parcels: [Planned]) -> i128 { parcels.sum(planned => i128(planned.price)) }

// A lower price is better, then fewer parcels, fewer oversize ones, smaller boxes, and earlier
// services.
internal fn cost(parcels: [Planned]) -> (i128, Int, Int, i128, List<Size>) {
  (
    total_price(parcels),
    parcels.size,
    parcels.count(planned => planned.packed.is_oversize),
    parcels.sum(planned => i128(planned.packed.parcel.box.sides.volume())),
    parcels.map(planned => planned.service_at).sorted(),
  )
}
