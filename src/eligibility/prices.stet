// Works out what a parcel costs as it's packed.
import ./parcels { Carton, Item, Parcel, contain, total_grams }
import ./places { Destination }
import ./rates { RateCard }
import ./services { Service }
import ./verdicts { check, is_standard_size }

// A number of pence. A card may have any number of surcharges, so their total may not fit an Int.
pub type Price = i128 where 0 <= it <= 1 << 78

// `service_at` is the service's position in the catalog.
pub data Quote { service_at: Size, is_oversize: Bool, price: Price }

// Returns none if the service refuses the parcel, has no card for the country, or has no band for
// its weight.
pub fn price(service: Service, parcel: Parcel, destination: Destination) -> Price? {
  card = try service.card_for(destination.country)
  grams = charged_grams(card, parcel)
  band = try card.bands.first_where(each => grams <= each.up_to_grams)
  verdict = check(service, parcel, destination)
  if verdict is :refused(_) { return none }

  var total = i128(band.price)
  if verdict is :oversize(_) { total += card.oversize_surcharge }
  for goods, surcharge in card.goods_surcharges {
    if contain(parcel.items, goods) { total += surcharge }
  }

  total
}

fn charged_grams(card: RateCard, parcel: Parcel) -> Int {
  grams = parcel.box.grams + total_grams(parcel.items)
  divisor = card.volumetric_divisor else return grams
  max(grams, parcel.box.sides.volume().ceil_div(divisor))
}

// At equal prices, a service that calls the parcel standard is preferred, and then an earlier one.
pub fn cheapest_quote(services: [Service], parcel: Parcel, destination: Destination) -> Quote? {
  var best: Quote? = none
  for service_at, service in services {
    pence = price(service, parcel, destination) else continue
    is_oversize = not is_standard_size(service, parcel.box)
    if best is not some(known) or (pence, is_oversize) < (known.price, known.is_oversize) {
      best = Quote { service_at, is_oversize, price: pence }
    }
  }

  best
}
