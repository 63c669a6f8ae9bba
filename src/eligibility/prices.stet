// Works out what a parcel costs as it's packed.
import ./parcels { Carton, Item, Parcel, contain, max_items, total_grams }
import ./places { Destination }
import ./rates { RateCard }
import ./rules
import ./services { Service }
import ./verdicts { check, is_standard_size }

// A number of pence. A card may have any number of surcharges, so their total may not fit an Int.
pub type Price = i128 where 0 <= it <= 1 << 78

// `service_at` is the service's position in the catalog.
pub data Quote { service_at: Size, is_oversize: Bool, price: Price }

// Returns none if the service refuses the parcel, has no card for the country, or has no band for
// its weight.
pub fn price(service: Service, parcel: Parcel, destination: Destination) -> Price? {
  claim never panics
  claim terminates
  claim (result is not none) == rules.has_price(service, parcel.box, parcel.items, destination)
  claim if result is some(pence) {
    pence == rules.price(service, parcel.box, parcel.items, destination)
  }

  card = try service.card_for(destination.country)
  pence = try charge(service, card, parcel.box, total_grams(parcel.items), parcel.items)
  if check(service, parcel, destination) is :refused(_) { none } else { pence }
}

// Returns what the card says, whether or not the service takes the parcel, or none if there's no
// band for it. `items` only has to have those that hold restricted goods.
internal fn charge(
  service: Service,
  card: RateCard,
  box: Carton,
  load_grams: Int,
  items: [Item],
) -> Price? {
  proved require 0 <= load_grams <= max_items * 1_000_000_000
  claim never panics

  grams = charged_grams(card, box, load_grams)
  band = try card.bands.first_where(each => grams <= each.up_to_grams)
  var total = goods_surcharges(card, items) + band.price
  if not is_standard_size(service, box) { total += card.oversize_surcharge }
  total
}

// The service has a card for the country, and one of its bans may not apply to the full postcode.
pub fn needs_postcode(service: Service, parcel: Parcel, destination: Destination) -> Bool {
  claim never panics
  claim terminates

  service.card_for(destination.country) is not none
    and check(service, parcel, destination) is :refused(reasons)
    and reasons.any(reason => reason is :postcode_needed(_) | :full_postcode_needed(_))
}

fn goods_surcharges(card: RateCard, items: [Item]) -> i128 {
  claim never panics
  claim result == rules.goods_surcharges(card, items)
  claim 0 <= result <= card.goods_surcharges.size * 1_000_000_000

  var total: i128 = 0
  for goods, surcharge in card.goods_surcharges {
    if contain(items, goods) { total += surcharge }
  }

  total
}

fn charged_grams(card: RateCard, box: Carton, load_grams: Int) -> Int {
  proved require 0 <= load_grams <= max_items * 1_000_000_000
  claim never panics
  claim every band in card.bands {
    (result <= band.up_to_grams) == rules.is_within_band(card, band, box, load_grams)
  }

  grams = box.grams + load_grams
  divisor = card.volumetric_divisor else return grams
  max(grams, box.sides.volume().ceil_div(divisor))
}

pub spec fn Quote.is_true_of(
  self,
  services: [Service],
  parcel: Parcel,
  destination: Destination,
) -> Bool {
  services.get(@service_at) is some(service)
    and rules.has_price(service, parcel.box, parcel.items, destination)
    and @price == rules.price(service, parcel.box, parcel.items, destination)
    and @is_oversize == not rules.meets(service.standard, parcel.box.sides)
}

spec fn Quote.is_no_worse_than(
  self,
  service: Service,
  at: Int,
  parcel: Parcel,
  destination: Destination,
) -> Bool {
  other = rules.price(service, parcel.box, parcel.items, destination)
  if @price != other { return @price < other }
  if @is_oversize == rules.meets(service.standard, parcel.box.sides) { return not @is_oversize }
  @service_at <= at
}

// At equal prices, a service that calls the parcel standard is preferred, and then an earlier one.
pub fn cheapest_quote(services: [Service], parcel: Parcel, destination: Destination) -> Quote? {
  claim never panics
  claim terminates
  claim if result is some(quote) { quote.is_true_of(services, parcel, destination) }
  claim every at, service in services {
    if rules.has_price(service, parcel.box, parcel.items, destination) {
      result is some(quote) and quote.is_no_worse_than(service, at, parcel, destination)
    }
  }

  var best: Quote? = none
  for service_at, service in services {
    pence = price(service, parcel, destination) else continue
    is_oversize = not is_standard_size(service, parcel.box)
    if best is not some(known) or (pence, is_oversize) < (known.price, known.is_oversize) {
      best = Quote { service_at, is_oversize, price: pence }
    }
  }

  best
}
