// Chooses the service and the box for items that are to go in one parcel.
import ./groups { Fit, Job, Packed }
import ./parcels { Carton, Item, Parcel }
import ./places { Destination }
import ./prices { Price, Quote, cheapest_quote }
import ./rule_lemmas { no_larger_has_no_more_volume, part_is_no_larger, price_ignores_order }
import ./rules
import ./services { Service }
import ./splits { one_parcel }

// `service_at` is the service's position in the catalog.
pub data Planned { packed: Packed, service_at: Size, price: Price }

// What stays the same throughout the search for a plan.
internal data Choices {
  services: [Service],
  boxes: [Carton],
  original: read Parcel,
  destination: read Destination,
}

// The service takes the parcel at the size and the price that are stated, and it's sure to fit.
pub spec fn Planned.is_workable(
  self,
  services: [Service],
  boxes: [Carton],
  original_box: Carton,
  destination: Destination,
) -> Bool {
  quote = Quote { service_at: @service_at, is_oversize: @packed.is_oversize, price: @price }
  quote.is_true_of(services, @packed.parcel, destination)
    and @packed.is_sure_to_fit(boxes, original_box)
}

pub spec fn copies(parcels: [Planned], item: Item) -> Int {
  parcels.sum(planned => planned.packed.parcel.items.count_of(item))
}

internal spec fn have_same_items(a: [Planned], b: [Planned]) -> Bool {
  every item: Item { copies(a, item) == copies(b, item) }
}

internal spec fn Choices.allow(self, planned: Planned) -> Bool {
  planned.is_workable(@services, @boxes, @original.box, @destination)
}

internal spec fn Choices.allow_all(self, parcels: [Planned]) -> Bool {
  every planned in parcels { @allow(planned) }
}

internal spec fn Choices.is_division(self, parcels: [Planned], items: [Item]) -> Bool {
  @allow_all(parcels) and every item: Item { copies(parcels, item) == items.count_of(item) }
}

// These are some of the original parcel's items, which don't seem too large for it.
internal spec fn Choices.include(self, items: [Item]) -> Bool {
  rules.is_large_enough(@original.box, @original.items)
    and every item: Item { items.count_of(item) <= @original.items.count_of(item) }
}

// The same, for the items of parcels that are each workable.
internal spec fn Choices.can_regroup(self, parcels: [Planned]) -> Bool {
  @allow_all(parcels)
    and rules.is_large_enough(@original.box, @original.items)
    and every item: Item { copies(parcels, item) <= @original.items.count_of(item) }
}

// Returns none if no service has a price for the items in a box that they're found to fit, or if
// it would be more than `most`.
internal fn Choices.cheapest_parcel(self, items: [Item], most: i128? = none) -> Planned? {
  proved require not items.is_empty(), @include(items)
  claim never panics
  claim if result is some(planned) {
    @allow(planned) and is_permutation(planned.packed.parcel.items, items)
  }

  claim if items.size == 1 and most is none {
    (result is not none)
      == rules.has_price_alone(@services, items[0], @boxes, @original.box, @destination)
  }

  proof part_is_no_larger(items, @original.items)
  var trial = Parcel { box: @original.box, items }
  var best: Planned? = none
  for at, box in @boxes {
    invariant identical(trial.items, items)
    invariant if best is some(planned) {
      @allow(planned) and is_permutation(planned.packed.parcel.items, items)
    }

    invariant if items.size == 1 and most is none {
      (best is not none)
        == rules.has_price_alone(@services, items[0], @boxes[..at], @original.box, @destination)
    }

    trial.box = box
    prove if items.size == 1 and rules.may_fit(items[0], box, @original.box, false) {
      rules.is_large_enough(box, items)
    } by {
      one_item_fits_by_volume(items[0], box, @original.box)
    }

    if trial.items_seem_too_large() { continue }
    quote = cheapest_quote(@services, trial, @destination) else continue

    // Laying the items out takes the longest, so it's only done where it would pay.
    if most is some(limit) and quote.price > limit { continue }
    if best is some(known) and rank(known.quote(), known.packed.parcel.box) <= rank(quote, box) {
      continue
    }

    job = Job { service: @services[quote.service_at], boxes: [box], original_box: @original.box }
    packed = one_parcel(job, items) else continue
    proof price_ignores_order(job.service, box, items, packed.parcel.items, @destination)
    best = Planned { packed, service_at: quote.service_at, price: quote.price }
  }

  best
}

internal fn Planned.new(take parcel: Parcel, take fit: Fit, quote: Quote) -> Planned {
  Planned {
    packed: Packed { parcel, is_oversize: quote.is_oversize, fit },
    service_at: quote.service_at,
    price: quote.price,
  }
}

fn Planned.quote(self) -> Quote {
  Quote { service_at: @service_at, is_oversize: @packed.is_oversize, price: @price }
}

// The lowest rank is the best.
fn rank(quote: Quote, box: Carton) -> (Price, Bool, Int, Size) {
  (quote.price, quote.is_oversize, box.sides.volume(), quote.service_at)
}

internal fn total_price(parcels: [Planned]) -> i128 {
  claim never panics
  claim result == parcels.sum(planned => planned.price)

  var total: i128 = 0
  for at, planned in parcels {
    invariant 0 <= total <= at * (1 << 78) and total == parcels[..at].sum(each => each.price)

    total += planned.price
  }

  total
}

internal fn items_of(parcels: [Planned]) -> List<Item> {
  claim never panics
  claim result.size >= parcels.size
  claim every item: Item { result.count_of(item) == copies(parcels, item) }

  var items = List<Item>()
  for planned in parcels { items.extend(planned.packed.parcel.items) }

  items
}

// A lower price is better, then fewer parcels, fewer oversize ones, smaller boxes, and earlier
// services.
internal fn cost(parcels: [Planned]) -> (i128, Int, Int, i128, List<Size>) {
  claim never panics
  claim result.0 == parcels.sum(planned => planned.price)

  (
    total_price(parcels),
    parcels.size,
    parcels.count(planned => planned.packed.is_oversize),
    parcels.sum(planned => i128(planned.packed.parcel.box.sides.volume())),
    parcels.map(planned => planned.service_at).sorted(),
  )
}

proof fn one_item_fits_by_volume(item: Item, box: Carton, original_box: Carton) {
  require rules.is_large_enough(original_box, [item]), rules.may_fit(item, box, original_box, false)
  claim rules.is_large_enough(box, [item])

  if item.sides is some(sides) { no_larger_has_no_more_volume(sides, box.inside()) }
}
