// The library's call for prices: the cheapest way to send a parcel's items, by any mix of services.
part plan_lemmas, trimming_lemmas

import ./advice { advise }
import ./choices { Choices, Planned, copies, cost, have_same_items, items_of, total_price }
import ./divisions { cheapest_division, max_divided }
import ./fills { quick_division }
import ./groups { Packed }
import ./ordering { in_order_of, is_reordering }
import ./parcels { Carton, Goods, Item, Parcel }
import ./places { Destination }
import ./prices { cheapest_quote }
import ./rule_lemmas { part_keeps_exemptions, price_ignores_order }
import ./rules
import ./services { Service }
import ./splits { has_same_items }
import ./trimming { is_trimmed_from, trim_for_search }

// An item is left out if no service has a price for it alone, in a box that it's sure to fit. A
// service that bans its goods in the original parcel doesn't count.
pub data Plan { parcels: List<Planned>, left_out: List<Item> }

// Returns the total in pence.
pub fn Plan.total(self) -> i128 {
  claim never panics
  claim result == @parcels.sum(planned => planned.price)

  total_price(@parcels)
}

// If the service has a price for each parcel of the split, these parcels cost no more in all.
pub spec fn is_no_dearer(
  parcels: [Planned],
  split: [Packed],
  service: Service,
  destination: Destination,
) -> Bool {
  if is_fully_priced(split, service, destination) {
    parcels.sum(planned => planned.price) <= price_of(split, service, destination)
  }
}

pub spec fn is_fully_priced(split: [Packed], service: Service, destination: Destination) -> Bool {
  every packed in split {
    rules.has_price(service, packed.parcel.box, packed.parcel.items, destination)
  }
}

pub spec fn price_of(split: [Packed], service: Service, destination: Destination) -> Int {
  split.sum(packed => rules.price(service, packed.parcel.box, packed.parcel.items, destination))
}

// The service bans none of these items' goods, in the amounts that the original parcel has.
pub spec fn are_carried(
  service: Service,
  items: [Item],
  original: Parcel,
  destination: Destination,
) -> Bool {
  every item in items { rules.carries_to(service, item, original.items, destination) }
}

// `stock` lists the boxes that may be used, besides the parcel's own. Returns none if the items
// seem too large for that, since no fit is then sure.
pub fn cheapest_plan(
  services: [Service],
  parcel: Parcel,
  destination: Destination,
  stock: [Carton],
) -> Plan? {
  claim never panics
  claim terminates
  claim (result is not none) == rules.is_large_enough(parcel.box, parcel.items)

  // Each item is in one workable parcel, unless it has no price even alone.
  spec boxes_on_hand = [parcel.box] + stock
  claim if result is some(plan) {
    every item: Item {
      copies(plan.parcels, item) + plan.left_out.count_of(item) == parcel.items.count_of(item)
    }
  }

  claim if result is some(plan) {
    every planned in plan.parcels {
      planned.is_workable(services, boxes_on_hand, parcel.box, destination)
    }
  }

  claim if result is some(plan) {
    identical(
      plan.left_out,
      parcel.items.filter(
        item => not rules.can_be_planned(services, item, boxes_on_hand, parcel, destination)
      ),
    )
  }

  // Goods that a service bans in the original parcel never go by it, however they're divided.
  claim if result is some(plan) {
    every planned in plan.parcels {
      are_carried(services[planned.service_at], planned.packed.parcel.items, parcel, destination)
    }
  }

  // Neither the parcel as packed nor a suggestion that's sure to fit is cheaper.
  claim every service in services {
    if result is some(plan) and rules.has_price(service, parcel.box, parcel.items, destination) {
      plan.left_out.is_empty()
        and plan.parcels.sum(planned => planned.price)
          <= rules.price(service, parcel.box, parcel.items, destination)
    }
  }

  claim every service in services {
    if advise(service, parcel, destination, stock) returns advice {
      if result is some(plan)
          and advice.suggestion is :repack(split)
          and is_fully_priced(split, service, destination) {
        plan.left_out.is_empty()
          and plan.parcels.sum(planned => planned.price) <= price_of(split, service, destination)
      }
    }
  }

  if parcel.items_seem_too_large() { return none }

  boxes = [parcel.box] + stock
  trimmed = services.map(service => trim_for_search(service, parcel.items, destination))
  choices = Choices { services: trimmed, boxes, original: parcel, destination }
  var alone = List<Planned>(), left_out = List<Item>()
  for at, item in parcel.items {
    invariant choices.allow_all(alone)
    invariant every other: Item {
      copies(alone, other) + left_out.count_of(other) == parcel.items[..at].count_of(other)
    }

    invariant identical(
      left_out,
      parcel.items[..at].filter(
        other => not rules.can_be_planned(services, other, boxes, parcel, destination)
      ),
    )

    proof choices_price_just_what_can_be_planned(choices, services, item)
    match choices.cheapest_parcel([item]) {
      some(planned) => alone.push(planned)
      none => left_out.push(item)
    }
  }

  var best = search(choices, alone)
  if left_out.is_empty() { best = weigh_known_packings(choices, services, stock, best) }
  parcels = in_order_of(parcel.items, best)
  prove every planned in parcels { choices.allow(planned) } by {
    reordering_is_allowed(choices, planned, best)
  }

  proof real_services_take_them(choices, services, parcels)
  prove every service in services {
    if rules.has_price(service, parcel.box, parcel.items, destination) { left_out.is_empty() }
  } by {
    each_has_a_price_alone(choices, services, service, parcel)
  }

  prove every service in services {
    every split: [Packed] {
      if has_same_items(split, parcel.items)
          and not rules.is_banned(service, parcel.items, destination)
          and (every packed in split { packed.is_sure_to_fit(choices.boxes, choices.original.box) })
          and is_fully_priced(split, service, destination) {
        left_out.is_empty()
      }
    }
  } by {
    priced_split_leaves_nothing_out(choices, services, service, split)
  }

  Plan { parcels, left_out }
}

// `alone` has a parcel for each item.
fn search(choices: Choices, alone: [Planned]) -> List<Planned> {
  proved require choices.can_regroup(alone)
  claim never panics
  claim choices.allow_all(result) and have_same_items(result, alone)

  items = items_of(alone)
  if items.size <= max_divided and cheapest_division(choices, items) is some(parcels) {
    return parcels
  }

  quick_division(choices, alone)
}

// The search may miss a layout or a split, so it has to compete with each service's suggestion,
// and with the parcel as packed, which wins a tie.
fn weigh_known_packings(
  choices: Choices,
  services: [Service],
  stock: [Carton],
  take found: List<Planned>,
) -> List<Planned> {
  proved require are_trimmed_from(choices, services)
  proved require identical(choices.boxes, [choices.original.box] + stock)
  proved require rules.is_large_enough(choices.original.box, choices.original.items)
  proved require choices.is_division(found, choices.original.items)
  claim never panics
  claim choices.is_division(result, choices.original.items)
  claim every service in services {
    if rules.has_price(service, choices.original.box, choices.original.items, choices.destination) {
      result.sum(planned => planned.price)
        <= rules.price(service, choices.original.box, choices.original.items, choices.destination)
    }
  }

  claim every service in services {
    if advise(service, choices.original, choices.destination, stock).suggestion is :repack(split) {
      is_no_dearer(result, split, service, choices.destination)
    }
  }

  parcel = choices.original
  var best = found
  for at, service in services {
    invariant choices.is_division(best, parcel.items)

    // No suggestion so far is cheaper. The prover can find this, but it's why the claim holds.
    invariant every tried in services[..at] {
      if advise(tried, parcel, choices.destination, stock).suggestion is :repack(split) {
        is_no_dearer(best, split, tried, choices.destination)
      }
    }

    :repack(split) = advise(service, parcel, choices.destination, stock).suggestion else continue
    proof split_keeps_its_price(choices.services[at], service, parcel, split, choices.destination)
    if priced(choices, split) is some(parcels) and cost(parcels) < cost(best) { best = parcels }
  }

  prove every at, service in services {
    if rules.has_price(service, parcel.box, parcel.items, choices.destination) {
      rules.has_price(choices.services[at], parcel.box, parcel.items, choices.destination)
        and rules.price(choices.services[at], parcel.box, parcel.items, choices.destination)
          == rules.price(service, parcel.box, parcel.items, choices.destination)
    }
  } by {
    part_keeps_its_price(
      choices.services[at],
      service,
      parcel,
      parcel.box,
      parcel.items,
      choices.destination,
    )
  }

  if cheapest_quote(choices.services, parcel, choices.destination) is some(quote)
      and quote.price <= total_price(best) {
    return [Planned(parcel, :as_before, quote)]
  }

  best
}

// Gives each parcel its cheapest service, or returns none if one has no price.
fn priced(choices: Choices, split: [Packed]) -> List<Planned>? {
  proved require every packed in split {
    packed.is_sure_to_fit(choices.boxes, choices.original.box)
  }

  claim never panics
  claim if result is some(parcels) {
    choices.allow_all(parcels) and every item: Item {
      copies(parcels, item) == split.sum(packed => packed.parcel.items.count_of(item))
    }
  }

  claim every service in choices.services {
    if is_fully_priced(split, service, choices.destination) {
      result is some(parcels)
        and parcels.sum(planned => planned.price) <= price_of(split, service, choices.destination)
    }
  }

  var parcels = List<Planned>()
  for at, packed in split {
    invariant every item: Item {
      copies(parcels, item) == split[..at].sum(each => each.parcel.items.count_of(item))
    }

    invariant every service in choices.services {
      is_no_dearer(parcels, split[..at], service, choices.destination)
    }

    quote = try cheapest_quote(choices.services, packed.parcel, choices.destination)
    parcels.push(Planned(packed.parcel, packed.fit, quote))
  }

  parcels
}
