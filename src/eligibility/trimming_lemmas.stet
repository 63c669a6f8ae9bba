// The search for a plan uses trimmed services, which have lost the exemptions that the original
// parcel is over, and most of their banned areas. This shows that they price any of its items as
// the real ones do, unless those ban them.
part of plans

spec fn are_trimmed_from(choices: Choices, services: [Service]) -> Bool {
  choices.services.size == services.size and every at in 0..services.size {
    is_trimmed_from(choices.services[at], services[at], choices.original.items, choices.destination)
  }
}

proof fn part_keeps_its_price(
  trimmed: Service,
  service: Service,
  original: Parcel,
  box: Carton,
  items: [Item],
  destination: Destination,
) {
  require is_trimmed_from(trimmed, service, original.items, destination)
  require every item: Item { items.count_of(item) <= original.items.count_of(item) }
  claim rules.has_price(trimmed, box, items, destination)
    == (rules.has_price(service, box, items, destination)
      and are_carried(service, items, original, destination))
  claim rules.price(trimmed, box, items, destination)
    == rules.price(service, box, items, destination)

  part_keeps_exemptions(service, items, original.items)
  prove every goods: Goods {
    rules.is_exempt(trimmed, goods, items) == rules.is_exempt(service, goods, original.items)
  }

  prove every goods: Goods {
    rules.carries_any_amount_to(trimmed, goods, destination)
      == rules.carries_any_amount_to(service, goods, destination)
  }

  prove rules.may_share_a_parcel(trimmed, items) == rules.may_share_a_parcel(service, items)
}

proof fn split_keeps_its_price(
  trimmed: Service,
  service: Service,
  original: Parcel,
  split: [Packed],
  destination: Destination,
) {
  require is_trimmed_from(trimmed, service, original.items, destination)
  require has_same_items(split, original.items)
  require not rules.is_banned(service, original.items, destination)
  claim is_fully_priced(split, trimmed, destination) == is_fully_priced(split, service, destination)
  claim price_of(split, trimmed, destination) == price_of(split, service, destination)

  prove every packed in split {
    parcel = packed.parcel
    rules.has_price(trimmed, parcel.box, parcel.items, destination)
        == rules.has_price(service, parcel.box, parcel.items, destination)
      and rules.price(trimmed, parcel.box, parcel.items, destination)
        == rules.price(service, parcel.box, parcel.items, destination)
  } by {
    part_keeps_its_price(
      trimmed, service, original, packed.parcel.box, packed.parcel.items, destination,
    )
  }
}

proof fn real_services_take_them(choices: Choices, services: [Service], parcels: [Planned]) {
  require are_trimmed_from(choices, services), choices.can_regroup(parcels)
  claim every planned in parcels {
    planned.is_workable(services, choices.boxes, choices.original.box, choices.destination)
      and are_carried(
        services[planned.service_at],
        planned.packed.parcel.items,
        choices.original,
        choices.destination,
      )
  } by {
    at = planned.service_at
    parcel = planned.packed.parcel
    part_keeps_its_price(
      choices.services[at],
      services[at],
      choices.original,
      parcel.box,
      parcel.items,
      choices.destination,
    )
  }
}

proof fn choices_price_just_what_can_be_planned(choices: Choices, services: [Service], item: Item) {
  require are_trimmed_from(choices, services), choices.original.items.count_of(item) > 0
  claim can_be_planned(choices, services, item) == rules.has_price_alone(
    choices.services, item, choices.boxes, choices.original.box, choices.destination,
  )

  prove every box in choices.boxes {
    every at in 0..services.size {
      rules.has_price(choices.services[at], box, [item], choices.destination)
        == (rules.has_price(services[at], box, [item], choices.destination)
          and rules.carries_to(services[at], item, choices.original.items, choices.destination))
    }
  } by {
    part_keeps_its_price(
      choices.services[at],
      services[at],
      choices.original,
      box,
      [item],
      choices.destination,
    )
  }
}
