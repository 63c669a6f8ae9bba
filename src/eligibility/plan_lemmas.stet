// Shows that a parcel's price doesn't depend on the order of its items, and that an item with a
// price in company has one by itself.
part of plans

spec fn can_be_planned(choices: Choices, services: [Service], item: Item) -> Bool {
  rules.can_be_planned(services, item, choices.boxes, choices.original, choices.destination)
}

proof fn reordering_is_allowed(choices: Choices, planned: Planned, parcels: [Planned]) {
  require choices.allow_all(parcels), any before in parcels { is_reordering(planned, before) }
  claim choices.allow(planned)

  if parcels.first_where(before => is_reordering(planned, before)) is some(before)
      and choices.services.get(planned.service_at) is some(service) {
    price_ignores_order(
      service, planned.packed.parcel.box, planned.packed.parcel.items, before.packed.parcel.items,
      choices.destination,
    )
  }
}

proof fn fewer_items_have_a_price(
  service: Service,
  box: Carton,
  items: [Item],
  item: Item,
  destination: Destination,
) {
  require rules.has_price(service, box, items, destination), items.count_of(item) > 0
  claim rules.has_price(service, box, [item], destination)

  part_keeps_exemptions(service, [item], items)
  prove rules.may_share_a_parcel(service, [item])
}

proof fn each_has_a_price_alone(
  choices: Choices,
  services: [Service],
  service: Service,
  parcel: Parcel,
) {
  require any each in services { identical(each, service) }
  require choices.boxes.has(parcel.box),
    every item in parcel.items { rules.may_fit(item, parcel.box, choices.original.box, false) }
  claim if rules.has_price(service, parcel.box, parcel.items, choices.destination)
      and are_carried(service, parcel.items, choices.original, choices.destination) {
    every item in parcel.items { can_be_planned(choices, services, item) }
  }

  if rules.has_price(service, parcel.box, parcel.items, choices.destination) {
    prove every item in parcel.items {
      rules.has_price(service, parcel.box, [item], choices.destination)
    } by {
      fewer_items_have_a_price(service, parcel.box, parcel.items, item, choices.destination)
    }
  }
}

proof fn priced_split_leaves_nothing_out(
  choices: Choices,
  services: [Service],
  service: Service,
  split: [Packed],
) {
  require any each in services { identical(each, service) }
  require has_same_items(split, choices.original.items),
    every packed in split { packed.is_sure_to_fit(choices.boxes, choices.original.box) }
  claim if is_fully_priced(split, service, choices.destination)
      and not rules.is_banned(service, choices.original.items, choices.destination) {
    every item in choices.original.items { can_be_planned(choices, services, item) }
  }

  if is_fully_priced(split, service, choices.destination)
      and not rules.is_banned(service, choices.original.items, choices.destination) {
    prove every item in choices.original.items { can_be_planned(choices, services, item) } by {
      prove split.sum(packed => packed.parcel.items.count_of(item)) > 0
      prove any packed in split { packed.parcel.items.count_of(item) > 0 }
      if split.first_where(packed => packed.parcel.items.count_of(item) > 0) is some(holder) {
        each_item_may_fit(choices, holder)
        prove are_carried(service, holder.parcel.items, choices.original, choices.destination)
        each_has_a_price_alone(choices, services, service, holder.parcel)
      }
    }
  }
}

proof fn each_item_may_fit(choices: Choices, packed: Packed) {
  require packed.is_sure_to_fit(choices.boxes, choices.original.box)
  claim every item in packed.parcel.items {
    rules.may_fit(item, packed.parcel.box, choices.original.box, false)
  }
}
