// Trims a service for the search for a plan, which divides one parcel's items in many ways for one
// destination. trimming_lemmas.stet shows that the search still finds the real service's prices.
import ./parcels { Goods, Item, max_items }
import ./places { Area, Destination }
import ./rules
import ./services { Allowance, Service }

// `items` are those of the original parcel.
internal fn trim_for_search(service: Service, items: [Item], destination: Destination) -> Service {
  proved require items.size <= max_items
  claim never panics
  claim is_trimmed_from(result, service, items, destination)

  drop_exceeded_exemptions(keep_deciding_bans(service, destination), items)
}

// A search checks thousands of parcels, so each list of bans is cut to the one that decides.
fn keep_deciding_bans(service: Service, destination: Destination) -> Service {
  claim rules.differ_only_in_bans_and_allowances(result, service)
  claim rules.delivers_to(result, destination) == rules.delivers_to(service, destination)
  claim every goods: Goods {
    identical(
      result.carries.get(goods),
      service.carries.get(goods).map(allowance => {
        Allowance { ..allowance, banned_areas: deciding_ban(allowance.banned_areas, destination) }
      }),
    )
  }

  var carries = service.carries
  for _, edit allowance in carries {
    allowance.banned_areas = deciding_ban(allowance.banned_areas, destination)
  }

  Service { ..service, banned_areas: deciding_ban(service.banned_areas, destination), carries }
}

// Returns the first area that may cover the destination, or an empty list.
fn deciding_ban(areas: [Area], destination: Destination) -> List<Area> {
  area = areas.first_where(each => each.may_cover(destination)) else return []
  [area]
}

// Drops each exemption that these items are over, so that dividing them can't overcome a ban.
fn drop_exceeded_exemptions(service: Service, items: [Item]) -> Service {
  proved require items.size <= max_items
  claim rules.differ_only_in_bans_and_allowances(result, service)
  claim identical(result.banned_areas, service.banned_areas)
  claim every goods: Goods {
    identical(result.carries.get(goods), without_exceeded_exemption(service, goods, items))
  }

  var carries = service.carries
  for goods, allowance in service.carries {
    invariant every other: Goods {
      identical(
        carries.get(other),
        if _rest.has(other) {
          service.carries.get(other)
        } else {
          without_exceeded_exemption(service, other, items)
        },
      )
    }

    if not allowance.exempts(goods, items) {
      carries[goods] = Allowance { ..allowance, exempt_up_to: none }
    }
  }

  Service { ..service, carries }
}

spec fn without_exceeded_exemption(service: Service, goods: Goods, items: [Item]) -> Allowance? {
  allowance = service.carries.get(goods) else return none
  if rules.is_exempt(service, goods, items) { return allowance }
  Allowance { ..allowance, exempt_up_to: none }
}

internal spec fn is_trimmed_from(
  trimmed: Service,
  service: Service,
  items: [Item],
  destination: Destination,
) -> Bool {
  rules.differ_only_in_bans_and_allowances(trimmed, service)
    and rules.delivers_to(trimmed, destination) == rules.delivers_to(service, destination)
    and every goods: Goods {
      identical(trimmed.carries.get(goods), trimmed_allowance(service, goods, items, destination))
    }
}

spec fn trimmed_allowance(
  service: Service,
  goods: Goods,
  items: [Item],
  destination: Destination,
) -> Allowance? {
  allowance = service.carries.get(goods) else return none
  Allowance {
    ..allowance,
    banned_areas: deciding_ban(allowance.banned_areas, destination),
    exempt_up_to: if rules.is_exempt(service, goods, items) {
      allowance.exempt_up_to
    } else {
      none
    },
  }
}
