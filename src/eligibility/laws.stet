// Things that must never happen to a parcel, however it was packed and whoever packed it.
import ./advice { advise }
import ./layout { Block, has_shape, is_arrangement }
import ./parcels { Carton, Goods, Item, Parcel }
import ./places { Area, Destination, Postcode }
import ./plans { cheapest_plan }
import ./rules
import ./services { Service }
import ./verdicts { Verdict, check }

// The two verdicts may give different reasons.
spec fn are_same_kind(a: Verdict, b: Verdict) -> Bool {
  match a {
    :standard => b is :standard
    :oversize(_) => b is :oversize(_)
    :refused(_) => b is :refused(_)
  }
}

pub proof fn nothing_goes_to_a_banned_area(
  service: Service,
  area: Area,
  destination: Destination,
  parcel: Parcel,
) {
  require service.banned_areas.has(area), rules.may_lie_in(destination, area)
  claim check(service, parcel, destination) is :refused(_)
}

pub proof fn nothing_goes_to_an_unlisted_country(
  service: Service,
  destination: Destination,
  parcel: Parcel,
) {
  require not service.countries.has(destination.country)
  claim check(service, parcel, destination) is :refused(_)
}

pub proof fn only_an_exempt_amount_of_banned_goods_gets_through(
  service: Service,
  goods: Goods,
  area: Area,
  destination: Destination,
  parcel: Parcel,
) {
  require service.carries.get(goods) is some(allowance) and allowance.banned_areas.has(area)
  require rules.may_lie_in(destination, area)
  require parcel.items.sum(item => item.contents.get(goods) else 0)
    > (service.carries.get(goods)?.exempt_up_to else 0)
  claim check(service, parcel, destination) is :refused(_)
}

// `a` and `b` differ only in one allowance, and `b` has no exemption there. Up to the exempt amount
// it has no banned areas there either. Above it, it has the same ones.
pub proof fn an_exemption_lifts_only_its_own_banned_areas(
  a: Service,
  b: Service,
  goods: Goods,
  destination: Destination,
  parcel: Parcel,
) {
  require rules.differ_only_in_bans_and_allowances(b, a), identical(b.banned_areas, a.banned_areas)
  require every other: Goods {
    other == goods or identical(b.carries.get(other), a.carries.get(other))
  }

  require a.carries.get(goods) is some(exempting)
    and exempting.exempt_up_to is some(most)
    and b.carries.get(goods) is some(plain)
    and plain.exempt_up_to is none
    and plain.max_per_parcel == exempting.max_per_parcel
    and if parcel.items.sum(item => item.contents.get(goods) else 0) <= most {
      plain.banned_areas.is_empty()
    } else {
      identical(plain.banned_areas, exempting.banned_areas)
    }

  claim are_same_kind(check(a, parcel, destination), check(b, parcel, destination))
}

// `b` is `a` with bans added or taken away, none of which covers the destination.
pub proof fn bans_on_other_places_never_change_a_verdict(
  a: Service,
  b: Service,
  destination: Destination,
  parcel: Parcel,
) {
  require rules.differ_only_in_bans_and_allowances(b, a)
  require differ_only_elsewhere(a.banned_areas, b.banned_areas, destination)
  require every goods: Goods {
    match a.carries.get(goods) {
      none => b.carries.get(goods) is none
      some(before) => b.carries.get(goods) is some(after)
        and after.max_per_parcel == before.max_per_parcel
        and after.exempt_up_to == before.exempt_up_to
        and differ_only_elsewhere(before.banned_areas, after.banned_areas, destination)
    }
  }

  claim are_same_kind(check(a, parcel, destination), check(b, parcel, destination))
}

spec fn differ_only_elsewhere(a: [Area], b: [Area], destination: Destination) -> Bool {
  every area: Area {
    if rules.may_lie_in(destination, area) { a.has(area) == b.has(area) }
  }
}

pub proof fn leaving_out_the_postcode_never_helps(
  service: Service,
  destination: Destination,
  parcel: Parcel,
) {
  claim if check(service, parcel, destination) is :refused(_) {
    check(service, parcel, Destination { country: destination.country }) is :refused(_)
  }
}

// A postcode that goes past the prefix of an area with a length may be another area's whole one.
pub proof fn cutting_the_postcode_short_never_helps(area: Area, whole: Postcode, typed: Postcode) {
  require typed.code.bytes.is_prefix_of(whole.code.bytes)
  require area.postcode_length is none
    or (area.postcode_prefix is some(prefix) and typed.code.size <= prefix.code.size)
  claim if area.may_cover(Destination { country: area.country, postcode: whole }) {
    area.may_cover(Destination { country: area.country, postcode: typed })
  }
}

// So an item that's refused by itself can't be hidden among others.
pub proof fn more_items_never_help(
  service: Service,
  destination: Destination,
  fewer: Parcel,
  more: Parcel,
  extra: [Item],
) {
  require identical(more.box, fewer.box), identical(more.items, fewer.items + extra)
  claim if check(service, fewer, destination) is :refused(_) {
    check(service, more, destination) is :refused(_)
  }
}

pub proof fn sides_of_items_never_change_a_verdict(
  service: Service,
  destination: Destination,
  a: Parcel,
  b: Parcel,
) {
  require identical(a.box, b.box), a.items.size == b.items.size
  require every at in 0..a.items.size {
    identical(b.items[at], Item { ..a.items[at], sides: b.items[at].sides })
  }

  claim are_same_kind(check(service, a, destination), check(service, b, destination))

  // The reasons are the same too. That's only tested, since check's claims don't describe them.
  tested claim check(service, a, destination) == check(service, b, destination)
}

pub proof fn rates_never_change_a_verdict(
  a: Service,
  b: Service,
  destination: Destination,
  parcel: Parcel,
) {
  require identical(b, Service { ..a, rates: b.rates })
  claim are_same_kind(check(a, parcel, destination), check(b, parcel, destination))
}

// However cheap a service is, it's never handed a parcel that it would turn away.
pub proof fn no_planned_parcel_is_refused(
  services: [Service],
  destination: Destination,
  parcel: Parcel,
  stock: [Carton],
) {
  claim if cheapest_plan(services, parcel, destination, stock) is some(plan) {
    every planned in plan.parcels {
      check(services[planned.service_at], planned.packed.parcel, destination) is not :refused(_)
    }
  }
}

// Dividing goods that are over their exemption never gets any of them to a banned area.
pub proof fn no_plan_gets_under_an_exemption(
  services: [Service],
  at: Size,
  goods: Goods,
  area: Area,
  destination: Destination,
  parcel: Parcel,
  stock: [Carton],
) {
  require services.get(at) is some(service)
    and service.carries.get(goods) is some(allowance)
    and allowance.banned_areas.has(area)
    and parcel.items.sum(item => item.contents.get(goods) else 0) > (allowance.exempt_up_to else 0)
  require rules.may_lie_in(destination, area)
  claim if cheapest_plan(services, parcel, destination, stock) is some(plan) {
    every planned in plan.parcels {
      planned.service_at != at
        or planned.packed.parcel.items.all(item => not item.contents.has(goods))
    }
  }
}

// However a packer could lay two items square in a box that the service takes, they aren't split.
pub proof fn two_items_that_fit_are_never_split(
  service: Service,
  destination: Destination,
  parcel: Parcel,
  stock: [Carton],
  repacked: Parcel,
  first: Block,
  second: Block,
) {
  require parcel.items.size == 2, rules.is_large_enough(parcel.box, parcel.items)
  require identical(repacked.items, parcel.items), stock.has(repacked.box)
  require parcel.items[0].sides is some(a) and has_shape(first, a)
  require parcel.items[1].sides is some(b) and has_shape(second, b)
  require is_arrangement([first, second], repacked.box.inside())
  require check(service, parcel, destination) is :refused(_)
  require check(service, repacked, destination) is not :refused(_)
  claim advise(service, parcel, destination, stock).suggestion is :repack(split) and split.size == 1
}

// An item is only given up on if no packer could send it, in any company and any box on hand.
pub proof fn no_packing_sends_a_blocking_item(
  service: Service,
  destination: Destination,
  parcel: Parcel,
  stock: [Carton],
  item: Item,
  repacked: Parcel,
) {
  require advise(service, parcel, destination, stock).suggestion is :blocked_by(named)
    and named.count_of(item) > 0
  require ([parcel.box] + stock).has(repacked.box), repacked.items.count_of(item) > 0
  require rules.is_large_enough(repacked.box, repacked.items)
  claim check(service, repacked, destination) is :refused(_)

  if rules.is_acceptable(service, repacked, destination) {
    could_go_without_the_rest(service, destination, repacked, item)
  }
}

proof fn could_go_without_the_rest(
  service: Service,
  destination: Destination,
  parcel: Parcel,
  item: Item,
) {
  require rules.is_acceptable(service, parcel, destination), parcel.items.count_of(item) > 0
  require rules.is_large_enough(parcel.box, parcel.items)
  claim rules.may_share_a_parcel(service, [item])
  claim rules.is_acceptable_box(service, parcel.box, item.grams)
  claim if item.sides is some(sides) { rules.is_no_larger(sides, parcel.box.inside()) }
}
