// Things that must never happen to a parcel, however it was packed and whoever packed it.
import ./parcels { Goods, Item, Parcel }
import ./places { Area, Destination }
import ./rules
import ./services { Service }
import ./verdicts { check }

pub proof fn nothing_goes_to_a_banned_area(
  service: Service,
  area: Area,
  destination: Destination,
  parcel: Parcel,
) {
  require service.banned_areas.has(area), rules.may_lie_in(destination, area)
  claim check(service, parcel, destination) is :refused(_)
}

pub proof fn nothing_goes_to_an_unlisted_country(
  service: Service,
  destination: Destination,
  parcel: Parcel,
) {
  require not service.countries.has(destination.country)
  claim check(service, parcel, destination) is :refused(_)
}

pub proof fn no_amount_of_banned_goods_gets_through(
  service: Service,
  goods: Goods,
  area: Area,
  destination: Destination,
  parcel: Parcel,
) {
  require service.carries.get(goods) is some(allowance) and allowance.banned_areas.has(area)
  require rules.may_lie_in(destination, area)
  require parcel.items.any(item => item.contents.has(goods))
  claim check(service, parcel, destination) is :refused(_)
}

pub proof fn leaving_out_the_postcode_never_helps(
  service: Service,
  destination: Destination,
  parcel: Parcel,
) {
  claim if check(service, parcel, destination) is :refused(_) {
    check(service, parcel, Destination { country: destination.country }) is :refused(_)
  }
}

// So an item that's refused by itself can't be hidden among others.
pub proof fn more_items_never_help(
  service: Service,
  destination: Destination,
  fewer: Parcel,
  more: Parcel,
  extra: [Item],
) {
  require identical(more.box, fewer.box), identical(more.items, fewer.items + extra)
  claim if check(service, fewer, destination) is :refused(_) {
    check(service, more, destination) is :refused(_)
  }
}
