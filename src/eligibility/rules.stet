// What it means for a parcel to meet a service's limits, and what it costs. Only claims use these
// definitions, and they're written apart from the code that they judge.
import ./formats { PostcodeFormats }
import ./parcels { Carton, Goods, Item, Parcel }
import ./places { Area, Destination, Postcode }
import ./rates { Band, RateCard }
import ./services { Service, SizeLimits }
import ./sides { Orientation, Sides }

pub spec fn is_acceptable(service: Service, parcel: Parcel, destination: Destination) -> Bool {
  not is_banned(service, parcel.items, destination)
    and may_share_a_parcel(service, parcel.items)
    and is_acceptable_box(service, parcel.box, parcel.items.sum(item => item.grams))
}

pub spec fn is_banned(service: Service, items: [Item], destination: Destination) -> Bool {
  not delivers_to(service, destination)
    or any item in items { not carries_to(service, item, items, destination) }
}

pub spec fn delivers_to(service: Service, destination: Destination) -> Bool {
  service.countries.has(destination.country)
    and every area in service.banned_areas { not may_lie_in(destination, area) }
}

// `whole` is all the items of the parcel that this one is in.
pub spec fn carries_to(
  service: Service,
  item: Item,
  whole: [Item],
  destination: Destination,
) -> Bool {
  every goods, _ in item.contents {
    is_exempt(service, goods, whole) or carries_any_amount_to(service, goods, destination)
  }
}

pub spec fn is_exempt(service: Service, goods: Goods, items: [Item]) -> Bool {
  service.carries.get(goods) is some(allowance)
    and allowance.exempt_up_to is some(most)
    and items.sum(item => item.contents.get(goods) else 0) <= most
}

pub spec fn carries_any_amount_to(
  service: Service,
  goods: Goods,
  destination: Destination,
) -> Bool {
  service.carries.get(goods) is some(allowance)
    and every area in allowance.banned_areas { not may_lie_in(destination, area) }
}

// An area rules a destination out only by what's known of it, so a missing postcode never does.
// Nor does one that's only the start of the area's prefix.
pub spec fn may_lie_in(destination: Destination, area: Area) -> Bool {
  destination.country.code == area.country.code
    and if destination.postcode is some(postcode) {
      is_postcode_of(postcode.code.bytes, area)
        or (area.postcode_prefix is some(prefix)
          and postcode.code.bytes.is_prefix_of(prefix.code.bytes))
    }
}

pub spec fn is_postcode_of(code: [u8], area: Area) -> Bool {
  (if area.postcode_length is some(length) { code.size == length })
    and (if area.postcode_prefix is some(prefix) { prefix.code.bytes.is_prefix_of(code) })
}

// A country or a postcode in capitals, without its spaces and hyphens.
pub spec fn plain_spelling(typed: [u8]) -> [u8] {
  typed.filter(byte => byte != ' ').filter(byte => byte != '-').map(byte => byte.upper_ascii())
}

// Only a postcode in a country that has formats can be of the wrong shape.
pub spec fn is_well_formed(destination: Destination, formats: PostcodeFormats) -> Bool {
  if destination.postcode is some(postcode) and formats.get(destination.country) is some(listed) {
    any format in listed { fits_pattern(postcode.code.bytes, format.pattern.bytes) }
  }
}

pub spec fn are_all_served(formats: PostcodeFormats, services: [Service]) -> Bool {
  every country, _ in formats {
    any service in services { service.countries.has(country) }
  }
}

pub spec fn bans_are_possible(service: Service, formats: PostcodeFormats) -> Bool {
  (every area in service.banned_areas { is_possible(area, formats) })
    and every _, allowance in service.carries {
      every area in allowance.banned_areas { is_possible(area, formats) }
    }
}

pub spec fn is_possible(area: Area, formats: PostcodeFormats) -> Bool {
  if formats.get(area.country) is some(listed) {
    any format in listed { has_a_postcode(area, format.pattern.bytes) }
  }
}

pub spec fn has_a_postcode(area: Area, pattern: [u8]) -> Bool {
  any code: [u8] { fits_pattern(code, pattern) and is_postcode_of(code, area) }
}

pub spec fn fits_pattern(code: [u8], pattern: [u8]) -> Bool {
  code.size == pattern.size and every at in 0..code.size {
    (code[at] is 'A'..='Z' and pattern[at] is 'A' | '?')
      or (code[at] is '0'..='9' and pattern[at] is '9' | '?')
  }
}

pub spec fn may_share_a_parcel(service: Service, items: [Item]) -> Bool {
  is_within_allowances(service, items) and keeps_goods_apart(service, items)
}

pub spec fn is_within_allowances(service: Service, items: [Item]) -> Bool {
  every goods, allowance in service.carries {
    is_at_most(items.sum(item => item.contents.get(goods) else 0), allowance.max_per_parcel)
  }
}

pub spec fn keeps_goods_apart(service: Service, items: [Item]) -> Bool {
  every pair in service.keep_apart {
    items.all(item => not item.contents.has(pair.0))
      or items.all(item => not item.contents.has(pair.1))
  }
}

pub spec fn is_acceptable_box(service: Service, box: Carton, load_grams: Int) -> Bool {
  is_at_most(box.grams + load_grams, service.max_grams)
    and is_at_most(load_grams, box.max_load_grams)
    and (if service.min_sides is some(least) { is_no_larger(least, box.sides) })
    and (meets(service.standard, box.sides)
      or (service.oversize is some(wider) and meets(wider, box.sides)))
}

pub spec fn meets(limits: SizeLimits, sides: Sides) -> Bool {
  girth = 2 * sides.middle + 2 * sides.shortest
  (if limits.max_sides is some(most) { is_no_larger(sides, most) })
    and is_at_most(sides.longest, limits.max_length)
    and is_at_most(girth, limits.max_girth)
    and is_at_most(sides.longest + girth, limits.max_length_plus_girth)
}

// Some box takes this item by itself, if no ban applies. An unmeasured item is only sure to fit a
// box with all the room of the one that it came in.
pub spec fn can_go_alone(
  service: Service,
  item: Item,
  boxes: [Carton],
  original_box: Carton,
  allows_untried: Bool,
) -> Bool {
  may_share_a_parcel(service, [item]) and any box in boxes {
    is_acceptable_box(service, box, item.grams) and may_fit(item, box, original_box, allows_untried)
  }
}

pub spec fn may_fit(item: Item, box: Carton, original_box: Carton, allows_untried: Bool) -> Bool {
  is_no_larger(original_box.inside(), box.inside())
    or if item.sides is some(sides) { is_no_larger(sides, box.inside()) } else { allows_untried }
}

// No search may overlook this box. The service takes it with these items in it, and either it has
// all the room of the original, or they're one or two measured items that can lie in it. Items may
// turn out to be sure to fit other boxes too, by a layout that a search happens to find.
pub spec fn is_obvious_box(
  service: Service,
  box: Carton,
  original_box: Carton,
  items: [Item],
) -> Bool {
  (is_no_larger(original_box.inside(), box.inside()) or are_few_that_fit(items, box.inside()))
    and is_acceptable_box(service, box, items.sum(item => item.grams))
}

pub spec fn are_few_that_fit(items: [Item], inside: Sides) -> Bool {
  items.size <= 2
    and (every item in items { item.sides is some(sides) and is_no_larger(sides, inside) })
    and if items.size == 2 and items[0].sides is some(a) and items[1].sides is some(b) {
      can_lie_together(a, b, inside)
    }
}

// Each is turned some way that fits, and one lies beyond the other along some axis.
pub spec fn can_lie_together(a: Sides, b: Sides, inside: Sides) -> Bool {
  any first in a.orientations() {
    any second in b.orientations() {
      is_within(first, inside)
        and is_within(second, inside)
        and (first.x + second.x <= inside.longest
          or first.y + second.y <= inside.middle
          or first.z + second.z <= inside.shortest)
    }
  }
}

spec fn is_within(turned: Orientation, inside: Sides) -> Bool {
  turned.x <= inside.longest and turned.y <= inside.middle and turned.z <= inside.shortest
}

// The measured items would each go into the box, and have no more volume between them than it does.
pub spec fn is_large_enough(box: Carton, items: [Item]) -> Bool {
  items.sum(item => known_volume(item)) <= volume(box.inside()) and every item in items {
    if item.sides is some(sides) { is_no_larger(sides, box.inside()) }
  }
}

pub spec fn known_volume(item: Item) -> Int {
  if item.sides is some(sides) { volume(sides) } else { 0 }
}

// Whatever an unmeasured item's sides turn out to be, each is at least a millimeter.
pub spec fn least_volume(item: Item) -> Int {
  if item.sides is some(sides) { volume(sides) } else { 1 }
}

pub spec fn has_price(
  service: Service,
  box: Carton,
  items: [Item],
  destination: Destination,
) -> Bool {
  not is_banned(service, items, destination)
    and may_share_a_parcel(service, items)
    and is_acceptable_box(service, box, items.sum(item => item.grams))
    and card_for(service, destination) is some(card)
    and any band in card.bands {
      is_within_band(card, band, box, items.sum(item => item.grams))
    }
}

// Some service has a price for this item by itself, in a box that it's sure to fit.
pub spec fn has_price_alone(
  services: [Service],
  item: Item,
  boxes: [Carton],
  original_box: Carton,
  destination: Destination,
) -> Bool {
  any box in boxes {
    may_fit(item, box, original_box, false)
      and any service in services { has_price(service, box, [item], destination) }
  }
}

// The same, by a service that doesn't ban the item's goods in the parcel that it came in.
pub spec fn can_be_planned(
  services: [Service],
  item: Item,
  boxes: [Carton],
  original: Parcel,
  destination: Destination,
) -> Bool {
  any box in boxes {
    may_fit(item, box, original.box, false) and any service in services {
      has_price(service, box, [item], destination)
        and carries_to(service, item, original.items, destination)
    }
  }
}

// This only means something if the parcel has a price.
pub spec fn price(service: Service, box: Carton, items: [Item], destination: Destination) -> Int {
  card = card_for(service, destination) else return 0
  band_price(card, box, items.sum(item => item.grams))
    + (if meets(service.standard, box.sides) { 0 } else { card.oversize_surcharge })
    + goods_surcharges(card, items)
}

pub spec fn card_for(service: Service, destination: Destination) -> RateCard? {
  service.rates.first_where(card => card.countries.has(destination.country))
}

pub spec fn band_price(card: RateCard, box: Carton, load_grams: Int) -> Int {
  card.bands.first_where(band => is_within_band(card, band, box, load_grams))?.price else 0
}

// Neither the parcel's weight nor its volumetric weight is over the band's.
pub spec fn is_within_band(card: RateCard, band: Band, box: Carton, load_grams: Int) -> Bool {
  box.grams + load_grams <= band.up_to_grams
    and if card.volumetric_divisor is some(divisor) {
      volume(box.sides) <= band.up_to_grams * divisor
    }
}

pub spec fn goods_surcharges(card: RateCard, items: [Item]) -> Int {
  card.goods_surcharges.entry_list().sum(entry => {
    if items.any(item => item.contents.has(entry.key)) { entry.value } else { 0 }
  })
}

// Their names may differ too, since no rule reads those.
pub spec fn differ_only_in_bans_and_allowances(a: Service, b: Service) -> Bool {
  identical(
    (a.countries, a.max_grams, a.min_sides, a.standard, a.oversize, a.keep_apart, a.rates),
    (b.countries, b.max_grams, b.min_sides, b.standard, b.oversize, b.keep_apart, b.rates),
  )
}

// A standard box is better than an oversize one, and otherwise the smaller is.
pub spec fn is_better_box(service: Service, a: Carton, b: Carton) -> Bool {
  if meets(service.standard, a.sides) == meets(service.standard, b.sides) {
    volume(a.sides) < volume(b.sides)
  } else {
    meets(service.standard, a.sides)
  }
}

pub spec fn is_no_larger(a: Sides, b: Sides) -> Bool {
  a.longest <= b.longest and a.middle <= b.middle and a.shortest <= b.shortest
}

pub spec fn volume(sides: Sides) -> Int { sides.longest * sides.middle * sides.shortest }

spec fn is_at_most(value: Int, limit: Int?) -> Bool {
  if limit is some(most) { value <= most }
}
