// Decides whether a service takes a parcel as it's packed.
import ./parcels { Carton, Goods, Item, Parcel, contain, total_amount, total_grams }
import ./places { Area, Country, Destination }
import ./rules
import ./services { Service, SizeLimits }
import ./sides { Sides }

pub type Verdict =
  | standard
  | oversize(List<Reason>)  // It holds the standard limits that the parcel is over.
  | refused(List<Reason>)

pub type Reason =
  | country_not_served(Country)
  | area_banned(Area)
  | postcode_needed(Area)       // Without one, there's no telling whether this area's ban applies.
  | full_postcode_needed(Area)  // The same, for one that stops within the area's prefix.
  | goods_banned_in_area(Goods, Area)
  | goods_not_carried(Goods)
  | too_much(goods: Goods, total: Int, limit: Int)
  | must_travel_apart(Goods, Goods)
  | too_heavy(grams: Int, limit: Int)
  | box_overloaded(grams: Int, limit: Int)
  | too_small(limit: Sides)
  | too_large(limit: Sides)
  | too_long(length: Int, limit: Int)
  | girth_too_large(girth: Int, limit: Int)
  | length_plus_girth_too_large(total: Int, limit: Int)

pub fn check(service: Service, parcel: Parcel, destination: Destination) -> Verdict {
  claim never panics
  claim terminates
  claim (result is not :refused(_)) == rules.is_acceptable(service, parcel, destination)
  claim if result is :standard { rules.meets(service.standard, parcel.box.sides) }
  claim if result is :oversize(_) { not rules.meets(service.standard, parcel.box.sides) }

  reasons = bans(service, parcel.items, destination)
    + mixing_reasons(service, parcel.items)
    + box_reasons(service, parcel.box, total_grams(parcel.items))
  if not reasons.is_empty() { return :refused(reasons) }

  excesses = size_reasons(service.standard, parcel.box.sides)
  if excesses.is_empty() { :standard } else { :oversize(excesses) }
}

// Lists the reasons that no repacking of these items may overcome.
internal fn bans(service: Service, items: [Item], destination: Destination) -> List<Reason> {
  claim result.is_empty() == not rules.is_banned(service, items, destination)

  all = destination_bans(service, destination)
    + goods_in(items).flat_map(goods => goods_bans(service, goods, items, destination))
  without_repeats(all)
}

// Lists each class once, however many items hold it.
fn goods_in(items: [Item]) -> List<Goods> {
  claim every goods: Goods { result.has(goods) == contain(items, goods) }

  Set.of(items.flat_map(item => item.contents.keys())).keys()
}

fn without_repeats(reasons: [Reason]) -> List<Reason> {
  claim result.is_empty() == reasons.is_empty()

  Set.of(reasons).keys()
}

internal fn delivers_to(service: Service, destination: Destination) -> Bool {
  claim result == rules.delivers_to(service, destination)

  destination_bans(service, destination).is_empty()
}

fn destination_bans(service: Service, destination: Destination) -> List<Reason> {
  claim result.is_empty() == rules.delivers_to(service, destination)

  var reasons = List<Reason>()
  if not service.countries.has(destination.country) {
    reasons.push(:country_not_served(destination.country))
  }

  for area in service.banned_areas {
    if area.may_cover(destination) { reasons.push(ban_reason(area, destination, none)) }
  }

  reasons
}

fn goods_bans(
  service: Service,
  goods: Goods,
  items: [Item],
  destination: Destination,
) -> List<Reason> {
  claim result.is_empty()
    == (rules.is_exempt(service, goods, items)
      or rules.carries_any_amount_to(service, goods, destination))

  allowance = service.carries.get(goods) else return [:goods_not_carried(goods)]
  if allowance.exempts(goods, items) { return [] }
  allowance.banned_areas
    .filter(area => area.may_cover(destination))
    .map(area => ban_reason(area, destination, goods))
}

fn ban_reason(area: Area, destination: Destination, goods: Goods?) -> Reason {
  if destination.postcode is none and not area.is_whole_country() { return :postcode_needed(area) }
  if destination.postcode is some(postcode) and not area.matches(postcode) {
    return :full_postcode_needed(area)
  }

  if goods is some(banned) { :goods_banned_in_area(banned, area) } else { :area_banned(area) }
}

// Lists why these items can't share a parcel, whatever its box is.
internal fn mixing_reasons(service: Service, items: [Item]) -> List<Reason> {
  claim result.is_empty() == rules.may_share_a_parcel(service, items)

  var reasons = List<Reason>()
  for goods, allowance in service.carries {
    limit = allowance.max_per_parcel else continue
    total = total_amount(items, goods)
    if total > limit { reasons.push(:too_much(goods, total, limit)) }
  }

  for (a, b) in service.keep_apart {
    if contain(items, a) and contain(items, b) { reasons.push(:must_travel_apart(a, b)) }
  }

  reasons
}

// Lists why the service refuses this box with a load of this weight, whatever the load is.
internal fn box_reasons(service: Service, box: Carton, load_grams: Int) -> List<Reason> {
  claim result.is_empty() == rules.is_acceptable_box(service, box, load_grams)

  var reasons = List<Reason>()
  grams = box.grams + load_grams
  if service.max_grams is some(limit) and grams > limit { reasons.push(:too_heavy(grams, limit)) }
  if box.max_load_grams is some(limit) and load_grams > limit {
    reasons.push(:box_overloaded(load_grams, limit))
  }

  if service.min_sides is some(limit) and not limit.fits_within(box.sides) {
    reasons.push(:too_small(limit))
  }

  if not is_standard_size(service, box) {
    reasons += size_reasons(service.oversize else service.standard, box.sides)
  }

  reasons
}

fn size_reasons(limits: SizeLimits, sides: Sides) -> List<Reason> {
  claim result.is_empty() == rules.meets(limits, sides)

  var reasons = List<Reason>()
  length = sides.longest
  girth = sides.girth()
  if limits.max_sides is some(limit) and not sides.fits_within(limit) {
    reasons.push(:too_large(limit))
  }

  if limits.max_length is some(limit) and length > limit { reasons.push(:too_long(length, limit)) }
  if limits.max_girth is some(limit) and girth > limit {
    reasons.push(:girth_too_large(girth, limit))
  }

  if limits.max_length_plus_girth is some(limit) and length + girth > limit {
    reasons.push(:length_plus_girth_too_large(length + girth, limit))
  }

  reasons
}

internal fn is_standard_size(service: Service, box: Carton) -> Bool {
  claim result == rules.meets(service.standard, box.sides)

  size_reasons(service.standard, box.sides).is_empty()
}
