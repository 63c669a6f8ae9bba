// A shipping service's limits, as its carrier publishes them. A value at a limit is within it.
import json { Json }
import ./parcels { Amount, Goods, Grams, Item, max_items, total_amount }
import ./places { Area, Country, Destination }
import ./rates { RateCard }
import ./rules
import ./sides { Millimeters, Sides }

pub data Service is Json {
  name: Text,
  countries: List<Country>,
  banned_areas: List<Area> = [],
  // These two apply to oversize parcels as well.
  max_grams: Grams? = none,
  min_sides: Sides? = none,
  standard: SizeLimits,
  // A parcel that's too large for `standard` is held to these instead.
  oversize: SizeLimits? = none,
  // Goods that aren't here are refused, so a misspelled name can't get past a limit.
  carries: Map<Goods, Allowance> = Map(),
  keep_apart: List<(Goods, Goods)> = [],
  rates: List<RateCard> = [],
}
  where keep_apart.all(((a, b)) => a != b and carries.has(a) and carries.has(b)),
    "each pair in keep_apart must be two different goods that are in carries",
    are_in(banned_areas, countries)
      and carries.all((_, allowance) => are_in(allowance.banned_areas, countries)),
    "each banned area must be in one of the service's countries",
    rates.all(card => card.countries.all(country => countries.has(country))),
    "each country in rates must be one of the service's countries",
    countries.all(country => rates.count(card => card.countries.has(country)) <= 1),
    "no country may be on two of the cards in rates",
    rates.all(card => card.goods_surcharges.all((goods, _) => carries.has(goods))),
    "each surcharge in rates must be on goods that are in carries"

pub data Allowance is Json {
  max_per_parcel: Amount? = none,
  banned_areas: List<Area> = [],
  // A parcel with no more than this of the goods may go to the banned areas.
  exempt_up_to: Amount? = none,
}

// A limit that's none doesn't apply.
pub data SizeLimits is Json {
  max_sides: Sides? = none,
  max_length: Millimeters? = none,
  max_girth: Millimeters? = none,
  max_length_plus_girth: Millimeters? = none,
}

pub fn Service.card_for(self, country: Country) -> read RateCard? {
  @rates.first_where(card => card.countries.has(country))
}

internal fn Allowance.exempts(self, goods: Goods, items: [Item]) -> Bool {
  @exempt_up_to is some(limit) and total_amount(items, goods) <= limit
}

// Drops each exemption that these items are over, so that dividing them can't overcome a ban. A
// search checks thousands of parcels, so each list of bans is also cut to the one that decides.
internal fn Service.for_parts_of(self, items: [Item], destination: Destination) -> Service {
  proved require items.size <= max_items
  claim never panics
  claim result.is_for_parts_of(self, items, destination)

  var carries = @carries
  for goods, allowance in @carries {
    invariant every other: Goods {
      identical(
        carries.get(other),
        if _rest.has(other) {
          @carries.get(other)
        } else {
          @allowance_for_parts(other, items, destination)
        },
      )
    }

    carries[goods] = Allowance {
      ..allowance,
      banned_areas: deciding_ban(allowance.banned_areas, destination),
      exempt_up_to: if allowance.exempts(goods, items) { allowance.exempt_up_to } else { none },
    }
  }

  Service { ..self, banned_areas: deciding_ban(@banned_areas, destination), carries }
}

// Returns the first area that may cover the destination, or an empty list.
fn deciding_ban(areas: [Area], destination: Destination) -> List<Area> {
  area = areas.first_where(each => each.may_cover(destination)) else return []
  [area]
}

internal spec fn Service.is_for_parts_of(
  self,
  service: Service,
  items: [Item],
  destination: Destination,
) -> Bool {
  @has_all_but_bans_and_allowances_of(service)
    and rules.delivers_to(self, destination) == rules.delivers_to(service, destination)
    and every goods: Goods {
      identical(@carries.get(goods), service.allowance_for_parts(goods, items, destination))
    }
}

spec fn Service.allowance_for_parts(
  self,
  goods: Goods,
  items: [Item],
  destination: Destination,
) -> Allowance? {
  allowance = @carries.get(goods) else return none
  Allowance {
    ..allowance,
    banned_areas: deciding_ban(allowance.banned_areas, destination),
    exempt_up_to: if rules.is_exempt(self, goods, items) { allowance.exempt_up_to } else { none },
  }
}

internal spec fn Service.has_all_but_allowances_of(self, other: Service) -> Bool {
  @has_all_but_bans_and_allowances_of(other) and identical(@banned_areas, other.banned_areas)
}

internal spec fn Service.has_all_but_bans_and_allowances_of(self, other: Service) -> Bool {
  identical(
    (@countries, @max_grams, @min_sides, @standard, @oversize, @keep_apart, @rates),
    (
      other.countries,
      other.max_grams,
      other.min_sides,
      other.standard,
      other.oversize,
      other.keep_apart,
      other.rates,
    ),
  )
}

fn are_in(areas: [Area], countries: [Country]) -> Bool {
  areas.all(area => countries.has(area.country))
}
