// A shipping service's limits, as its carrier publishes them. A value at a limit is within it.
import json { Json }
import ./parcels { Amount, Goods, Grams, Item, total_amount }
import ./places { Area, Country }
import ./rates { RateCard }
import ./sides { Millimeters, Sides }

pub data Service is Json {
  name: Text,
  countries: List<Country>,
  banned_areas: List<Area> = [],
  // These two apply to oversize parcels as well.
  max_grams: Grams? = none,
  min_sides: Sides? = none,
  standard: SizeLimits,
  // A parcel that's too large for `standard` is held to these instead.
  oversize: SizeLimits? = none,
  // Goods that aren't here are refused, so a misspelled name can't get past a limit.
  carries: Map<Goods, Allowance> = Map(),
  keep_apart: List<(Goods, Goods)> = [],
  rates: List<RateCard> = [],
}
  where keep_apart.all(((a, b)) => a != b and carries.has(a) and carries.has(b)),
    "each pair in keep_apart must be two different goods that are in carries",
    are_in(banned_areas, countries)
      and carries.all((_, allowance) => are_in(allowance.banned_areas, countries)),
    // The command's `explain_unserved_ban` knows this error by the words "banned area", and adds
    // the service's name. So keep them in this message, and out of the others.
    "each banned area must be in one of the service's countries",
    rates.all(card => card.countries.all(country => countries.has(country))),
    "each country in rates must be one of the service's countries",
    countries.all(country => rates.count(card => card.countries.has(country)) <= 1),
    "no country may be on two of the cards in rates",
    rates.all(card => card.goods_surcharges.all((goods, _) => carries.has(goods))),
    "each surcharge in rates must be on goods that are in carries"

pub data Allowance is Json {
  max_per_parcel: Amount? = none,
  banned_areas: List<Area> = [],
  // A parcel with no more than this of the goods may go to the banned areas.
  exempt_up_to: Amount? = none,
}

// A limit that's none doesn't apply.
pub data SizeLimits is Json {
  max_sides: Sides? = none,
  max_length: Millimeters? = none,
  max_girth: Millimeters? = none,
  max_length_plus_girth: Millimeters? = none,
}

pub fn Service.card_for(self, country: Country) -> read RateCard? {
  @rates.first_where(card => card.countries.has(country))
}

internal fn Allowance.exempts(self, goods: Goods, items: [Item]) -> Bool {
  @exempt_up_to is some(limit) and total_amount(items, goods) <= limit
}

fn are_in(areas: [Area], countries: [Country]) -> Bool {
  areas.all(area => countries.has(area.country))
}
