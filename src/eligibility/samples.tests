// Short ways for tests to make their inputs, and to describe what comes back.
import ./parcels { Amount, Carton, Grams, Item, Parcel }
import ./places { Area, Country, Destination, Postcode }
import ./rates { Band, Pence, RateCard }
import ./services { Allowance, Service, SizeLimits }
import ./sides { Millimeters, Sides }

pub fn carton(a: Millimeters, b: Millimeters, c: Millimeters) -> Carton {
  Carton { name: "{a}x{b}x{c}", sides: Sides(a, b, c) }
}

pub fn item(name: Str, grams: Grams) -> Item { Item { name, grams } }

pub fn cube(name: Str, side: Millimeters) -> Item {
  Item { name, grams: 100, sides: Sides(side, side, side) }
}

pub fn bar(name: Str, length: Millimeters, grams: Grams = 100) -> Item {
  Item { name, grams, sides: Sides(length, 100, 100) }
}

// Makes a light item that holds restricted goods, and is named after them.
pub fn holding(goods: Str, amount: Amount) -> Item {
  Item { name: goods, grams: 100, contents: Map.of_pairs([("{goods}", amount)]) }
}

pub fn names(items: [Item]) -> Text { items.map(each => each.name).join(",") }

pub fn parcel(box: Carton, items: [Item]) -> Parcel { Parcel { box, items } }

pub fn country(code: Str) -> Country { Country.read(code) else panic("that's a country") }

// An empty postcode or prefix stands for none.
pub fn address(code: Str, postcode: Str) -> Destination {
  Destination { country: country(code), postcode: Postcode.read(postcode) }
}

pub fn area(code: Str, prefix: Str) -> Area {
  Area { country: country(code), postcode_prefix: Postcode.read(prefix) }
}

pub fn london() -> Destination { address("GB", "N1 9GU") }

pub fn ground() -> Service {
  Service {
    name: "ground",
    countries: [country("GB"), country("IE")],
    banned_areas: [area("GB", "ZE")],
    max_grams: 20_000,
    min_sides: Sides(140, 90, 10),
    standard: SizeLimits { max_sides: Sides(600, 400, 300), max_girth: 1200 },
    oversize: SizeLimits { max_length: 1500, max_length_plus_girth: 3000 },
    carries: Map.of_pairs([
      ("lithium", Allowance { max_per_parcel: 100 }),
      (
        "aerosol",
        Allowance { max_per_parcel: 500, banned_areas: [area("IE", ""), area("GB", "BT")] },
      ),
      ("food", Allowance {}),
    ]),
    keep_apart: [("lithium", "aerosol")],
  }
}

// Makes a card for GB from each band's weight and price.
pub fn card(bands: [(Grams, Pence)]) -> RateCard {
  RateCard {
    countries: [country("GB")],
    bands: bands.map(((up_to_grams, price)) => Band { up_to_grams, price }),
  }
}

pub fn flat_rate(price: Pence) -> Service {
  Service { ..ground(), rates: [card([(20_000, price)])] }
}
