// Short ways for tests to make their inputs.
import ./parcels { Carton, Grams, Item, Parcel }
import ./services { Service, SizeLimits }
import ./sides { Millimeters, Sides }

pub fn carton(a: Millimeters, b: Millimeters, c: Millimeters) -> Carton {
  Carton { name: "{a}x{b}x{c}", sides: Sides(a, b, c) }
}

pub fn item(name: Str, grams: Grams) -> Item { Item { name, grams } }

pub fn parcel(box: Carton, items: [Item]) -> Parcel { Parcel { box, items } }

pub fn ground() -> Service {
  Service {
    name: "ground",
    max_grams: 20_000,
    min_sides: Sides(140, 90, 10),
    standard: SizeLimits { max_sides: Sides(600, 400, 300), max_girth: 1200 },
    oversize: SizeLimits { max_length: 1500, max_length_plus_girth: 3000 },
  }
}
