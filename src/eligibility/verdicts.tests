import ./parcels { Grams }
import ./samples { address, area, carton, country, ground, holding, item, london, parcel }
import ./sides { Millimeters }

fn by_size(a: Millimeters, b: Millimeters, c: Millimeters) -> Verdict {
  check(ground(), parcel(carton(a, b, c), [item("book", 500)]), london())
}

test by_size {
  600, 400, 200  => :standard
  200, 600, 400  => :standard
  10, 140, 90    => :standard
  9, 140, 90     => :refused([:too_small(Sides(140, 90, 10))])
  601, 400, 200  => :oversize([:too_large(Sides(600, 400, 300))])
  600, 400, 201  => :oversize([:girth_too_large(1202, 1200)])
  400, 1500, 350 => :oversize([:too_large(Sides(600, 400, 300)), :girth_too_large(1500, 1200)])
  400, 1500, 351 => :refused([:length_plus_girth_too_large(3002, 3000)])
  100, 100, 1501 => :refused([:too_long(1501, 1500)])
}

test "with no oversize limits, the standard ones refuse a parcel" {
  service = Service { ..ground(), oversize: none }
  expect check(service, parcel(carton(601, 100, 100), [item("rod", 1)]), london())
    == :refused([:too_large(Sides(600, 400, 300))])
}

test "a standard parcel needn't meet the oversize limits" {
  service = Service { ..ground(), oversize: SizeLimits { max_girth: 100 } }
  expect check(service, parcel(carton(300, 200, 100), [item("book", 1)]), london()) == :standard
}

fn by_weight(box_grams: Grams, max_load_grams: Grams?) -> Verdict {
  box = Carton { ..carton(300, 200, 100), grams: box_grams, max_load_grams }
  check(ground(), parcel(box, [item("a", 10_000), item("b", 9_000)]), london())
}

test by_weight {
  1000, 19_000 => :standard
  1001, none   => :refused([:too_heavy(20_001, 20_000)])
  1000, 18_999 => :refused([:box_overloaded(19_000, 18_999)])
}

fn by_contents(items: [Item]) -> Verdict {
  check(ground(), parcel(carton(300, 200, 100), items), london())
}

test "restricted goods are totaled across items" {
  expect by_contents([holding("lithium", 60), holding("food", 9999), holding("lithium", 40)])
    == :standard
  expect by_contents([holding("lithium", 60), holding("lithium", 41)])
    == :refused([:too_much("lithium", 101, 100)])
}

test "some goods can't travel together, even in one item" {
  both = Item { ..item("kit", 1), contents: Map.of_pairs([("aerosol", 1), ("lithium", 1)]) }
  apart = Verdict.refused([:must_travel_apart("lithium", "aerosol")])
  expect by_contents([holding("aerosol", 1), holding("lithium", 1)]) == apart
  expect by_contents([both]) == apart
}

test "goods that the service doesn't list are refused, once" {
  expect by_contents([holding("Lithium", 1), holding("Lithium", 1)])
    == :refused([:goods_not_carried("Lithium")])
}

test "every reason is given" {
  expect by_contents([holding("acid", 1), holding("lithium", 101), item("anvil", 20_000)])
    == :refused([
      :goods_not_carried("acid"),
      :too_much("lithium", 101, 100),
      :too_heavy(20_200, 20_000),
    ])
}

test "a ban by length alone asks for a missing postcode" {
  six_long = Area { country: country("GB"), postcode_length: 6 }
  service = Service { ..ground(), banned_areas: [six_long] }
  book = parcel(carton(300, 200, 100), [item("book", 1)])
  expect check(service, book, address("GB", "ZE1 0AA")) == :refused([:area_banned(six_long)])
  expect check(service, book, address("GB", "")) == :refused([:postcode_needed(six_long)])
  expect check(service, book, address("GB", each("N1 9GU", "KW15 1AA"))) == :standard
}

fn by_destination(code: Str, postcode: Str, goods: Str) -> Verdict {
  check(ground(), parcel(carton(300, 200, 100), [holding(goods, 1)]), address(code, postcode))
}

test by_destination {
  "FR", "75001", "food"      => :refused([:country_not_served(country("FR"))])
  "GB", "ze1 0aa", "food"    => :refused([:area_banned(area("GB", "ZE"))])
  "GB", "", "food"           => :refused([:postcode_needed(area("GB", "ZE"))])
  "GB", "BT1 1AA", "food"    => :standard
  "GB", "BT1 1AA", "aerosol" => :refused([:goods_banned_in_area("aerosol", area("GB", "BT"))])
  "GB", "N1 9GU", "aerosol"  => :standard
  "IE", "", "food"           => :standard
  "IE", "", "aerosol"        => :refused([:goods_banned_in_area("aerosol", area("IE", ""))])
}
