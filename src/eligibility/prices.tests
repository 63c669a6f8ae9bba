import ./parcels { Grams }
import ./rates { Band, Pence }
import ./samples {
  address, card, carton, country, flat_rate, ground, holding, item, london, parcel,
}
import ./services { SizeLimits }
import ./sides { Millimeters }

fn priced_ground() -> Service {
  to_britain = RateCard {
    ..card([(2000, 520), (10_000, 1150), (15_000, 900)]),
    volumetric_divisor: 5000,
    oversize_surcharge: 1200,
    goods_surcharges: Map.of_pairs([("lithium", 400), ("food", 30)]),
  }

  Service { ..ground(), rates: [to_britain] }
}

// The box weighs 100 g, and each millimeter of its length is charged as 2.04 g.
fn price_of(length: Millimeters, grams: Grams) -> Price? {
  box = Carton { ..carton(length, 102, 100), grams: 100 }
  price(priced_ground(), parcel(box, [item("a", grams)]), london())
}

test price_of {
  200, 1900   => 520
  200, 1901   => 1150
  200, 14_900 => 900
  200, 14_901 => none
  600, 1      => 520
  601, 1      => 1720
  980, 1      => 1720
  981, 1      => 2350
  139, 1      => none
}

test "the volumetric weight is rounded up, and is of the outside of the box" {
  (length, expected) = each((250, 520), (251, 1150))
  var service = priced_ground()
  service.rates = [RateCard { ..card([(1, 520), (2, 1150)]), volumetric_divisor: 250 * 100 * 100 }]
  box = Carton { ..carton(length, 100, 100), wall: 10 }
  expect price(service, parcel(box, [item("a", 0)]), london()) == expected
}

test "each surcharge is added once, however many items have the goods" {
  items = [holding("lithium", 1), holding("lithium", 2), holding("food", 3)]
  box = carton(200, 100, 100)
  expect price(priced_ground(), parcel(box, items), london()) == 520 + 400 + 30
  expect price(priced_ground(), parcel(box, [holding("aerosol", 1)]), london()) == 520
}

test "the card for the destination's country is used" {
  mug = parcel(carton(200, 100, 100), [item("mug", 1)])
  dublin = address("IE", "")
  var service = priced_ground()
  expect price(service, mug, dublin) is none

  service.rates.push(RateCard { ..card([(1, 2400)]), countries: [country("IE")] })
  expect price(service, mug, dublin) == 2400
  expect price(service, mug, london()) == 520
  expect price(service, mug, address("GB", "ZE1 0AA")) is none
}

test "the cheapest quote is the lowest, then a standard one, and then the earliest" {
  tube = parcel(carton(900, 100, 100), [item("rod", 1)])
  oversize = flat_rate(500)
  standard = Service { ..flat_rate(500), standard: SizeLimits {} }
  expect cheapest_quote([ground(), oversize, standard, standard], tube, london())
    == Quote { service_at: 2, is_oversize: false, price: 500 }
  expect cheapest_quote([standard, flat_rate(499), flat_rate(499)], tube, london())
    == Quote { service_at: 1, is_oversize: true, price: 499 }
  expect cheapest_quote([ground()], tube, london()) is none
}
