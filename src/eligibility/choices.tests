import ./samples { card, carton, cube, flat_rate, ground, holding, item, london, parcel }
import ./services { SizeLimits }

// Returns the service's position, the box and the price, for items that came in a 900 mm tube.
fn choice(services: [Service], stock: [Carton], items: [Item]) -> Text {
  original = parcel(carton(900, 100, 100), items)
  destination = london()
  boxes = [original.box] + stock
  planned =
    Choices { services, boxes, original, destination }.cheapest_parcel(items) else return "none"
  "{planned.service_at} {planned.packed.parcel.box.name} {planned.price}"
}

test "the lighter box is used if it's cheaper, even though it's larger and oversize" {
  by_weight = Service { ..ground(), rates: [card([(100, 300), (9000, 301)])] }
  heavy = Carton { ..carton(200, 100, 100), grams: 1 }
  expect choice([by_weight], [heavy], [cube("a", 10)]) == "0 900x100x100 300"
}

test "at equal prices it's a standard box, then the smallest, and then the earliest service" {
  die = [cube("a", 10)]
  expect choice([flat_rate(5)], [carton(600, 200, 200)], die) == "0 600x200x200 5"

  stock = [carton(300, 100, 100), carton(140, 90, 10), carton(200, 100, 100)]
  large_only = Service { ..flat_rate(5), min_sides: stock[0].sides }
  expect choice([large_only, flat_rate(5), flat_rate(5)], stock, die) == "1 140x90x10 5"
}

test "a cheaper box is passed over unless the items are sure to fit it" {
  short_only = Service { ..flat_rate(1), standard: SizeLimits { max_length: 190 }, oversize: none }
  services = [short_only, flat_rate(9)]
  stock = [carton(190, 150, 150)]
  expect choice(services, stock, [cube("a", 100), cube("b", 90)]) == "0 190x150x150 1"
  expect choice(services, stock, [cube("a", 100), cube("b", 91)]) == "1 900x100x100 9"
  expect choice(services, stock, [item("scarf", 1)]) == "1 900x100x100 9"
  expect choice([short_only], stock, [item("scarf", 1)]) == "none"
}

test "goods that can't travel together have no price together" {
  expect choice([flat_rate(1)], [], [holding("lithium", 1), holding("aerosol", 1)]) == "none"
}
