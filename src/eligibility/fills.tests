import ./samples { area, carton, cube, flat_rate, holding, item, london, parcel }

// Returns the items that are proposed for the first parcel. Each could go alone by another service.
fn first_fill(service: Service, box: Carton, items: [Item]) -> List<Size>? {
  original = parcel(carton(300, 200, 200), items)
  destination = london()
  others = Choices { services: [flat_rate(900)], boxes: [original.box], original, destination }
  alone = items.map(each => others.cheapest_parcel([each]) else panic("it has a price"))
  choices = Choices { services: [service], boxes: [box], original, destination }
  var routes = all_routes(choices, alone)
  best_fill(choices, edit routes, alone)?.positions
}

test "a fill passes over an item that would break a limit, and goes on" {
  var banning = flat_rate(1)
  banning.carries["food"].banned_areas = [area("GB", "N")]
  plain = flat_rate(1)
  roomy = carton(300, 200, 200)
  first = Item { ..holding("lithium", 60), sides: cube("", 100).sides }
  (service, box, second) = each(
    (plain, Carton { ..roomy, grams: 19_000 }, item("over the band", 901)),
    (Service { ..plain, max_grams: 1000 }, roomy, item("too heavy", 901)),
    (plain, Carton { ..roomy, max_load_grams: 1000 }, item("too much load", 901)),
    (plain, carton(190, 150, 150), cube("no room", 91)),
    (plain, carton(190, 150, 150), item("unmeasured", 1)),
    (plain, roomy, holding("lithium", 41)),
    (plain, roomy, holding("aerosol", 1)),
    (banning, roomy, holding("food", 1)),
  )
  expect first_fill(service, box, [first, second, cube("last", 90)]) == [0, 2]
}

test "a service that doesn't go there has no fill" {
  elsewhere = Service { ..flat_rate(1), banned_areas: [area("GB", "N")] }
  expect first_fill(elsewhere, carton(300, 200, 200), [cube("a", 10)]) is none
}
