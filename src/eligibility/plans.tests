import ./parcels { Amount, Grams }
import ./rates { Pence, RateCard }
import ./samples {
  area, bar, card, carton, cube, flat_rate, ground, holding, item, london, names, parcel,
}
import ./services { Allowance, SizeLimits }

// Returns each parcel's service, box and items, and then the total and any items left out.
fn plan_for(services: [Service], box: Carton, stock: [Carton], items: [Item]) -> Text {
  plan = cheapest_plan(services, parcel(box, items), london(), stock) else return "none"
  parcels = plan.parcels.map(planned => {
    "{planned.service_at} {planned.packed.parcel.box.name} {names(planned.packed.parcel.items)}"
  })

  (parcels + ["{plan.total()} {names(plan.left_out)}"]).join("; ").trim()
}

test "a standard parcel is split if that's cheaper, and not if it's the same" {
  (price, expected) =
    each((601, "0 200x100x100 a; 0 200x100x100 b; 600"), (600, "0 200x100x100 a,b; 600"))
  service = Service { ..ground(), rates: [card([(100, 300), (200, price)])] }
  expect plan_for([service], carton(200, 100, 100), [], [item("a", 100), item("b", 100)])
    == expected
}

test "the parcel as packed wins a tie, even with a smaller box that's standard" {
  expect plan_for([flat_rate(5)], carton(900, 100, 100), [carton(200, 100, 100)], [cube("a", 10)])
    == "0 900x100x100 a; 5"
}

test "at equal prices it's fewer parcels, then fewer oversize ones, and then less volume" {
  crate = carton(2000, 300, 300)
  bars = [bar("a", 400), bar("b", 400)]
  short = carton(400, 100, 100)
  long = carton(800, 100, 100)
  wide = carton(400, 200, 200)
  expect plan_for([flat_rate(0)], crate, [short, long], bars) == "0 800x100x100 a,b; 0"
  expect plan_for([flat_rate(0)], crate, [short, long, wide], bars) == "0 400x200x200 a,b; 0"
  expect plan_for([flat_rate(0)], crate, [wide, carton(400, 200, 100)], bars)
    == "0 400x200x100 a,b; 0"
}

test "each parcel goes by its own service" {
  cheap = Service { ..flat_rate(1), carries: Map(), keep_apart: [] }
  items = [item("a", 1), holding("aerosol", 1), item("b", 20_000)]
  expect plan_for([flat_rate(9), cheap], carton(200, 100, 100), [], items)
    == "0 200x100x100 a,aerosol; 1 200x100x100 b; 10"
}

test "items with no price are left out, and the rest are still planned" {
  items = [holding("acid", 1), cube("a", 10), item("scarf", 1), cube("b", 10)]
  crate = carton(2000, 300, 300)
  stock = [carton(200, 100, 100)]
  expect plan_for([flat_rate(5)], crate, stock, items) == "0 200x100x100 a,b; 5 acid,scarf"
  expect plan_for([ground()], crate, stock, items) == "0 acid,a,scarf,b"
  expect plan_for([], crate, stock, items) == "0 acid,a,scarf,b"
}

test "there's no plan if the items seem too large" {
  expect plan_for([flat_rate(5)], carton(200, 100, 100), [], [bar("a", 201)]) == "none"
}

// Makes unmeasured items that are named by a letter.
fn many(letter: Str, count: Int, grams: Grams) -> List<Item> {
  List.filled(count, item(letter, grams))
}

fn in_own_box(services: [Service], items: [Item]) -> Text {
  plan_for(services, carton(200, 100, 100), [], items).replace(" 200x100x100", "").replace(",", "")
}

test "beyond eight items, goods that the cheap service bans or surcharges go by another" {
  plain = card([(20_000, 300)])
  surcharged = RateCard { ..plain, goods_surcharges: Map.of_pairs([("food", 1000)]) }
  cheap = each(
    Service { ..flat_rate(300), carries: Map(), keep_apart: [] },
    Service { ..ground(), rates: [surcharged] },
  )
  light = Service { ..ground(), rates: [card([(100, 500)])] }
  expect in_own_box([light, cheap], many("a", 9, 1000) + [holding("food", 1)])
    == "1 aaaaaaaaa; 0 food; 800"
}

test "beyond eight items, parcels are filled to the band that's the best value" {
  service = Service { ..ground(), rates: [card([(1000, 300), (5000, 1000), (20_000, 9000)])] }
  expect in_own_box([service], many("a", 11, 1000)) == "0 aaaaa; 0 aaaaa; 0 a; 2300"
}

test "beyond eight items, a heavy one is left by itself if the light ones then share a low band" {
  service = Service { ..ground(), rates: [card([(2000, 520), (10_000, 1150)])] }
  expect in_own_box([service], many("b", 1, 1900) + many("a", 9, 200)) == "0 b; 0 aaaaaaaaa; 1040"
}

test "beyond eight items, heavy ones are paired with those that fill the band" {
  service = Service { ..ground(), rates: [card([(2000, 500)])] }
  expect in_own_box([service], many("a", 5, 800) + many("b", 5, 1200))
    == "0 ab; 0 ab; 0 ab; 0 ab; 0 ab; 2500"
}

test "items that are left out don't count toward the eight" {
  // These only make two parcels one way, which filling them in order of weight misses.
  weights: List<Grams> = [4500, 9500, 4000, 8500, 6500, 6000]
  service = Service { ..ground(), rates: [card([(19_500, 900)])] }
  items = weights.map(grams => item("{grams / 1000}", grams)) + many("x", 3, 20_000)
  expect in_own_box([service], items) == "0 486; 0 946; 1800 xxx"
}

// It bans aerosol in London, apart from an exempt amount.
fn exempting(exempt_up_to: Amount, price: Pence) -> Service {
  var service = flat_rate(price)
  service.carries["aerosol"] = Allowance { banned_areas: [area("GB", "N")], exempt_up_to }
  service
}

fn services_used(services: [Service], items: [Item]) -> List<Size>? {
  cheapest_plan(services, parcel(carton(200, 100, 100), items), london(), [])?.parcels
    .map(planned => planned.service_at)
}

test "however many items there are, an exemption is judged by the original parcel's total" {
  count = each(2, 8, 9, 30)
  sprays = List.filled(count, holding("aerosol", 10))
  expect services_used([exempting(10 * count, 1), flat_rate(900)], sprays) == [0]
  expect services_used([exempting(10 * count - 1, 1), flat_rate(900)], sprays) == [1]
}

test "one service's split isn't handed to another to get under its exemption" {
  var one_each = flat_rate(900)
  one_each.carries["aerosol"] = Allowance { max_per_parcel: 30 }
  sprays = List.filled(2, holding("aerosol", 30))
  expect services_used([exempting(50, 1), one_each], sprays) == [1, 1]
}

test "goods that are over their exemption don't cost other goods theirs" {
  var service = exempting(50, 1)
  service.carries["food"] = Allowance { banned_areas: [area("GB", "N")], exempt_up_to: 50 }
  expect in_own_box(
    [service],
    [holding("aerosol", 30), holding("food", 50), holding("aerosol", 30)],
  ) == "0 food; 1 aerosolaerosol"
}

// The second and third services could take the same items for the same price.
test "of plans that tie on all else, the one with more parcels by the first service is chosen" {
  carrying: List<List<Text>> = [["a", "b"], ["a", "c"], ["b", "d"], ["c", "d"]]
  services = carrying.map(pair => {
    Service {
      ..flat_rate(5),
      carries: Map.of(pair, goods => (goods, Allowance {})),
      keep_apart: [],
    }
  })

  items = ["a", "b", "c", "d"].map(goods => holding(goods, 1))
  expect in_own_box(services, items) == "0 ab; 3 cd; 10"
}
