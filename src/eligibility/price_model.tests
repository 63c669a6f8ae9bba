// Compares prices and plans with a slow, plain model. It's written from the words of the tickets
// "Prices, and one cheapest plan across services" and "Let small amounts of restricted goods
// through", whose rules are now in README.md and NOTES.md. It takes its verdicts from model.tests,
// and tries every way to divide the items.
import random
import ./advice { advise }
import ./layout { Block }
import ./model {
  World, between, draw_box, draw_item, draw_pair, draw_service, draw_world, listed, perhaps, volume,
}
import ./parcels { Carton, Goods, Item, Parcel }
import ./places { Area, Destination }
import ./plans { Plan, cheapest_plan }
import ./prices { cheapest_quote, price }
import ./rates { Band, Pence, RateCard }
import ./samples { address, area, country }
import ./services { Allowance, Service }
import ./sides { Sides }

// There's a world for each service, and they're otherwise the same.
data Market { worlds: List<World> }

// The price, the parcels, the oversize ones, their volume, and their services in rising order.
type Score = (Int, Int, Int, Int, List<Int>)

// Prices are low so that ties are common, and a heavier band is sometimes cheaper.
fn draw_card(edit rng: random.Rng, service: Service) -> RateCard {
  var bands = List<Band>(), up_to_grams = 0, goods_surcharges = Map<Goods, Pence>()
  for at in 0..between(edit rng, 1, 4) {
    up_to_grams += between(edit rng, 1, 10)
    bands.push(Band { up_to_grams, price: rng.below(4) + at * rng.below(4) })
  }

  for goods, _ in service.carries {
    if rng.below(2) == 0 { goods_surcharges[goods] = rng.below(3) }
  }

  RateCard {
    countries: service.countries,
    bands,
    volumetric_divisor: perhaps(edit rng, 20, 200),
    oversize_surcharge: rng.below(3),
    goods_surcharges,
  }
}

fn draw_market(edit rng: random.Rng, least_inside: Int) -> Market {
  var world = draw_world(edit rng, least_inside)
  var worlds = List<World>()
  for _ in 0..between(edit rng, 1, 4) {
    world.service = draw_service(edit rng)
    if rng.below(8) > 0 { world.service.rates = [draw_card(edit rng, world.service)] }
    worlds.push(world)
  }

  Market { worlds }
}

// This has too many items to try every division.
fn draw_large_market(edit rng: random.Rng) -> Market {
  var market = draw_market(edit rng, 8)
  var items = List<Item>()
  for at in 0..between(edit rng, 9, 30) { items.push(draw_item(edit rng, "{Char(u8(at) + '0')}")) }
  for edit world in market.worlds { world.parcel = Parcel { ..world.parcel, items } }
  market
}

fn model_price(world: World, box: Carton, items: [Item]) -> Int? {
  verdict = world.verdict(box, items)
  [card] = world.service.rates else return none
  if verdict == "refused" or not card.countries.has(country("GB")) { return none }

  var charged = box.grams + items.sum(item => item.grams)
  if card.volumetric_divisor is some(divisor) {
    while charged * divisor < volume(listed(box.sides)) { charged += 1 }
  }

  band = try card.bands.filter(each => each.up_to_grams >= charged).first()
  var present = Set<Goods>()
  for item in items { present.extend(item.contents.keys()) }
  band.price
    + (if verdict == "oversize" { card.oversize_surcharge } else { 0 })
    + present.keys().sum(goods => card.goods_surcharges.get(goods) else 0)
}

fn Market.first(self) -> read World { @worlds[0] }
fn Market.services(self) -> List<Service> { @worlds.map(world => world.service) }
fn Market.destination(self) -> Destination { address("GB", @first().postcode) }

fn Market.score(self, at: Int, box: Carton, items: [Item]) -> Score? {
  if @worlds[at].is_banned(items, @first().parcel.items) { return none }
  pence = try model_price(@worlds[at], box, items)
  oversize = if @worlds[at].verdict(box, items) == "oversize" { 1 } else { 0 }
  score: Score = (pence, 1, oversize, volume(listed(box.sides)), [at])
  score
}

fn plus(a: Score, b: Score) -> Score {
  (a.0 + b.0, a.1 + b.1, a.2 + b.2, a.3 + b.3, (a.4 + b.4).sorted())
}

fn Market.best_in(self, boxes: [Carton], items: [Item]) -> Score? {
  var scores = List<Score>()
  for at in 0..@worlds.size { scores += boxes.filter_map(box => @score(at, box, items)) }
  scores.min()
}

fn are_cubes(items: [Item]) -> Bool { items.all(item => item.sides == Sides(3, 3, 3)) }

// It's easy to say how many equal cubes fit a box. For three or more of other shapes, this misses
// some fits.
fn Market.best_parcel(self, items: [Item]) -> Score? {
  boxes = @first().boxes().filter(box => {
    inside = listed(box.sides, box.wall)
    @first().are_sure_to_fit(items, box)
      or (are_cubes(items) and items.size <= (inside[0] / 3) * (inside[1] / 3) * (inside[2] / 3))
  })

  @best_in(boxes, items)
}

// Each item in turn joins one of the parcels so far, or starts another. Items are named by one
// character, and a parcel by its items.
fn divisions(names: [Text]) -> List<List<Text>> {
  last = names.last() else return [[]]
  var all = List<List<Text>>()
  for parcels in divisions(names[..names.size - 1]) {
    all.push(parcels + [last])
    for at in 0..parcels.size {
      var joined = parcels
      joined[at] += last
      all.push(joined)
    }
  }

  all
}

fn Market.best_plan(self, items: [Item]) -> Score? {
  var known = Map<Text, Score?>(), scores = List<Score>()
  for parcels in divisions(items.map(item => item.name)) {
    var total: Score = (0, 0, 0, 0, [])
    for names in parcels {
      if not known.has(names) {
        known[names] = @best_parcel(items.filter(item => names.contains(item.name)))
      }

      if known.get(names) is some(some(score)) { total = plus(total, score) }
    }

    if total.1 == parcels.size { scores.push(total) }
  }

  scores.min()
}

// Fills in the box a cubic millimeter at a time.
fn expect_places(blocks: [Block], parcel: Parcel) {
  inside = listed(parcel.box.sides, parcel.box.wall).sorted()
  var filled = Set<(Int, Int, Int)>()
  expect blocks.size == parcel.items.size
  for at, Block { x, y, z } in blocks {
    expect parcel.items[at].sides == Sides(x.end - x.start, y.end - y.start, z.end - z.start)
    expect x.end <= inside[2] and y.end <= inside[1] and z.end <= inside[0]
    for a in x.start..x.end {
      for b in y.start..y.end {
        for c in z.start..z.end { expect filled.add((a, b, c)) }
      }
    }
  }
}

fn number(item: Item) -> Int { item.name[0] }

// Returns the plan's score.
fn Market.expect_sound(self, plan: Plan) -> Score {
  items = @first().parcel.items
  expect plan.left_out == items.filter(item => @best_parcel([item]) is none)
  expect (plan.parcels.flat_map(each => each.packed.parcel.items) + plan.left_out).sorted_by(number)
    == items
  expect plan.parcels.map(each => number(each.packed.parcel.items[0])).is_sorted()

  var total: Score = (0, 0, 0, 0, [])
  for planned in plan.parcels {
    parcel = planned.packed.parcel
    expect @first().boxes().has(parcel.box) and parcel.items.map(number).is_sorted()
    match planned.packed.fit {
      :as_before => expect @first().is_roomy(parcel.box)
      :placed(blocks) => expect_places(blocks, parcel)
      :untried => expect false
    }

    score = @score(planned.service_at, parcel.box, parcel.items) else panic("it has no price")
    expect planned.price == score.0 and planned.packed.is_oversize == (score.2 == 1)
    total = plus(total, score)
  }

  expect plan.total() == total.0
  total
}

fn Market.expect_no_dearer_than_suggestions(self, plan: Plan) {
  for world in @worlds {
    advice = advise(world.service, world.parcel, @destination(), world.stock)
    expect advice
      == advise(Service { ..world.service, rates: [] }, world.parcel, @destination(), world.stock)
    :repack(split) = advice.suggestion else continue
    prices = split.filter_map(packed => model_price(world, packed.parcel.box, packed.parcel.items))
    if prices.size == split.size {
      expect plan.left_out.is_empty() and plan.total() <= prices.sum()
    }
  }
}

// Returns the kind of plan that was made.
fn Market.compare(self) -> Text {
  parcel = @first().parcel
  for world in @worlds {
    expect price(world.service, parcel, @destination()).map(pence => Int(pence))
      == model_price(world, parcel.box, parcel.items)
  }

  as_packed = @best_in([parcel.box], parcel.items)
  expect cheapest_quote(@services(), parcel, @destination())
      .map(quote => (Int(quote.price), quote.is_oversize, Int(quote.service_at)))
    == as_packed.map(score => (score.0, score.2 == 1, score.4[0]))

  found = cheapest_plan(@services(), parcel, @destination(), @first().stock)
  expect (found is none) == @first().seems_too_large()
  plan = found else return "too large"
  score = @expect_sound(plan)
  @expect_no_dearer_than_suggestions(plan)

  sent = parcel.items.filter(item => not plan.left_out.has(item))
  expect score.0 <= sent.filter_map(item => @best_parcel([item])).sum(each => each.0)
  if @best_parcel(sent) is some(together) and not sent.is_empty() { expect score.0 <= together.0 }
  best = if sent.size <= 8 { @best_plan(sent) } else { none }
  if as_packed is some(untouched) and untouched.0 <= score.0 {
    expect score == untouched and plan.parcels[0].packed.parcel == parcel
    if best is some(least) { expect score.0 <= least.0 }
    return "as packed"
  }

  if best is some(least) {
    expect if are_cubes(sent) or sent.size <= 2 { score == least } else { score <= least }
  }

  if not plan.left_out.is_empty() { return "left out" }
  if score.1 == 1 { return "another box" }
  if score.4.first() == score.4.last() { "split" } else { "mixed" }
}

fn compare_markets(edit rng: random.Rng) -> List<Text> {
  var of_cubes = draw_market(edit rng, 6)
  for edit world in of_cubes.worlds {
    for at in 0..world.parcel.items.size { world.parcel.items[at].sides = Sides(3, 3, 3) }
  }

  [of_cubes, draw_market(edit rng, 6), draw_market(edit rng, 1), draw_large_market(edit rng)].map(
    market => market.compare()
  )
}

test "prices and plans agree with the model" (seed: u32) {
  var rng = random.new(seed)
  _ = compare_markets(edit rng)
}

test "no fit of two items is missed in a plan" (seed: u32) {
  var rng = random.new(seed)
  for _ in 0..10 {
    var market = draw_market(edit rng, 6), stock = List<Carton>()
    parcel = draw_pair(edit rng)
    for _ in 0..6 { stock.push(draw_box(edit rng, 4)) }
    for edit world in market.worlds { world = World { ..world, parcel, stock } }
    _ = market.compare()
  }
}

test "the model's markets reach every kind of plan" {
  var rng = random.new(1), seen = Map<Text, Int>()
  for _ in 0..500 {
    for kind in compare_markets(edit rng) { seen.increment(kind) }
  }

  expect seen.size == 6 and seen.all((_, count) => count >= 30)
}

// Adds up to three of these, anywhere in the list.
fn scatter(edit rng: random.Rng, edit areas: List<Area>, extra: [Area]) {
  for _ in 0..rng.below(4) {
    areas.insert(rng.below(areas.size + 1), extra[rng.below(extra.size)])
  }
}

// Returns the service with more bans. They're on other places, or on goods that the parcel has none
// of or an exempt amount of.
fn with_idle_bans(edit rng: random.Rng, world: World) -> Service {
  var service = Service { ..world.service, countries: world.service.countries + [country("IE")] }
  served = service.countries[0]
  var elsewhere: List<Area> = [area("IE", ""), area("IE", world.postcode)]
  if world.postcode != "" {
    elsewhere += [area(served.code, "N2"), Area { country: served, postcode_length: 9 }]
  }

  var banned_areas = service.banned_areas, carries = service.carries
  scatter(edit rng, edit banned_areas, elsewhere)
  carries["absent"] = Allowance {}
  for goods, edit allowance in carries {
    scatter(edit rng, edit allowance.banned_areas, elsewhere)
    total = world.parcel.items.sum(item => item.contents.get(goods) else 0)
    if total <= (allowance.exempt_up_to else 0) {
      scatter(edit rng, edit allowance.banned_areas, [Area { country: served }])
    }
  }

  Service { ..service, banned_areas, carries }
}

test "a banned area that doesn't apply never changes an answer" (seed: u32) {
  var rng = random.new(seed)
  for market in [draw_market(edit rng, 6), draw_large_market(edit rng)] {
    World { parcel, stock, .. } = market.first()
    destination = market.destination()
    var services = List<Service>()
    for world in market.worlds {
      service = with_idle_bans(edit rng, world)
      expect advise(service, parcel, destination, stock)
        == advise(world.service, parcel, destination, stock)
      services.push(service)
    }

    expect cheapest_quote(services, parcel, destination)
      == cheapest_quote(market.services(), parcel, destination)
    expect cheapest_plan(services, parcel, destination, stock)
      == cheapest_plan(market.services(), parcel, destination, stock)
  }
}
