// Compares the library with a slow, plain model, in worlds so small that limits are often met
// exactly. The model works on sides as they were listed, and calls none of the library's rules.
import random
import ./advice { advise }
import ./groups { Packed }
import ./parcels { Amount, Carton, Goods, Item, Parcel }
import ./samples { address, area, country }
import ./services { Allowance, Service, SizeLimits }
import ./sides { Sides }
import ./verdicts { Reason }

const all_goods: List<Text> = ["a", "b", "c"]
const turns = [[0, 1, 2], [0, 2, 1], [1, 0, 2], [1, 2, 0], [2, 0, 1], [2, 1, 0]]

pub data World { service: Service, parcel: Parcel, stock: List<Carton>, postcode: Text }

pub fn between(edit rng: random.Rng, low: Int, high: Int) -> Int { low + rng.below(high - low + 1) }

pub fn perhaps(edit rng: random.Rng, low: Int, high: Int) -> Int? {
  if rng.below(2) == 0 { between(edit rng, low, high) } else { none }
}

fn draw_sides(edit rng: random.Rng, low: Int, high: Int) -> Sides {
  Sides(between(edit rng, low, high), between(edit rng, low, high), between(edit rng, low, high))
}

pub fn draw_box(edit rng: random.Rng, least_inside: Int) -> Carton {
  wall = rng.below(2)
  sides = draw_sides(edit rng, least_inside + 2 * wall, 11)
  Carton { name: "box", sides, wall, grams: rng.below(3), max_load_grams: perhaps(edit rng, 4, 20) }
}

fn draw_limits(edit rng: random.Rng, slack: Int) -> SizeLimits {
  SizeLimits {
    max_sides: if rng.below(2) == 0 { draw_sides(edit rng, 6 + slack, 12) } else { none },
    max_length: perhaps(edit rng, 7 + slack, 12),
    max_girth: perhaps(edit rng, 22 + slack, 40),
    max_length_plus_girth: perhaps(edit rng, 30 + slack, 50),
  }
}

pub fn draw_service(edit rng: random.Rng) -> Service {
  served: Str = if rng.below(20) == 0 { "FR" } else { "GB" }
  var carries = Map<Goods, Allowance>()
  for goods in all_goods {
    carries[goods] = Allowance {
      max_per_parcel: perhaps(edit rng, 2, 5),
      banned_areas: if rng.below(4) == 0 { [area(served, "BT")] } else { [] },
      exempt_up_to: perhaps(edit rng, 1, 4),
    }
  }

  if rng.below(10) == 0 { _ = carries.swap_remove("c") }
  Service {
    name: "service",
    countries: [country(served)],
    banned_areas: if rng.below(4) == 0 { [area(served, "ZE")] } else { [] },
    max_grams: perhaps(edit rng, 5, 20),
    min_sides: if rng.below(4) == 0 { draw_sides(edit rng, 1, 7) } else { none },
    standard: draw_limits(edit rng, 0),
    oversize: if rng.below(2) == 0 { draw_limits(edit rng, 3) } else { none },
    carries,
    keep_apart: if rng.below(2) == 0 { [("a", "b")] } else { [] },
  }
}

pub fn draw_item(edit rng: random.Rng, name: Str) -> Item {
  var contents = Map<Goods, Amount>()
  for goods in all_goods {
    if rng.below(6) == 0 { contents[goods] = between(edit rng, 1, 3) }
  }

  sides: Sides? = if rng.below(6) == 0 { none } else { draw_sides(edit rng, 1, 3) }
  Item { name, grams: rng.below(6), sides, contents }
}

// The items never seem too large for a box that's 6 mm inside.
pub fn draw_world(edit rng: random.Rng, least_inside: Int) -> World {
  var items = List<Item>(), stock = List<Carton>()
  for number in 0..between(edit rng, 1, 8) { items.push(draw_item(edit rng, "{number}")) }
  for _ in 0..rng.below(4) { stock.push(draw_box(edit rng, 1)) }
  World {
    service: draw_service(edit rng),
    parcel: Parcel { box: draw_box(edit rng, least_inside), items },
    stock,
    postcode: ["N1", "N1", "N1", "N1", "BT1", "ZE1", "Z", ""][rng.below(8)],
  }
}

// Two items that are large enough to be a tight fit, and that came in a box with room to spare.
pub fn draw_pair(edit rng: random.Rng) -> Parcel {
  var items = List<Item>()
  for name in ["0", "1"] {
    items.push(Item { name, grams: 1, sides: draw_sides(edit rng, 2, 8) })
  }

  Parcel { box: Carton { name: "crate", sides: Sides(20, 20, 20) }, items }
}

pub fn listed(sides: Sides, wall: Int = 0) -> [Int; 3] {
  [sides.middle - 2 * wall, sides.shortest - 2 * wall, sides.longest - 2 * wall]
}

pub fn volume(box: [Int; 3]) -> Int { box[0] * box[1] * box[2] }

fn goes_into(a: [Int; 3], b: [Int; 3]) -> Bool {
  turns.any(turn => a[turn[0]] <= b[0] and a[turn[1]] <= b[1] and a[turn[2]] <= b[2])
}

// Two items that fit at all still do once they're pushed into opposite corners.
fn go_into_together(a: [Int; 3], b: [Int; 3], box: [Int; 3]) -> Bool {
  turns.any(first => turns.any(second => {
    ends = [0, 1, 2].map(axis => a[first[axis]])
    starts = [0, 1, 2].map(axis => box[axis] - b[second[axis]])
    [0, 1, 2].all(axis => ends[axis] <= box[axis] and starts[axis] >= 0)
      and not [0, 1, 2].all(axis => starts[axis] < ends[axis])
  }))
}

fn is_over(value: Int, limit: Int?) -> Bool { limit is some(most) and value > most }

fn is_within(limits: SizeLimits, box: [Int; 3]) -> Bool {
  if limits.max_sides is some(most) and not goes_into(box, listed(most)) { return false }
  turns.any(turn => {
    length = box[turn[0]]
    girth = 2 * box[turn[1]] + 2 * box[turn[2]]
    box.all(side => side <= length)
      and not is_over(length, limits.max_length)
      and not is_over(girth, limits.max_girth)
      and not is_over(length + girth, limits.max_length_plus_girth)
  })
}

fn total_of(goods: Goods, items: [Item]) -> Int {
  items.sum(item => item.contents.get(goods) else 0)
}

// The items are, or were, in a parcel that holds `whole`.
pub fn World.is_banned(self, items: [Item], whole: [Item]) -> Bool {
  if @service.countries != [country("GB")] { return true }
  if @service.banned_areas.size > 0 and @postcode is "ZE1" | "Z" | "" { return true }
  for goods in items.flat_map(item => item.contents.keys()) {
    allowance = @service.carries.get(goods) else return true
    if total_of(goods, whole) <= (allowance.exempt_up_to else 0) { continue }
    if allowance.banned_areas.size > 0 and @postcode is "BT1" | "" { return true }
  }

  false
}

pub fn World.verdict(self, box: Carton, items: [Item]) -> Str {
  if @is_banned(items, items) { return "refused" }
  var totals = Map<Text, Int>(), load = 0
  for item in items {
    load += item.grams
    for goods, amount in item.contents { totals.get_or_insert(goods, 0) += amount }
  }

  if totals.any((goods, total) => is_over(total, @service.carries.get(goods)?.max_per_parcel)) {
    return "refused"
  }

  if @service.keep_apart.size > 0 and totals.has("a") and totals.has("b") { return "refused" }
  if is_over(load, box.max_load_grams) or is_over(load + box.grams, @service.max_grams) {
    return "refused"
  }

  outside = listed(box.sides)
  if @service.min_sides is some(least) and not goes_into(listed(least), outside) {
    return "refused"
  }

  if is_within(@service.standard, outside) { return "standard" }
  if @service.oversize is some(limits) and is_within(limits, outside) {
    "oversize"
  } else {
    "refused"
  }
}

fn size_reasons(limits: SizeLimits, box: [Int; 3]) -> List<Reason> {
  sorted = box.sorted()
  length = sorted[2]
  girth = 2 * sorted[0] + 2 * sorted[1]
  var reasons = List<Reason>()
  if limits.max_sides is some(most) and not goes_into(box, listed(most)) {
    reasons.push(:too_large(most))
  }

  if limits.max_length is some(most) and length > most { reasons.push(:too_long(length, most)) }
  if limits.max_girth is some(most) and girth > most { reasons.push(:girth_too_large(girth, most)) }
  if limits.max_length_plus_girth is some(most) and length + girth > most {
    reasons.push(:length_plus_girth_too_large(length + girth, most))
  }

  reasons
}

fn World.goods_reasons(self) -> List<Reason> {
  var reasons = List<Reason>(), present = List<Text>()
  for goods in all_goods {
    total = total_of(goods, @parcel.items)
    if total == 0 { continue }
    present.push(goods)
    allowance = @service.carries.get(goods) else {
      reasons.push(:goods_not_carried(goods))
      continue
    }

    if allowance.max_per_parcel is some(most) and total > most {
      reasons.push(:too_much(goods, total, most))
    }

    if total <= (allowance.exempt_up_to else 0) { continue }
    for banned in allowance.banned_areas {
      if banned.country != country("GB") { continue }
      if @postcode == "BT1" { reasons.push(:goods_banned_in_area(goods, banned)) }
      if @postcode == "" { reasons.push_unique(:postcode_needed(banned)) }
    }
  }

  if @service.keep_apart.size > 0 and present.has("a") and present.has("b") {
    reasons.push(:must_travel_apart("a", "b"))
  }

  reasons
}

fn World.refusal_reasons(self) -> List<Reason> {
  var reasons = @goods_reasons()
  if @service.countries != [country("GB")] { reasons.push(:country_not_served(country("GB"))) }
  for banned in @service.banned_areas {
    if banned.country != country("GB") { continue }
    if @postcode == "ZE1" { reasons.push(:area_banned(banned)) }
    if @postcode == "Z" { reasons.push(:full_postcode_needed(banned)) }
    if @postcode == "" { reasons.push(:postcode_needed(banned)) }
  }

  box = @parcel.box
  load = @parcel.items.sum(item => item.grams)
  if box.max_load_grams is some(most) and load > most { reasons.push(:box_overloaded(load, most)) }
  if @service.max_grams is some(most) and load + box.grams > most {
    reasons.push(:too_heavy(load + box.grams, most))
  }

  outside = listed(box.sides)
  if @service.min_sides is some(least) and not goes_into(listed(least), outside) {
    reasons.push(:too_small(least))
  }

  if is_within(@service.standard, outside) { return reasons }
  reasons + size_reasons(@service.oversize else @service.standard, outside)
}

fn expect_same_reasons(given: [Reason], wanted: [Reason]) {
  expect given.size == wanted.size and wanted.all(reason => given.has(reason))
}

pub fn World.boxes(self) -> List<Carton> { @stock + [@parcel.box] }

pub fn World.seems_too_large(self) -> Bool {
  inside = listed(@parcel.box.sides, @parcel.box.wall)
  measured = @parcel.items.filter_map(item => item.sides).map(sides => listed(sides))
  measured.any(sides => not goes_into(sides, inside)) or measured.sum(volume) > volume(inside)
}

pub fn World.is_roomy(self, box: Carton) -> Bool {
  goes_into(listed(@parcel.box.sides, @parcel.box.wall), listed(box.sides, box.wall))
}

pub fn World.fits(self, item: Item, box: Carton, allows_untried: Bool) -> Bool {
  sides = item.sides else return allows_untried or @is_roomy(box)
  goes_into(listed(sides), listed(box.sides, box.wall))
}

// With three or more items, this only knows of boxes with all the room of the original.
pub fn World.are_sure_to_fit(self, items: [Item], box: Carton) -> Bool {
  if @is_roomy(box) { return true }
  match items {
    [item] => @fits(item, box, false)
    [first, second] => first.sides is some(a)
      and second.sides is some(b)
      and go_into_together(listed(a), listed(b), listed(box.sides, box.wall))
    else => false
  }
}

fn World.can_go_alone(self, item: Item, allows_untried: Bool) -> Bool {
  @boxes().any(box => @fits(item, box, allows_untried) and @verdict(box, [item]) != "refused")
}

// No fit of one or two items may be missed, so their box has to be the very best.
fn World.expect_best_box(self, packed: Packed) {
  items = packed.parcel.items
  chosen = packed.parcel.box
  for box in @boxes() {
    verdict = @verdict(box, items)
    if verdict == "refused" { continue }
    if @are_sure_to_fit(items, box) {
      expect packed.fit is not :untried
      expect (packed.is_oversize, volume(listed(chosen.sides)))
        <= (verdict == "oversize", volume(listed(box.sides)))
    } else if packed.fit is :untried and items.size == 1 {
      expect volume(listed(chosen.sides, chosen.wall)) >= volume(listed(box.sides, box.wall))
    }
  }
}

fn World.expect_workable(self, split: [Packed]) {
  expect split.flat_map(packed => packed.parcel.items).sorted_by(item => item.name[..])
    == @parcel.items
  if @boxes().any(
    box => @are_sure_to_fit(@parcel.items, box) and @verdict(box, @parcel.items) != "refused"
  ) {
    expect split.size == 1
  }

  for packed in split {
    box = packed.parcel.box
    items = packed.parcel.items
    expect @boxes().has(box)
    expect @verdict(box, items) == if packed.is_oversize { "oversize" } else { "standard" }
    @expect_best_box(packed)
    match packed.fit {
      :as_before => expect @is_roomy(box)
      :placed(blocks) => expect blocks.size == items.size
      :untried => expect items.any(item => item.sides is none)
    }
  }
}

// Returns the kind of suggestion that was made.
fn World.compare(self) -> Str {
  advice = advise(@service, @parcel, address("GB", @postcode), @stock)
  verdict = @verdict(@parcel.box, @parcel.items)
  expect verdict == match advice.verdict {
    :standard => "standard"
    :oversize(_) => "oversize"
    :refused(_) => "refused"
  }

  match advice.verdict {
    :standard => {}
    :oversize(reasons) =>
      expect_same_reasons(reasons, size_reasons(@service.standard, listed(@parcel.box.sides)))
    :refused(reasons) => expect_same_reasons(reasons, @refusal_reasons())
  }

  is_banned = @is_banned(@parcel.items, @parcel.items)
  expect (advice.suggestion is :banned) == is_banned
  expect (advice.suggestion is :items_seem_too_large)
    == (@seems_too_large() and verdict != "standard" and not is_banned)
  match advice.suggestion {
    :banned => "banned"
    :items_seem_too_large => "too large"
    :send_as_packed => {
      expect verdict != "refused"
      if verdict == "oversize" and not @seems_too_large() {
        expect not @boxes().any(
          box => @are_sure_to_fit(@parcel.items, box) and @verdict(box, @parcel.items) == "standard"
        )
      }

      verdict
    }
    :repack(split) => {
      @expect_workable(split)
      expect verdict != "standard" and split.all(packed => packed.fit is not :untried)
      if verdict == "oversize" { expect split.size == 1 and not split[0].is_oversize }
      if split.size == 1 { "another box" } else { "split" }
    }
    :repack_if_it_fits(split) => {
      @expect_workable(split)
      expect @parcel.items.any(item => not @can_go_alone(item, false))
      "untried"
    }
    :blocked_by(items) => {
      expect items.size > 0 and items == @parcel.items.filter(item => not @can_go_alone(item, true))
      "blocked"
    }
  }
}

test "the library agrees with the model" (seed: u32) {
  var rng = random.new(seed)
  for _ in 0..10 {
    for least_inside in [6, 1] { _ = draw_world(edit rng, least_inside).compare() }
  }
}

test "no fit of two items is missed in a suggestion" (seed: u32) {
  var rng = random.new(seed)
  for _ in 0..30 {
    var world = draw_world(edit rng, 6)
    world.parcel = draw_pair(edit rng)
    for _ in 0..5 { world.stock.push(draw_box(edit rng, 4)) }
    _ = world.compare()
  }
}

test "the model's worlds reach every kind of suggestion" {
  var rng = random.new(1), seen = Map<Text, Int>()
  for _ in 0..2000 {
    for least_inside in [6, 1] { seen.increment(draw_world(edit rng, least_inside).compare()) }
  }

  expect seen.size == 8 and seen.all((_, count) => count >= 50)
}
