import ./samples { address, carton, cube, ground, holding, item, london, names, parcel }

fn stock() -> List<Carton> { [carton(200, 100, 100), carton(400, 200, 200)] }

fn describe(suggestion: Suggestion) -> Text {
  match suggestion {
    :send_as_packed => "as packed"
    :repack(split) => describe_split(split)
    :repack_if_it_fits(split) => "try {describe_split(split)}"
    :banned => "banned"
    :blocked_by(items) => "blocked by {names(items)}"
    :items_seem_too_large => "too large"
  }
}

fn describe_split(split: [Packed]) -> Text {
  split.map(packed => "{packed.parcel.box.name}: {names(packed.parcel.items)}").join("; ")
}

fn suggest(box: Carton, items: [Item]) -> Text {
  describe(advise(ground(), parcel(box, items), london(), stock()).suggestion)
}

test "a standard parcel is left alone, even if a smaller box would do" {
  expect suggest(carton(400, 200, 200), [cube("mug", 90)]) == "as packed"
}

test "a box that's too large or too small is changed" {
  expect suggest(carton(1600, 200, 200), [cube("mug", 90)]) == "200x100x100: mug"
  expect suggest(carton(50, 50, 50), [item("ring", 5)]) == "200x100x100: ring"
}

test "an oversize parcel gets one standard box, but no split" {
  expect suggest(carton(700, 200, 200), [cube("a", 200), cube("b", 200)]) == "400x200x200: a,b"
  expect suggest(carton(700, 200, 200), [cube("a", 200), cube("b", 200), cube("c", 200)])
    == "as packed"
}

test "a split may use more of the parcel's own box" {
  expect suggest(carton(300, 300, 300), [holding("lithium", 1), holding("aerosol", 1)])
    == "300x300x300: lithium; 300x300x300: aerosol"
}

test "the items that can't be sent are named" {
  expect suggest(carton(300, 300, 300), [
    item("anvil", 20_001),
    item("hat", 1),
    holding("lithium", 101),
  ]) == "blocked by anvil,lithium"
}

test "nothing is suggested against a ban" {
  sprays = parcel(carton(1600, 200, 200), [cube("mug", 90), holding("aerosol", 1)])
  destination =
    each(address("FR", ""), address("GB", "ZE1 0AA"), address("GB", ""), address("IE", ""))
  expect advise(ground(), sprays, destination, stock()).suggestion == :banned
}

test "the roomiest box is offered for an unmeasured item, to be tried" {
  expect suggest(carton(1600, 200, 200), [item("coat", 900)]) == "try 400x200x200: coat"
}

test "a sure split is preferred to an untried box" {
  weak = Carton { ..carton(500, 300, 300), max_load_grams: 1000 }
  expect suggest(weak, [item("a", 900), item("b", 900)]) == "500x300x300: a; 500x300x300: b"
}

test "an oversize parcel isn't offered an untried box" {
  expect suggest(carton(700, 200, 200), [item("coat", 900)]) == "as packed"
}

test "a measured item still has to fit beside an unmeasured one" {
  expect suggest(carton(1600, 300, 300), [item("coat", 900), cube("globe", 201)])
    == "blocked by globe"
}

test "an unmeasured item isn't offered a box that's already full" {
  brick = Item { name: "brick", grams: each(100, 2000), sides: stock()[1].sides }
  expect suggest(carton(1600, 300, 300), [item("coat", 900), brick])
    == "try 400x200x200: brick; 400x200x200: coat"
}

test "sides that seem too large get no suggestion, and no item is named" {
  expect suggest(carton(400, 200, 200), [cube("globe", 201)]) == "as packed"
  expect suggest(carton(each(700, 1600), 200, 89), [cube("mug", 90)]) == "too large"
  expect suggest(carton(1600, 200, 200), [cube("globe", 201)]) == "too large"
  expect suggest(carton(400, 200, 200), [cube("globe", 201), holding("acid", 1)]) == "banned"
}
