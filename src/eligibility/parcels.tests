test "the walls come off each side" {
  box = json.decode<Carton>(`{"name": "a", "sides": [100, 300, 200], "wall": 4}`)
  expect box.inside() == Sides(292, 192, 92)
}

test "a box has room inside" {
  expect json.try_decode<Carton>(`{"name": "a", "sides": [10, 300, 200], "wall": 5}`) is none
}

test "a parcel has an item" {
  expect json.try_decode<Parcel>(`{"box": {"name": "a", "sides": [1, 1, 1]}, "items": []}`) is none
}

fn takes_two(sides: Str) -> Bool {
  item = `{"name": "b", "grams": 1, "sides": SIDES}`.replace("SIDES", sides)
  parcel = `{"box": {"name": "a", "sides": [32, 22, 12], "wall": 1}, "items": [ITEM, ITEM]}`
  not json.decode<Parcel>(parcel.replace("ITEM", item)).items_seem_too_large()
}

test takes_two {
  "[10, 30, 10]" => true
  "[1, 31, 1]"   => false
  "[11, 30, 10]" => false
}
