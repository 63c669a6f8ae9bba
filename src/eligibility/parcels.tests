test "the walls come off each side" {
  box = json.decode<Carton>(`{"name": "a", "sides": [100, 300, 200], "wall": 4}`)
  expect box.inside() == Sides(292, 192, 92)
}

test "a box has room inside" {
  expect json.try_decode<Carton>(`{"name": "a", "sides": [10, 300, 200], "wall": 5}`) is none
}

test "a parcel has an item" {
  expect json.try_decode<Parcel>(`{"box": {"name": "a", "sides": [1, 1, 1]}, "items": []}`) is none
}
