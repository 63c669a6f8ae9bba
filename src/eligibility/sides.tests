import json

test "sides are sorted, however they're listed" {
  turned = each(Sides(30, 20, 10).orientations())
  expect "{Sides(turned.x, turned.y, turned.z)}" == "30 x 20 x 10 mm"
}

test "a box is turned to fit a limit" {
  expect Sides(100, 600, 300).fits_within(Sides(300, 100, 600))
  expect not Sides(101, 600, 300).fits_within(Sides(300, 100, 600))
  expect not Sides(100, 301, 301).fits_within(Sides(300, 100, 600))
}

test "girth goes around the two shorter sides" { expect Sides(10, 500, 20).girth() == 60 }

test "the largest sides have a volume" {
  expect Sides(1_000_000, 1_000_000, 1_000_000).volume() == 1_000_000_000_000_000_000
}

test "JSON has three sides, in any order" {
  expect json.decode<Sides>("[20, 30, 10]") == Sides(10, 20, 30)
  expect json.encode(Sides(10, 20, 30)) == "[30,20,10]"
  expect json.try_decode<Sides>(each("[1, 2]", "[1, 2, 3, 4]", "[0, 1, 2]", "[1, 2, 1000001]"))
    is none
}
