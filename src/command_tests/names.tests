// Telling apart the items, boxes and services that share a name, in the usual report and in plans.
import server/scenarios
import ../main { printing, run_tool }
import ./inputs { catalog_of, changed, crate, flat_post, mug, named, post, shipment_of, with_field }

test "a split says which of the items with one name goes where" with scenarios {
  strong = `{"name": "battery", "grams": 300, "contents": {"wh": 60}}`
  weak = `{"name": "battery", "grams": 300, "contents": {"wh": 40}}`
  small = `{"name": "small", "sides": [200, 100, 100]}`
  shipment = shipment_of([strong, strong, weak, weak], small, postcode: "")
  line = "    small (standard): battery [300 g; wh 60], battery [300 g; wh 40]"
  expect run_tool(catalog_of([post]), shipment).stdout.lines()[3..] == [line, line]
}

test "a no-break space doesn't hide which battery goes where" with scenarios {
  strong = `{"name": "spare battery", "grams": 500, "contents": {"wh": 80}}`
  weak = `{"name": "spare\u00a0battery", "grams": 150, "contents": {"wh": 20}}`
  own = `{"name": "own", "sides": [200, 100, 100]}`
  shipment = shipment_of([strong, strong, weak, weak], own, postcode: "")
  line = "    own (standard): spare battery [500 g; wh 80], spare\u{a0}battery [150 g; wh 20]"
  expect run_tool(catalog_of([post]), shipment).stdout.lines()[3..] == [line, line]
}

test "goods whose names look alike are spelled out" with scenarios {
  light = `
    {"name": "Post", "countries": ["GB"], "standard": {}, "max_grams": 900,
      "carries": {"dry ice": {}, "dry\u00a0ice": {}}}
    `
  items = [
    `{"name": "pack", "grams": 500, "contents": {"dry ice": 200}}`,
    `{"name": "pack", "grams": 500, "contents": {"dry\u00a0ice": 200}}`,
  ]
  expected = [
    "Post: refused",
    "  - weighs 1120 g, over the limit of 900 g",
    "  Split into 2 parcels:",
    "    small (standard): pack [500 g; dry<U+0020>ice 200]",
    "    small (standard): pack [500 g; dry<U+00A0>ice 200]",
  ]
  expect run_tool(catalog_of([light]), shipment_of(items)) == printing(expected, exit_code: 1)
}

test "a change of box says which of the boxes with one name to use" with scenarios {
  stock = `{"name": "carton", "sides": [200, 200, 200], "wall": 3, "max_load_grams": 900}`
  own = `{"name": "carton", "sides": [300, 300, 300]}`
  shipment = shipment_of([`{"name": "mug", "grams": 1, "sides": [90, 90, 90]}`], own, postcode: "")
  expect run_tool(catalog_of([post], [stock]), shipment).stdout.lines()[3]
    == "    carton [200 x 200 x 200 mm; 0 g; wall 3 mm; holds 900 g] (standard): mug"
}

test "a verdict says which of the services with one name gave it" with scenarios {
  box = `{"name": "a", "sides": [9, 9, 9]}`
  shipment = shipment_of([`{"name": "b", "grams": 1}`], box, postcode: "")
  expect run_tool(catalog_of([post, changed(post, "GB", "FR")]), shipment).stdout.lines()[..2]
    == ["Post [service 1]: standard", "Post [service 2]: refused"]
}

// Returns a plain item or box and this other one, with names that look alike.
fn namesakes(other: Str) -> (Text, Text) {
  (first, second) = each(("a", "a"), ("a", "A "), ("a b", "a  b"), ("a\t", "a\n"), ("", " "))
  (named(`{"grams": 600, "sides": [200, 100, 100]}`, first), named(other, second))
}

fn as_it_looks(printed: Str) -> Text { printed.lower_ascii().replace(" ", "") }

test "items that differ never look alike" with scenarios {
  (first, second) = namesakes(
    each(
      `{"grams": 601, "sides": [200, 100, 100]}`,
      `{"grams": 600, "sides": [200, 100, 99]}`,
      `{"grams": 600}`,
      `{"grams": 600, "sides": [200, 100, 100], "contents": {"wh": 1}}`,
    )
  )
  weak = `{"name": "weak", "sides": [200, 200, 200], "max_load_grams": 1000}`
  result = run_tool(catalog_of([post]), shipment_of([first, second], weak, postcode: ""))
  lines = result.stdout.lines().map(line => as_it_looks(line))
  expect lines.size == 5 and lines[3] != lines[4]
}

// Both boxes are as good, so whichever is listed first is suggested.
test "boxes that differ never look alike" with scenarios {
  (first, second) = namesakes(
    each(
      `{"grams": 601, "sides": [200, 100, 100]}`,
      `{"grams": 600, "sides": [160, 125, 100]}`,
      `{"grams": 600, "sides": [200, 100, 100], "wall": 1}`,
      `{"grams": 600, "sides": [200, 100, 100], "max_load_grams": 9}`,
    )
  )
  own = `{"name": "crate", "sides": [300, 300, 300]}`
  shipment = shipment_of([`{"name": "die", "grams": 1, "sides": [9, 9, 9]}`], own, postcode: "")
  expect as_it_looks(run_tool(catalog_of([post], [first, second]), shipment).stdout)
    != as_it_looks(run_tool(catalog_of([post], [second, first]), shipment).stdout)
}

test "a name with a comma, or a blank one, still reads as one item" with scenarios {
  name = each("bolts, nuts", "")
  flimsy = `{"name": "bag", "sides": [9, 9, 9], "max_load_grams": 0}`
  shipment = shipment_of([named(`{"grams": 1}`, name)], flimsy, postcode: "")
  expect run_tool(catalog_of([post]), shipment).stdout.lines()[2]
    == "  No box will do, even alone, for: \"{name}\""
}

test "a plan tells names apart, and keeps each on its line" with scenarios {
  dear = changed(flat_post, "Post", `Po\nst`)
  catalog = catalog_of([dear, changed(dear, "900", "7")], [changed(crate, "400", "401")])
  shipment = shipment_of([mug, changed(mug, "300", "1"), mug], crate)
  service = "Po\u{fffd}st [service 2]"
  expect run_tool(catalog, shipment, "--cheapest") == printing([
    "As packed: {service} (standard), 0.07",
    "Plan: 1 parcel, 0.07",
    "  {service}, crate [500 x 400 x 300 mm; 500 g] (standard), 0.07: "
      + "mug [300 g], mug [1 g], mug [300 g]",
  ])
}

test "a plan tells apart names that differ by an invisible character" with scenarios {
  hyphenated = with_field(named(flat_post, "Air\u{ad}mail"), "carries", `{"wh": {}}`)
  catalog = catalog_of([named(flat_post, "Airmail"), hyphenated])
  items = [
    `{"name": "cell", "grams": 500, "contents": {"wh": 80}}`,
    `{"name": "cell\u200b", "grams": 150, "contents": {"wh": 20}}`,
  ]
  service = "Air\u{ad}mail [service 2]"
  expect run_tool(catalog, shipment_of(items, crate), "--cheapest") == printing([
    "As packed: {service} (standard), 9.00",
    "Plan: 1 parcel, 9.00",
    "  {service}, crate (standard), 9.00: cell [500 g; wh 80], cell\u{200b} [150 g; wh 20]",
  ])
}
