// The price as packed and the plan, which --cheapest prints.
import server/scenarios
import ../main { printing, run_tool, too_large_line }
import ./inputs {
  aerosol, air, catalog_of, changed, crate, example_catalog, flat_post, formats_for_gb_and_ie,
  paint, shipment_of, small_box, tools_for, with_field,
}

const medium_box =
  `{"name": "medium", "sides": [450, 350, 160], "wall": 4, "grams": 350, "max_load_grams": 15000}`

fn small_stock_box() -> Text { with_field(small_box, "max_load_grams", "5000") }

test "a spray can that's banned by air goes by another service" with scenarios {
  expect run_tool(example_catalog, tools_for("BT1 5GS"), "--cheapest") == printing([
    "As packed: Ground (oversize), 27.50",
    "Plan: 2 parcels, 13.60",
    "  Air, medium (standard), 8.40: drill, battery",
    "  Ground, small (standard), 5.20: paint",
  ])
}

test "--layout shows where each planned item goes" with scenarios {
  result = run_tool(example_catalog, tools_for("BT1 5GS"), "--cheapest --layout")
  expect result.stdout.lines()[2..] == [
    "  Air, medium (standard), 8.40: drill, battery",
    "    drill: 0-220 x 0-300 x 0-80 mm",
    "    battery: 220-290 x 0-80 x 0-120 mm",
    "  Ground, small (standard), 5.20: paint",
    "    paint: 0-200 x 0-65 x 0-65 mm",
  ]
}

test "two standard parcels beat one that's oversize" with scenarios {
  ground = `
    {"name": "Ground", "countries": ["GB", "IE"], "standard": {"max_length": 600}, "oversize": {},
      "rates": [{"countries": ["GB"], "oversize_surcharge": 1200,
        "bands": [{"up_to_grams": 10000, "price": 650}]}]}
    `
  long = `{"name": "long", "sides": [900, 360, 170], "wall": 4, "grams": 600}`
  items = [
    `{"name": "printer", "grams": 5200, "sides": [430, 330, 150]}`,
    `{"name": "scanner", "grams": 3100, "sides": [420, 320, 140]}`,
  ]
  catalog = catalog_of([ground], [medium_box])
  expect run_tool(catalog, shipment_of(items, long), "--cheapest") == printing([
    "As packed: Ground (oversize), 18.50",
    "Plan: 2 parcels, 13.00",
    "  Ground, medium (standard), 6.50: printer",
    "  Ground, medium (standard), 6.50: scanner",
  ])
}

test "the plan finds two full parcels where first fit needs three" with scenarios {
  items = [
    `{"name": "tiles", "grams": 4500}`,
    `{"name": "grout", "grams": 9500}`,
    `{"name": "screws", "grams": 4000}`,
    `{"name": "saw", "grams": 8500}`,
    `{"name": "clamps", "grams": 6500}`,
    `{"name": "nails", "grams": 6000}`,
  ]
  expect run_tool(catalog_of([flat_post]), shipment_of(items, crate), "--cheapest") == printing([
    "As packed: no price",
    "Plan: 2 parcels, 18.00",
    "  Post, crate (standard), 9.00: tiles, saw, clamps",
    "  Post, crate (standard), 9.00: grout, screws, nails",
  ])
}

test "beyond eight items, a plan still fills the best band and mixes services" with scenarios {
  van = `
    {"name": "Van", "countries": ["GB"], "standard": {}, "rates": [{"countries": ["GB"],
      "bands": [{"up_to_grams": 5000, "price": 700}, {"up_to_grams": 20000, "price": 3000}]}]}
    `
  ground = `
    {"name": "Ground", "countries": ["GB"], "standard": {}, "carries": {"aerosol_ml": {}},
      "rates": [{"countries": ["GB"], "bands": [{"up_to_grams": 500, "price": 450}],
        "goods_surcharges": {"aerosol_ml": 50}}]}
    `
  spray = aerosol("spray", 50)
  var items = List.filled(10, `{"name": "tin", "grams": 1000}`)
  items.push(spray)
  shipment = shipment_of(items, with_field(crate, "grams", "0"))
  expect run_tool(catalog_of([van, ground]), shipment, "--cheapest") == printing([
    "As packed: no price",
    "Plan: 3 parcels, 19.00",
    "  Van, crate (standard), 7.00: tin, tin, tin, tin, tin",
    "  Van, crate (standard), 7.00: tin, tin, tin, tin, tin",
    "  Ground, crate (standard), 5.00: spray",
  ])
}

test "two items that only fit a box side by side get one parcel" with scenarios {
  post = `
    {"name": "Post", "countries": ["GB"], "standard": {"max_length": 300},
      "rates": [{"countries": ["GB"], "bands": [{"up_to_grams": 30000, "price": 500}]}]}
    `
  catalog = catalog_of([post], [`{"name": "stock", "sides": [300, 200, 100]}`])
  own = `{"name": "own", "sides": [600, 400, 400]}`
  tin = `{"name": "tin", "grams": 500, "sides": [200, 150, 100]}`
  tube = `{"name": "tube", "grams": 200, "sides": [250, 50, 50]}`
  shipment = shipment_of([tin, tube], own)
  expect run_tool(catalog, shipment) == printing(
    [
      "Post: refused",
      "  - length is 600 mm, over the limit of 300 mm",
      "  Change the box:",
      "    stock (standard): tin, tube",
    ],
    exit_code: 1,
  )
  expect run_tool(catalog, shipment, "--cheapest") == printing([
    "As packed: no price",
    "Plan: 1 parcel, 5.00",
    "  Post, stock (standard), 5.00: tin, tube",
  ])

  thicker = changed(tube, "50, 50]", "51, 51]")
  expect run_tool(catalog, shipment_of([tin, thicker], own), "--cheapest") == printing([
    "As packed: no price",
    "Plan: 2 parcels, 10.00",
    "  Post, stock (standard), 5.00: tin",
    "  Post, stock (standard), 5.00: tube",
  ])
}

// Air charges for 1210 g. Post and Van cost the same, and so does the small box.
test "a tie goes to the parcel as packed, by the earlier service" with scenarios {
  by_volume = `
    {"name": "Air", "countries": ["GB", "IE"], "standard": {}, "min_sides": [300, 100, 100],
      "carries": {"lithium_wh": {}}, "rates": [{"countries": ["GB"], "volumetric_divisor": 5000,
        "bands": [{"up_to_grams": 1209, "price": 100}, {"up_to_grams": 5000, "price": 900}]}]}
    `
  post = `
    {"name": "Post", "countries": ["GB", "IE"], "standard": {},
      "carries": {"lithium_wh": {}, "aerosol_ml": {}}, "rates": [{"countries": ["GB"],
        "bands": [{"up_to_grams": 1000, "price": 305}, {"up_to_grams": 5000, "price": 700}],
        "goods_surcharges": {"lithium_wh": 100, "aerosol_ml": 250}}]}
    `
  van = `
    {"name": "Van", "countries": ["GB", "IE"], "standard": {}, "carries": {"lithium_wh": {}},
      "rates": [{"countries": ["GB"], "bands": [{"up_to_grams": 5000, "price": 405}]}]}
    `
  own = `{"name": "own", "sides": [301, 199, 101], "grams": 120}`
  items = [
    `{"name": "phone", "grams": 440, "sides": [160, 80, 20], "contents": {"lithium_wh": 15}}`,
    `{"name": "charger", "grams": 440, "sides": [120, 70, 30], "contents": {"lithium_wh": 40}}`,
  ]
  catalog = catalog_of([by_volume, post, van], [small_stock_box()])
  expect run_tool(catalog, shipment_of(items, own), "--cheapest") == printing([
    "As packed: Post (standard), 4.05",
    "Plan: 1 parcel, 4.05",
    "  Post, own (standard), 4.05: phone, charger",
  ])
}

test "items that no priced service is sure to take are named, and it exits with 1" with scenarios {
  air_rates = `
    [{"countries": ["GB"], "volumetric_divisor": 5000,
      "bands": [{"up_to_grams": 2000, "price": 600}, {"up_to_grams": 6000, "price": 840}]}]
    `
  ground = `
    {"name": "Ground", "countries": ["GB", "IE"], "standard": {}, "carries": {"aerosol_ml": {}},
      "rates": [{"countries": ["IE"], "bands": [{"up_to_grams": 30000, "price": 2400}]}]}
    `
  catalog =
    catalog_of([with_field(air, "rates", air_rates), ground], [small_stock_box(), medium_box])
  large = `{"name": "large", "sides": [600, 400, 400], "wall": 6, "grams": 900}`
  book = `{"name": "book", "grams": 700, "sides": [230, 150, 40]}`
  duvet = `{"name": "duvet", "grams": 1500}`
  no_price = "As packed: no price"
  left_out = "No priced service is sure to take: paint, duvet"
  expect run_tool(catalog, shipment_of([paint, book, duvet], large, "BT1 5GS"), "--cheapest")
    == printing(
      [no_price, "Plan: 1 parcel, 6.00", "  Air, small (standard), 6.00: book", left_out],
      exit_code: 1,
    )
  expect run_tool(catalog, shipment_of([paint, duvet], large, "BT1 5GS"), "--cheapest")
    == printing([no_price, "Plan: 0 parcels, 0.00", left_out], exit_code: 1)
}

test "items that seem too large get the price as packed, and no plan" with scenarios {
  flat = `{"name": "flat", "sides": [600, 450, 50], "grams": 400}`
  shipment = shipment_of([`{"name": "rod", "grams": 300, "sides": [650, 20, 20]}`], flat)
  expect run_tool(example_catalog, shipment, "--cheapest")
    == printing(["As packed: Ground (standard), 5.20", too_large_line])
  expect run_tool(catalog_of([air], formats: formats_for_gb_and_ie), shipment, "--cheapest")
    == printing(["As packed: no price", too_large_line], exit_code: 1)
}
