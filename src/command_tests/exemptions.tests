// Small amounts of goods that `exempt_up_to` lets through, in the usual report and in plans.
import server/scenarios { CommandResult }
import ../main { expect_bad_input, printing, run_tool }
import ./inputs {
  aerosol, catalog_of, changed, dear_ground, exempting_air, plain_book, shipment_of, torch,
  with_field,
}

fn for_belfast(items: [Str]) -> Text { shipment_of(items, postcode: "BT1 5GS") }

fn banned_by_air(reason: Str) -> CommandResult {
  printing(["Air: refused", "  - {reason}", "  Repacking won't help."], exit_code: 1)
}

fn exempting_up_to(amount: Str) -> Text {
  catalog_of([changed(exempting_air, `"exempt_up_to": 50`, `"exempt_up_to": ` + amount)])
}

test "an exemption is a whole amount from 1 to a billion" with scenarios {
  shipment = for_belfast([plain_book])
  for amount in ["1", "1000000000", "null"] {
    expect run_tool(exempting_up_to(amount), shipment) == printing(["Air: standard"])
  }

  for amount in ["0", "-1", "1000000001", "99999999999999999999", "2.5", `"50"`, "true", "[50]"] {
    expect_bad_input(run_tool(exempting_up_to(amount), shipment), "exempt_up_to")
  }
}

test "goods go to their banned area if their total is exempt" with scenarios {
  catalog = catalog_of([exempting_air])
  accepted = printing(["Air: standard"])
  expect run_tool(catalog, for_belfast([aerosol("spray", 50), plain_book])) == accepted
  expect run_tool(catalog, for_belfast([aerosol("spray", 20), aerosol("mist", 30)])) == accepted
  expect run_tool(catalog, for_belfast([aerosol("spray", 51), plain_book]))
    == banned_by_air("doesn't carry aerosol_ml to GB BT*")
}

test "no split is suggested to get under an exemption" with scenarios {
  shipment = for_belfast([aerosol("spray", 30), aerosol("mist", 30)])
  expect run_tool(catalog_of([exempting_air]), shipment)
    == banned_by_air("doesn't carry aerosol_ml to GB BT*")
}

test "exempt goods need no postcode, and are still kept apart" with scenarios {
  only_on_goods = with_field(exempting_air, "banned_areas", "[]")
  catalog = catalog_of([with_field(only_on_goods, "keep_apart", `[["lithium_wh", "aerosol_ml"]]`)])
  expect run_tool(catalog, shipment_of([aerosol("spray", 51)], postcode: ""))
    == banned_by_air("needs a postcode, because of a ban on GB BT*")
  expect run_tool(catalog, shipment_of([torch, aerosol("spray", 40)], postcode: "")) == printing(
    [
      "Air: refused",
      "  - lithium_wh and aerosol_ml can't travel together",
      "  Split into 2 parcels:",
      "    small (standard): torch",
      "    small (standard): spray",
    ],
    exit_code: 1,
  )
}

test "an exemption lifts neither the service's bans nor those on other goods" with scenarios {
  spray = aerosol("spray", 20)
  no_lithium = changed(
    exempting_air,
    `"lithium_wh": {}`,
    `"lithium_wh": {"banned_areas": [{"country": "GB", "postcode_prefix": "BT"}]}`,
  )
  expect run_tool(catalog_of([exempting_air]), shipment_of([spray], postcode: "ZE1 0AA"))
    == banned_by_air("doesn't deliver to GB ZE*")
  expect run_tool(catalog_of([no_lithium]), for_belfast([spray, torch]))
    == banned_by_air("doesn't carry lithium_wh to GB BT*")
}

test "exempt goods go by the cheaper service, and pay their surcharge" with scenarios {
  shipment = for_belfast([aerosol("spray", 50), plain_book])
  expect run_tool(catalog_of([dear_ground, exempting_air]), shipment, "--cheapest") == printing([
    "As packed: Air (standard), 7.50",
    "Plan: 1 parcel, 7.50",
    "  Air, small (standard), 7.50: spray, book",
  ])
}

test "no split is planned to get under an exemption" with scenarios {
  shipment = for_belfast([aerosol("spray", 30), aerosol("mist", 30), plain_book])
  expect run_tool(catalog_of([exempting_air]), shipment, "--cheapest") == printing(
    [
      "As packed: no price",
      "Plan: 1 parcel, 6.00",
      "  Air, small (standard), 6.00: book",
      "No priced service is sure to take: spray, mist",
    ],
    exit_code: 1,
  )
}

test "an exemption of null lets nothing through" with scenarios {
  air = `
    {"name": "Air", "countries": ["GB"], "standard": {},
      "carries": {"aerosol_ml": {
        "banned_areas": [{"country": "GB", "postcode_prefix": "BT"}], "exempt_up_to": null}},
      "rates": [{"countries": ["GB"], "volumetric_divisor": 5000,
        "bands": [{"up_to_grams": 1000, "price": 400}, {"up_to_grams": 20000, "price": 1500}]}]}
    `
  catalog = catalog_of([air], [`{"name": "cube", "sides": [106, 106, 106], "wall": 3}`])
  crate = `{"name": "crate", "sides": [500, 400, 300]}`
  items = [
    `{"name": "spray", "grams": 60, "sides": [90, 30, 30], "contents": {"aerosol_ml": 1}}`,
    `{"name": "mug", "grams": 350, "sides": [100, 100, 100]}`,
  ]
  expect run_tool(catalog, shipment_of(items, crate, "BT1 5GS"), "--cheapest --layout") == printing(
    [
      "As packed: no price",
      "Plan: 1 parcel, 4.00",
      "  Air, cube (standard), 4.00: mug",
      "    mug: 0-100 x 0-100 x 0-100 mm",
      "No priced service is sure to take: spray",
    ],
    exit_code: 1,
  )
}
