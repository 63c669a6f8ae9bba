// Mistakes in the command line, the fields and the rates. Those in postcodes, bans and exemptions
// are with the other tests of those.
import server/scenarios
import ../main { bad_input, expect_bad_input, printing, run_tool }
import ./inputs { catalog_of, changed, example_catalog, example_shipment, mug, shipment_of }

test "bad input gets a message, and no verdicts" with scenarios {
  expect run_tool(example_catalog, example_shipment, operands: "catalog x")
    == bad_input(`"x": no such file or folder`)
  expect run_tool(example_catalog, example_shipment, operands: "catalog").exit_code == 2
  expect run_tool(catalog_of([]), example_shipment, operands: "catalog shipment")
    == bad_input("in the catalog, a catalog needs at least one service")
  expect run_tool(example_catalog, changed(example_shipment, "1800", "-1"))
    == bad_input(`in the shipment, "parcel.items[0].grams": must be 0 to 1000000000`)

  misspelled = changed(example_shipment, "contents", "content")
  expect run_tool(example_catalog, misspelled).exit_code == 2
  repeated = changed(example_shipment, `"lithium_wh": 90`, `"lithium_wh": 90, "lithium_wh": 1`)
  expect run_tool(example_catalog, repeated).exit_code == 2
}

test "a misspelled limit is an error, and not a limit that's left out" with scenarios {
  field = each(
    "max_grams",
    "max_girth",
    "max_per_parcel",
    "banned_areas",
    "postcode_prefix",
    "keep_apart",
    "max_load_grams",
    "rates",
    "volumetric_divisor",
    "oversize_surcharge",
    "goods_surcharges",
  )
  catalog = changed(example_catalog, field, "{field}x")
  result = run_tool(catalog, example_shipment, operands: "catalog shipment")
  expect_bad_input(result, "{field}x")
  expect result.stderr.contains("in the catalog")
}

test "a limit with a letter missing is named" with scenarios {
  post = `{"name": "Post", "countries": ["GB"], "standard": {}, "max_gram": 100}`
  expect_bad_input(run_tool(catalog_of([post]), shipment_of([mug])), " max_gram ")
}

const priced_post = `
  {"name": "Post", "countries": ["GB", "IE", "FR"], "standard": {}, "carries": {"wh": {}},
    "rates": [
      {"countries": ["IE"], "bands": [{"up_to_grams": 5, "price": 7}]},
      {"countries": ["GB"], "volumetric_divisor": 5000,
        "bands": [{"up_to_grams": 2000, "price": 350}, {"up_to_grams": 3000, "price": 450}],
        "oversize_surcharge": 1200, "goods_surcharges": {"wh": 400}}]}
  `

table RateChange  | before: Str                                   | after: Str           | is_valid: Bool {
  no_bands        | `[{"up_to_grams": 5, "price": 7}]`            | "[]"                 | false
  bands_left_out  | `, "bands": [{"up_to_grams": 5, "price": 7}]` | ""                   | false
  rising_bands    | "3000"                                        | "2001"               | true
  level_bands     | "3000"                                        | "2000"               | false
  falling_bands   | "3000"                                        | "1999"               | false
  falling_prices  | "450"                                         | "0"                  | true
  unserved        | `["GB"]`                                      | `["UK"]`             | false
  on_two_cards    | `["IE"]`                                      | `["IE", "gb"]`       | false
  twice_on_a_card | `["IE"]`                                      | `["IE", "FR", "ie"]` | true
  not_carried     | `"wh": 400`                                   | `"Wh": 400`          | false
  highest_price   | "450"                                         | "1000000000"         | true
  price_too_high  | "450"                                         | "1000000001"         | false
  negative_price  | "350"                                         | "-1"                 | false
  price_in_pounds | "350"                                         | "3.50"               | false
  discount        | "1200"                                        | "-1"                 | false
  huge_surcharge  | "400"                                         | "1000000001"         | false
  least_divisor   | "5000"                                        | "1"                  | true
  most_divisor    | "5000"                                        | "1000000000"         | true
  zero_divisor    | "5000"                                        | "0"                  | false
  huge_divisor    | "5000"                                        | "1000000001"         | false
}

test "a mistake in the rates is bad input, and valid ones change nothing" with scenarios {
  change = each(RateChange.all)
  catalog = catalog_of([changed(priced_post, change.before, change.after)])
  result = run_tool(catalog, shipment_of([mug]))
  if change.is_valid {
    expect result == printing(["Post: standard"])
  } else {
    expect_bad_input(result, "rates")
    expect run_tool(catalog, shipment_of([mug]), "--cheapest") == result
  }
}
