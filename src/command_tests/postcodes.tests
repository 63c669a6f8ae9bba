// Postcode formats, mistakes in banned areas, and postcodes that are missing or cut short.
import json
import server/scenarios
import ../main { bad_input, expect_bad_input, printing, run_tool, too_large_line }
import ./inputs {
  aerosol, air, catalog_of, changed, dear_ground, example_catalog, example_shipment, exempting_air,
  formats_for_gb_and_ie, list_of, mug, named, paint, plain_book, post, shipment_of, small_box,
  tools_for, torch, with_field,
}

const belfast = `{"country": "GB", "postcode_prefix": "BT"}`
const open_post = `{"name": "Post", "countries": ["GB", "IE"], "standard": {}}`

fn banning(service: Str, area: Str) -> Text { with_field(service, "banned_areas", list_of([area])) }

// Lists every way to fill in a format with the letters B and T and the digit 1.
fn postcodes_of(format: Str) -> List<Text> {
  var codes: List<Text> = [""]
  for symbol in format.chars {
    choices: Str = match symbol {
      'A' => "BT"
      '9' => "1"
      '?' => "BT1"
      else => continue
    }

    codes = codes.flat_map(code => choices.char_list().map(choice => "{code}{choice}"))
  }

  codes
}

test "a mistake in the postcode formats is bad input" with scenarios {
  (before, after) =
    each((`"A9 9AA"`, `"BT9 9AA"`), (`"A9 9AA"`, `""`), (`"A9? ????"`, ""), (`"IE":`, `"gb":`))
  catalog = catalog_of([air], formats: changed(formats_for_gb_and_ie, before, after))
  expect_bad_input(run_tool(catalog, shipment_of([paint], postcode: "BT1 5GS")), "postcode_formats")
}

test "formats that say UK for GB are bad input, and not a check that's lost" with scenarios {
  catalog = catalog_of([open_post], formats: `{"UK": ["A9 9AA", "AA9 9AA"]}`)
  expect run_tool(catalog, shipment_of([mug]), each("", "--cheapest"))
    == bad_input("in the catalog, there are postcode_formats for UK, which no service serves")
}

test "a mistyped postcode is bad input, and doesn't lift a ban" with scenarios {
  (typed, shown) = each(("GB-BT1 5GS", "GBBT15GS"), ("8T1 5GS", "8T15GS"), ("unknown", "UNKNOWN"))
  catalog: Text = each(example_catalog, catalog_of([air], formats: formats_for_gb_and_ie))
  expect run_tool(catalog, shipment_of([paint], postcode: typed), each("", "--cheapest"))
    == bad_input("in the shipment, the postcode {shown} fits none of the postcode_formats for GB")
}

test "a postcode that fits a format gets its verdicts" with scenarios {
  catalog = catalog_of([air], formats: formats_for_gb_and_ie)
  refusal = ["Air: refused", "  - doesn't carry aerosol_ml to GB BT*", "  Repacking won't help."]
  (country, postcode, expected) = each(
    ("gb", "bt1-5gs", printing(refusal, exit_code: 1)),
    ("IE", "D6W X2F4", printing(["Air: standard"])),
  )
  expect run_tool(catalog, shipment_of([paint], small_box, postcode, country)) == expected
}

test "formats refuse a postcode that fits none, and change no other answer" with scenarios {
  listed: List<Text> = each(["A", "A-A 9"], ["9?", "??A"])
  country = each("GB", "IE")
  postcode = each(postcodes_of("?") + postcodes_of("??") + postcodes_of("???") + ["BT11"])
  shipment = shipment_of([paint], small_box, postcode, country)
  formats = with_field(`{}`, "gb", json.encode(listed))
  result = run_tool(catalog_of([air], formats: formats), shipment)
  if country == "IE" or listed.any(format => postcodes_of(format).has(postcode)) {
    expect result == run_tool(catalog_of([air]), shipment)
  } else {
    expect_bad_input(result, " {postcode} ")
  }
}

test "a ban that says UK for GB is bad input, and not a ban that's lost" with scenarios {
  mistyped = changed(belfast, "GB", "UK")
  (service, name) =
    each((changed(air, belfast, mistyped), "Air"), (banning(open_post, mistyped), "Post"))
  (catalog, at) = each((catalog_of([service]), 0), (catalog_of([post, service]), 1))
  expect run_tool(catalog, shipment_of([paint], postcode: "BT1 5GS")) == bad_input(
    "in the catalog, \"services[{at}]\" ({name}): "
      + "each banned area must be in one of the service's countries"
  )
}

test "a ban whose prefix is longer than its postcodes is an error, and not a ban that's lost"
    with scenarios {
  catalog = changed(example_catalog, `"BT"`, `"BT", "postcode_length": 1`)
  expect_bad_input(
    run_tool(catalog, example_shipment, operands: "catalog shipment"),
    "postcode_prefix is longer than postcode_length",
  )
}

test "a ban whose length counts the space is bad input, wherever the parcel is going"
    with scenarios {
  orkney = `{"country": "GB", "postcode_prefix": "KW15", "postcode_length": 8}`
  catalog = catalog_of([banning(open_post, orkney)], formats: formats_for_gb_and_ie)
  (country, postcode) = each(("GB", "KW15 1AA"), ("IE", "D02 AF30"))
  expect run_tool(catalog, shipment_of([mug], small_box, postcode, country)) == bad_input(
    `in the catalog, "services[0]" (Post): the ban on GB KW15* (postcodes of length 8) `
      + "fits none of the postcode_formats for GB"
  )
}

test "a ban is accepted exactly if some postcode of the formats is in its area" with scenarios {
  prefix = each("", "B", "1", "B1", "BT", "1B", "11", "1B1", "1BT", "1B1T", "1B1TT")
  length = each(0..=5)
  var area: Text = `{"country": "GB"}`
  if prefix != "" {
    area = with_field(area, "postcode_prefix", json.encode(prefix))
  }

  if length != 0 { area = with_field(area, "postcode_length", "{length}") }

  service = each(banning(open_post, area), changed(air, belfast, area))
  catalog = catalog_of([post, service], formats: `{"GB": ["A9", "?A 9A"]}`)
  has_a_postcode = (postcodes_of("A9") + postcodes_of("?A 9A")).any(code => {
    code.starts_with(prefix) and (length == 0 or code.size == length)
  })

  result = run_tool(catalog, shipment_of([mug], postcode: "D02 AF30", country: "IE"))
  expect result.exit_code == if has_a_postcode { 0 } else { 2 }
  expect result.stdout.is_empty() == not has_a_postcode
}

test "the first half of a banned postcode doesn't get past the ban" with scenarios {
  no_formats_for_gb = changed(example_catalog, `{"GB": [`, `{"FR": [`)
  one_district = changed(no_formats_for_gb, `"BT"`, `"BT1", "postcode_length": 6`)
  half_typed = changed(example_shipment, "BT1 5GS", each("BT1", "BT"))
  expect run_tool(one_district, half_typed).stdout
    .contains("Air: refused\n  - needs the full postcode, because of a ban on GB BT1*")
}

test "a postcode that's just a ban's prefix is banned, or with a length, is asked to be full"
    with scenarios {
  service = `{"countries": ["GB"], "standard": {}}`
  orkney = `{"country": "GB", "postcode_prefix": "KW15"}`
  catalog = catalog_of([
    banning(named(service, "Ground"), orkney),
    banning(named(service, "Express"), with_field(orkney, "postcode_length", "7")),
    banning(named(service, "Air"), changed(orkney, "KW15", "KW16")),
  ])
  expect run_tool(catalog, shipment_of([mug], postcode: "kw15")) == printing([
    "Ground: refused",
    "  - doesn't deliver to GB KW15*",
    "  Repacking won't help.",
    "Express: refused",
    "  - needs the full postcode, because of a ban on GB KW15* (postcodes of length 7)",
    "  Repacking won't help.",
    "Air: standard",
  ])
}

test "a plan says which services need the postcode" with scenarios {
  expect run_tool(example_catalog, tools_for(postcode: ""), "--cheapest") == printing([
    "As packed: Ground (oversize), 27.50",
    "The full postcode is needed for: Express, Air",
    "Plan: 2 parcels, 13.60",
    "  Air, medium (standard), 8.40: drill, battery",
    "  Ground, small (standard), 5.20: paint",
  ])
}

// Freight has no card, Air's ban is lifted for this amount, and Ground's is somewhere else.
test "the full postcode is asked for even if the items seem too large" with scenarios {
  orkney = `{"country": "GB", "postcode_prefix": "KW15"}`
  catalog = catalog_of([
    banning(named(dear_ground, "Express"), orkney),
    banning(`{"name": "Freight", "countries": ["GB"], "standard": {}}`, orkney),
    changed(exempting_air, "BT", "KW15"),
    banning(dear_ground, belfast),
  ])
  rod = `{"name": "rod", "grams": 300, "sides": [650, 10, 10]}`
  shipment = shipment_of([aerosol("spray", 50), rod], postcode: "KW1")
  expect run_tool(catalog, shipment, "--cheapest") == printing([
    "As packed: Air (standard), 7.50",
    "The full postcode is needed for: Express",
    too_large_line,
  ])
}

// Returns the services that ask for a postcode in the usual report, as they're labeled there.
fn asking_for_a_postcode(printed: Str) -> List<Text> {
  var labels = List<Text>(), label = ""
  for line in printed.lines() {
    if not line.starts_with(" ") { label = line.cut(':').0 }
    if line.starts_with("  - needs ") { labels.push_unique(label) }
  }

  labels
}

test "a plan names each priced service that the usual report says needs the postcode"
    with scenarios {
  sea = changed(exempting_air, `"Air", "countries": ["GB"]`, `"Sea", "countries": ["GB", "IE"]`)
  no_card_for_gb = changed(sea, `[{"countries": ["GB"]`, `[{"countries": ["IE"]`)
  only_on_goods = with_field(exempting_air, "banned_areas", "[]")
  whole_country = banning(named(exempting_air, "A\nir"), `{"country": "GB"}`)
  services: [Str; 5] = [only_on_goods, no_card_for_gb, dear_ground, exempting_air, whole_country]
  catalog = catalog_of(services[..each(1, 3, 5)])
  postcode = each("", "B", "Z", "BT", "BT1 5GS", "ZE1 0AA", "N1 9GU")
  item: Text =
    each(plain_book, aerosol("spray", 50), aerosol("can", 51), changed(torch, "200", "9000"))
  shipment = shipment_of([item], small_box, postcode)

  asking = asking_for_a_postcode(run_tool(catalog, shipment).stdout).filter(label => label != "Sea")
  lines = run_tool(catalog, shipment, "--cheapest").stdout.lines()
  if asking.is_empty() {
    expect lines[1].starts_with("Plan: ")
  } else {
    expect lines[1] == "The full postcode is needed for: {asking.join(", ")}"
    expect lines[2].starts_with("Plan: ")
  }
}

test "a plan never depends on the rest of the postcode without saying so" with scenarios {
  (typed, whole) =
    each(("", "N1 9GU"), ("", "BT1 5GS"), ("B", "B1 1AA"), ("Z", "Z1 1AA"), ("N", "N1 9GU"))
  spray = aerosol("spray", each(50, 51))
  catalog = catalog_of([dear_ground, exempting_air])
  result = run_tool(catalog, shipment_of([plain_book, spray], postcode: typed), "--cheapest")
  expect result
      == run_tool(catalog, shipment_of([plain_book, spray], postcode: whole), "--cheapest")
    or result.stdout.contains("The full postcode is needed for: Air\n")
}
