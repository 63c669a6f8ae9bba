// Each service's verdict, its reasons and its suggestion.
import server/scenarios { CommandResult }
import ../main { printing, run_tool, too_large_line }
import ./inputs {
  air, catalog_of, changed, example_catalog, example_shipment, formats_for_gb_and_ie, paint,
  shipment_of, with_field,
}

const example_output = """
  Ground: oversize
    - doesn't fit within 600 x 450 x 450 mm, whichever way it's turned
    Change the box:
      medium (standard): drill, paint, gloves, battery
  Express: refused
    - lithium_wh and aerosol_ml can't travel together
    - length is 800 mm, over the limit of 600 mm
    Split into 2 parcels:
      medium (standard): drill, gloves, battery
      small (standard): paint
  Air: refused
    - doesn't carry aerosol_ml to GB BT*
    Repacking won't help.

  """

test "the example" with scenarios {
  expect run_tool(example_catalog, example_shipment, operands: "catalog shipment")
    == CommandResult { stdout: example_output }
}

test "--layout shows where each item goes" with scenarios {
  expected = """
        medium (standard): drill, gloves, battery
          drill: 0-220 x 0-300 x 0-80 mm
          gloves: 220-440 x 0-30 x 0-120 mm
          battery: 220-290 x 30-110 x 0-120 mm
    """
  result = run_tool(example_catalog, example_shipment, "--layout", operands: "catalog shipment")
  expect result.stdout.contains(expected)
}

test "the order of the box's sides changes nothing" with scenarios {
  sides = each("250, 300, 800", "250, 800, 300", "300, 250, 800", "800, 250, 300", "800, 300, 250")
  expect run_tool(example_catalog, changed(example_shipment, "300, 800, 250", sides))
    == CommandResult { stdout: example_output }
}

test "it exits with 1 if every service refuses" with scenarios {
  expected = """
    Ground: refused
      - doesn't deliver to JP
      Repacking won't help.
    Express: refused
      - doesn't deliver to JP
      - lithium_wh and aerosol_ml can't travel together
      - length is 800 mm, over the limit of 600 mm
      Repacking won't help.
    Air: refused
      - doesn't deliver to JP
      Repacking won't help.

    """
  expect run_tool(example_catalog, changed(example_shipment, `"GB"`, `"jp"`))
    == CommandResult { exit_code: 1, stdout: expected }
}

table Change    | before: Str                 | after: Str                 | shown: Str {
  light_spray   | `"aerosol_ml": 400`         | ""                         | "Air: standard\n"
  no_postcode   | `, "postcode": "BT1 5GS"`   | ""                         | "- needs a postcode, because of a ban on GB ZE*\n"
  shetland      | "BT1 5GS"                   | "ZE1 0AA"                  | "- doesn't deliver to GB ZE*\n"
  unknown_goods | "aerosol_ml"                | "acid"                     | "- doesn't carry acid\n"
  lithium       | ": 72"                      | ": 111"                    | "- lithium_wh totals 201, over the limit of 200\n"
  heavy         | "1800"                      | "9000"                     | "- weighs 10860 g, over the limit of 10000 g\n"
  too_heavy     | "1800"                      | "10000"                    | "No box will do, even alone, for: drill\n"
  weak_box      | "700"                       | `700, "max_load_grams": 9` | "weigh 2960 g, and the box only holds 9 g\n"
  wide          | "300, 800"                  | "400, 800"                 | "- girth is 1300 mm, over the limit of 1200 mm\n"
  long          | "300, 800"                  | "300, 1901"                | "- length plus girth is 3001 mm, over the limit of 3000 mm\n"
  unmeasured    | `, "sides": [220, 120, 30]` | ""                         | "Try the fit first. No sides were given for: gloves\n"
  small_box     | "300, 800"                  | "300, 80"                  | "Repacking won't help.\nThe items' sides seem too large"
  line_break    | "gloves"                    | `x\nAir: standard`         | "x\u{fffd}Air: standard"
}

test "each finding is put into words" with scenarios {
  change = each(Change.all)
  shipment = changed(example_shipment, change.before, change.after)
  expect run_tool(example_catalog, shipment).stdout.contains(change.shown)
}

test "a suggested parcel that's oversize says so" with scenarios {
  tube = `{"name": "tube", "sides": [900, 100, 100]}`
  poles = [`{"name": "pole", "grams": 16000}`, `{"name": "mast", "grams": 16000}`]
  expected = """
    Ground: refused
      - weighs 32000 g, over the limit of 30000 g
      Split into 2 parcels:
        tube (oversize): pole
        tube (oversize): mast
    Express: refused
      - weighs 32000 g, over the limit of 10000 g
      - length is 900 mm, over the limit of 600 mm
      No box will do, even alone, for: pole, mast
    Air: refused
      - weighs 32000 g, over the limit of 20000 g
      Split into 2 parcels:
        tube (standard): pole
        tube (standard): mast

    """
  expect run_tool(example_catalog, shipment_of(poles, tube, postcode: "", country: "IE"))
    == CommandResult { exit_code: 1, stdout: expected }
}

test "--layout measures from the inside of a box that the items fill exactly" with scenarios {
  post = `{"name": "Post", "countries": ["GB"], "standard": {"max_length": 600}, "oversize": {}}`
  short = `{"name": "short", "sides": [410, 210, 210], "wall": 5}`
  long = `{"name": "long", "sides": [700, 250, 250]}`
  items = [
    `{"name": "globe", "grams": 900, "sides": [200, 200, 200]}`,
    `{"name": "lamp", "grams": 800, "sides": [200, 200, 200]}`,
  ]
  expect run_tool(catalog_of([post], [short]), shipment_of(items, long), "--layout") == printing([
    "Post: oversize",
    "  - length is 700 mm, over the limit of 600 mm",
    "  Change the box:",
    "    short (standard): globe, lamp",
    "      globe: 0-200 x 0-200 x 0-200 mm",
    "      lamp: 200-400 x 0-200 x 0-200 mm",
  ])
}

test "a fit to be tried is in the roomiest box, and names the unmeasured item" with scenarios {
  services = [
    `{"name": "Post", "countries": ["GB"], "standard": {"max_length": 600}}`,
    `{"name": "Light", "countries": ["GB"], "standard": {}, "max_grams": 2500}`,
  ]
  stock = [
    `{"name": "medium", "sides": [450, 350, 160]}`,
    `{"name": "large", "sides": [600, 400, 400]}`,
  ]
  crate = `{"name": "crate", "sides": [700, 400, 400]}`
  items = [
    `{"name": "bolts, nuts", "grams": 3000, "sides": [100, 80, 80]}`,
    `{"name": "duvet", "grams": 2000}`,
  ]
  expected = [
    "Post: refused",
    "  - length is 700 mm, over the limit of 600 mm",
    "  Change the box:",
    `    large (standard): "bolts, nuts", duvet`,
    "      Try the fit first. No sides were given for: duvet",
    "Light: refused",
    "  - weighs 5000 g, over the limit of 2500 g",
    `  No box will do, even alone, for: "bolts, nuts"`,
  ]
  expect run_tool(catalog_of(services, stock), shipment_of(items, crate))
    == printing(expected, exit_code: 1)
}

test "an overloaded box is refused by every service, and with no stock, is used twice"
    with scenarios {
  post = `{"name": "Post", "countries": ["GB"], "standard": {}}`
  pallet = `
    {"name": "Pallet", "countries": ["GB"], "standard": {"max_length_plus_girth": 849},
      "min_sides": [300, 100, 100]}
    `
  catalog = catalog_of([post, pallet])
  box = `{"name": "small", "sides": [120, 250, 180], "grams": 120, "max_load_grams": 5000}`
  items = [`{"name": "vice", "grams": 3000}`, `{"name": "anvil", "grams": 2001}`]
  expected = [
    "Post: refused",
    "  - the items weigh 5001 g, and the box only holds 5000 g",
    "  Split into 2 parcels:",
    "    small (standard): vice",
    "    small (standard): anvil",
    "Pallet: refused",
    "  - the items weigh 5001 g, and the box only holds 5000 g",
    "  - is below the minimum of 300 x 100 x 100 mm",
    "  - length plus girth is 850 mm, over the limit of 849 mm",
    "  No box will do, even alone, for: vice, anvil",
  ]
  expect run_tool(each(catalog, with_field(catalog, "boxes", "[]")), shipment_of(items, box))
    == printing(expected, exit_code: 1)
}

test "a rod that lies corner to corner gets verdicts, and no suggestion" with scenarios {
  services = [
    `{"name": "Ground", "countries": ["GB"], "standard": {"max_length": 600}}`,
    `{"name": "Slim", "countries": ["GB"], "standard": {"max_girth": 400}}`,
    `{"name": "Freight", "countries": ["GB"], "standard": {"max_girth": 900}, "oversize": {}}`,
  ]
  tube = `{"name": "tube", "sides": [700, 60, 60]}`
  flat = `{"name": "flat", "sides": [600, 450, 50]}`
  rod = `{"name": "rod", "grams": 300, "sides": [650, 20, 20]}`
  expect run_tool(catalog_of(services, [tube]), shipment_of([rod], flat, "N1 1AA")) == printing([
    "Ground: standard",
    "Slim: refused",
    "  - girth is 1000 mm, over the limit of 400 mm",
    "Freight: oversize",
    "  - girth is 1000 mm, over the limit of 900 mm",
    too_large_line,
  ])
}

test "nested bowls get verdicts, and a ban still says that repacking won't help" with scenarios {
  catalog = catalog_of([
    `{"name": "Light", "countries": ["GB"], "max_grams": 1000, "standard": {}}`,
    `{"name": "Euro", "countries": ["FR"], "standard": {}}`,
  ])
  bowl = `{"name": "bowl", "grams": 300, "sides": [160, 160, 70]}`
  expected = [
    "Light: refused",
    "  - weighs 1320 g, over the limit of 1000 g",
    "Euro: refused",
    "  - doesn't deliver to GB",
    "  Repacking won't help.",
    too_large_line,
  ]
  expect run_tool(catalog, shipment_of([bowl, bowl, bowl, bowl], postcode: "N1 1AA"))
    == printing(expected, exit_code: 1)
}

test "sides that seem too large are mentioned even if no repacking was needed" with scenarios {
  catalog = catalog_of([air], formats: formats_for_gb_and_ie)
  expect run_tool(catalog, shipment_of([changed(paint, "200", "245")], postcode: "N1 1AA"))
    == printing(["Air: standard", too_large_line])
}

fn verdicts_and_reasons(printed: Str) -> List<Str> {
  printed.lines().filter(line => {
    line.starts_with("  - ") or (not line.starts_with(" ") and line != too_large_line)
  })
}

test "an item's sides never change a verdict, its reasons or the exit code" with scenarios {
  // The inside of the example's box is 790 x 290 x 240 mm.
  sides = "{each(1, 790, 791, 1_000_000)}, {each(1, 290, 1_000_000)}, {each(240, 241, 1_000_000)}"
  shipment = changed(example_shipment, "GB", each("GB", "JP"))
  usual = run_tool(example_catalog, shipment)
  resized = run_tool(example_catalog, changed(shipment, "300, 220, 80", sides))
  expect resized.exit_code == usual.exit_code
  expect verdicts_and_reasons(resized.stdout) == verdicts_and_reasons(usual.stdout)
}
