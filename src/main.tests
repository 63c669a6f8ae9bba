// These tests run the real main on a simulated machine.
import server/scenarios { CommandResult, run_command }
import ./command_tests/inputs { air, crate, flat_post, mug, paint }

// The JSON is in the files "catalog" and "shipment", or on standard input if an operand is "-".
pub fn run_tool(
  catalog_json: Str,
  shipment_json: Str,
  flags: Str = "",
  operands: Str = "catalog -",
) -> CommandResult {
  is_piped = operands.words().has("-")
  files = [("catalog", catalog_json.bytes), ("shipment", shipment_json.bytes)]
  var result = CommandResult {}
  scenarios.run(
    main,
    autostart: false,
    files: if is_piped { files[..1] } else { files[..] },
    () => {
      result = run_command("{operands} {flags}", input: if is_piped { shipment_json } else { "" })
    },
  )

  result
}

pub fn printing(lines: [Str], exit_code: u8 = 0) -> CommandResult {
  CommandResult { exit_code, stdout: lines.join("\n") + "\n" }
}

pub fn bad_input(message: Str) -> CommandResult {
  CommandResult { exit_code: 2, stderr: "eligibility: {message}\n" }
}

// This is for a message that's partly in the JSON reader's words.
pub fn expect_bad_input(result: CommandResult, mentioned: Str) {
  expect result.exit_code == 2 and result.stdout == ""
  expect result.stderr.contains(mentioned)
}

pub const too_large_line =
  "The items' sides seem too large for the box, so no repacking is suggested."

const catalog: [u8] = embed "../examples/catalog.json"

// Runs the command on the JSON of a catalog and a shipment.
fn run_on(offered: Str, input: Str, flags: Str = "") -> CommandResult {
  var result = CommandResult {}
  scenarios.run(main, autostart: false, files: [("catalog", offered.bytes)], () => {
    result = run_command("catalog - {flags}", input: input)
  })

  result
}

// Returns a catalog with formats for GB and IE, and these services.
fn with_formats(services: Str) -> Text {
  `{"postcode_formats": {"GB": ["A9 9AA", "A99 9AA", "AA9 9AA", "AA99 9AA", "A9A 9AA", "AA9A 9AA"],`
    + `"IE": ["A9? ????"]}, "services": [SERVICES]}`.replace("SERVICES", services)
}

fn small_box_to(country: Str, postcode: Str, items: Str) -> Text {
  """
    \{"destination": \{"country": "{country}", "postcode": "{postcode}"}, "parcel": \{
      "box": \{"name": "small", "sides": [250, 180, 120], "wall": 3, "grams": 120},
      "items": [{items}]}}
    """
}

// Runs the command on a parcel to GB. The box and the items are pieces of JSON, and an empty
// postcode is left out.
fn send_in(offered: Str, postcode: Str, box: Str, items: [Str], flags: Str = "") -> CommandResult {
  input = """
    \{"destination": \{"country": "GB", "postcode": "{postcode}"},
      "parcel": \{"box": {box}, "items": [{items.join(", ")}]}}
    """
  run_on(offered, input.replace(`, "postcode": ""`, ""), flags)
}

fn cheapest(offered: Str, postcode: Str, box: Str, items: [Str], flags: Str = "") -> CommandResult {
  send_in(offered, postcode, box, items, "--cheapest {flags}")
}

fn plan_for_tools(flags: Str, postcode: Str = "BT1 5GS") -> CommandResult {
  long = `{"name": "long", "sides": [300, 800, 250], "wall": 5, "grams": 700}`
  items = [
    `{"name": "drill", "grams": 1800, "sides": [300, 220, 80], "contents": {"lithium_wh": 72}}`,
    paint,
    `{"name": "battery", "grams": 650, "sides": [120, 80, 70], "contents": {"lithium_wh": 90}}`,
  ]
  cheapest(catalog.utf8_lossy(), postcode, long, items, flags)
}

test "a spray can that's banned by air goes by another service" with scenarios {
  expect plan_for_tools("") == printing([
    "As packed: Ground (oversize), 27.50",
    "Plan: 2 parcels, 13.60",
    "  Air, medium (standard), 8.40: drill, battery",
    "  Ground, small (standard), 5.20: paint",
  ])
}

test "a plan says which services need the postcode" with scenarios {
  expect plan_for_tools("", postcode: "") == printing([
    "As packed: Ground (oversize), 27.50",
    "The full postcode is needed for: Express, Air",
    "Plan: 2 parcels, 13.60",
    "  Air, medium (standard), 8.40: drill, battery",
    "  Ground, small (standard), 5.20: paint",
  ])
}

test "--layout shows where each planned item goes" with scenarios {
  expect plan_for_tools("--layout").stdout.lines()[2..] == [
    "  Air, medium (standard), 8.40: drill, battery",
    "    drill: 0-220 x 0-300 x 0-80 mm",
    "    battery: 220-290 x 0-80 x 0-120 mm",
    "  Ground, small (standard), 5.20: paint",
    "    paint: 0-200 x 0-65 x 0-65 mm",
  ]
}

const small_box =
  `{"name": "small", "sides": [250, 180, 120], "wall": 3, "grams": 120, "max_load_grams": 5000}`

const medium_box =
  `{"name": "medium", "sides": [450, 350, 160], "wall": 4, "grams": 350, "max_load_grams": 15000}`

test "two standard parcels beat one that's oversize" with scenarios {
  offered = """
    \{"boxes": [{medium_box}], "services": [
      \{"name": "Ground", "countries": ["GB", "IE"], "standard": \{"max_length": 600},
        "oversize": \{}, "rates": [\{"countries": ["GB"], "oversize_surcharge": 1200,
          "bands": [\{"up_to_grams": 10000, "price": 650}]}]}]}
    """
  long = `{"name": "long", "sides": [900, 360, 170], "wall": 4, "grams": 600}`
  items = [
    `{"name": "printer", "grams": 5200, "sides": [430, 330, 150]}`,
    `{"name": "scanner", "grams": 3100, "sides": [420, 320, 140]}`,
  ]
  expect cheapest(offered, "N1 9GU", long, items) == printing([
    "As packed: Ground (oversize), 18.50",
    "Plan: 2 parcels, 13.00",
    "  Ground, medium (standard), 6.50: printer",
    "  Ground, medium (standard), 6.50: scanner",
  ])
}

// Air charges for 1210 g. Post and Van cost the same, and so does the small box.
test "a tie goes to the parcel as packed, by the earlier service" with scenarios {
  offered = """
    \{"boxes": [{small_box}], "services": [
      \{"name": "Air", "countries": ["GB", "IE"], "standard": \{}, "min_sides": [300, 100, 100],
        "carries": \{"lithium_wh": \{}}, "rates": [\{"countries": ["GB"],
          "bands": [\{"up_to_grams": 1209, "price": 100}, \{"up_to_grams": 5000, "price": 900}],
          "volumetric_divisor": 5000}]},
      \{"name": "Post", "countries": ["GB", "IE"], "standard": \{},
        "carries": \{"lithium_wh": \{}, "aerosol_ml": \{}}, "rates": [\{"countries": ["GB"],
          "bands": [\{"up_to_grams": 1000, "price": 305}, \{"up_to_grams": 5000, "price": 700}],
          "goods_surcharges": \{"lithium_wh": 100, "aerosol_ml": 250}}]},
      \{"name": "Van", "countries": ["GB", "IE"], "standard": \{}, "carries": \{"lithium_wh": \{}},
        "rates": [\{"countries": ["GB"], "bands": [\{"up_to_grams": 5000, "price": 405}]}]}]}
    """
  own = `{"name": "own", "sides": [301, 199, 101], "grams": 120}`
  items = [
    `{"name": "phone", "grams": 440, "sides": [160, 80, 20], "contents": {"lithium_wh": 15}}`,
    `{"name": "charger", "grams": 440, "sides": [120, 70, 30], "contents": {"lithium_wh": 40}}`,
  ]
  expect cheapest(offered, "N1 9GU", own, items) == printing([
    "As packed: Post (standard), 4.05",
    "Plan: 1 parcel, 4.05",
    "  Post, own (standard), 4.05: phone, charger",
  ])
}

test "items that no priced service is sure to take are named, and it exits with 1" with scenarios {
  offered = """
    \{"boxes": [{small_box}, {medium_box}], "services": [
      \{"name": "Air", "countries": ["GB", "IE"], "standard": \{},
        "carries": \{"aerosol_ml": \{"banned_areas": [\{"country": "GB", "postcode_prefix": "BT"}]}},
        "rates": [\{"countries": ["GB"], "volumetric_divisor": 5000,
          "bands": [\{"up_to_grams": 2000, "price": 600}, \{"up_to_grams": 6000, "price": 840}]}]},
      \{"name": "Ground", "countries": ["GB", "IE"], "standard": \{}, "carries": \{"aerosol_ml": \{}},
        "rates": [\{"countries": ["IE"], "bands": [\{"up_to_grams": 30000, "price": 2400}]}]}]}
    """
  large = `{"name": "large", "sides": [600, 400, 400], "wall": 6, "grams": 900}`
  book = `{"name": "book", "grams": 700, "sides": [230, 150, 40]}`
  duvet = `{"name": "duvet", "grams": 1500}`
  no_price = "As packed: no price"
  left_out = "No priced service is sure to take: paint, duvet"
  expect cheapest(offered, "BT1 5GS", large, [paint, book, duvet]) == printing(
    [no_price, "Plan: 1 parcel, 6.00", "  Air, small (standard), 6.00: book", left_out],
    exit_code: 1,
  )
  expect cheapest(offered, "BT1 5GS", large, [paint, duvet])
    == printing([no_price, "Plan: 0 parcels, 0.00", left_out], exit_code: 1)
}

test "the plan finds two full parcels where first fit needs three" with scenarios {
  items = [
    `{"name": "tiles", "grams": 4500}`,
    `{"name": "grout", "grams": 9500}`,
    `{"name": "screws", "grams": 4000}`,
    `{"name": "saw", "grams": 8500}`,
    `{"name": "clamps", "grams": 6500}`,
    `{"name": "nails", "grams": 6000}`,
  ]
  expect cheapest("\{\"services\": [{flat_post}]}", "N1 9GU", crate, items) == printing([
    "As packed: no price",
    "Plan: 2 parcels, 18.00",
    "  Post, crate (standard), 9.00: tiles, saw, clamps",
    "  Post, crate (standard), 9.00: grout, screws, nails",
  ])
}

test "items that seem too large get the price as packed, and no plan" with scenarios {
  flat = `{"name": "flat", "sides": [600, 450, 50], "grams": 400}`
  rod = `{"name": "rod", "grams": 300, "sides": [650, 20, 20]}`
  expect cheapest(catalog.utf8_lossy(), "N1 9GU", flat, [rod])
    == printing(["As packed: Ground (standard), 5.20", too_large_line])
  expect cheapest(with_formats(air), "N1 9GU", flat, [rod])
    == printing(["As packed: no price", too_large_line], exit_code: 1)
}

test "two items that only fit a box side by side get one parcel" with scenarios {
  offered = """
    \{"boxes": [\{"name": "stock", "sides": [300, 200, 100]}], "services": [
      \{"name": "Post", "countries": ["GB"], "standard": \{"max_length": 300},
        "rates": [\{"countries": ["GB"], "bands": [\{"up_to_grams": 30000, "price": 500}]}]}]}
    """
  own = `{"name": "own", "sides": [600, 400, 400]}`
  tin = `{"name": "tin", "grams": 500, "sides": [200, 150, 100]}`
  tube = `{"name": "tube", "grams": 200, "sides": [250, 50, 50]}`
  expect send_in(offered, "N1 9GU", own, [tin, tube]) == printing(
    [
      "Post: refused",
      "  - length is 600 mm, over the limit of 300 mm",
      "  Change the box:",
      "    stock (standard): tin, tube",
    ],
    exit_code: 1,
  )
  expect cheapest(offered, "N1 9GU", own, [tin, tube]) == printing([
    "As packed: no price",
    "Plan: 1 parcel, 5.00",
    "  Post, stock (standard), 5.00: tin, tube",
  ])
  expect cheapest(offered, "N1 9GU", own, [tin, tube.replace("50, 50]", "51, 51]")]) == printing([
    "As packed: no price",
    "Plan: 2 parcels, 10.00",
    "  Post, stock (standard), 5.00: tin",
    "  Post, stock (standard), 5.00: tube",
  ])
}

const exempting_air = """
  \{"name": "Air", "countries": ["GB"], "standard": \{"max_length": 600},
    "banned_areas": [\{"country": "GB", "postcode_prefix": "ZE"}],
    "carries": \{"lithium_wh": \{}, "aerosol_ml": \{
      "banned_areas": [\{"country": "GB", "postcode_prefix": "BT"}], "exempt_up_to": 50}},
    "rates": [\{"countries": ["GB"], "bands": [\{"up_to_grams": 2000, "price": 600}],
      "goods_surcharges": \{"aerosol_ml": 150}}]}
  """

const plain_book = `{"name": "book", "grams": 400}`
const torch = `{"name": "torch", "grams": 200, "contents": {"lithium_wh": 10}}`

fn aerosol(name: Str, ml: Int) -> Text {
  "\{\"name\": \"{name}\", \"grams\": 100, \"contents\": \{\"aerosol_ml\": {ml}}}"
}

// An empty postcode is left out.
fn send_by(services: Str, postcode: Str, items: [Str], flags: Str = "") -> CommandResult {
  input = small_box_to("GB", postcode, items.join(", ")).replace(`, "postcode": ""`, "")
  run_on("\{\"services\": [{services}]}", input, flags)
}

fn banned_by_air(reason: Str) -> CommandResult {
  printing(["Air: refused", "  - {reason}", "  Repacking won't help."], exit_code: 1)
}

test "goods go to their banned area if their total is exempt" with scenarios {
  accepted = printing(["Air: standard"])
  expect send_by(exempting_air, "BT1 5GS", [aerosol("spray", 50), plain_book]) == accepted
  expect send_by(exempting_air, "BT1 5GS", [aerosol("spray", 20), aerosol("mist", 30)]) == accepted
  expect send_by(exempting_air, "BT1 5GS", [aerosol("spray", 51), plain_book])
    == banned_by_air("doesn't carry aerosol_ml to GB BT*")
}

test "no split is suggested to get under an exemption" with scenarios {
  expect send_by(exempting_air, "BT1 5GS", [aerosol("spray", 30), aerosol("mist", 30)])
    == banned_by_air("doesn't carry aerosol_ml to GB BT*")
}

test "exempt goods need no postcode, and are still kept apart" with scenarios {
  apart = exempting_air
    .replace(`[{"country": "GB", "postcode_prefix": "ZE"}]`, "[]")
    .replace(`"rates"`, `"keep_apart": [["lithium_wh", "aerosol_ml"]], "rates"`)
  expect send_by(apart, "", [aerosol("spray", 51)])
    == banned_by_air("needs a postcode, because of a ban on GB BT*")
  expect send_by(apart, "", [torch, aerosol("spray", 40)]) == printing(
    [
      "Air: refused",
      "  - lithium_wh and aerosol_ml can't travel together",
      "  Split into 2 parcels:",
      "    small (standard): torch",
      "    small (standard): spray",
    ],
    exit_code: 1,
  )
}

test "an exemption lifts neither the service's bans nor those on other goods" with scenarios {
  spray = aerosol("spray", 20)
  no_lithium = exempting_air.replace(
    `"lithium_wh": {}`,
    `"lithium_wh": {"banned_areas": [{"country": "GB", "postcode_prefix": "BT"}]}`,
  )
  expect send_by(exempting_air, "ZE1 0AA", [spray]) == banned_by_air("doesn't deliver to GB ZE*")
  expect send_by(no_lithium, "BT1 5GS", [spray, torch])
    == banned_by_air("doesn't carry lithium_wh to GB BT*")
}

test "an exemption is a whole amount from 1 to a billion" with scenarios {
  exempting = exempting_air.replace(`"exempt_up_to": 50`, `"exempt_up_to": AMOUNT`)
  for amount in ["1", "1000000000", "null"] {
    expect send_by(exempting.replace("AMOUNT", amount), "BT1 5GS", [plain_book])
      == printing(["Air: standard"])
  }

  for amount in ["0", "-1", "1000000001", "99999999999999999999", "2.5", `"50"`, "true", "[50]"] {
    result = send_by(exempting.replace("AMOUNT", amount), "BT1 5GS", [plain_book])
    expect result.exit_code == 2 and result.stdout == "" and result.stderr.contains("exempt_up_to")
  }
}

const dear_ground = """
  \{"name": "Ground", "countries": ["GB"], "standard": \{"max_length": 600},
    "carries": \{"aerosol_ml": \{}},
    "rates": [\{"countries": ["GB"], "bands": [\{"up_to_grams": 2000, "price": 950}]}]}
  """

test "exempt goods go by the cheaper service, and pay their surcharge" with scenarios {
  items = [aerosol("spray", 50), plain_book]
  expect send_by("{dear_ground}, {exempting_air}", "BT1 5GS", items, "--cheapest") == printing([
    "As packed: Air (standard), 7.50",
    "Plan: 1 parcel, 7.50",
    "  Air, small (standard), 7.50: spray, book",
  ])
}

test "no split is planned to get under an exemption" with scenarios {
  items = [aerosol("spray", 30), aerosol("mist", 30), plain_book]
  expect send_by(exempting_air, "BT1 5GS", items, "--cheapest") == printing(
    [
      "As packed: no price",
      "Plan: 1 parcel, 6.00",
      "  Air, small (standard), 6.00: book",
      "No priced service is sure to take: spray, mist",
    ],
    exit_code: 1,
  )
}

// Freight has no card, Air's ban is lifted for this amount, and Ground's is somewhere else.
test "the full postcode is asked for even if the items seem too large" with scenarios {
  orkney = `"banned_areas": [{"country": "GB", "postcode_prefix": "KW15"}]`
  express = dear_ground.replace(`"Ground",`, "\"Express\", {orkney},")
  freight = "\{\"name\": \"Freight\", \"countries\": [\"GB\"], \"standard\": \{}, {orkney}}"
  exempt = exempting_air.replace("BT", "KW15")
  ground = express.replace("Express", "Ground").replace("KW15", "BT")
  rod = `{"name": "rod", "grams": 300, "sides": [650, 10, 10]}`
  expect send_by(
    "{express}, {freight}, {exempt}, {ground}",
    "KW1",
    [aerosol("spray", 50), rod],
    "--cheapest",
  )
    == printing([
      "As packed: Air (standard), 7.50",
      "The full postcode is needed for: Express",
      too_large_line,
    ])
}

// Returns the services that ask for a postcode in the usual report, as they're labeled there.
fn asking_for_a_postcode(printed: Str) -> List<Text> {
  var labels = List<Text>(), label = ""
  for line in printed.lines() {
    if not line.starts_with(" ") { label = line.cut(':').0 }
    if line.starts_with("  - needs ") { labels.push_unique(label) }
  }

  labels
}

test "a plan names each priced service that the usual report says needs the postcode"
    with scenarios {
  no_card_for_gb = exempting_air
    .replace(`"Air", "countries": ["GB"]`, `"Sea", "countries": ["GB", "IE"]`)
    .replace(`[{"countries": ["GB"]`, `[{"countries": ["IE"]`)
  only_on_goods = exempting_air.replace(`[{"country": "GB", "postcode_prefix": "ZE"}]`, "[]")
  whole_country = exempting_air.replace(`, "postcode_prefix": "ZE"`, "").replace("Air", `A\nir`)
  services = [only_on_goods, no_card_for_gb, dear_ground, exempting_air, whole_country][..each(
    1,
    3,
    5,
  )].join(", ")
  postcode = each("", "B", "Z", "BT", "BT1 5GS", "ZE1 0AA", "N1 9GU")
  items = [each(plain_book, aerosol("spray", 50), aerosol("can", 51), torch.replace("200", "9000"))]

  asking =
    asking_for_a_postcode(send_by(services, postcode, items).stdout).filter(label => label != "Sea")
  lines = send_by(services, postcode, items, "--cheapest").stdout.lines()
  if asking.is_empty() {
    expect lines[1].starts_with("Plan: ")
  } else {
    expect lines[1] == "The full postcode is needed for: {asking.join(", ")}"
    expect lines[2].starts_with("Plan: ")
  }
}

test "a plan never depends on the rest of the postcode without saying so" with scenarios {
  (typed, whole) =
    each(("", "N1 9GU"), ("", "BT1 5GS"), ("B", "B1 1AA"), ("Z", "Z1 1AA"), ("N", "N1 9GU"))
  items = [plain_book, aerosol("spray", each(50, 51))]
  services = "{dear_ground}, {exempting_air}"
  result = send_by(services, typed, items, "--cheapest")
  expect result == send_by(services, whole, items, "--cheapest")
    or result.stdout.contains("The full postcode is needed for: Air\n")
}
