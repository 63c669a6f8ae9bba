// These tests run the real main on a simulated machine.
import server/scenarios { CommandResult, run_command }

// The JSON is in the files "catalog" and "shipment", or on standard input if an operand is "-".
pub fn run_tool(
  catalog_json: Str,
  shipment_json: Str,
  flags: Str = "",
  operands: Str = "catalog -",
) -> CommandResult {
  is_piped = operands.words().has("-")
  files = [("catalog", catalog_json.bytes), ("shipment", shipment_json.bytes)]
  var result = CommandResult {}
  scenarios.run(
    main,
    autostart: false,
    files: if is_piped { files[..1] } else { files[..] },
    () => {
      result = run_command("{operands} {flags}", input: if is_piped { shipment_json } else { "" })
    },
  )

  result
}

pub fn printing(lines: [Str], exit_code: u8 = 0) -> CommandResult {
  CommandResult { exit_code, stdout: lines.join("\n") + "\n" }
}

pub fn bad_input(message: Str) -> CommandResult {
  CommandResult { exit_code: 2, stderr: "eligibility: {message}\n" }
}

// This is for a message that's partly in the JSON reader's words.
pub fn expect_bad_input(result: CommandResult, mentioned: Str) {
  expect result.exit_code == 2 and result.stdout == ""
  expect result.stderr.contains(mentioned)
}

pub const too_large_line =
  "The items' sides seem too large for the box, so no repacking is suggested."

// Runs the command on the JSON of a catalog and a shipment.
fn run_on(offered: Str, input: Str, flags: Str = "") -> CommandResult {
  var result = CommandResult {}
  scenarios.run(main, autostart: false, files: [("catalog", offered.bytes)], () => {
    result = run_command("catalog - {flags}", input: input)
  })

  result
}

fn small_box_to(country: Str, postcode: Str, items: Str) -> Text {
  """
    \{"destination": \{"country": "{country}", "postcode": "{postcode}"}, "parcel": \{
      "box": \{"name": "small", "sides": [250, 180, 120], "wall": 3, "grams": 120},
      "items": [{items}]}}
    """
}

const exempting_air = """
  \{"name": "Air", "countries": ["GB"], "standard": \{"max_length": 600},
    "banned_areas": [\{"country": "GB", "postcode_prefix": "ZE"}],
    "carries": \{"lithium_wh": \{}, "aerosol_ml": \{
      "banned_areas": [\{"country": "GB", "postcode_prefix": "BT"}], "exempt_up_to": 50}},
    "rates": [\{"countries": ["GB"], "bands": [\{"up_to_grams": 2000, "price": 600}],
      "goods_surcharges": \{"aerosol_ml": 150}}]}
  """

const plain_book = `{"name": "book", "grams": 400}`
const torch = `{"name": "torch", "grams": 200, "contents": {"lithium_wh": 10}}`

fn aerosol(name: Str, ml: Int) -> Text {
  "\{\"name\": \"{name}\", \"grams\": 100, \"contents\": \{\"aerosol_ml\": {ml}}}"
}

// An empty postcode is left out.
fn send_by(services: Str, postcode: Str, items: [Str], flags: Str = "") -> CommandResult {
  input = small_box_to("GB", postcode, items.join(", ")).replace(`, "postcode": ""`, "")
  run_on("\{\"services\": [{services}]}", input, flags)
}

fn banned_by_air(reason: Str) -> CommandResult {
  printing(["Air: refused", "  - {reason}", "  Repacking won't help."], exit_code: 1)
}

test "goods go to their banned area if their total is exempt" with scenarios {
  accepted = printing(["Air: standard"])
  expect send_by(exempting_air, "BT1 5GS", [aerosol("spray", 50), plain_book]) == accepted
  expect send_by(exempting_air, "BT1 5GS", [aerosol("spray", 20), aerosol("mist", 30)]) == accepted
  expect send_by(exempting_air, "BT1 5GS", [aerosol("spray", 51), plain_book])
    == banned_by_air("doesn't carry aerosol_ml to GB BT*")
}

test "no split is suggested to get under an exemption" with scenarios {
  expect send_by(exempting_air, "BT1 5GS", [aerosol("spray", 30), aerosol("mist", 30)])
    == banned_by_air("doesn't carry aerosol_ml to GB BT*")
}

test "exempt goods need no postcode, and are still kept apart" with scenarios {
  apart = exempting_air
    .replace(`[{"country": "GB", "postcode_prefix": "ZE"}]`, "[]")
    .replace(`"rates"`, `"keep_apart": [["lithium_wh", "aerosol_ml"]], "rates"`)
  expect send_by(apart, "", [aerosol("spray", 51)])
    == banned_by_air("needs a postcode, because of a ban on GB BT*")
  expect send_by(apart, "", [torch, aerosol("spray", 40)]) == printing(
    [
      "Air: refused",
      "  - lithium_wh and aerosol_ml can't travel together",
      "  Split into 2 parcels:",
      "    small (standard): torch",
      "    small (standard): spray",
    ],
    exit_code: 1,
  )
}

test "an exemption lifts neither the service's bans nor those on other goods" with scenarios {
  spray = aerosol("spray", 20)
  no_lithium = exempting_air.replace(
    `"lithium_wh": {}`,
    `"lithium_wh": {"banned_areas": [{"country": "GB", "postcode_prefix": "BT"}]}`,
  )
  expect send_by(exempting_air, "ZE1 0AA", [spray]) == banned_by_air("doesn't deliver to GB ZE*")
  expect send_by(no_lithium, "BT1 5GS", [spray, torch])
    == banned_by_air("doesn't carry lithium_wh to GB BT*")
}

test "an exemption is a whole amount from 1 to a billion" with scenarios {
  exempting = exempting_air.replace(`"exempt_up_to": 50`, `"exempt_up_to": AMOUNT`)
  for amount in ["1", "1000000000", "null"] {
    expect send_by(exempting.replace("AMOUNT", amount), "BT1 5GS", [plain_book])
      == printing(["Air: standard"])
  }

  for amount in ["0", "-1", "1000000001", "99999999999999999999", "2.5", `"50"`, "true", "[50]"] {
    result = send_by(exempting.replace("AMOUNT", amount), "BT1 5GS", [plain_book])
    expect result.exit_code == 2 and result.stdout == "" and result.stderr.contains("exempt_up_to")
  }
}

const dear_ground = """
  \{"name": "Ground", "countries": ["GB"], "standard": \{"max_length": 600},
    "carries": \{"aerosol_ml": \{}},
    "rates": [\{"countries": ["GB"], "bands": [\{"up_to_grams": 2000, "price": 950}]}]}
  """

test "exempt goods go by the cheaper service, and pay their surcharge" with scenarios {
  items = [aerosol("spray", 50), plain_book]
  expect send_by("{dear_ground}, {exempting_air}", "BT1 5GS", items, "--cheapest") == printing([
    "As packed: Air (standard), 7.50",
    "Plan: 1 parcel, 7.50",
    "  Air, small (standard), 7.50: spray, book",
  ])
}

test "no split is planned to get under an exemption" with scenarios {
  items = [aerosol("spray", 30), aerosol("mist", 30), plain_book]
  expect send_by(exempting_air, "BT1 5GS", items, "--cheapest") == printing(
    [
      "As packed: no price",
      "Plan: 1 parcel, 6.00",
      "  Air, small (standard), 6.00: book",
      "No priced service is sure to take: spray, mist",
    ],
    exit_code: 1,
  )
}

// Freight has no card, Air's ban is lifted for this amount, and Ground's is somewhere else.
test "the full postcode is asked for even if the items seem too large" with scenarios {
  orkney = `"banned_areas": [{"country": "GB", "postcode_prefix": "KW15"}]`
  express = dear_ground.replace(`"Ground",`, "\"Express\", {orkney},")
  freight = "\{\"name\": \"Freight\", \"countries\": [\"GB\"], \"standard\": \{}, {orkney}}"
  exempt = exempting_air.replace("BT", "KW15")
  ground = express.replace("Express", "Ground").replace("KW15", "BT")
  rod = `{"name": "rod", "grams": 300, "sides": [650, 10, 10]}`
  expect send_by(
    "{express}, {freight}, {exempt}, {ground}",
    "KW1",
    [aerosol("spray", 50), rod],
    "--cheapest",
  )
    == printing([
      "As packed: Air (standard), 7.50",
      "The full postcode is needed for: Express",
      too_large_line,
    ])
}

// Returns the services that ask for a postcode in the usual report, as they're labeled there.
fn asking_for_a_postcode(printed: Str) -> List<Text> {
  var labels = List<Text>(), label = ""
  for line in printed.lines() {
    if not line.starts_with(" ") { label = line.cut(':').0 }
    if line.starts_with("  - needs ") { labels.push_unique(label) }
  }

  labels
}

test "a plan names each priced service that the usual report says needs the postcode"
    with scenarios {
  no_card_for_gb = exempting_air
    .replace(`"Air", "countries": ["GB"]`, `"Sea", "countries": ["GB", "IE"]`)
    .replace(`[{"countries": ["GB"]`, `[{"countries": ["IE"]`)
  only_on_goods = exempting_air.replace(`[{"country": "GB", "postcode_prefix": "ZE"}]`, "[]")
  whole_country = exempting_air.replace(`, "postcode_prefix": "ZE"`, "").replace("Air", `A\nir`)
  services = [only_on_goods, no_card_for_gb, dear_ground, exempting_air, whole_country][..each(
    1,
    3,
    5,
  )].join(", ")
  postcode = each("", "B", "Z", "BT", "BT1 5GS", "ZE1 0AA", "N1 9GU")
  items = [each(plain_book, aerosol("spray", 50), aerosol("can", 51), torch.replace("200", "9000"))]

  asking =
    asking_for_a_postcode(send_by(services, postcode, items).stdout).filter(label => label != "Sea")
  lines = send_by(services, postcode, items, "--cheapest").stdout.lines()
  if asking.is_empty() {
    expect lines[1].starts_with("Plan: ")
  } else {
    expect lines[1] == "The full postcode is needed for: {asking.join(", ")}"
    expect lines[2].starts_with("Plan: ")
  }
}

test "a plan never depends on the rest of the postcode without saying so" with scenarios {
  (typed, whole) =
    each(("", "N1 9GU"), ("", "BT1 5GS"), ("B", "B1 1AA"), ("Z", "Z1 1AA"), ("N", "N1 9GU"))
  items = [plain_book, aerosol("spray", each(50, 51))]
  services = "{dear_ground}, {exempting_air}"
  result = send_by(services, typed, items, "--cheapest")
  expect result == send_by(services, whole, items, "--cheapest")
    or result.stdout.contains("The full postcode is needed for: Air\n")
}
