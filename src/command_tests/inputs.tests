// The JSON that tests give the command. Write what's fixed as a raw string, put the pieces together
// with `catalog_of` and `shipment_of`, and vary one with `changed` or `with_field`.
import json

pub const example_catalog: Str = embed "../../examples/catalog.json"
pub const example_shipment: Str = embed "../../examples/shipment.json"

// It fails if there's nothing to replace, since the test would then try the wrong input.
pub fn changed(text: Str, before: Str, after: Str) -> Text {
  expect text.contains(before)
  text.replace(before, after)
}

pub fn catalog_of(services: [Str], boxes: [Str] = [], formats: Str = "") -> Text {
  var catalog = json.object()
  if formats != "" { catalog = catalog.raw("postcode_formats", formats) }
  if not boxes.is_empty() { catalog = catalog.raw("boxes", list_of(boxes)) }
  catalog.raw("services", list_of(services)).finish()
}

// An empty postcode is left out.
pub fn shipment_of(
  items: [Str],
  box: Str = small_box,
  postcode: Str = "N1 9GU",
  country: Str = "GB",
) -> Text {
  var destination = json.object().text("country", country)
  if postcode != "" { destination = destination.text("postcode", postcode) }
  parcel = json.object().raw("box", box).raw("items", list_of(items))
  json.object().object("destination", destination).object("parcel", parcel).finish()
}

pub fn list_of(values: [Str]) -> Text { "[{values.join(", ")}]" }

// Adds a field to an object, or replaces it. The value is JSON too.
pub fn with_field(object: Str, name: Str, value: Str) -> Text {
  var tree = json.decode<json.Tree>(object)
  expect tree.put(name, json.decode<json.Tree>(value))
  tree.json()
}

pub fn named(object: Str, name: Str) -> Text { with_field(object, "name", json.encode(name)) }

pub const small_box = `{"name": "small", "sides": [250, 180, 120], "wall": 3, "grams": 120}`
pub const crate = `{"name": "crate", "sides": [500, 400, 300], "grams": 500}`

pub const mug = `{"name": "mug", "grams": 300}`
pub const plain_book = `{"name": "book", "grams": 400}`
pub const torch = `{"name": "torch", "grams": 200, "contents": {"lithium_wh": 10}}`

pub const paint =
  `{"name": "paint", "grams": 420, "sides": [200, 65, 65], "contents": {"aerosol_ml": 400}}`

pub fn aerosol(name: Str, ml: Int) -> Text {
  with_field(named(`{"grams": 100}`, name), "contents", with_field(`{}`, "aerosol_ml", "{ml}"))
}

pub const post = `
  {"name": "Post", "countries": ["GB"], "standard": {"max_length": 250},
    "carries": {"wh": {"max_per_parcel": 100}}}
  `

pub const flat_post = `
  {"name": "Post", "countries": ["GB", "IE"], "standard": {}, "max_grams": 20000,
    "rates": [{"countries": ["GB"], "bands": [{"up_to_grams": 20000, "price": 900}]}]}
  `

pub const air = `
  {"name": "Air", "countries": ["GB", "IE"], "standard": {},
    "carries": {"aerosol_ml": {"banned_areas": [{"country": "GB", "postcode_prefix": "BT"}]}}}
  `

pub const exempting_air = `
  {"name": "Air", "countries": ["GB"], "standard": {"max_length": 600},
    "banned_areas": [{"country": "GB", "postcode_prefix": "ZE"}],
    "carries": {"lithium_wh": {}, "aerosol_ml": {
      "banned_areas": [{"country": "GB", "postcode_prefix": "BT"}], "exempt_up_to": 50}},
    "rates": [{"countries": ["GB"], "bands": [{"up_to_grams": 2000, "price": 600}],
      "goods_surcharges": {"aerosol_ml": 150}}]}
  `

pub const dear_ground = `
  {"name": "Ground", "countries": ["GB"], "standard": {"max_length": 600},
    "carries": {"aerosol_ml": {}},
    "rates": [{"countries": ["GB"], "bands": [{"up_to_grams": 2000, "price": 950}]}]}
  `

pub const formats_for_gb_and_ie = `
  {"GB": ["A9 9AA", "A99 9AA", "AA9 9AA", "AA99 9AA", "A9A 9AA", "AA9A 9AA"], "IE": ["A9? ????"]}
  `

// Returns the example shipment without its gloves, and with the paint listed second.
pub fn tools_for(postcode: Str) -> Text {
  long = `{"name": "long", "sides": [300, 800, 250], "wall": 5, "grams": 700}`
  items = [
    `{"name": "drill", "grams": 1800, "sides": [300, 220, 80], "contents": {"lithium_wh": 72}}`,
    paint,
    `{"name": "battery", "grams": 650, "sides": [120, 80, 70], "contents": {"lithium_wh": 90}}`,
  ]
  shipment_of(items, long, postcode)
}
