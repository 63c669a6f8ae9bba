fn covers(area: Str, destination: Str) -> Bool {
  json.decode<Area>(area).may_cover(json.decode<Destination>(destination))
}

const belfast = `{"country": "GB", "postcode_prefix": "BT"}`
const orkney = `{"country": "GB", "postcode_prefix": "KW15", "postcode_length": 7}`
const five_long = `{"country": "FR", "postcode_length": 5}`

test covers {
  `{"country": "GB"}`, `{"country": "gb", "postcode": "N1 9GU"}` => true
  `{"country": "GB"}`, `{"country": "FR"}`                       => false
  belfast, `{"country": "GB", "postcode": " b-t1 1aa"}`          => true
  belfast, `{"country": "GB", "postcode": "B1 1BT"}`             => false
  belfast, `{"country": "IE", "postcode": "BT1 1AA"}`            => false
  belfast, `{"country": "GB"}`                                   => true
  orkney, `{"country": "GB", "postcode": "KW15 1AA"}`            => true
  orkney, `{"country": "GB", "postcode": "KW1 5AA"}`             => false
  orkney, `{"country": "GB", "postcode": "KW15 1AAA"}`           => false
  orkney, `{"country": "GB", "postcode": "KW16 1AA"}`            => false
  orkney, `{"country": "GB"}`                                    => true
  belfast, `{"country": "GB", "postcode": "BT"}`                 => true
  belfast, `{"country": "GB", "postcode": "B"}`                  => true
  belfast, `{"country": "GB", "postcode": "B1"}`                 => false
  orkney, `{"country": "GB", "postcode": "KW15"}`                => true
  orkney, `{"country": "GB", "postcode": "KW14"}`                => false
  five_long, `{"country": "FR", "postcode": "75 001"}`           => true
  five_long, `{"country": "FR", "postcode": "7500"}`             => false
  five_long, `{"country": "FR", "postcode": "750011"}`           => false
  five_long, `{"country": "FR"}`                                 => true
}

test "a country is two letters" { expect Country.read(each("", "G", "GBR", "G1", "é")) is none }

test "a postcode that could hide a prefix is refused" {
  expect Postcode.read(each("", " - ", "\tBT1", "B.T1", "ВТ1")) is none
}

test "an area is shown with all that limits it" {
  expect "{json.decode<Area>(belfast)}" == "GB BT*"
  expect "{json.decode<Area>(orkney)}" == "GB KW15* (postcodes of length 7)"
  expect "{json.decode<Area>(five_long)}" == "FR (postcodes of length 5)"
}

// Lists every postcode that's made of up to four A's and B's.
fn short_postcodes() -> List<Text> {
  var all = List<Text>(), longest: List<Text> = [""]
  for _ in 0..4 {
    longest = longest.map(code => "{code}A") + longest.map(code => "{code}B")
    all += longest
  }

  all
}

test "an area is accepted exactly if some postcode is in it" {
  prefix = each("", "A", "a b", "AB-A", " ABBA ")
  length = each(0..=4)
  var fields: Text = `"country": "GB"`
  if prefix != "" { fields += ", \"postcode_prefix\": \"{prefix}\"" }
  if length != 0 { fields += ", \"postcode_length\": {length}" }

  start = prefix.replace(" ", "").replace("-", "").upper_ascii()
  has_a_postcode = short_postcodes().any(code => {
    code.starts_with(start) and (length == 0 or code.size == length)
  })

  expect (json.try_decode<Area>("\{{fields}}") is not none) == has_a_postcode
}
