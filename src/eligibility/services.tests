fn accepts_pair(pair: Str) -> Bool {
  service = `{"name": "a", "countries": [], "standard": {}, "carries": {"x": {}, "y": {}},`
    + `"keep_apart": [PAIR]}`
  json.try_decode<Service>(service.replace("PAIR", pair)) is not none
}

// A misspelled pair would keep nothing apart.
test accepts_pair {
  `["x", "y"]` => true
  `["x", "z"]` => false
  `["z", "y"]` => false
  `["x", "x"]` => false
}

// A ban anywhere else could never make a difference, so it must have been mistyped.
test "a service is accepted exactly if it delivers to the country of each ban" {
  served: List<Text> = each([], ["GB"], ["ie", "gb"])
  var banned = List<Text>(), bans = List<Text>()
  details = each("", `, "postcode_prefix": "BT"`)
  for _ in 0..3 {
    codes: List<Text> = each([], ["Gb"], ["UK"], ["GB", "IE"])
    areas = codes.map(code => "\{\"country\": \"{code}\"{details}}")
    bans.push("\"banned_areas\": [{areas.join(", ")}]")
    banned += codes
  }

  service = """
    \{"name": "a", "countries": {json.encode(served)}, "standard": \{}, {bans[0]},
      "carries": \{"x": \{{bans[1]}}, "y": \{{bans[2]}}}}
    """
  expect (json.try_decode<Service>(service) is not none)
    == banned.all(code => served.any(other => other.equals_no_case_ascii(code)))
}

// README.md warns the library's users of this.
test "only json.decode_strict notices a misspelled limit" {
  service = `{"name": "a", "countries": [], "standard": {}, "max_gram": 100}`
  expect json.decode_strict<Service>(service) fails json.Error { .. }
  expect json.decode<Service>(service).max_grams is none
}
