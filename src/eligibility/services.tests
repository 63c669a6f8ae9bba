fn accepts_pair(pair: Str) -> Bool {
  service = `{"name": "a", "countries": [], "standard": {}, "carries": {"x": {}, "y": {}},`
    + `"keep_apart": [PAIR]}`
  json.try_decode<Service>(service.replace("PAIR", pair)) is not none
}

// A misspelled pair would keep nothing apart.
test accepts_pair {
  `["x", "y"]` => true
  `["x", "z"]` => false
  `["z", "y"]` => false
  `["x", "x"]` => false
}
