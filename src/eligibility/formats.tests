import json
import ./samples { address, area, country, ground }

fn can_read(formats: Str) -> Bool { json.try_decode<PostcodeFormats>(formats) is not none }

test can_read {
  `{}`                            => true
  `{"gb": ["A9 9AA", " A-9"], "IE": ["A9? ????"]}` => true
  `{"GB": ["BT9 9AA"]}`           => false
  `{"GB": ["a9 9aa"]}`            => false
  `{"GB": ["A9", "A0"]}`          => false
  `{"GB": ["A\t9"]}`              => false
  `{"GB": [""]}`                  => false
  `{"GB": [" - "]}`               => false
  `{"GB": []}`                    => false
  `{"GBR": ["A9"]}`               => false
  `{"GB": ["A9"], "GB": ["A9"]}`  => false
  `{"GB": ["A9"], "gb": ["A99"]}` => false
}

fn sample_formats() -> PostcodeFormats {
  json.decode<PostcodeFormats>(
    `{"gb": ["A9 9AA", "AA9 9AA", "AA99 9AA"], "IE": ["A9? ????"], "US": ["99999", "99999-9999"]}`
  )
}

fn accepts_postcode(country: Str, postcode: Str) -> Bool {
  formats = sample_formats()
  check_postcode(formats, address(country, postcode)) catch _ { return false }
  true
}

test accepts_postcode {
  "GB", "BT1 5GS"    => true
  "GB", "a0-9za"     => true
  "GB", "GB-BT1 5GS" => false
  "GB", "BT1 5GS GB" => false
  "GB", "BT1 5G5"    => false
  "GB", "KW15 1"     => false
  "GB", "BT1"        => false
  "GB", ""           => true
  "IE", "D6W X2F4"   => true
  "IE", "D02 AF30"   => true
  "IE", "BT1 5GS"    => false
  "US", "967011234"  => true
  "FR", "unknown"    => true
}

test "the ban that no postcode could match is named" {
  formats = sample_formats()
  mistyped = each(area("GB", "8T"), area("GB", "BT1 5GSA"), area("IE", "BT"))
  service = Service { ..ground(), banned_areas: [area("IE", "D6W"), mistyped] }
  expect check_bans(formats, ground()) succeeds
  expect check_bans(formats, service) fails ImpossibleBan { area: mistyped }
  expect check_bans(Map(), service) succeeds
}

test "each country with formats needs a service, and any one will do" {
  formats = sample_formats()
  overseas = Service { name: "overseas", countries: [country("us")], standard: ground().standard }
  expect check_countries(formats, [ground()]) fails UnservedCountry { country: country("US") }
  expect check_countries(formats, [overseas]) fails UnservedCountry { country: country("GB") }
  expect check_countries(formats, [ground(), overseas]) succeeds
  expect check_countries(Map(), [ground()]) succeeds
}
