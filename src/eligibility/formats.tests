import json

fn can_read(formats: Str) -> Bool { json.try_decode<PostcodeFormats>(formats) is not none }

test can_read {
  `{}`                            => true
  `{"gb": ["A9 9AA", " A-9"], "IE": ["A9? ????"]}` => true
  `{"GB": ["BT9 9AA"]}`           => false
  `{"GB": ["a9 9aa"]}`            => false
  `{"GB": ["A9", "A0"]}`          => false
  `{"GB": ["A\t9"]}`              => false
  `{"GB": [""]}`                  => false
  `{"GB": [" - "]}`               => false
  `{"GB": []}`                    => false
  `{"GBR": ["A9"]}`               => false
  `{"GB": ["A9"], "GB": ["A9"]}`  => false
  `{"GB": ["A9"], "gb": ["A99"]}` => false
}
