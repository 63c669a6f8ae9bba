// Where a parcel is going, and the areas that a carrier's bans name.
import json { Json }
import ./rules

// Countries and postcodes are put in one spelling as they're read, so that a ban can't be avoided
// by typing an address another way.
pub type Country { pub readonly code: Text }
pub type Postcode { pub readonly code: Text }

pub data Destination is Json { country: Country, postcode: Postcode? = none }

// A whole country, or some of its postcodes.
pub data Area is Json {
  country: Country,
  postcode_prefix: Postcode? = none,
  // Spaces are dropped, so it takes a length to tell "KW15 1AA" from "KW1 5AA".
  postcode_length: PostcodeLength? = none,
}
  where postcode_prefix is not some(prefix)
      or postcode_length is not some(length)
      or prefix.code.size <= length,
    "postcode_prefix is longer than postcode_length, so no postcode could match"

pub type PostcodeLength = Int where it >= 1

pub Country is Equal
pub Postcode is Equal

pub Country is Shown, FromText {
  misfit = "must be a country code of two letters"

  fn text(self) -> Text { @code }

  fn read(text: Str) -> Country? {
    claim (result is not none) == (text.size == 2 and text.bytes.all(byte => byte.is_letter()))
    claim if result is some(country) { country.code.bytes == rules.plain_spelling(text) }

    if text.size != 2 or not text.bytes.all(byte => byte.is_letter()) { return none }
    Country { code: text.upper_ascii() }
  }
}

pub Postcode is Shown, FromText {
  misfit = "must be ASCII letters and digits, with any spaces or hyphens"

  fn text(self) -> Text { @code }

  fn read(text: Str) -> Postcode? {
    spec plain = rules.plain_spelling(text)
    claim (result is not none)
      == (plain.size > 0 and plain.all(byte => byte is 'A'..='Z' | '0'..='9'))
    claim if result is some(postcode) { postcode.code.bytes == plain }

    proof replacing_with_nothing_filters(text, ' ')
    proof replacing_with_nothing_filters(text.replace(" ", ""), '-')
    code = text.replace(" ", "").replace("-", "").upper_ascii()
    prove code.bytes == plain
    if code.is_empty() { return none }
    if not code.bytes.all(byte => byte.is_letter() or byte.is_digit()) { return none }
    Postcode { code }
  }
}

pub Area is Shown {
  fn text(self) -> Text {
    var words = "{@country}"
    if @postcode_prefix is some(prefix) { words += " {prefix}*" }
    if @postcode_length is some(length) { words += " (postcodes of length {length})" }
    words
  }
}

// A destination with no postcode may be anywhere in its country, so each ban there applies to it.
// Nor can a postcode that stops within the prefix rule the area out.
pub fn Area.may_cover(self, destination: Destination) -> Bool {
  claim result == rules.may_lie_in(destination, self)
  claim if destination.country != @country { not result }
  claim if destination.country == @country
      and (@is_whole_country() or destination.postcode is none) {
    result
  }

  if destination.country != @country { return false }
  postcode = destination.postcode else return true
  @matches(postcode)
    or (@postcode_prefix is some(prefix) and prefix.code.starts_with(postcode.code))
}

internal fn Area.matches(self, postcode: Postcode) -> Bool {
  if @postcode_length is some(length) and postcode.code.size != length { return false }
  prefix = @postcode_prefix else return true
  postcode.code.starts_with(prefix.code)
}

pub fn Area.is_whole_country(self) -> Bool { @postcode_prefix is none and @postcode_length is none }

proof fn replacing_with_nothing_filters(bytes: [u8], dropped: u8) {
  claim bytes.replace([dropped], []) == bytes.filter(byte => byte != dropped)
}
