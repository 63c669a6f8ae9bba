// The shapes that each country's postcodes have, which catch mistakes that would get past a ban.
import ./places { Country, Destination, Postcode }
import ./rules

// A country that isn't here may have any postcode.
pub type PostcodeFormats = Map<Country, FormatList>
pub type FormatList = List<PostcodeFormat> where it.size > 0, "a country needs at least one format"

// The pattern has a symbol for each character: A for a letter, 9 for a digit, and ? for either.
pub type PostcodeFormat { pub readonly pattern: Text }

pub data MistypedPostcode { postcode: Postcode, country: Country }

pub PostcodeFormat is Shown, FromText {
  misfit = "must be one or more of A, 9 and ?, with any spaces or hyphens"

  fn text(self) -> Text { @pattern }

  fn read(text: Str) -> PostcodeFormat? {
    pattern = text.replace(" ", "").replace("-", "")
    if pattern.is_empty() or not pattern.bytes.all(byte => byte is 'A' | '9' | '?') { return none }
    PostcodeFormat { pattern }
  }
}

pub MistypedPostcode is Shown {
  fn text(self) -> Text {
    "the postcode {@postcode} fits none of the postcode_formats for {@country}"
  }
}

pub fn check_postcode(formats: PostcodeFormats, destination: Destination) {
  claim never panics
  claim succeeds == rules.is_well_formed(destination, formats)

  postcode = destination.postcode else return
  listed = formats.get(destination.country) else return
  if not listed.any(format => format.fits(postcode)) {
    fail MistypedPostcode { postcode, country: destination.country }
  }
}

fn PostcodeFormat.fits(self, postcode: Postcode) -> Bool {
  claim result == rules.fits_pattern(postcode.code.bytes, @pattern.bytes)

  postcode.code.size == @pattern.size and @can_start_with(postcode.code)
}

fn PostcodeFormat.can_start_with(self, start: [u8]) -> Bool {
  if start.size > @pattern.size { return false }
  for at, byte in start {
    if not stands_for(@pattern[at], byte) { return false }
  }

  true
}

table stands_for(symbol: u8, byte: u8) -> Bool {
  'A' or '?' | 'A'..='Z' => true
  '9' or '?' | '0'..='9' => true
  _          | _         => false
}
