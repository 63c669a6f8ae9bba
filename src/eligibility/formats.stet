// The shapes that each country's postcodes have, which catch mistakes that would get past a ban.
import ./places { Area, Country, Destination, Postcode }
import ./rules
import ./services { Service }

// A country that isn't here may have any postcode.
pub type PostcodeFormats = Map<Country, FormatList>
pub type FormatList = List<PostcodeFormat> where it.size > 0, "a country needs at least one format"

// The pattern has a symbol for each character: A for a letter, 9 for a digit, and ? for either.
pub type PostcodeFormat { pub readonly pattern: Text }
  claim every symbol in @pattern.bytes { symbol is 'A' | '9' | '?' }

pub data MistypedPostcode { postcode: Postcode, country: Country }
pub data ImpossibleBan { area: Area }
pub data UnservedCountry { country: Country }

pub PostcodeFormat is Shown, FromText {
  misfit = "must be one or more of A, 9 and ?, with any spaces or hyphens"

  fn text(self) -> Text { @pattern }

  fn read(text: Str) -> PostcodeFormat? {
    pattern = text.replace(" ", "").replace("-", "")
    if pattern.is_empty() or not pattern.bytes.all(byte => byte is 'A' | '9' | '?') { return none }
    PostcodeFormat { pattern }
  }
}

pub MistypedPostcode is Shown {
  fn text(self) -> Text {
    "the postcode {@postcode} fits none of the postcode_formats for {@country}"
  }
}

pub ImpossibleBan is Shown {
  fn text(self) -> Text {
    "the ban on {@area} fits none of the postcode_formats for {@area.country}"
  }
}

pub UnservedCountry is Shown {
  fn text(self) -> Text {
    "there are postcode_formats for {@country}, which no service serves"
  }
}

// Formats for "UK" would otherwise leave the postcodes of GB unchecked.
pub fn check_countries(formats: PostcodeFormats, services: [Service]) {
  claim never panics
  claim succeeds == rules.are_all_served(formats, services)

  for country, _ in formats {
    if not services.any(service => service.countries.has(country)) {
      fail UnservedCountry { country }
    }
  }
}

pub fn check_postcode(formats: PostcodeFormats, destination: Destination) {
  claim never panics
  claim succeeds == rules.is_well_formed(destination, formats)

  postcode = destination.postcode else return
  listed = formats.get(destination.country) else return
  if not listed.any(format => format.fits(postcode)) {
    fail MistypedPostcode { postcode, country: destination.country }
  }
}

// Fails if the service bans an area that no postcode of the formats is in.
pub fn check_bans(formats: PostcodeFormats, service: Service) {
  claim never panics
  claim succeeds == rules.bans_are_possible(service, formats)

  for area in service.banned_areas { check_area(formats, area) }
  for _, allowance in service.carries {
    for area in allowance.banned_areas { check_area(formats, area) }
  }
}

fn check_area(formats: PostcodeFormats, area: Area) {
  claim succeeds == rules.is_possible(area, formats)

  listed = formats.get(area.country) else return
  if not listed.any(format => format.has_a_postcode_in(area)) { fail ImpossibleBan { area } }
}

fn PostcodeFormat.has_a_postcode_in(self, area: Area) -> Bool {
  claim result == rules.has_a_postcode(area, @pattern.bytes)

  if area.postcode_length is some(length) and length != @pattern.size { return false }
  prefix = area.postcode_prefix?.code else ""
  if not @can_start_with(prefix) { return false }

  // One such postcode is the prefix and then the rest of the pattern, with an A for each ?.
  spec example = prefix.bytes
    + @pattern.bytes[prefix.size..].map(symbol => if symbol == '?' { 'A' } else { symbol })
  prove rules.fits_pattern(example, @pattern.bytes) and rules.is_postcode_of(example, area)
  true
}

fn PostcodeFormat.fits(self, postcode: Postcode) -> Bool {
  claim result == rules.fits_pattern(postcode.code.bytes, @pattern.bytes)

  postcode.code.size == @pattern.size and @can_start_with(postcode.code)
}

fn PostcodeFormat.can_start_with(self, start: [u8]) -> Bool {
  if start.size > @pattern.size { return false }
  for at, byte in start {
    if not stands_for(@pattern[at], byte) { return false }
  }

  true
}

table stands_for(symbol: u8, byte: u8) -> Bool {
  'A' or '?' | 'A'..='Z' => true
  '9' or '?' | '0'..='9' => true
  _          | _         => false
}
