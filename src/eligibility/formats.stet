// The shapes that each country's postcodes have.
import ./places { Country }

// A country that isn't here may have any postcode.
pub type PostcodeFormats = Map<Country, FormatList>
pub type FormatList = List<PostcodeFormat> where it.size > 0, "a country needs at least one format"

// The pattern has a symbol for each character: A for a letter, 9 for a digit, and ? for either.
pub type PostcodeFormat { pub readonly pattern: Text }

pub PostcodeFormat is Shown, FromText {
  misfit = "must be one or more of A, 9 and ?, with any spaces or hyphens"

  fn text(self) -> Text { @pattern }

  fn read(text: Str) -> PostcodeFormat? {
    pattern = text.replace(" ", "").replace("-", "")
    if pattern.is_empty() or not pattern.bytes.all(byte => byte is 'A' | '9' | '?') { return none }
    PostcodeFormat { pattern }
  }
}
