// Nigerian mobile numbers. Each is stored in one form, so that another spelling of a line can't
// pass for a new one.
import error

// The ten digits that follow +234.
pub type Number = Int where 7_000_000_000 <= it <= 9_999_999_999

// Reads a number that begins with 0, 234 or +234. Spaces and hyphens are ignored.
pub fn parse(written: Str) -> Number? {
  compact = written.replace(" ", "").replace("-", "")
  digits = try (compact.strip_prefix("+234")
    else compact.strip_prefix("234")
    else compact.strip_prefix("0"))
  if digits.size != 10 { return none }
  Number.of(Int(try digits.to_u64()))
}

pub fn format(number: Number) -> Text { "+234{number}" }

// Reads a request's list of numbers, keeping each once. Fails with 400 and names the first bad one.
pub fn parse_all(field: Str, written: [Text]) -> Set<Number> {
  var numbers = Set<Number>()
  for at, text in written {
    numbers.add(error.check_field("{field}[{at}]", parse(text), "must be a Nigerian mobile number"))
  }

  numbers
}
