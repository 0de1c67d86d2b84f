// The one way that a typed number is read, whatever the field or the browser's language. Each of
// these is none for an entry with more decimals than it keeps, even if they're zeros, since 3.000
// is three thousand to some people.
import unicode
import ./design { Hundredths, Tenths }

pub fn whole(typed: Str) -> Int? { units(typed, 0) }
pub fn tenths(typed: Str) -> Tenths? { Tenths.units(try units(typed, 1)) }
pub fn hundredths(typed: Str) -> Hundredths? { Hundredths.units(try units(typed, 2)) }

// The number in units of its last decimal place, which is found without any arithmetic to round it.
fn units(typed: Str, decimals: Size) -> Int? {
  plain = respelled(typed)
  (before_point, after_point) = plain.cut('.')
  fraction = after_point else ""
  if fraction.size > decimals or not fraction.bytes.all(byte => byte.is_digit()) { return none }
  if not plain.bytes.any(byte => byte.is_digit()) { return none }
  "{before_point}{fraction.pad_end(decimals, '0')}".to_int()
}

// An entry may have any script's digits, either minus sign, and a comma for its decimal mark.
fn respelled(typed: Str) -> Text {
  var plain = ""
  for char in typed.trim().chars {
    match char {
      '−' => plain.add("-")
      ',' | '٫' => plain.add(".")
      else => plain.add(unicode.digit_value(char).map(digit => "{digit}") else "{char}")
    }
  }

  plain
}
