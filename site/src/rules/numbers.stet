// The one way that a typed number is read, whatever the field or the browser's language. Each of
// these is none for an entry with more decimals than it keeps, even if they're zeros, since 3.000
// is three thousand to some people.
import unicode
import ./design { Hundredths, Tenths }
import ./limits { Limits }

pub fn whole(typed: Str) -> Int? { units(typed, 0) }
pub fn tenths(typed: Str) -> Tenths? { Tenths.units(try units(typed, 1)) }
pub fn hundredths(typed: Str) -> Hundredths? { Hundredths.units(try units(typed, 2)) }

// A kind of number that a field can keep.
pub trait Typed {
  read(typed: Str) -> Self?

  // Says what an entry has to be, given its range in words.
  allowed(range: Str, high: Self) -> Text
}

pub Int is Typed {
  fn read(typed: Str) -> Int? { whole(typed) }

  fn allowed(range: Str, high: Int) -> Text {
    "a whole number {range}{if high >= 1000 { ", with no thousands separator" } else { "" }}"
  }
}

pub Tenths is Typed {
  fn read(typed: Str) -> Tenths? { tenths(typed) }
  fn allowed(range: Str, _high: Tenths) -> Text { "{range}, with one decimal at most" }
}

pub Hundredths is Typed {
  fn read(typed: Str) -> Hundredths? { hundredths(typed) }
  fn allowed(range: Str, _high: Hundredths) -> Text { "{range}, with two decimals at most" }
}

// Returns none unless the entry is one that `allowed` describes.
pub fn within<N: Typed + Number>(typed: Str, limits: Limits<N>) -> N? {
  number = try N.read(typed)
  if limits.low <= number <= limits.high { number } else { none }
}

// What an entry has to be, as in "a whole number from 1 to 25".
pub fn allowed<N: Typed + Number>(limits: Limits<N>) -> Text {
  N.allowed("from {written(limits.low)} to {written(limits.high)}", limits.high)
}

// A range for a label, as in "2.5–6".
pub fn brief<N: Number>(limits: Limits<N>) -> Text {
  "{written(limits.low)}–{written(limits.high)}"
}

// A float is written without the zeros that would end a Decimal.
fn written<N: Number>(number: N) -> Text { "{F64(number)}".replace("-", "−") }

// The number in units of its last decimal place, which is found without any arithmetic to round it.
fn units(typed: Str, decimals: Size) -> Int? {
  plain = respelled(typed)
  (before_point, after_point) = plain.cut('.')
  fraction = after_point else ""
  if fraction.size > decimals or not fraction.bytes.all(byte => byte.is_digit()) { return none }
  if not plain.bytes.any(byte => byte.is_digit()) { return none }
  "{before_point}{fraction.pad_end(decimals, '0')}".to_int()
}

// An entry may have any script's digits, either minus sign, and a comma for its decimal mark.
fn respelled(typed: Str) -> Text {
  var plain = ""
  for char in typed.trim().chars {
    match char {
      '−' => plain.add("-")
      ',' | '٫' => plain.add(".")
      else => plain.add(unicode.digit_value(char).map(digit => "{digit}") else "{char}")
    }
  }

  plain
}
