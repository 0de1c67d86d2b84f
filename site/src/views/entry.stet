// A field that's given a number's type turns down any other entry with "This isn't valid". So a
// field that gives its range takes text, and reads it with these.
import unicode
import widgets/toasts
import ../rules/design { Hundredths }

pub fn whole(typed: Str) -> Int? { typed.trim().replace("−", "-").to_int() }

// It's for small numbers, where a comma can only be a decimal mark.
pub fn hundredths(typed: Str) -> Hundredths? { Hundredths.read(typed.trim().replace(",", ".")) }

// A number in any script's digits, whose decimal mark may be a comma. It's none for one such as
// 20,000, which could be twenty or twenty thousand.
pub fn number(typed: Str) -> F64? {
  var plain = ""
  for char in typed.trim().replace("−", "-").chars {
    if unicode.digit_value(char) is some(digit) {
      plain.add("{digit}")
    } else {
      plain.push_char(char)
    }
  }

  (before_point, fraction) = plain.cut('.')
  if not has_thousands(before_point) { return plain.replace(",", ".").replace("٫", ".").to_float() }
  if fraction is not none { plain.replace(",", "").to_float() } else { none }
}

fn has_thousands(digits: Str) -> Bool {
  [first, second] = digits.split_text(",") else return false
  1 <= first.size <= 3 and not first.starts_with("0") and second.size == 3
}

expect number(" 2.5 ") == 2.5 and number("2,5") == 2.5 and number("0,125") == 0.125
expect number("٣٫٥") == 3.5 and number("1,000.5") == 1000.5 and number("−3") == -3.0
expect number(each("20,000", "1.000,5", "NaN", "")) is none

pub fn refuse(name: Str, range: Str) { toasts.show("{name} has to be {range}.") }
