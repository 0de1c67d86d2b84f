// A field that's given a number's type turns down any other entry with "This isn't valid". So a
// field that gives its range takes text, and reads it with these.
import widgets/toasts
import ../rules/design { Hundredths }

pub fn whole(typed: Str) -> Int? { typed.trim().replace("−", "-").to_int() }

// It's for small numbers, where a comma can only be a decimal mark.
pub fn hundredths(typed: Str) -> Hundredths? { Hundredths.read(typed.trim().replace(",", ".")) }

pub fn refuse(name: Str, range: Str) { toasts.show("{name} has to be {range}.") }
