// The browser cuts a typed month to 12 and a day to 31, without a word. The only sign is that the
// part then doesn't end in the digit that was typed.
import time { Date }

// A digit's key that's down, and the date that it found in the field.
data Held { digit: Int, found: Date }

pub type Cuts { held: Held?, is_month_cut: Bool, is_day_cut: Bool }

pub fn Cuts.new() -> Cuts { Cuts { held: none, is_month_cut: false, is_day_cut: false } }

pub fn Cuts.key_down(edit self, key: Str, typed: Date?) {
  @held = if (key.to_int(), typed) is (some(digit), some(found)) {
    Held { digit, found }
  } else {
    none
  }
}

pub fn Cuts.key_up(edit self) { @held = none }

// Looks at what the key that's down has made of the date.
pub fn Cuts.notice(edit self, typed: Date?) {
  (some(Held { digit, found }), some(now)) = (@held, typed) else return
  if now.month != found.month { @is_month_cut = now.month % 10 != digit }
  if now.day != found.day { @is_day_cut = now.day % 10 != digit }
}

pub fn Cuts.forget(edit self) { (@is_month_cut, @is_day_cut) = (false, false) }

pub fn Cuts.are_in(self, typed: Date) -> Bool {
  @is_month_cut and typed.month == 12 or @is_day_cut and typed.day == 31
}
