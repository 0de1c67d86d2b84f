import browser
import locale
import time { Date }
import ../state/project

// A browser reports a date at each key, so the year 2031 is first 2, 20 and 203. This field passes
// one on only at Enter, when it's left, or when it's chosen from the calendar, and only if it's
// from `first` to `last`. `on.begin` tells of a key or a click that may lead to an entry.
pub view DateField(label: Str, date: Date, first: Date, last: Date, on.pick: Date, on.begin) {
  var typed: Date? = date
  var entries = 0

  // A change that comes while a key or the pointer is down in the field is part of the typing. Any
  // other is the calendar's.
  var is_pressed = false

  // The browser cuts a month to 12 and a day to 31, which then doesn't end in the digit that was
  // typed. `digit_key` is the one that's down, with the date that it found.
  var digit_key: (Int, Date)? = none
  var is_month_cut = false
  var is_day_cut = false

  live is_cut = @typed is some(entry)
    and (@is_month_cut and entry.month == 12 or @is_day_cut and entry.day == 31)
  live is_refused = @is_cut or @typed is some(entry) and (entry < first or entry > last)
  live range = "from {locale.date(first)} to {locale.date(last)}"

  // After an entry that's turned down, this puts the old date back.
  task follow {
    restart on date, @entries
    (@typed, @is_month_cut, @is_day_cut) = (date, false, false)
  }

  fn notice_cuts() {
    if not @is_pressed { (@is_month_cut, @is_day_cut) = (false, false) }
    (some((digit, was)), some(now)) = (@digit_key, @typed) else return
    if now.month != was.month { @is_month_cut = now.month % 10 != digit }
    if now.day != was.day { @is_day_cut = now.day % 10 != digit }
  }

  fn finish() {
    if @typed is some(entry) and not @is_refused {
      if entry != date { on.pick(entry) }
    } else {
      project.refuse(:bad_entry(label, "a date {@range}"))
    }

    @entries += 1
  }

  <label class="date-field">
    <span>{label}</span>
    <input
      type="date"
      aria-label={label}
      aria-invalid={@is_refused}
      value={edit @typed}
      on.pointerdown={
        @is_pressed = true
        on.begin()
      }
      on.click={@is_pressed = false}
      on.keydown={
        @is_pressed = not opens_calendar(event)
        @digit_key = if (event.key.to_int(), @typed) is (some(digit), some(was)) {
          (digit, was)
        } else {
          none
        }
        if event.key is not "Tab" | "Shift" { on.begin() }
        if event.key == "Enter" and not @is_refused { finish() }
      }
      on.keyup={(@is_pressed, @digit_key) = (false, none)}
      on.input={notice_cuts()}
      on.change={if not @is_pressed and not @is_refused { finish() }}
      on.blur={
        // The field stays active while the person looks at another window.
        if browser.event_of(event.handle)?.target_element == document.active_element { return }
        @is_pressed = false
        finish()
      }
    />
    if @is_refused { <small role="alert">"Choose a date {@range}."</small> }
  </label>
}

// The calendar takes the keyboard, so the field never hears such a key come up.
fn opens_calendar(event: KeyEvent) -> Bool {
  event.key is " " | "Enter" | "F4" or event.alt and event.key == "ArrowDown"
}
