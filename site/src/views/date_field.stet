import browser
import locale
import time { Date }
import ../state/project

// A browser reports a date at each key, so the year 2031 is first 2, 20 and 203. This field passes
// one on only at Enter, when it's left, or when it's chosen from the calendar, and only if it's
// from `first` to `last`. `on.begin` tells of a key or a click that may lead to an entry.
pub view DateField(label: Str, date: Date, first: Date, last: Date, on.pick: Date, on.begin) {
  var typed: Date? = date
  var entries = 0

  // A change that comes while a key or the pointer is down in the field is part of the typing. Any
  // other is the calendar's.
  var is_pressed = false

  live is_outside = @typed is some(entry) and (entry < first or entry > last)
  live range = "from {locale.date(first)} to {locale.date(last)}"

  // After an entry that's turned down, this puts the old date back.
  task follow {
    restart on date, @entries
    @typed = date
  }

  fn finish() {
    if @typed is some(entry) and not @is_outside {
      if entry != date { on.pick(entry) }
    } else {
      project.refuse_entry(label, "a date {@range}")
    }

    @entries += 1
  }

  <label class="date-field">
    <span>{label}</span>
    <input
      type="date"
      aria-label={label}
      aria-invalid={@is_outside}
      value={edit @typed}
      on.pointerdown={
        @is_pressed = true
        on.begin()
      }
      on.click={@is_pressed = false}
      on.keydown={
        @is_pressed = not opens_calendar(event)
        if event.key is not "Tab" | "Shift" { on.begin() }
        if event.key == "Enter" and not @is_outside { finish() }
      }
      on.keyup={@is_pressed = false}
      on.change={if not @is_pressed and not @is_outside { finish() }}
      on.blur={
        // The field stays active while the person looks at another window.
        if browser.event_of(event.handle)?.target_element == document.active_element { return }
        @is_pressed = false
        finish()
      }
    />
    if @is_outside { <small role="alert">"Choose a date {@range}."</small> }
  </label>
}

// The calendar takes the keyboard, so the field never hears such a key come up.
fn opens_calendar(event: KeyEvent) -> Bool {
  event.key is " " | "Enter" | "F4" or event.alt and event.key == "ArrowDown"
}
