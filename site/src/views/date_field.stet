// A browser reports a date at each key, so the year 2031 is first 2, 20 and 203. This field waits
// until the entry has ended.
import browser
import locale
import time { Date }
import ../state/date_cuts { Cuts }
import ../state/project

// An entry ends at Enter, when a date is chosen from the calendar, or when the field is left.
type Ending = enter | calendar | leaving

// `on.pick` is given a new date from `first` to `last`. `on.begin` tells of a key or a click that
// may lead to an entry.
pub view DateField(label: Str, date: Date, first: Date, last: Date, on.pick: Date, on.begin) {
  var typed: Date? = date
  var cuts = Cuts()

  live is_wrong = @typed is some(entry) and (@cuts.are_in(entry) or entry < first or entry > last)
  live range = "from {locale.date(first)} to {locale.date(last)}"

  task show_date {
    restart on date
    @typed = date
    @cuts.forget()
  }

  fn end(ending: Ending) {
    // A wrong date stays, so that it can be mended, until the field is left.
    if @is_wrong and ending != :leaving { return }
    if @typed is some(entry) and not @is_wrong {
      if entry != date { on.pick(entry) }
    } else {
      project.refuse(:bad_entry(label, "a date {@range}"))
    }

    // If the entry was turned down, this puts the old date back.
    show_date.restart()
  }

  <label class="date-field">
    <span>{label}</span>
    <DateInput
      aria-label={label}
      aria-invalid={@is_wrong}
      typed={edit @typed}
      cuts={edit @cuts}
      on.begin={on.begin()}
      on.end={end(value)}
    />
    if @is_wrong { <small role="alert">"Choose a date {@range}."</small> }
  </label>
}

// Turns the browser's events into the beginning and the end of an entry.
view DateInput(edit typed: Date?, edit cuts: Cuts, on.begin, on.end: Ending, ...input) {
  // A change that comes while a key or the pointer is down in the field is part of the typing. Any
  // other is the calendar's.
  var is_pressed = false

  <input
    type="date"
    value={edit @typed}
    on.pointerdown={
      @is_pressed = true
      on.begin()
    }
    on.click={@is_pressed = false}
    on.keydown={
      @is_pressed = not opens_calendar(event)
      @cuts.key_down(event.key, @typed)
      if event.key is not "Tab" | "Shift" { on.begin() }
      if event.key == "Enter" { on.end(:enter) }
    }
    on.keyup={
      @is_pressed = false
      @cuts.key_up()
    }
    on.input={
      if not @is_pressed { @cuts.forget() }
      @cuts.notice(@typed)
    }
    on.change={if not @is_pressed { on.end(:calendar) }}
    on.blur={
      // The field stays active while the person looks at another window.
      if browser.event_of(event.handle)?.target_element == document.active_element { return }
      @is_pressed = false
      on.end(:leaving)
    }
    ...
  />
}

// The calendar takes the keyboard, so the field never hears such a key come up.
fn opens_calendar(event: KeyEvent) -> Bool {
  event.key is " " | "Enter" | "F4" or event.alt and event.key == "ArrowDown"
}
