import locale
import time { Date }

// A browser reports a date at each key, so the year 2031 is first 2, 20 and 203. This field passes
// a date on only when the typing has rested or is over, and only if it's from `first` to `last`.
pub view DateField(label: Str, date: Date, first: Date, last: Date, on.pick: Date) {
  var typed: Date? = date
  live is_outside = @typed is some(entry) and (entry < first or entry > last)

  task follow {
    restart on date
    @typed = date
  }

  task pick_after_a_rest {
    run while @typed != date
    restart on @typed

    await sleep(600ms)
    pick()
  }

  fn pick() {
    if @typed is some(entry) and entry != date and not @is_outside { on.pick(entry) }
  }

  <label class="date-field">
    <span>{label}</span>
    <input
      type="date"
      aria-label={label}
      aria-invalid={@is_outside}
      value={edit @typed}
      on.keydown.enter={pick()}
      on.blur={
        pick()
        @typed = date
      }
    />
    if @is_outside {
      <small role="alert">"Choose a date from {locale.date(first)} to {locale.date(last)}."</small>
    }
  </label>
}
