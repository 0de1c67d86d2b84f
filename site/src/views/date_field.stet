import locale
import time { Date }

// A browser reports a date at each key, so the year 2031 is first 2, 20 and 203. This field passes
// a date on only when the typing has rested or is over, and only if it's from `first` to `last`.
pub view DateField(label: Str, date: Date, first: Date, last: Date, on.pick: Date) {
  var typed: Date? = date

  // A date that's turned down isn't passed on twice, and Enter puts the old one back.
  var passed_on: Date? = none
  var enters = 0

  live is_outside = @typed is some(entry) and (entry < first or entry > last)

  task follow {
    restart on date, @enters
    @typed = date
  }

  task pick_after_a_rest {
    run while @typed != date
    restart on @typed

    @passed_on = none
    await sleep(600ms)
    pick()
  }

  fn pick() {
    entry = @typed else return
    if entry == date or entry == @passed_on or @is_outside { return }
    @passed_on = entry
    on.pick(entry)
  }

  <label class="date-field">
    <span>{label}</span>
    <input
      type="date"
      aria-label={label}
      aria-invalid={@is_outside}
      value={edit @typed}
      on.keydown.enter={
        pick()
        if @typed is not none and not @is_outside { @enters += 1 }
      }
      on.blur={
        pick()
        @typed = date
      }
    />
    if @is_outside {
      <small role="alert">"Choose a date from {locale.date(first)} to {locale.date(last)}."</small>
    }
  </label>
}
