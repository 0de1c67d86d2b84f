// The survey day in words, and the choice of how the tower is built.
import locale
import ../rules/clips { is_paused }
import ../rules/corrections { out_of_level }
import ../rules/design { Support }
import ../rules/forecast { Forecast, Reading }
import ../rules/wording { in_mm, lean_in_words, signed_mm }
import ../state/project
import ../state/viewer

pub view Summary() {
  live forecast = project.forecast

  <div class="summary" class.has-cast={not @forecast.plan.cast.is_empty()}>
    <hgroup>
      <h2>{locale.date(@forecast.plan.date(viewer.day))}</h2>
      <p class="progress">{progress(@forecast, viewer.day)}</p>
    </hgroup>
    <div class="segmented" role="group" aria-label="How the floors are cast">
      <button aria-pressed={not viewer.is_corrected} on.click={viewer.set_corrected(false)}>
        "As designed"
      </button>
      <button aria-pressed={viewer.is_corrected} on.click={viewer.set_corrected(true)}>
        "Corrected"
      </button>
    </div>
    if not viewer.readings.is_empty() {
      <Verdict/>
      <dl>
        <Worst
          name="Most out of level"
          sizes={viewer.readings.map(reading => out_of_level(reading.offsets))}
        >
          view amount(reading) { "{in_mm(out_of_level(reading.offsets))} mm" }
        </Worst>
        <Worst name="Greatest lean" sizes={viewer.readings.map(reading => reading.lean.abs())}>
          view amount(reading) { {lean_in_words(reading.lean)} }
        </Worst>
        if viewer.floor is some(floor) and viewer.readings.get(floor) is some(reading) {
          <div>
            <dt>"Floor {floor + 1} against design, mm"</dt>
            <dd class="offsets">
              for support in Support.all {
                <span class="{support.name}">
                  "{support.label} "<strong>{signed_mm(reading.offsets.at(support))}</strong>
                </span>
              }
            </dd>
          </div>
        }
      </dl>
    }
  </div>
}

view Verdict() {
  forecast = project.forecast
  tolerance = forecast.plan.tolerance
  out = viewer.readings.count(reading => not forecast.is_level(reading))

  if out == 0 {
    <p class="verdict">"Every floor is level to within {tolerance} mm."</p>
  }
  if viewer.is_corrected and viewer.day < forecast.target {
    prospects = forecast.prospects(viewer.day)
    settling = prospects.count(it => it == :settling)
    will_miss = prospects.count(it => it == :will_miss)
    if settling > 0 {
      <p class="verdict settling">"{these_are(settling)} still high, and settling into place."</p>
    }
    if will_miss > 0 {
      <p class="verdict out">
        "{will_miss.with_noun("cast floor", "cast floors")} will be out of level on the target date."
      </p>
    }
  } else if out > 0 {
    <p class="verdict out">"{these_are(out)} more than {tolerance} mm out of level."</p>
  }
}

fn these_are(count: Int) -> Text {
  "{count} of {viewer.readings.size.with_noun("floor", "floors")} {if count == 1 { "is" } else { "are" }}"
}

// Names the floor whose size is the largest.
view Worst(name: Str, sizes: List<Int>, amount: view(Reading)) {
  floor = sizes.find(sizes.max() else return) else return

  <div>
    <dt>{name}</dt>
    <dd><strong>amount(viewer.readings[floor])</strong>" at floor {floor + 1}"</dd>
  </div>
}

fn progress(forecast: Forecast, day: Int) -> Text {
  (poured, planned) = (forecast.schedule.floors_on(day), forecast.schedule.pours.size)
  if planned == 0 { return "An empty site. Press + beside Pouring to begin." }
  var words = "{poured} of {planned.with_noun("floor", "floors")} poured"
  if is_paused(forecast.plan.clips, day) { words.add(" · paused") }
  if day == forecast.target { words.add(" · target date") }
  words
}
