// One floor's life, under the clips that shape it: each support's height against its design level,
// from the day that the floor is poured.
import ../drawing/axis { Axis }
import ../drawing/frame { Point, listed }
import ../drawing/gauge { Gauge }
import ../rules/clips { last_day }
import ../rules/corrections { Lengths }
import ../rules/design { Support }
import ../rules/forecast { Forecast }
import ../rules/shaft { nanometres_per_mm }
import ../state/project
import ../state/viewer
import ./scrubber { Scrubber }

const sample_count = 100

data Sample { position: F64, offsets: Lengths }

pub view HistoryHead() {
  <div class="history-head">
    if viewer.floor is some(followed) {
      <select aria-label="Floor to follow" value={followed} on.change={viewer.follow(value)}>
        for floor in reverse 0..project.forecast.schedule.pours.size {
          <option value={floor}>"Floor {floor + 1}"</option>
        }
      </select>
      <small>"against design, mm"</small>
    }
  </div>
}

pub view History() {
  <Scrubber class="history">
    if viewer.floor is some(floor) { <Chart floor={floor}/> }
  </Scrubber>
}

view Chart(floor: Size) {
  live tolerance = project.plan.tolerance
  live samples = sample(project.forecast, project.axis, floor, viewer.is_corrected)
  live gauge = Gauge(@samples.map(it => it.offsets), @tolerance)

  <svg
    viewBox="0 0 100 100"
    preserveAspectRatio="none"
    role="img"
    aria-label="Floor {floor + 1} over time"
  >
    top = y_of(@gauge, @tolerance * nanometres_per_mm)
    <rect class="tolerance" x="0" y={top} width="100" height={2.0 * (y_of(@gauge, 0) - top)}/>
    for support in Support.all {
      points = @samples.map(it => Point {
        x: 100.0 * it.position,
        y: y_of(@gauge, it.offsets.at(support)),
      })
      <polyline class="{support.name}" points={listed(points)}/>
    }
  </svg>
  <span class="limit high">"+{@gauge.high}"</span>
  <span class="limit low">"−{-@gauge.low}"</span>
}

fn y_of(gauge: Gauge, offset: Int) -> F64 { 95.0 - 90.0 * gauge.share(offset) }

// The samples are evenly spread along the axis, and include the pour and the target date.
fn sample(forecast: Forecast, axis: Axis, floor: Size, is_corrected: Bool) -> List<Sample> {
  poured = forecast.schedule.pours.get(floor) else return []
  var days = Set.of([poured, forecast.target, last_day])
  for step in 0..sample_count {
    days.add(max(poured, axis.day_at(F64(step) / F64(sample_count))))
  }

  days.keys().sorted().map(day => {
    Sample {
      position: axis.position(day),
      offsets: forecast.readings_on(day, is_corrected)[floor].offsets,
    }
  })
}
