// A chart of each support's height against its design level, with each floor beside its place in
// the tower.
import ../drawing/frame { Frame, Point, ground, listed }
import ../drawing/gauge { Gauge }
import ../rules/clips { last_day }
import ../rules/comparison { Compared }
import ../rules/design { Support }
import ../rules/shaft { nanometres_per_mm }
import ../state/project
import ../state/viewer

const width = 310.0
const left = 44.0
const right = 284.0
const top = 72.0

pub view Profile(picture: Frame) {
  live forecast = project.forecast
  live tolerance = @forecast.plan.tolerance
  live surveyed: List<Compared> = if viewer.is_corrected { viewer.compared } else { [] }

  // A floor is highest when it's poured and lowest on the last day, so scrubbing needs no new
  // scale, unless it reaches a measurement that's further out.
  live gauge = Gauge(
    @forecast.readings_on(last_day, viewer.is_corrected).map(reading => reading.offsets)
      + @surveyed.map(it => it.measured)
      + if viewer.is_corrected {
        List.filled_by(@forecast.corrections.size, floor => @forecast.built_high(floor))
      } else {
        []
      },
    @tolerance,
  )

  <svg
    class="profile"
    preserveAspectRatio="xMidYMax"
    viewBox="0 0 {width} {frame.height}"
    role="img"
    aria-label="A chart of each support's height against its design level"
  >
    <rect class="backing" x="6" y="14" width={width - 12.0} height={frame.height - 20.0} rx="10"/>
    <text class="title" x="20" y="38">"Height against design, in mm"</text>
    <text x="20" y="57">"← low"</text>
    <text class="tolerance-words" x={width / 2.0} y="57" text-anchor="middle">
      "tolerance ±{@tolerance}"
    </text>
    <text x={width - 20.0} y="57" text-anchor="end">"high →"</text>
    <rect
      class="tolerance"
      x={x_of(@gauge, -@tolerance * nanometres_per_mm)}
      y={top}
      width={x_of(@gauge, 2 * @tolerance * nanometres_per_mm) - x_of(@gauge, 0)}
      height={ground - top}
    />
    for mark in @gauge.marks() {
      x = x_of(@gauge, mark * nanometres_per_mm)
      <line class="rule" class.zero={mark == 0} x1={x} x2={x} y1={top} y2={ground}/>
      <text class="mark" x={x} y={ground + 19.0} text-anchor="middle">"{mark}"</text>
    }
    <FloorNumbers picture={picture} floors={@forecast.schedule.pours.size}/>
    for support in Support.all {
      <polyline class="trace {support.name}" points={listed(trace(support, @gauge, picture))}/>
    }
    for each in @surveyed {
      for support in Support.all {
        <circle
          class="dot {support.name}"
          cx={x_of(@gauge, each.measured.at(support))}
          cy={picture.level(each.floor)}
          r={(picture.storey / 3.0).clamp(2.2, 4.0)}
        />
      }
    }
  </svg>
}

view FloorNumbers(picture: Frame, floors: Size) {
  step = if floors <= 12 { 1 } else if floors <= 50 { 5 } else { 10 }

  for count in 1..=floors / step {
    y = picture.level(count * step - 1)
    <line class="rule" x1={left} x2={right} y1={y} y2={y}/>
    <text x={left - 8.0} y={y + 4.0} text-anchor="end">"{count * step}"</text>
  }
}

fn x_of(gauge: Gauge, offset: Int) -> F64 { left + gauge.share(offset) * (right - left) }

fn trace(support: Support, gauge: Gauge, picture: Frame) -> List<Point> {
  var points: List<Point> = [Point { x: x_of(gauge, 0), y: ground }]
  for floor, reading in viewer.readings {
    points.push(Point { x: x_of(gauge, reading.offsets.at(support)), y: picture.level(floor) })
  }

  points
}
