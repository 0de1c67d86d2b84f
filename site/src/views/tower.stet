// The tower as it stands on the survey day.
import ../drawing/frame { Frame, Point, Slab, listed }
import ../rules/design { Support }
import ../rules/wording { floor_numbers }
import ../state/project
import ../state/viewer
import ./scenery { Crane, Skyline }

const panes_in_a_bay = 4

pub view Tower(picture: Frame) {
  live schedule = project.forecast.schedule
  live slabs = picture.slabs(viewer.readings)
  live floors = viewer.readings.size

  <svg
    class="tower"
    viewBox="0 0 {frame.width} {frame.height}"
    preserveAspectRatio="xMidYMax"
    role="img"
    aria-label="The tower, with {@floors.with_noun("floor", "floors")}"
  >
    <Skyline/>
    <Outline picture={picture} floors={@schedule.pours.size}/>
    if @floors < @schedule.pours.size { <Crane on_top_of={@slabs[@floors]} day={viewer.day}/> }
    <Skeleton slabs={@slabs}/>
    for floor in 0..@floors {
      (under, over) = (@slabs[floor], @slabs[floor + 1])
      if is_clad(@schedule.west_cladding, floor, viewer.day) {
        <Cladding
          face={:west}
          floor={floor}
          corners={[under.west, under.core_west, over.west, over.core_west]}
        />
      }
      if is_clad(@schedule.east_cladding, floor, viewer.day) {
        <Cladding
          face={:east}
          floor={floor}
          corners={[under.core_east, under.east, over.core_east, over.east]}
        />
      }
    }
    cast = min(project.plan.cast.size, @floors)
    if cast > 0 { <CastPart slabs={@slabs[..cast + 1]}/> }
    <g stroke-width={(picture.storey / 5.0).clamp(1.1, 4.0)}>
      for floor, reading in viewer.readings key floor {
        <polyline
          class="slab"
          class.out={not project.forecast.is_level(reading)}
          points={listed(@slabs[floor + 1].points())}
        />
      }
    </g>
    if viewer.floor is some(floor) and floor < @floors {
      <Followed floor={floor} slab={@slabs[floor + 1]}/>
    }
    for floor in 0..@floors {
      (under, over) = (@slabs[floor], @slabs[floor + 1])
      <polygon
        class="storey"
        role="presentation"
        points={listed(under.points() + over.points().reversed())}
        on.click={viewer.follow(floor)}
      />
    }
    <text class="side west" x={frame.middle - picture.half_width} y={frame.ground + 20.0}>
      "West"
    </text>
    <text class="side core" x={frame.middle} y={frame.ground + 20.0}>"Core"</text>
    <text class="side east" x={frame.middle + picture.half_width} y={frame.ground + 20.0}>
      "East"
    </text>
  </svg>
}

fn is_clad(days: [Int], floor: Size, today: Int) -> Bool {
  days.get(floor) is some(day) and day <= today
}

view Followed(floor: Size, slab: Slab) {
  <g class="followed">
    <polyline points={listed(slab.points())}/>
    <path d="M{slab.west.x - 6.0} {slab.west.y}h-16"/>
    <text x={slab.west.x - 27.0} y={slab.west.y + 4.0}>"Floor {floor + 1}"</text>
  </g>
}

// `slabs` has the ground, and then each cast floor that stands on the survey day.
view CastPart(slabs: List<Slab>) {
  top = slabs[slabs.size - 1]
  (west, east) = (slabs.map(slab => slab.west), slabs.map(slab => slab.east))

  <g class="cast-part">
    <polygon points={listed(west + [top.core_west, top.core_east] + east.reversed())}/>
    <polyline points={listed(east.map(point => Point { ..point, x: point.x + 9.0 }))}/>
    <text x={top.east.x + 16.0} y={top.east.y + 9.0}>
      "Cast {floor_numbers(0, slabs.size - 1)}"
    </text>
  </g>
}

// The tower as it was designed.
view Outline(picture: Frame, floors: Size) {
  roof = picture.level(floors - 1)

  <rect
    class="outline"
    x={frame.middle - picture.half_width}
    y={roof}
    width={2.0 * picture.half_width}
    height={frame.ground - roof}
  />
}

view Skeleton(slabs: List<Slab>) {
  (west, east) = (slabs.map(slab => slab.west), slabs.map(slab => slab.east))
  core = slabs.map(slab => slab.core_west) + slabs.map(slab => slab.core_east).reversed()
  roof = slabs[slabs.size - 1]

  <polygon
    class="inside"
    points={listed(west + [roof.core_west, roof.core_east] + east.reversed())}
  />
  <polygon class="shaft core" points={listed(core)}/>
  <polyline class="columns-line west" points={listed(west)}/>
  <polyline class="columns-line east" points={listed(east)}/>
}

// The glass between two floors. `corners` are the lower two from west to east, and then the upper.
view Cladding(face: Support, floor: Size, corners: [Point; 4]) {
  <g class="cladding {face.name}">
    <path class="unlit" d={panes(corners, pane => not is_lit(face, floor, pane))}/>
    <path class="lit" d={panes(corners, pane => is_lit(face, floor, pane))}/>
  </g>
}

fn panes(corners: [Point; 4], is_wanted: fn(Int) -> Bool) -> Text {
  [low_west, low_east, high_west, high_east] = corners
  var path = ""
  for pane in 0..panes_in_a_bay {
    if not is_wanted(pane) { continue }
    from = (F64(pane) + 0.07) / F64(panes_in_a_bay)
    to = (F64(pane) + 0.93) / F64(panes_in_a_bay)
    outline = [
      low_west.toward(low_east, from), low_west.toward(low_east, to),
      high_west.toward(high_east, to), high_west.toward(high_east, from),
    ]

    path.add("M{listed(outline)}Z")
  }

  path
}

// The lights look scattered, but don't flicker from one day to the next.
fn is_lit(face: Support, floor: Size, pane: Int) -> Bool {
  seed = floor * 13 + pane * 29 + Int(face) * 47
  seed * seed % 101 < 24
}
