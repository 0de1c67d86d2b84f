// What's drawn round the tower. None of it is data.
import ../drawing/frame { Slab, ground }

pub view Skyline() {
  <g class="skyline">
    for block in -19..40 {
      tall = F64(24 + (block + 20) * (block + 27) * 37 % 83)
      <rect
        class.near={block % 2 == 0}
        x={block * 34}
        y={ground - tall}
        width={30 + (block + 15) % 3 * 9}
        height={tall}
      />
    }
  </g>
  <rect class="earth" x="-2000" y={ground} width="4400" height="1000"/>
}

// The crane climbs with the core, and its trolley runs in and out as the days go by.
pub view Crane(on_top_of: Slab, day: Int) {
  foot = on_top_of.core_west.toward(on_top_of.core_east, 0.5)
  trolley = 62.0 + 30.0 * (F64(day) / 9.0).sin()

  <g class="crane" transform="translate({foot.x} {foot.y})">
    <path d="M-3 0V-44L0 -60L3 -44V0M-3 0L3 -8L-3 -16L3 -24L-3 -32L3 -40"/>
    <path d="M-38 -42H104M3 -46H98L104 -42M-34 -42L0 -60L70 -46"/>
    <path d="M{trolley} -42V-24"/>
    <rect x="-38" y="-42" width="13" height="8"/>
    <rect x={trolley - 4.0} y="-24" width="8" height="6"/>
  </g>
}
