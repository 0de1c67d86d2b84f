// The timeline's scale. The works take most of its width, at an even rate, and the rest of the
// thirty years are squeezed into what's left. A position runs from 0 at the left to 1 at the right.
import time { Date }
import ../rules/clips { Day, last_day }
import ../rules/plan { Plan }

pub const works_share = 0.78

const least_tick_gap = 0.05
const most_month_ticks = 9

pub type Axis { pub readonly works_days: Int } where 0 < works_days < last_day

// There's some room after the last clip, so that it can be dragged later.
pub fn Axis.new(works_end: Int) -> Axis {
  Axis { works_days: ((works_end * 11 / 10).ceil_div(30) * 30).clamp(120, last_day - 365) }
}

pub fn Axis.position(self, day: Int) -> F64 {
  ratio = F64(day) / F64(@works_days)
  if day <= @works_days { return works_share * ratio }
  works_share + (1.0 - works_share) * ratio.ln() / @stretch().ln()
}

// A position beyond either end counts as that end.
pub fn Axis.day_at(self, position: F64) -> Day {
  ratio = if position <= works_share {
    position / works_share
  } else {
    @stretch().pow((position - works_share) / (1.0 - works_share))
  }

  (ratio * F64(@works_days)).round().to_int_clamped(0, last_day)
}

// How many days a move of this share of the width is, among the works.
pub fn Axis.days_across(self, share: F64) -> Int {
  (share / works_share * F64(@works_days)).round().to_int_clamped(-last_day, last_day)
}

fn Axis.stretch(self) -> F64 { F64(last_day) / F64(@works_days) }

pub data Tick { key date: Date, position: F64 }

// The starts of months among the works and of years after them, as many as there's room to name.
pub fn Axis.ticks(self, plan: Plan) -> List<Tick> {
  months_apart =
    [1, 2, 3, 6].first_where(step => @works_days <= step * 30 * most_month_ticks) else 12
  var ticks = List<Tick>(), free = 0.0
  for month in plan.first_date.year_month().through(plan.date(last_day).year_month()) {
    day = plan.day(month.first_day())
    step = if day <= @works_days { months_apart } else { 12 }
    position = @position(day)
    if (month.month - 1) % step == 0 and free <= position <= 1.0 - least_tick_gap {
      ticks.push(Tick { date: month.first_day(), position })
      free = position + least_tick_gap
    }
  }

  ticks
}
