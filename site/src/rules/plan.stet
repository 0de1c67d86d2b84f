// All that a surveyor has entered. Everything else on the page is worked out from this.
import json { Json }
import time { Date }
import ./casting { CastFloor, lowest_disturbed }
import ./clips { Clip, Day }
import ./corrections { Step, Tolerance }
import ./design { Design }
import ./limits { Limits }
import ./surveys { max_surveys, survey_days }

pub const max_clips = 60

pub const first_year_limits = Limits<Int> { low: 1900, high: 2200 }
pub type FirstDate = Date where first_year_limits.low <= it.year <= first_year_limits.high

// `target` is the day on which the floors should be level. `step` is the one that was chosen, which
// the forecast may have to make finer. `cast` has the floors that are cast, from the ground up.
pub data Plan {
  first_date: FirstDate,
  design: Design,
  clips: List<Clip>,
  target: Day,
  tolerance: Tolerance,
  step: Step = 1,
  cast: List<CastFloor> = [],
}
  where clips.size <= max_clips
    and Set.of(clips.map(clip => clip.id)).size == clips.size
    and lowest_disturbed(cast, clips) is none
    and survey_days(cast).size <= max_surveys

pub Plan is Json

pub fn Plan.date(self, day: Int) -> Date {
  @first_date.plus_days(day) else panic("a project ends long before the calendar does")
}

pub fn Plan.day(self, date: Date) -> Int { time.days_between(@first_date, date) }
