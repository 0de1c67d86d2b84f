// What the surveyor is looking at. None of this changes the plan.
import ../rules/clips { Day, last_day }
import ./project

pub var day: Day = opening_day()

pub live readings = project.forecast.survey(@day, false)

// The page opens near the end of the pouring, when there's most to see.
fn opening_day() -> Day {
  pours = project.forecast.schedule.pours
  if pours.is_empty() { 0 } else { pours[pours.size * 9 / 10].clamp(0, last_day) }
}
