// How figures are put into words. The rules count floors from 0, and people count them from 1.
import ../rules/schedule { Placed }

pub fn floor_numbers(first_floor: Int, floors: Int) -> Text {
  if floors == 1 { "{first_floor + 1}" } else { "{first_floor + 1}–{first_floor + floors}" }
}

// What a clip does, as in "Floors 7–26" or "28 days".
pub fn work_of(placed: Placed) -> Text {
  if placed.clip.lane == :pause { return placed.clip.length.with_noun("day", "days") }
  match placed.floors {
    0 => "No floors"
    1 => "Floor {placed.first_floor + 1}"
    else => "Floors {floor_numbers(placed.first_floor, placed.floors)}"
  }
}
