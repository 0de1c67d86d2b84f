// How figures are put into words. The rules count floors from 0, and people count them from 1.
import ./design { Tenths }
import ./schedule { Placed }

pub fn floor_numbers(first_floor: Int, floors: Int) -> Text {
  if floors == 1 { "{first_floor + 1}" } else { "{first_floor + 1}–{first_floor + floors}" }
}

// What a clip does, as in "Floors 7–26" or "28 days".
pub fn work_of(placed: Placed) -> Text {
  if placed.clip.lane == :pause { return placed.clip.length.with_noun("day", "days") }
  match placed.floors {
    0 => "No floors"
    1 => "Floor {placed.first_floor + 1}"
    else => "Floors {floor_numbers(placed.first_floor, placed.floors)}"
  }
}

// A length in nanometres, to the tenth of a millimetre that a surveyor can read.
pub fn in_mm(nanometres: Int) -> Tenths {
  claim rounds(result.units, nanometres)

  Tenths.units((nanometres + 50_000).floor_div(100_000))
}

pub spec fn rounds(tenths: Int, nanometres: Int) -> Bool {
  -50_000 < tenths * 100_000 - nanometres <= 50_000
}

// A length with its sign, as in "+4.0", "−0.3" or "0.0".
pub fn signed_mm(nanometres: Int) -> Text {
  mm = in_mm(nanometres)
  if mm > 0 { "+{mm}" } else if mm < 0 { "−{mm.abs()}" } else { "{mm}" }
}

pub fn lean_in_words(nanometres: Int) -> Text {
  mm = in_mm(nanometres)
  if mm == 0 { "0.0 mm" } else { "{mm.abs()} mm {if mm > 0 { "east" } else { "west" }}" }
}

expect [-1_260_000, -40_000, 50_000].map(signed_mm) == ["−1.3", "0.0", "+0.1"]
