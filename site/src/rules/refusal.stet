// Why an edit wasn't made.
pub type Refusal =
  | removes_floor(Size)
  | moves_floor(Size)
  | changes_storey_height
  | changes_first_date
  | count_outside(floors: Size)

pub fn Refusal.words(self) -> Text {
  match self {
    :removes_floor(floor) => "Floor {floor + 1} is cast, so it can't be removed."
    :moves_floor(floor) => "Floor {floor + 1} is cast, so its pour date can't change."
    :changes_storey_height => "The storey height can't change while a floor is cast."
    :changes_first_date => "The day that work begins can't change while a floor is cast."
    :count_outside(floors) => "Floors cast has to be a whole number from 0 to {floors}."
  }
}
