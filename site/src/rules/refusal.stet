// Why an entry wasn't taken, or an edit wasn't made.
import ./casting { measurement_limits }
import ./clips { Lane }
import ./design { Support }
import ./limits { Limits }
import ./numbers
import ./surveys { max_surveys }

// Floors and lines count from 0 here, and from 1 in the words.
pub type Refusal =
  | removes_floor(Size)
  | moves_floor(Size)
  | changes_storey_height
  | changes_first_date
  | bad_entry(name: Text, allowed: Text)
  | length_outside(Lane)
  | count_outside(floors: Size)
  | bad_line(line: Size, fault: Fault)
  | too_many_surveys

// What's wrong with a line of a survey.
pub type Fault =
  | tabs_and_commas
  | not_four_values
  | not_a_floor
  | bad_measurement(Support)
  | not_cast(Size)
  | not_poured(Size)
  | repeated(Size)

pub fn Refusal.words(self) -> Text {
  match self {
    :removes_floor(floor) => "Floor {floor + 1} is cast, so it can't be removed."
    :moves_floor(floor) => "Floor {floor + 1} is cast, so its pour date can't change."
    :changes_storey_height => "The storey height can't change while a floor is cast."
    :changes_first_date => "The day that work begins can't change while a floor is cast."
    :bad_entry(name, allowed) => has_to_be(name, allowed)
    :length_outside(lane) => has_to_be(lane.length_label(), numbers.allowed(lane.length_limits()))
    :count_outside(floors) =>
      has_to_be("Floors cast", numbers.allowed(Limits<Int> { low: 0, high: floors }))
    :bad_line(line, fault) => "Line {line + 1}: {fault.words()}"
    :too_many_surveys => "There are already {max_surveys} surveys. Delete one to make room."
  }
}

fn Fault.words(self) -> Text {
  match self {
    :tabs_and_commas =>
      "put tabs or commas between the values, and not both. Write a decimal with a point."
    :not_four_values => "give just a floor, west, core and east, with commas or tabs between them."
    :not_a_floor => "begin with a floor's number, counting from 1."
    :bad_measurement(support) =>
      has_to_be(support.name, "a number {numbers.allowed(measurement_limits)}")
    :not_cast(floor) => "floor {floor + 1} isn't cast."
    :not_poured(floor) => "floor {floor + 1} wasn't poured by the survey day."
    :repeated(floor) => "floor {floor + 1} is given twice."
  }
}

fn has_to_be(name: Str, allowed: Str) -> Text { "{name} has to be {allowed}." }
