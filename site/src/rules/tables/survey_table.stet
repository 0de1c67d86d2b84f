// The rows of the table that compares a survey with the forecast.
import fields
import ../comparison { Compared }
import ../design { Support, Tenths }
import ../wording { in_mm }

// One measurement of a survey, in millimetres above the design level.
pub data SurveyRow {
  floor: Int,
  support: Support,
  measured: Tenths,
  expected: Tenths,
  difference: Tenths,
}

pub SurveyRow is fields.Fields

// The difference is of the rounded figures, so that each row adds up as it's shown.
pub fn survey_rows(floors: [Compared]) -> List<SurveyRow> {
  floors.flat_map(it => Support.all.map(support => {
    (measured, expected) = (in_mm(it.measured.at(support)), in_mm(it.expected.at(support)))
    SurveyRow { floor: it.floor + 1, support, measured, expected, difference: measured - expected }
  }))
}
