// Entering the survey day's measurements, and how they compare with the forecast.
import icons { Icon }
import locale
import extra/data_table { Column, column }
import ../rules/clips { Day }
import ../rules/comparison { percent_of_forecast }
import ../rules/design { Support }
import ../rules/refusal { Refusal }
import ../rules/surveys { survey_days }
import ../rules/tables/survey_table { survey_rows }
import ../state/project
import ../state/viewer
import ./sheet { Sheet }

// It outlasts this view, since mending a line may mean going to cast its floor.
var lines = ""

pub view Surveying() {
  <h2>"Survey of {date_of(viewer.day)}"</h2>
  if project.plan.cast.is_empty() {
    <p class="alert">"Only cast floors can be surveyed. Set Floors cast, under Corrections."</p>
  }
  <LinesForm/>
  <SurveyList/>
  if viewer.compared.is_empty() {
    <p class="hint">"Nothing has been measured on this day."</p>
  } else {
    <Comparison/>
  }
}

fn date_of(day: Day) -> Text { locale.date(project.plan.date(day)) }

view LinesForm() {
  var refused: Refusal? = none

  // On another day, or with more floors cast, the reason may no longer be true.
  task forget {
    restart on viewer.day, project.plan.cast.size
    @refused = none
  }

  fn add() {
    project.apply_or_fail(:add_measurements(viewer.day, @lines)) catch refusal {
      @refused = refusal
      return
    }

    (@lines, @refused) = ("", none)
  }

  <form on.submit={add()}>
    <label>
      "Floor, west, core, east, in mm above design"
      <textarea
        rows="2"
        spellcheck="false"
        placeholder="1, 2.5, 0, -3"
        aria-invalid={@refused is not none}
        value={edit @lines}
        on.focus={viewer.stop_playing()}
      ></textarea>
    </label>
    if @refused is some(refusal) { <p class="danger" role="alert">{refusal.words()}</p> }
    <button class="primary" disabled={@lines.is_blank()}>"Add to this survey"</button>
  </form>
}

view SurveyList() {
  live days = survey_days(project.plan.cast)

  <ul class="surveys" aria-label="Surveys by date" tabindex="-1">
    for day in @days {
      <li>
        <button class="ghost small" aria-pressed={day == viewer.day} on.click={viewer.go_to(day)}>
          {date_of(day)}
        </button>
        <button
          class="ghost icon small"
          aria-label="Delete the survey of {date_of(day)}"
          data-tip="Delete"
          on.click={project.apply(:remove_survey(day))}
        >
          <Icon name={icons.trash_2}/>
        </button>
      </li>
    }
  </ul>
}

const columns: List<Column> = [
  column("floor", "Floor"),
  column("support", "Support", numeric: true),
  column("measured", "Measured", sortable: false),
  column("expected", "Expected", sortable: false),
  column("difference", "Difference", sortable: false),
]

view Comparison() {
  live rows = survey_rows(viewer.compared)

  <div>
    <p class="hint">"Measured settlement, as a share of the forecast"</p>
    <p class="shares">
      for support in Support.all {
        percent = percent_of_forecast(viewer.compared, support)
        <span class="{support.name}">
          "{support.label} "<strong>{percent.map(it => "{it}%") else "–"}</strong>
        </span>
      }
    </p>
  </div>
  <p class="hint">
    "The difference is measured minus expected. Measurements change no forecast, so revise the Figures to match them. They're the dots on the "
    <button class="link" on.click={viewer.set_corrected(true)}>"corrected chart"</button>"."
  </p>
  <Sheet
    class="survey"
    label="Measurements"
    rows={@rows}
    id_of={row => "{row.floor} {row.support.name}"}
    columns={columns}
  >
    view cell(row, field) {
      match field {
        "floor" => "{row.floor}"
        "support" => <span class="{row.support.name}">{row.support.label}</span>
        "measured" => "{row.measured}"
        "expected" => "{row.expected}"
        else => "{row.difference}"
      }
    }
  </Sheet>
}
