// What a surveyor should expect to read on the survey day.
import browser
import locale
import extra/data_table { column }
import ../rules/tables/reading_table { Measure, reading_rows, readings_csv }
import ../state/project
import ../state/viewer
import ./sheet { DownloadButton, Sheet, support_columns }

const columns =
  [column("floor", "Floor")] + support_columns() + [column("out", "Out"), column("lean", "Lean")]

var measure = Measure.settlement

pub view Readings() {
  live date = project.plan.date(viewer.day)
  live built = if viewer.is_corrected { "corrected" } else { "as designed" }
  live rows = reading_rows(project.forecast, viewer.readings, @measure)

  fn download() {
    name = "readings {@date} {@built}.csv"
    Files.download(File([readings_csv(project.forecast, viewer.readings)], name))
  }

  <h2>"Expected on {locale.date(@date)}, {@built}"</h2>
  <div class="row">
    <div class="segmented" role="group" aria-label="What to read">
      for choice in Measure.all {
        <button aria-pressed={@measure == choice} on.click={@measure = choice}>
          {choice.label}
        </button>
      }
    </div>
    <DownloadButton
      aria-label="Download readings"
      disabled={@rows.is_empty()}
      on.click={download()}
    />
  </div>
  <p class="hint">
    "{@measure.meaning} Out is how far a floor is out of level, and lean is eastward, both in mm."
  </p>
  <Sheet
    label="Readings"
    rows={@rows}
    id_of={row => "{row.floor}"}
    columns={columns}
    empty="No floor has been poured by this day."
  >
    view support_cell(row, support) {
      {@measure.write(support.pick(row.west, row.core, row.east))}
    }
    view cell(row, field) {
      match field {
        "floor" => "{row.floor}"
        "out" => <span class.out={not row.is_level}>"{row.out}"</span>
        else => "{row.lean}"
      }
    }
  </Sheet>
}
