// What a surveyor should expect to read on the survey day.
import browser
import icons { Icon }
import locale
import extra/data_table { column }
import ../rules/tables/reading_table { Measure, reading_rows, readings_csv }
import ../state/project
import ../state/viewer

var measure = Measure.settlement

pub view Readings() {
  live date = project.plan.date(viewer.day)
  live built = if viewer.is_corrected { "corrected" } else { "as designed" }
  live columns = [
    column("floor", "Floor"),
    column("west", "West"),
    column("core", "Core"),
    column("east", "East"),
    column("out", "Out"),
    column("lean", "Lean"),
  ]

  live rows = reading_rows(project.forecast, viewer.readings, @measure)
  live table =
    data_table.table(@rows, row => "{row.floor}", @columns, default_sort: "-floor", is_paged: false)

  fn download() {
    name = "readings {@date} {@built}.csv"
    Files.download(File([readings_csv(project.forecast, viewer.readings)], name))
  }

  <h2>"Expected on {locale.date(@date)}, {@built}"</h2>
  <div class="row">
    <div class="segmented" role="group" aria-label="What to read">
      for choice in Measure.all {
        <button aria-pressed={@measure == choice} on.click={@measure = choice}>
          {choice.label}
        </button>
      }
    </div>
    <button
      class="ghost small end"
      aria-label="Download readings"
      disabled={@rows.is_empty()}
      on.click={download()}
    >
      <Icon name={icons.download}/>"CSV"
    </button>
  </div>
  <p class="hint">
    "{@measure.meaning} Out is how far a floor is out of level, and lean is eastward, both in mm."
  </p>
  <data_table.Table
    class="sheet"
    table={@table}
    label="Readings"
    cards={false}
    empty="No floor has been poured by this day."
  >
    view cell(row, field) {
      match field {
        "floor" => "{row.floor}"
        "west" => <span class="west">{@measure.write(row.west)}</span>
        "core" => <span class="core">{@measure.write(row.core)}</span>
        "east" => <span class="east">{@measure.write(row.east)}</span>
        "out" => <span class.out={not row.is_level}>"{row.out}"</span>
        else => "{row.lean}"
      }
    }
  </data_table.Table>
}
