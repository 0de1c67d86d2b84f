// How much higher to build each support, and the goal that those figures meet.
import browser
import icons { Icon }
import locale
import extra/data_table { column }
import ../rules/clips { last_day }
import ../rules/tables/cast_table { cast_rows }
import ../rules/tables/correction_table { band_rows, corrections_csv }
import ../state/project
import ../state/viewer
import ./cast_floors { CastCount, CastFloors, Misses }
import ./date_field { DateField }
import ./sheet { DownloadButton, Sheet, support_columns }
import ./step { FinerStepNotice, StepField }
import ./whole_field { WholeField }

const columns = [column("floor", "Floors")] + support_columns() + [column("left", "Still out")]

pub view Corrections() {
  live is_empty = project.forecast.schedule.pours.is_empty()
  live cast = cast_rows(project.forecast)
  live rows = band_rows(project.forecast)

  fn download() {
    name = "corrections for {project.plan.date(project.forecast.target)}.csv"
    Files.download(File([corrections_csv(project.forecast)], name))
  }

  <Goal/>
  <div class="row">
    <button class="primary" disabled={@is_empty} on.click={viewer.replay_corrected()}>
      <Icon name={icons.rotate_ccw}/>"Replay with corrections"
    </button>
    <DownloadButton aria-label="Download corrections" disabled={@is_empty} on.click={download()}/>
  </div>
  <Misses rows={@cast}/>
  if @cast.is_empty() or not @rows.is_empty() {
    if not @cast.is_empty() { <h2>"Still to cast"</h2> }
    <p class="hint">
      "Cast each support this many millimetres above its design level. Floors share a figure where the tolerance allows."
    </p>
  }
  <Sheet
    label="Corrections"
    rows={@rows}
    id_of={row => "{row.floor}"}
    columns={columns}
    empty={if @is_empty { "There are no floors to correct yet." } else { none }}
  >
    view support_cell(row, support) { "+{support.pick(row.west, row.core, row.east)}" }
    view cell(row, field) {
      if field == "floor" { "{row.floors}" } else { "{row.left}" }
    }
  </Sheet>
  if not @cast.is_empty() { <CastFloors rows={@cast}/> }
}

view Goal() {
  live plan = project.plan

  <div class="pair goal">
    <DateField
      label="Level by"
      date={@plan.date(@plan.target)}
      first={@plan.date(0)}
      last={@plan.date(last_day)}
      on.pick={project.apply(:set_target(@plan.day(value)))}
    />
    <label>
      "Tolerance, mm"
      <WholeField number={@plan.tolerance} on.enter={project.enter(:tolerance, value)}/>
    </label>
    <StepField/>
    <CastCount/>
  </div>
  <FinerStepNotice/>
  if project.forecast.target != @plan.target {
    <p class="alert warning" role="status">
      "The top floor isn't poured until {locale.date(@plan.date(project.forecast.target))}, so the corrections are for that day."
    </p>
  }
}
