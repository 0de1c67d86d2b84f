// How much higher to build each support, and the goal that those figures meet.
import browser
import icons { Icon }
import locale
import extra/data_table { column }
import ../rules/clips { last_day }
import ../rules/tables/cast_table { cast_rows }
import ../rules/tables/correction_table { band_rows, corrections_csv }
import ../state/project
import ../state/viewer
import ./cast_floors { CastCount, CastFloors, Misses }
import ./date_field { DateField }
import ./step { FinerStepNotice, StepField }
import ./whole_field { WholeField }

pub view Corrections() {
  live columns = [
    column("floor", "Floors"),
    column("west", "West"),
    column("core", "Core"),
    column("east", "East"),
    column("left", "Still out"),
  ]

  live is_empty = project.forecast.schedule.pours.is_empty()
  live cast = cast_rows(project.forecast)
  live rows = band_rows(project.forecast)
  live table =
    data_table.table(@rows, row => "{row.floor}", @columns, default_sort: "-floor", is_paged: false)

  fn download() {
    name = "corrections for {project.plan.date(project.forecast.target)}.csv"
    Files.download(File([corrections_csv(project.forecast)], name))
  }

  <Goal/>
  <div class="row">
    <button class="primary" disabled={@is_empty} on.click={viewer.replay_corrected()}>
      <Icon name={icons.rotate_ccw}/>"Replay with corrections"
    </button>
    <button
      class="ghost small end"
      aria-label="Download corrections"
      disabled={@is_empty}
      on.click={download()}
    >
      <Icon name={icons.download}/>"CSV"
    </button>
  </div>
  <Misses rows={@cast}/>
  if @cast.is_empty() or not @rows.is_empty() {
    if not @cast.is_empty() { <h2>"Still to cast"</h2> }
    <p class="hint">
      "Cast each support this many millimetres above its design level. Floors share a figure where the tolerance allows."
    </p>
    <data_table.Table
      class="sheet"
      table={@table}
      label="Corrections"
      cards={false}
      empty="There are no floors to correct yet."
    >
      view cell(row, field) {
        match field {
          "floor" => "{row.floors}"
          "west" => <span class="west">"+{row.west}"</span>
          "core" => <span class="core">"+{row.core}"</span>
          "east" => <span class="east">"+{row.east}"</span>
          else => "{row.left}"
        }
      }
    </data_table.Table>
  }
  if not @cast.is_empty() { <CastFloors rows={@cast}/> }
}

view Goal() {
  live plan = project.plan

  <div class="pair goal">
    <DateField
      label="Level by"
      date={@plan.date(@plan.target)}
      first={@plan.date(0)}
      last={@plan.date(last_day)}
      on.pick={project.apply(:set_target(@plan.day(value)))}
    />
    <label>
      "Tolerance, mm"
      <WholeField number={@plan.tolerance} on.enter={project.enter(:tolerance, value)}/>
    </label>
    <StepField/>
    <CastCount/>
  </div>
  <FinerStepNotice/>
  if project.forecast.target != @plan.target {
    <p class="alert warning" role="status">
      "The top floor isn't poured until {locale.date(@plan.date(project.forecast.target))}, so the corrections are for that day."
    </p>
  }
}
