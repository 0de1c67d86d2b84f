// The buttons that move the survey day.
import icons { Icon }
import ../rules/clips { last_day }
import ../state/project
import ../state/viewer
import ./date_field { DateField }

pub view Transport() {
  live plan = project.plan

  <div class="transport toolbar">
    <button class="play" on.click={viewer.play_or_stop()}>
      if viewer.is_playing {
        <Icon name={icons.square}/>"Stop"
      } else {
        <Icon name={icons.play}/>"Play"
      }
    </button>
    <DateField
      label="Survey day"
      date={@plan.date(viewer.day)}
      first={@plan.date(0)}
      last={@plan.date(last_day)}
      on.pick={viewer.go_to(@plan.day(value))}
      on.begin={viewer.stop_playing()}
    />
    <div class="jumps" role="group" aria-label="Jump to">
      <button class="ghost small" on.click={viewer.go_to(0)}>"First day"</button>
      if project.forecast.schedule.pours.last() is some(topped_out) {
        <button class="ghost small" on.click={viewer.go_to(topped_out)}>"Last pour"</button>
      }
      <button class="ghost small" on.click={viewer.go_to(project.forecast.target)}>"Target"</button>
      <button class="ghost small" on.click={viewer.go_to(last_day)}>"30 years"</button>
    </div>
  </div>
}
