import locale
import ../drawing/axis { Tick }
import ../rules/clips { last_day }
import ../state/project
import ../state/viewer

// A strip that's as wide as the timeline, where a press or a drag sets the survey day.
pub view Scrubber(children: view(), ...div) {
  var held_by: Int? = none

  fn follow(event: PointerEvent) {
    if @held_by == event.id { viewer.go_to(project.axis.day_at(event.x / event.width)) }
  }

  <div
    style.touch-action="pan-y"
    style.cursor="col-resize"
    on.pointerdown={
      if event.button != 0 { return }
      @held_by = event.id
      follow(event)
    }
    on.pointermove={follow(event)}
    on.pointerup={@held_by = none}
    on.pointercancel={@held_by = none}
    ...
  >
    children()
  </div>
}

pub view Ruler() {
  live ticks = project.axis.ticks(project.plan)

  <Scrubber
    class="ruler"
    role="slider"
    tabindex="0"
    aria-label="Scrub through time"
    aria-valuemin="0"
    aria-valuemax={last_day}
    aria-valuenow={viewer.day}
    aria-valuetext={locale.date(project.plan.date(viewer.day))}
    on.keydown={if days_for(event) is some(days) { viewer.go_to(viewer.day + days) }}
  >
    for tick in @ticks {
      <span
        class="tick"
        class.year={tick.date.month == 1}
        style.left="{(tick.position * 100.0).round_to(3)}%"
      >
        {name(tick)}
      </span>
    }
  </Scrubber>
}

fn name(tick: Tick) -> Text {
  if tick.date.month == 1 {
    "{tick.date.year}"
  } else {
    locale.date(tick.date, style: :short_month)
  }
}

// An arrow key moves things along the timeline by a day, or with Shift by a week.
pub fn days_for(event: KeyEvent) -> Int? {
  if event.alt or event.ctrl or event.meta { return none }
  direction = match event.key {
    "ArrowLeft" => -1
    "ArrowRight" => 1
    else => return none
  }

  event.prevent_default()
  if event.shift { direction * 7 } else { direction }
}
