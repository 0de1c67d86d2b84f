import locale
import ../drawing/axis { Tick }
import ../rules/clips { Day, last_day }
import ../state/project
import ../state/stroke { Stroke }
import ../state/viewer

data Press { id: Int, stroke: Stroke, day_before: Day, has_scrubbed: Bool = false }

// A strip that's as wide as the timeline, where a click, a tap or a drag sets the survey day.
pub view Scrubber(children: view(), ...div) {
  var press: Press? = none

  // A tap waits for its click, which doesn't come if the finger scrolls, or stops a scroll.
  var tapped: Day? = none

  fn day_under(event: PointerEvent) -> Day { project.axis.day_at(event.x / event.width) }

  fn follow(event: PointerEvent) {
    var held = @press else return
    if held.id != event.id { return }
    held.stroke.reach(event.client_x, event.client_y)
    if held.stroke.is_drag() {
      (held.has_scrubbed, @tapped) = (true, none)
      viewer.go_to(day_under(event))
    } else {
      take_back()
    }

    @press = held
  }

  // A finger that set off sideways may turn out to be scrolling.
  fn take_back() {
    if @press is some(held) and held.has_scrubbed { viewer.go_to(held.day_before) }
  }

  <div
    role="presentation"
    style.touch-action="pan-y"
    style.cursor="col-resize"
    on.pointerdown={
      if event.button != 0 { return }
      @press = Press { id: event.id, stroke: Stroke(event), day_before: viewer.day }
      @tapped = day_under(event)
      follow(event)
    }
    on.pointermove={follow(event)}
    on.pointerup={@press = none}
    on.pointercancel={
      take_back()
      (@press, @tapped) = (none, none)
    }
    on.click={if @tapped.take() is some(day) { viewer.go_to(day) }}
    ...
  >
    children()
  </div>
}

pub view Ruler() {
  live ticks = project.axis.ticks(project.plan)

  <Scrubber
    class="ruler"
    role="slider"
    tabindex="0"
    aria-label="Scrub through time"
    aria-valuemin="0"
    aria-valuemax={last_day}
    aria-valuenow={viewer.day}
    aria-valuetext={locale.date(project.plan.date(viewer.day))}
    on.keydown={if days_for(event) is some(days) { viewer.go_to(viewer.day + days) }}
  >
    for tick in @ticks {
      <span
        class="tick"
        class.year={tick.date.month == 1}
        style.left="{(tick.position * 100.0).round_to(3)}%"
      >
        {name(tick)}
      </span>
    }
  </Scrubber>
}

fn name(tick: Tick) -> Text {
  if tick.date.month == 1 {
    "{tick.date.year}"
  } else {
    locale.date(tick.date, style: :short_month)
  }
}

// An arrow key moves things along the timeline by a day, or with Shift by a week.
pub fn days_for(event: KeyEvent) -> Int? {
  if event.alt or event.ctrl or event.meta { return none }
  direction = match event.key {
    "ArrowLeft" => -1
    "ArrowRight" => 1
    else => return none
  }

  event.prevent_default()
  if event.shift { direction * 7 } else { direction }
}
