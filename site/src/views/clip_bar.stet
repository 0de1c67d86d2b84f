// The things on the timeline that can be dragged.
import icons { Icon }
import ../rules/clips { last_day }
import ../rules/placing { nudge }
import ../rules/schedule { Placed }
import ../rules/wording { work_of }
import ../state/gesture
import ../state/project
import ../state/selection
import ./scrubber { days_for }

// How far across the timeline a day begins.
pub fn percent_at(day: Int) -> F64 { (project.axis.position(day) * 100.0).round_to(3) }

pub view ClipBar(placed: Placed) {
  live id = placed.clip.id

  <button
    id="clip-{@id}"
    class="clip plain"
    class.idle={placed.until == placed.from}
    data-lane={placed.clip.lane.name}
    aria-label="{placed.clip.lane.label}: {work_of(placed)}"
    aria-pressed={selection.chosen?.clip.id == @id}
    style.left="{percent_at(placed.from)}%"
    style.width="{(percent_at(placed.until) - percent_at(placed.from)).round_to(3)}%"
    on.click={selection.choose(@id)}
    on.pointerdown={gesture.begin(:body(placed), event)}
    // In some browsers a tap doesn't move the focus, which has to leave another clip's field first.
    on.pointerup={Window.focus("clip-{@id}")}
    on.keydown={
      if gesture.is_dragging { return }
      if event.key is "Delete" | "Backspace" { project.apply(:remove_clip(@id)) }
      if days_for(event) is some(days) {
        project.apply(nudge(project.forecast.schedule, placed, days))
      }
    }
  >
    words = work_of(placed)
    <span class="words">
      if words.starts_with("Floor") and words.cut(' ') is (noun, some(numbers)) {
        <span class="noun">"{noun} "</span><span class="gist">{numbers}</span>
      } else {
        <span class="gist">{words}</span>
      }
    </span>
    <span
      class="edge"
      on.pointerdown={
        event.stop_propagation()
        gesture.begin(:right_edge(placed), event)
      }
    ></span>
  </button>
}

pub view TargetFlag() {
  live day = project.forecast.target

  <div class="target-line" style.left="{percent_at(@day)}%"></div>
  <button
    class="flag plain"
    aria-label="Move the target date"
    style.left="{percent_at(@day)}%"
    style.translate="{-percent_at(@day)}% 0"
    on.pointerdown={gesture.begin(:target(@day), event)}
    on.keydown={
      if gesture.is_dragging { return }
      if days_for(event) is some(days) {
        // The flag waits at the last pour, so it may be later than the date that was chosen.
        from = if days > 0 { @day } else { project.plan.target }
        project.apply(:set_target((from + days).clamp(0, last_day)))
      }
    }
  >
    <Icon name={icons.flag}/>"Level by"
  </button>
}
