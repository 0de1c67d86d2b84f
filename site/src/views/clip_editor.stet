// The chosen clip's figures, for when dragging isn't exact enough.
import icons { Icon }
import locale
import ../rules/clips { latest_start, max_floors }
import ../rules/plan { Plan }
import ../rules/schedule { Placed }
import ../state/project
import ../state/selection
import ./date_field { DateField }
import ./whole_field { WholeField }

pub view ClipEditor() {
  <div class="clip-editor toolbar" tabindex="-1">
    if selection.chosen is some(placed) {
      <ClipFields key={placed.clip.id} placed={placed}/>
    } else {
      <p class="muted">
        "Drag a clip to move it, or its right edge to stretch it. Click one to edit it, or + to add one."
      </p>
    }
  </div>
}

view ClipFields(placed: Placed) {
  live clip = placed.clip
  live plan = project.plan

  <DateField
    label="Start"
    date={@plan.date(@clip.start)}
    first={@plan.date(0)}
    last={@plan.date(latest_start)}
    on.pick={project.apply(:move_clip(@clip.id, @plan.day(value)))}
  />
  <label>
    {@clip.lane.length_label()}
    <WholeField
      class="short"
      number={@clip.length}
      on.enter={project.enter(:length(@clip), value)}
    />
  </label>
  if @clip.lane != :pause {
    <label>
      "Days a floor"
      <WholeField class="short" number={@clip.pace} on.enter={project.enter(:pace(@clip), value)}/>
    </label>
  }
  <p class="clip-note muted">{note(placed, @plan)}</p>
  <button class="ghost small" on.click={project.apply(:remove_clip(@clip.id))}>
    <Icon name={icons.trash_2}/>"Delete"
  </button>
}

// Says why a clip doesn't do just what it asks, or else when it ends.
fn note(placed: Placed, plan: Plan) -> Text {
  clip = placed.clip
  if clip.lane != :pause and placed.floors < clip.length {
    reason = if clip.lane == :pour {
      "a tower stops at {max_floors}"
    } else {
      "there are no more to clad"
    }

    return "Does {placed.floors} of its {clip.length.with_noun("floor", "floors")}, since {reason}."
  }

  ends = locale.date(plan.date(placed.until - 1))
  if placed.from == clip.start { return "Ends on {ends}." }
  "Has to wait until {locale.date(plan.date(placed.from))}, and ends on {ends}."
}
