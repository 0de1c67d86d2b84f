import ../rules/schedule { Placed }
import ../state/project
import ../state/selection
import ./wording { work_of }

// How far across the timeline a day begins.
pub fn percent_at(day: Int) -> F64 { (project.axis.position(day) * 100.0).round_to(3) }

pub view ClipBar(placed: Placed) {
  <button
    class="clip plain"
    data-lane={placed.clip.lane.name}
    aria-label="{placed.clip.lane.label}: {work_of(placed)}"
    aria-pressed={selection.chosen?.clip.id == placed.clip.id}
    on.click={selection.choose(placed.clip.id)}
    style.left="{percent_at(placed.from)}%"
    style.width="{(percent_at(placed.until) - percent_at(placed.from)).round_to(3)}%"
  >
    <span class="words">{work_of(placed)}</span>
  </button>
}
