// The clips in their lanes, under a ruler.
import icons { Icon }
import ../drawing/axis { works_share }
import ../rules/clips { Lane }
import ../rules/plan { max_clips }
import ../rules/schedule { Placed }
import ../state/project
import ../state/selection
import ../state/viewer
import ./clip_bar { ClipBar, TargetFlag, percent_at }
import ./clip_editor { ClipEditor }
import ./history { History, HistoryHead }
import ./scrubber { Ruler }
import ./transport { Transport }

pub view Timeline() {
  live placed = project.forecast.schedule.placed

  <section class="timeline" aria-label="Timeline">
    <Transport/>
    <div class="board">
      <div class="heads">
        <div class="head"></div>
        for lane in Lane.all { <LaneHead lane={lane}/> }
        <HistoryHead/>
      </div>
      <div class="tracks" id="tracks">
        <Ruler/>
        for lane in Lane.all {
          <div class="lane" data-lane={lane.name} tabindex="-1">
            for each in in_lane(@placed, lane) key each.clip.id {
              <ClipBar placed={each}/>
            }
          </div>
        }
        <History/>
        if project.plan.cast.last() is some(top) {
          <div class="cast-so-far" style.width="{percent_at(top.poured + 1)}%"></div>
        }
        <div class="afterward" style.left="{works_share * 100.0}%">
          <span>"The years after, squeezed"</span>
        </div>
        for each in @placed.filter(it => it.clip.lane == :pause) key each.clip.id {
          <div
            class="stoppage"
            style.left="{percent_at(each.from)}%"
            style.right="{100.0 - percent_at(each.until)}%"
          ></div>
        }
        <TargetFlag/>
        <div class="playhead" style.left="{percent_at(viewer.day)}%"></div>
      </div>
    </div>
    <ClipEditor/>
  </section>
}

// The elements keep their order when clips change places, so that one that's held keeps the focus.
fn in_lane(placed: [Placed], lane: Lane) -> List<Placed> {
  placed.filter(it => it.clip.lane == lane).sorted_by(it => it.clip.id)
}

view LaneHead(lane: Lane) {
  <div class="head">
    <span>
      {lane.label}
      cast = project.plan.cast.size
      if lane == :pour and cast > 0 { " "<small class="cast-count">"{cast} cast"</small> }
    </span>
    <button
      class="ghost icon small"
      aria-label="Add to {lane.label}"
      data-tip="Add a clip"
      disabled={project.plan.clips.size == max_clips}
      on.click={selection.add(lane)}
    >
      <Icon name={icons.plus}/>
    </button>
  </div>
}
