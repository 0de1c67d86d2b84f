// The clips in their lanes, under a ruler.
import ../drawing/axis { works_share }
import ../rules/clips { Lane }
import ../state/project
import ../state/viewer
import ./clip_bar { ClipBar, percent_at }
import ./scrubber { Ruler }
import ./transport { Transport }

pub view Timeline() {
  live placed = project.forecast.schedule.placed

  <section class="timeline" aria-label="Timeline">
    <Transport/>
    <div class="board">
      <div class="heads">
        <div></div>
        for lane in Lane.all { <div class="head">{lane.label}</div> }
      </div>
      <div class="tracks">
        <Ruler/>
        for lane in Lane.all {
          <div class="lane" data-lane={lane.name}>
            for each in @placed.filter(it => it.clip.lane == lane) key each.clip.id {
              <ClipBar placed={each}/>
            }
          </div>
        }
        <div class="afterward" style.left="{works_share * 100.0}%">
          <span>"The years after, squeezed"</span>
        </div>
        for each in @placed.filter(it => it.clip.lane == :pause) key each.clip.id {
          <div
            class="stoppage"
            style.left="{percent_at(each.from)}%"
            style.right="{100.0 - percent_at(each.until)}%"
          ></div>
        }
        <div class="target-line" style.left="{percent_at(project.forecast.target)}%"></div>
        <div class="playhead" style.left="{percent_at(viewer.day)}%"></div>
      </div>
    </div>
  </section>
}
