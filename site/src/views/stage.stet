// The picture of the tower, between what it shows in words and what it shows as a chart.
import ../drawing/frame { Frame }
import ../state/project
import ./profile { Profile }
import ./summary { Summary }
import ./tower { Tower }
import ../state/viewer

pub view Stage() {
  var exaggeration = 200
  live picture = Frame(project.forecast, @exaggeration, viewer.is_corrected)

  <section class="stage" aria-label="The tower on the survey day">
    <div class="words">
      <Summary/>
      <label>
        <span class="exaggeration">
          "Movement drawn ×{@picture.exaggeration}"
          if @picture.exaggeration < @exaggeration { ", the most that fits" }
        </span>
        <input type="range" aria-label="Exaggeration" min="1" max="400" value={edit @exaggeration}/>
      </label>
    </div>
    <div class="scene"><Tower picture={@picture}/></div>
    <div class="chart"><Profile picture={@picture}/></div>
  </section>
}
