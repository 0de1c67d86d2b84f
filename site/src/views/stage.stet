// The picture of the tower, with what it shows in words.
import ../drawing/frame { Frame }
import ../state/project
import ./tower { Tower }

pub view Stage() {
  live picture = Frame(project.forecast, 200)

  <section class="stage" aria-label="The tower on the survey day">
    <Tower picture={@picture}/>
  </section>
}
