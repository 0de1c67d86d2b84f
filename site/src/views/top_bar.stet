import icons { Icon }
import widgets/dialog
import widgets/menus
import ../examples { Example }
import ../state/commands
import ../state/project
import ../state/selection
import ../state/viewer

pub view TopBar() {
  <header class="top">
    <h1>"A Tower Settling Upward"</h1>
    <p class="muted tagline">
      "Every new floor squeezes those below. How much higher should you build?"
    </p>
    <menus.Menu class="ghost small end" aria-label="Start from">
      view label() { "Start from" <Icon name={icons.chevron_down}/> }
      for example in Example.all {
        <menus.MenuItem on.click={start_from(example)}>{example.label}</menus.MenuItem>
      }
    </menus.Menu>
    <button
      class="ghost icon"
      aria-label="Undo"
      data-tip="Undo"
      disabled={not project.can_undo}
      on.click={project.go_back()}
    >
      <Icon name={icons.undo_2}/>
    </button>
    <button
      class="ghost icon"
      aria-label="Redo"
      data-tip="Redo"
      disabled={not project.can_redo}
      on.click={project.go_forward()}
    >
      <Icon name={icons.redo_2}/>
    </button>
    <button
      class="ghost icon"
      aria-label="How it works"
      data-tip="How it works"
      on.click={commands.run(:help)}
    >
      <Icon name={icons.circle_question_mark}/>
    </button>
  </header>
}

action start_from(example: Example) {
  skip if running

  if not Example.all.any(it => it.plan() == project.plan) {
    is_sure = await dialog.confirm(
      "Replace your plan?",
      detail: "This browser keeps just one plan, with its cast floors and surveys. Undo can bring yours back, but not after you reload or close the page.",
      accept: "Replace it",
      decline: "Keep it",
      is_destructive: true,
    )

    if not is_sure { return }
  }

  project.apply(:start_over(example.plan()))
  selection.choose(none)
  viewer.follow(none)
  viewer.go_to(viewer.opening_day())
}
