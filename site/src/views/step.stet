// The step that the corrections come in, and why it may be finer than the one that was chosen.
import ../rules/corrections { all_steps }
import ../state/project

// It shows the step that's in use, so that it never disagrees with the table under it.
pub view StepField() {
  <label>
    "Step, mm"
    <select value={project.forecast.step} on.change={project.apply(:set_step(value))}>
      for step in all_steps { <option value="{step}">"{step}"</option> }
    </select>
  </label>
}

pub view FinerStepNotice() {
  (chosen, used) = (project.plan.step, project.forecast.step)

  if used != chosen {
    <div class="alert warning finer-step" role="status">
      <p>
        "Rounding to {chosen} mm would leave a floor more than {project.plan.tolerance} mm out of level, so the step is {used} for now. It will be {chosen} when that fits, as it always does at a tolerance of {chosen}."
        if not project.plan.cast.is_empty() { " Floors that are already cast count in this too." }
      </p>
      <button class="small" on.click={project.apply(:set_step(used))}>
        "Keep a step of {used}"
      </button>
    </div>
  }
}
