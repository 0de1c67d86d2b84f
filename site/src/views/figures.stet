// The building's figures. Each takes effect as soon as it's entered.
import time { Date }
import ../rules/design { Support, span_limits, storey_height_limits }
import ../rules/figure { Figure }
import ../rules/numbers
import ../rules/plan { first_year_limits }
import ../state/project
import ./date_field { DateField }

pub view FiguresForm() {
  <p class="hint">
    "A load squeezes the concrete at once, and creep goes on squeezing it for years. Make the two faces differ and the tower leans."
  </p>
  <div class="figures">
    <span></span>
    for support in Support.all { <strong class="{support.name}">{support.label}</strong> }
    for figure in Figure.all {
      <span>{figure.label}<small>{figure.unit}</small></span>
      for support in Support.all { <FigureField figure={figure} support={support}/> }
    }
    <span>"Stress"<small>"at the base, MPa"</small></span>
    for support in Support.all {
      shaft = project.forecast.shaft(support)
      <span class="stress" class.danger={shaft.is_overloaded()}>
        {shaft.base_stress().to_fixed(1)}
      </span>
    }
  </div>
  <Layout/>
}

view FigureField(figure: Figure, support: Support) {
  live name = "{support.label}: {figure.label}"

  if figure == :cladding_load and support == :core {
    <span class="none">"none"</span>
  } else {
    <input
      aria-label={@name}
      inputmode="decimal"
      value="{figure.among(project.plan.design.supports.at(support))}"
      on.change={project.enter(:figure(figure, support), value)}
    />
  }
}

view Layout() {
  live design = project.plan.design

  <div class="pair">
    <label>
      "Storey height, {numbers.brief(storey_height_limits)} m"
      <input
        inputmode="decimal"
        value="{@design.storey_height}"
        on.change={project.enter(:storey_height, value)}
      />
    </label>
    <label>
      "West to east, {numbers.brief(span_limits)} m"
      <input inputmode="numeric" value="{@design.span}" on.change={project.enter(:span, value)}/>
    </label>
  </div>
  <DateField
    label="Work begins"
    date={project.plan.first_date}
    first={Date { year: first_year_limits.low, month: 1, day: 1 }}
    last={Date { year: first_year_limits.high, month: 12, day: 31 }}
    on.pick={project.apply(:set_first_date(value))}
  />
  <p class="hint">
    if project.plan.cast.is_empty() {
      "The clips and the target move along with this date."
    } else {
      "This date and the storey height can't change while a floor is cast."
    }
  </p>
}
