// The building's figures. Each takes effect as soon as it's entered.
import time { Date }
import ../rules/design { Design, Span, StoreyHeight, Support }
import ../rules/figure { Figure }
import ../rules/numbers
import ../rules/plan { FirstDate }
import ../state/project
import ./date_field { DateField }

pub view FiguresForm() {
  <p class="hint">
    "A load squeezes the concrete at once, and creep goes on squeezing it for years. Make the two faces differ and the tower leans."
  </p>
  <div class="figures">
    <span></span>
    for support in Support.all { <strong class="{support.name}">{support.label}</strong> }
    for figure in Figure.all {
      <span>{figure.label}<small>{figure.unit}</small></span>
      for support in Support.all { <FigureField figure={figure} support={support}/> }
    }
    <span>"Stress"<small>"at the base, MPa"</small></span>
    for support in Support.all {
      shaft = project.forecast.shaft(support)
      <span class="stress" class.danger={shaft.is_overloaded()}>
        {shaft.base_stress().to_fixed(1)}
      </span>
    }
  </div>
  <Layout/>
}

view FigureField(figure: Figure, support: Support) {
  live name = "{support.label}: {figure.label}"

  fn set(typed: Str) {
    var design = project.plan.design
    if figure.set(design.supports.at(support), typed) is some(figures) {
      design.supports.at(support) = figures
      project.apply(:set_design(design))
    } else {
      project.refuse_entry(figure.label, figure.allowed())
    }
  }

  if figure == :cladding_load and support == :core {
    <span class="none">"none"</span>
  } else {
    <input
      aria-label={@name}
      inputmode="decimal"
      value="{figure.among(project.plan.design.supports.at(support))}"
      on.change={set(value)}
    />
  }
}

view Layout() {
  live design = project.plan.design

  fn set_storey_height(typed: Str) {
    if numbers.hundredths(typed) is some(number)
        and StoreyHeight.of(number) is some(storey_height) {
      project.apply(:set_design(Design { ..@design, storey_height }))
    } else {
      project.refuse_entry("Storey height", "from 2.5 to 6, with two decimals at most")
    }
  }

  fn set_span(typed: Str) {
    if numbers.whole(typed) is some(number) and Span.of(number) is some(span) {
      project.apply(:set_design(Design { ..@design, span }))
    } else {
      project.refuse_entry("West to east", "a whole number from 10 to 100")
    }
  }

  <div class="pair">
    <label>
      "Storey height, 2.5–6 m"
      <input
        inputmode="decimal"
        value="{@design.storey_height}"
        on.change={set_storey_height(value)}
      />
    </label>
    <label>
      "West to east, 10–100 m"
      <input inputmode="numeric" value="{@design.span}" on.change={set_span(value)}/>
    </label>
  </div>
  <DateField
    label="Work begins"
    date={project.plan.first_date}
    first={Date { year: 1900, month: 1, day: 1 }}
    last={Date { year: 2200, month: 12, day: 31 }}
    on.pick={if FirstDate.of(value) is some(date) { project.apply(:set_first_date(date)) }}
  />
  <p class="hint">
    if project.plan.cast.is_empty() {
      "The clips and the target move along with this date."
    } else {
      "This date and the storey height can't change while a floor is cast."
    }
  </p>
}
