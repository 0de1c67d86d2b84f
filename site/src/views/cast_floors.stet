// The floors that are already concrete: how many there are, their heights, and which will miss.
import locale
import extra/data_table { column }
import widgets/dialog
import ../rules/design { Support }
import ../rules/tables/cast_table { CastRow }
import ../state/project
import ./sheet { Sheet, support_columns }
import ./whole_field { WholeField }

pub view CastCount() {
  <label>
    "Floors cast"
    <WholeField number={project.plan.cast.size} on.enter={set_count(value)}/>
  </label>
}

action set_count(typed: Text) {
  skip if running

  change = project.read_entry(:floors_cast, typed) else return
  :uncast_down_to(count) = change else {
    project.apply(change)
    return
  }

  is_sure = await dialog.confirm(
    "Lower the floors cast to {count}?",
    detail: "This drops the recorded pour dates, cast heights and measurements from floor {count + 1} up.",
    accept: "Drop them",
    decline: "Keep them",
    is_destructive: true,
  )

  if is_sure { project.apply(change) }
}

pub view Misses(rows: List<CastRow>) {
  misses = rows.filter(row => row.will_miss)
  target = locale.date(project.plan.date(project.forecast.target))

  if not misses.is_empty() {
    <div class="misses" role="status">
      <p>
        "{misses.size.with_noun("cast floor", "cast floors")} will be more than {project.plan.tolerance} mm out of level on {target}."
      </p>
      <ul aria-label="Cast floors out of tolerance">
        for row in misses key row.floor { <li>"Floor {row.floor}: {row.left} mm"</li> }
      </ul>
    </div>
  }
}

const columns = [column("floor", "Floor"), column("poured", "Poured")]
  + support_columns()
  + [column("left", "Out")]

pub view CastFloors(rows: List<CastRow>) {
  <h2>"Cast " <small class="hint">"Overtype a height that was cast differently."</small></h2>
  <Sheet
    class="cast"
    label="Cast floors"
    rows={rows}
    id_of={row => "{row.floor}"}
    columns={columns}
  >
    view support_cell(row, support) {
      <HeightField
        floor={row.floor - 1}
        support={support}
        height={support.pick(row.west, row.core, row.east)}
      />
    }
    view cell(row, field) {
      match field {
        "floor" => "{row.floor}"
        "poured" => "{locale.date(project.plan.date(row.poured))}"
        else => <span class.out={row.will_miss}>"{row.left}"</span>
      }
    }
  </Sheet>
}

view HeightField(floor: Size, support: Support, height: Int) {
  <input
    class="height"
    aria-label="Floor {floor + 1}: {support.label} height"
    style.--characters={"{height}".size}
    value="{height}"
    on.change={project.enter(:cast_height(floor, support), value)}
  />
}
