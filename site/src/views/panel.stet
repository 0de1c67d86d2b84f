import widgets/tabs
import ../rules/design { Support }
import ../state/project
import ./corrections { Corrections }
import ./figures { FiguresForm }
import ./readings { Readings }
import ./surveying { Surveying }

table Topic   | label: Str {
  corrections | "Corrections"
  readings    | "Readings"
  surveys     | "Surveys"
  figures     | "Figures"
}

pub view Panel() {
  var topic = Topic.corrections

  <aside class="panel">
    if project.is_unreadable {
      <p class="alert warning" role="alert">
        "Your saved plan couldn't be read, so this is the office tower example."
      </p>
    }
    <tabs.Tabs
      id="topics"
      aria-label="Topics"
      items={Topic.all}
      selected={@topic}
      on.select={@topic = value}
    >
      view label(each) { {each.label} }
    </tabs.Tabs>
    <tabs.Panel id="topics" class="topic">
      match @topic {
        :corrections => <Corrections/>
        :readings => <Readings/>
        :surveys => <Surveying/>
        :figures => <FiguresForm/>
      }
    </tabs.Panel>
    <OverloadWarning/>
  </aside>
}

view OverloadWarning() {
  overloaded = Support.all.filter(support => project.forecast.shaft(support).is_overloaded())

  if not overloaded.is_empty() {
    <p class="alert danger overload" role="alert">
      "Overloaded: {overloaded.map(support => support.name).join(", ")}. Real concrete would shorten more than this, or crush. Add area, or take off load."
    </p>
  }
}
