import widgets/tabs
import ./readings { Readings }
import ./remedy { Remedy }

table Topic   | label: Str {
  corrections | "Corrections"
  readings    | "Readings"
}

pub view Panel() {
  var topic = Topic.corrections

  <aside class="panel">
    <tabs.Tabs
      id="topics"
      aria-label="Topics"
      items={Topic.all}
      selected={@topic}
      on.select={@topic = value}
    >
      view label(each) { {each.label} }
    </tabs.Tabs>
    <tabs.Panel id="topics" class="topic">
      match @topic {
        :corrections => <Remedy/>
        :readings => <Readings/>
      }
    </tabs.Panel>
  </aside>
}
