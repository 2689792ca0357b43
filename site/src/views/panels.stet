// The tabs under the drawing.
import widgets/tabs
import ../desk
import ./differences { Differences }
import ./spaces { Spaces }
import ./stretch_table { StretchTable }
import ./work_lists { WorkLists }

table Panel   | label: Str {
  differences | "Differences"
  work        | "Work lists"
  spaces      | "Resident spaces"
  orders      | "Orders"
  signs       | "Sign survey"
}

fn count_in(panel: Panel) -> Int? {
  match panel {
    :differences => desk.cards.size
    :work => desk.street.decisions.size + desk.unsurveyed.size
    :spaces => none
    :orders => desk.street.orders.size
    :signs => desk.street.signs.size
  }
}

pub view Panels() {
  var selected = Panel.differences

  // A street with nothing entered yet starts at its orders.
  task start_each_street {
    restart on desk.street.id

    is_new = desk.street.orders.is_empty() and desk.street.signs.is_empty()
    @selected = if is_new { :orders } else { :differences }
  }

  <tabs.Tabs
    id="panels"
    aria-label="Details"
    items={Panel.all}
    selected={@selected}
    on.select={@selected = value}
  >
    view label(panel) {
      <span class="panel-name">{panel.label}</span>
      if count_in(panel) is some(count) { <span class="badge">"{count}"</span> }
    }
  </tabs.Tabs>
  <tabs.Panel id="panels">
    match @selected {
      :differences => <Differences/>
      :work => <WorkLists/>
      :spaces => <Spaces/>
      :orders => <StretchTable source={:orders}/>
      :signs => <StretchTable source={:signs}/>
    }
  </tabs.Panel>
}
