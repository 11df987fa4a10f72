// Who knows a hut's code, and what has happened to its lock.
import extra/data_table { DataTable, FilterOption }
import widgets/dialog
import ../../share/days
import ../../src/changes
import ../../src/records { Event, Knower, Reason }
import ./correction_dialog { describe_code }

// `former_ids` are the people whose accounts have been disabled.
pub view KnowerTable(knowers: List<Knower>, former_ids: [Text]) {
  live reasons = Reason.all.map(it => FilterOption { value: it.name, label: reason_label(it) })
  live columns = [
    data_table.column("name", "Name"),
    data_table.column("reason", "How they know", options: @reasons),
    data_table.column("day", "When"),
  ]
  live table = data_table.table(knowers, knower => knower.id, @columns)

  <DataTable table={@table} label="Who knows a working code">
    view cell(knower, field) {
      match field {
        "name" => {
          "{knower.name} "
          if former_ids.has(knower.id) {
            <span class="badge danger after-name">"Left the club"</span>
          }
        }
        "reason" => "{reason_label(knower.reason)}"
        else => "{days.day(knower.day)}"
      }
    }
  </DataTable>
}

table reason_label(reason: Reason) -> Str {
  :stayed     => "Stayed there"
  :canceled   => "Saw it, then canceled"
  :left_party => "Left the party"
  :has_trip   => "Has it for a trip"
  :warden     => "Saw it as a warden"
}

pub view History(hut_id: Str, events: [Event]) {
  <ul class="list history">
    for i, happened in events key events.size - i {
      <li>
        <div>
          <p>{describe(happened)}</p>
          if not happened.note.is_blank() {
            <blockquote class="written">{happened.note}</blockquote>
          }
          <small>{days.day(happened.day)}</small>
        </div>
        if happened.may_reopen { <ReopenButton hut_id={hut_id} number={happened.number}/> }
      </li>
    }
  </ul>
}

fn describe(happened: Event) -> Text {
  Event { author, leader, .. } = happened
  match happened.deed {
    :recorded if happened.number == 0 => "{author} added the hut."
    :recorded => "{author} recorded a change made in person."
    :handed_out => "{author} handed a new code to {leader}'s party."
    :passed_on(from_leader) =>
      "{author} passed the change from {from_leader}'s party to {leader}'s party."
    :reopened => "{author} reopened the change."
    :confirmed => "{author} confirmed that it was set."
    :not_set => "{author} said that it wasn't set."
    :corrected(to) => "{author} corrected the register to the {describe_code(to)}."
  }
}

view ReopenButton(hut_id: Str, number: Int) {
  <button
    class="small"
    on.click={
      is_sure = await dialog.confirm(
        "Could this report be wrong?",
        detail: "Parties will be told to look again, and get both codes until there's a new report.",
        accept: "Reopen the change",
      )
      if is_sure { await Server.changes.reopen(hut_id, number) }
    }
  >
    "Reopen"
  </button>
}
