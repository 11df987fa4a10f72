// Where a warden decides on requests and proposals, and finds any trip.
import calls
import extra/data_table { DataTable, FilterOption }
import widgets/toasts
import ../../share/days
import ../../src/amendments
import ../../src/model/trip { Stage }
import ../../src/requests { Decision, TripRow, Waiting }
import ./layout { Shell }
import ./trip_changes { Differences }
import ./trip_parts { days_of, stage_label, StageBadge }

view RequestsScreen() at "/requests" in Shell {
  live waiting = await Server.requests.waiting()
  live rows = await Server.requests.all_trips()

  <title>"Requests"</title>
  <header>
    <hgroup>
      <h1>"Requests"</h1>
      <p>"Approving a trip lets its whole party reveal the hut's code, until they walk out."</p>
    </hgroup>
  </header>
  if @waiting.is_empty() { <p class="empty">"Nobody is waiting for an answer."</p> }
  <ul class="tiles">
    for request in @waiting key request.trip.id { <RequestCard request={request}/> }
  </ul>
  <section><h2>"All trips"</h2><TripTable rows={@rows}/></section>
}

view RequestCard(request: Waiting) {
  live trip = request.trip
  live hut = @trip.hut.details
  live what = if request.proposal is none { "trip to" } else { "change of plan for" }
  live whose = "{@trip.party[0]}'s {@what} {@hut.name}"
  live people = @trip.party.size + request.others
  live shown = calls.deciding_on(request.trip.revision)
  var reply = ""

  fn decide(decision: Decision) {
    done = "{if decision is :approve { "Approved" } else { "Declined" }} {@whose}."
    if request.proposal is none {
      await Server.requests.decide(@trip.id, @shown.seen, decision, @reply)
    } else {
      await Server.amendments.decide(@trip.id, @shown.seen, decision, @reply)
    }

    toasts.show(done)
  }

  <li class="card tile">
    <div class="stack">
      <hgroup><h2>{@hut.name}</h2><p>{days_of(@trip)}</p></hgroup>
      <p><strong>{@trip.party.join(", ")}</strong></p>
      if request.proposal is some(proposal) {
        <div>
          <span class="badge primary">"Change to an approved trip"</span>
          <Differences difference={proposal}/>
        </div>
      }
      if not @trip.note.is_blank() { <blockquote class="written">{@trip.note}</blockquote> }
      <footer class="stack">
        <p
          class="status"
          class.warning={@people > @hut.bunks}
          class.success={@people <= @hut.bunks}
        >
          "That makes {@people.with_noun("person", "people")} for {@hut.bunks.with_noun("bunk", "bunks")}"
        </p>
        <input
          aria-label="Reply about {@whose}"
          placeholder="Add a reply, if you like"
          maxlength="500"
          value={edit @reply}
        />
        <div class="row">
          <button class="primary" aria-label="Approve {@whose}" on.click={await decide(:approve)}>
            "Approve"
          </button>
          <button aria-label="Decline {@whose}" on.click={await decide(:decline)}>"Decline"</button>
        </div>
      </footer>
    </div>
  </li>
}

view TripTable(rows: List<TripRow>) {
  live stages =
    Stage.all.map(stage => FilterOption { value: stage.name, label: stage_label(stage) })
  live columns = [
    data_table.column("hut", "Hut", filter: true),
    data_table.column("first_day", "Days"),
    data_table.column("party", "Party", cell_class: "wrap"),
    data_table.column("stage", "Status", options: @stages),
  ]
  live table = data_table.table(rows, row => row.id, @columns, default_sort: "-first_day")

  <DataTable table={@table} label="All trips" empty="Nobody has asked for a trip yet.">
    view cell(row, field) {
      match field {
        "hut" => <a class="row-link" href="/trips/{row.id}">{row.hut}</a>
        "first_day" => "{days.span(row.first_day, row.last_day)}"
        "stage" => <StageBadge stage={row.stage}/>
        else => "{@table.cell_text(row, field)}"
      }
    }
  </DataTable>
}
