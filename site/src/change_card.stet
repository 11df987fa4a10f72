// Where a warden starts a lock change, or follows the one that's unconfirmed.
import ../../share/days
import ../../src/register { OpenChange, Standing }
import ./change_dialogs { HandOutDialog, OwnChangeDialog, PassOnDialog }
import ./report_dialog { ReportDialog }

pub view ChangeCard(standing: Standing) {
  // The dialog keeps the change that it was opened for. So if that ends or changes hands, the
  // warden is told, and doesn't find the dialog gone.
  var passing: OpenChange? = none

  <section class="card stack wide change-card" class.marked={standing.change is not none}>
    if standing.change is some(change) {
      <Unconfirmed change={change} key={change.errand.number} on.pass={@passing = change}/>
    } else {
      <StartChange standing={standing}/>
    }
    if @passing is some(passing) {
      <PassOnDialog change={passing} parties={standing.parties} on.close={@passing = none}/>
    }
  </section>
}

view Unconfirmed(change: OpenChange, on.pass) {
  live party = change.carriers
  var is_reporting = false

  <h2>"A change is unconfirmed"</h2>
  <p>
    "It was handed to {@party.names[0]}'s party, for {days.span(@party.first_day, @party.last_day)}. "
    "Until there's a report, every party gets both codes."
  </p>
  <p>"If it's confirmed, the count will be {change.left_knowing}, including their party."</p>
  if change.is_report_due {
    <p class="alert warning">"Their trip is over, and they haven't said how it went."</p>
  } else if @party.readiness is :not_looked {
    <p class="alert warning">"They haven't looked at the new code yet."</p>
  } else if @party.readiness is :out_of_date {
    <p class="alert warning">"They need to look at the codes again."</p>
  }
  <footer class="row">
    <button on.click={@is_reporting = true}>
      if change.errand.has_set_out { "Report for them" } else { "Take it back" }
    </button>
    <button on.click={on.pass()}>"Pass it on"</button>
  </footer>
  if @is_reporting {
    <ReportDialog errand={change.errand} on.close={@is_reporting = false}/>
  }
}

type Way = by_party | in_person

view StartChange(standing: Standing) {
  live has_party = standing.parties.any(party => party.can_take_change)
  var way: Way? = none

  <h2>"Change the lock"</h2>
  <p>"It has had the same code since {days.day(standing.code_since)}."</p>
  <p class="muted">
    if @has_party {
      "Give a new combination to a party that's walking there anyway. They'll set it, and report when they're back."
    } else {
      "No approved party is about to walk there. Once one is, you can hand them a new combination."
    }
  </p>
  <footer class="row">
    if @has_party {
      <button class="primary" on.click={@way = :by_party}>"Hand it to a party"</button>
    }
    <button on.click={@way = :in_person}>"I changed it myself"</button>
  </footer>
  if @way == :by_party {
    <HandOutDialog standing={standing} on.close={@way = none}/>
  }
  if @way == :in_person {
    <OwnChangeDialog hut_id={standing.hut.id} on.close={@way = none}/>
  }
}
