// What has been proposed for a trip, and how it has changed.
import ../../share/days
import ../../src/amendments { Difference, ShownAmendment }
import ../../src/trips { ShownTrip }

pub view Differences(difference: Difference) {
  Difference { old_days, new_days, added, dropped } = difference

  <ul class="differences">
    if new_days != old_days {
      <li>
        "{days.span(new_days.0, new_days.1)}, in place of {days.span(old_days.0, old_days.1)}"
      </li>
    }
    if not added.is_empty() { <li>"Adding {added.join(", ")}"</li> }
    if not dropped.is_empty() { <li>"Dropping {dropped.join(", ")}"</li> }
  </ul>
}

pub view ProposalCard(trip: ShownTrip, proposal: Difference) {
  <section class="card stack proposal">
    <h2>"{trip.party[0]} has proposed a change"</h2>
    <Differences difference={proposal}/>
    <p class="muted">"The trip stands as it is until a warden approves this."</p>
    if trip.may_change {
      <div class="screen-only">
        <button on.click={await Server.amendments.withdraw(trip.id)}>
          "Withdraw the proposal"
        </button>
      </div>
    }
  </section>
}

pub view TripHistory(leader: Str, history: [ShownAmendment]) {
  <section>
    <h2>"Changes to this trip"</h2>
    <ul class="list history">
      for made in history {
        <li>
          <div>
            <p>{describe(made, leader)}</p>
            if made.kind is not :left { <Differences difference={made.difference}/> }
            if not made.reply.is_blank() { <blockquote class="written">{made.reply}</blockquote> }
            <small>{days.day(made.day)}</small>
          </div>
        </li>
      }
    </ul>
  </section>
}

fn describe(made: ShownAmendment, leader: Str) -> Text {
  match made.kind {
    :edited => "{made.author} changed the request."
    :left => "{made.author} left the party."
    :approved => "{made.author} approved {leader}'s change."
    :declined => "{made.author} declined {leader}'s change, so it wasn't made."
  }
}
