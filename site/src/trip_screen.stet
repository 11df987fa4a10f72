// One trip, as its party or a warden sees it.
import avatar { Avatar }
import widgets/dialog
import ../../src/trips { ShownTrip }
import ./layout { Shell }
import ./skyline { Skyline }
import ./trip_parts { days_of, StageBadge }

view TripScreen(id: Text) at "/trips/{id}" in Shell {
  live trip = await Server.trips.one(id)
  live hut = @trip.hut.details

  <title>"Trip to {@hut.name}"</title>
  <div class="banner"><Skyline name={@hut.name}/></div>
  <header>
    <hgroup><h1>{@hut.name}</h1><p>"{days_of(@trip)} · {@hut.area}"</p></hgroup>
    <StageBadge stage={@trip.stage}/>
  </header>
  <div class="columns">
    <TripFacts trip={@trip}/>
  </div>
}

view TripFacts(trip: ShownTrip) {
  <aside class="stack">
    <dl class="facts">
      <div>
        <dt>"Party"</dt>
        for i, name in trip.party key i {
          <dd class="row">
            <Avatar name={name} aria-hidden="true"/>
            <span class="member">{name}</span>
            if i == 0 { <span class="muted">"Leader"</span> }
          </dd>
        }
      </div>
      <Fact label="Getting there" text={trip.hut.details.directions}/>
      <Fact label="Note for the warden" text={trip.note}/>
      <Fact label="From the warden" text={trip.reply}/>
    </dl>
    if trip.may_cancel { <div class="screen-only"><CancelButton trip={trip}/></div> }
  </aside>
}

view Fact(label: Str, text: Str) {
  if not text.is_blank() {
    <div><dt>{label}</dt><dd class="written">{text}</dd></div>
  }
}

view CancelButton(trip: ShownTrip) {
  <button
    on.click={
      is_sure = await dialog.confirm(
        "Cancel this trip to {trip.hut.details.name}?",
        detail: "It's canceled for the whole party, and can't be put back on.",
        accept: "Yes, cancel it",
        decline: "Keep it",
        is_destructive: true,
      )
      if is_sure { await Server.trips.cancel(trip.id) }
    }
  >
    "Cancel trip"
  </button>
}
