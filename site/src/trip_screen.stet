// One trip, as its party or a warden sees it.
import avatar { Avatar }
import router
import widgets/dialog
import ../../src/amendments { Versions }
import ../../src/changes
import ../../src/codes
import ../../src/model/trip { Stage }
import ../../src/trips { ShownTrip }
import ./amend_dialog { AmendDialog }
import ./code_card { CodeCard, NoCodeCard }
import ./errand_card { ErrandCard }
import ./layout { Shell }
import ./skyline { Skyline }
import ./trip_changes { ProposalCard, TripHistory }
import ./trip_parts { days_of, StageBadge }

view TripScreen(id: Text) at "/trips/{id}" in Shell {
  live trip = await Server.trips.one(id)
  live versions = await Server.amendments.of_trip(id)
  live trip_codes = await Server.codes.for_trip(id)
  live errands = await Server.changes.mine()
  live errand = @errands.first_where(it => it.trip_id == id)
  live hut = @trip.hut.details

  <title>"Trip to {@hut.name}"</title>
  <div class="banner"><Skyline name={@hut.name}/></div>
  <header>
    <hgroup><h1>{@hut.name}</h1><p>"{days_of(@trip)} · {@hut.area}"</p></hgroup>
    <StageBadge stage={@trip.stage}/>
  </header>
  <div class="columns">
    <div class="wide stack">
      if @versions.proposal is some(proposal) { <ProposalCard trip={@trip} proposal={proposal}/> }
      if @errand is some(errand) {
        <ErrandCard errand={errand} is_back={not @trip.is_open}/>
      }
      if @trip_codes is some(shown) {
        <CodeCard trip_id={id} shown={shown} is_carrier={@errand?.outcome is some(:unconfirmed)}/>
      } else {
        <NoCodeCard reason={why_no_code(@trip.stage)}/>
      }
    </div>
    <TripFacts trip={@trip} versions={@versions}/>
  </div>
  if not @versions.history.is_empty() {
    <TripHistory leader={@trip.party[0]} history={@versions.history}/>
  }
}

table why_no_code(stage: Stage) -> Str {
  :waiting                          => "The code can be revealed here once the warden approves this trip."
  :upcoming or :under_way           => "Only this trip's party can reveal the code here."
  :finished                         => "This trip is over, so the code is no longer shown."
  :declined or :canceled or :lapsed => "This trip isn't going ahead, so it has no code."
}

view TripFacts(trip: ShownTrip, versions: Versions) {
  <aside class="stack">
    <dl class="facts">
      <div>
        <dt>"Party"</dt>
        for i, name in trip.party key i {
          <dd class="row">
            <Avatar name={name} aria-hidden="true"/>
            <span class="member">{name}</span>
            if i == 0 { <span class="muted">"Leader"</span> }
          </dd>
        }
      </div>
      <Fact label="Getting there" text={trip.hut.details.directions}/>
      <Fact label="Note for the warden" text={trip.note}/>
      <Fact label="From the warden" text={trip.reply}/>
    </dl>
    <div class="row screen-only">
      if trip.may_change { <ChangeButton trip={trip} versions={versions}/> }
      if trip.may_leave { <LeaveButton trip={trip}/> }
      if trip.may_cancel { <CancelButton trip={trip}/> }
    </div>
  </aside>
}

view Fact(label: Str, text: Str) {
  if not text.is_blank() {
    <div><dt>{label}</dt><dd class="written">{text}</dd></div>
  }
}

view ChangeButton(trip: ShownTrip, versions: Versions) {
  var is_open = false

  <button on.click={@is_open = true}>"Change days or party"</button>
  if @is_open {
    <AmendDialog trip={trip} versions={versions} on.close={@is_open = false}/>
  }
}

view LeaveButton(trip: ShownTrip) {
  <button
    on.click={
      is_sure = await dialog.confirm(
        "Leave this trip to {trip.hut.details.name}?",
        detail: "You'll no longer see it or its code. Only its leader can ask to put you back.",
        accept: "Yes, leave it",
        decline: "Stay on it",
        is_destructive: true,
      )
      if is_sure {
        await Server.amendments.leave(trip.id)
        router.replace("/")
      }
    }
  >
    "Leave trip"
  </button>
}

view CancelButton(trip: ShownTrip) {
  <button
    on.click={
      is_sure = await dialog.confirm(
        "Cancel this trip to {trip.hut.details.name}?",
        detail: "It's canceled for the whole party, and can't be put back on.",
        accept: "Yes, cancel it",
        decline: "Keep it",
        is_destructive: true,
      )
      if is_sure { await Server.trips.cancel(trip.id) }
    }
  >
    "Cancel trip"
  </button>
}
