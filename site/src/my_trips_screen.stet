// The first screen, which has the trips that a member is on.
import icons { Icon }
import ../../src/changes
import ../../src/codes
import ../../src/trips { ShownTrip }
import ./layout { Shell }
import ./skyline { Skyline }
import ./trip_parts { days_of, StageBadge }

view MyTripsScreen() at "/" in Shell {
  live mine = await Server.trips.mine()
  live errands = await Server.changes.mine()
  live out_of_date = await Server.codes.out_of_date()
  live coming = @mine.filter(trip => trip.is_open)
  live earlier = @mine.filter(trip => not trip.is_open).reversed()

  <title>"Your trips"</title>
  <header>
    <h1>"Your trips"</h1>
    <a class="button primary" href="/new-trip"><Icon name={icons.plus}/>"Request a trip"</a>
  </header>
  for trip in @mine {
    name = trip.hut.details.name
    if @errands.first_where(it => it.trip_id == trip.id and it.outcome is :unconfirmed)
        is some(errand) {
      if errand.has_set_out {
        <Reminder trip={trip} link="Say how it went">
          "Did your party change the lock at {name}?"
        </Reminder>
      } else {
        <Reminder trip={trip} link="See what to do">
          "Your party is changing the lock at {name}."
        </Reminder>
      }
    }
    if @out_of_date.has(trip.id) {
      <Reminder trip={trip} link="Look again">
        "The code that you saw for {name} may no longer work."
      </Reminder>
    }
  }
  if @coming.is_empty() {
    <div class="empty">
      <Icon name={icons.footprints}/>
      <p>"You have no trips coming up."</p>
      <a href="/huts">"Find a hut"</a>
    </div>
  }
  <ul class="tiles">
    for trip in @coming { <TripTile trip={trip}/> }
  </ul>
  if not @earlier.is_empty() {
    <section>
      <h2>"Finished or called off"</h2>
      <ul class="list">
        for trip in @earlier {
          <li>
            <div>
              <a href="/trips/{trip.id}">{trip.hut.details.name}</a><small>{days_of(trip)}</small>
            </div>
            <StageBadge stage={trip.stage}/>
          </li>
        }
      </ul>
    </section>
  }
}

view Reminder(trip: ShownTrip, link: Str, children: view()) {
  <div class="card marked reminder">
    <p>children()</p>
    <a class="button" href="/trips/{trip.id}">{link}</a>
  </div>
}

view TripTile(trip: ShownTrip) {
  <li class="card tile">
    <Skyline name={trip.hut.details.name}/>
    <div class="stack">
      <hgroup>
        <h2><a class="covers-tile" href="/trips/{trip.id}">{trip.hut.details.name}</a></h2>
        <p>{days_of(trip)}</p>
      </hgroup>
      <p>{trip.party.join(", ")}</p>
      <footer class="row">
        <StageBadge stage={trip.stage}/>
        <Icon name={icons.arrow_right} class="end muted"/>
      </footer>
    </div>
  </li>
}
