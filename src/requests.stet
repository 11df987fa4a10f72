// The warden's side of trips: deciding on requests, and looking through all that there have been.
import calls { Seen }
import fields
import time { Date }
import server/backend { Now, Staff, Tx, User }
import ./access
import ./amendments { Difference }
import ./model/calendar
import ./model/hut { Note }
import ./model/trip { Stage, Trip }
import ./notices
import ./roles { Role }
import ./state { State }
import ./trips { ShownTrip }

// A request, or a proposal for an approved trip.
pub data Waiting {
  trip: ShownTrip,  // as it would be if this were approved
  proposal: Difference?,
  others: Int,  // How many people outside its party are approved for that hut on its busiest day.
}

// The soonest trip comes first.
export query waiting(warden: Staff, now: Now, db: State) -> List<Waiting> {
  (user, today) = (User.of_staff(warden), calendar.day_of(now))

  // There may be thousands of requests, so each hut's trips are read just once.
  approved = Map.of(db.huts.all().keys(), hut_id => {
    var at_hut = access.trips_to(db, warden, hut_id)
    at_hut.retain((_, trip) => trip.status == :approved)
    (copy hut_id, at_hut)
  })

  listed = access.waiting_trips(db, warden, today).map((id, trip) => {
    wanted = Trip { ..trip, plan: trip.plan.with_terms(trip.proposal else trip.plan.terms()) }
    at_hut = approved.get(trip.plan.hut_id) else panic("a hut is never removed")
    Waiting {
      trip: trips.shown(db, user, id, wanted, today),
      proposal: amendments.proposed(db, trip, today),
      others: most_others(id, wanted, at_hut),
    }
  })

  listed.sorted_by(it => it.trip.first_day)
}

// This is for the badge that every screen has, so a member gets 0 and not a refusal.
export query waiting_count(user: User, now: Now, db: State) -> Int {
  claim if user.role < Role.warden.rank() { succeeds and result == 0 }

  access.waiting_count(db, user, calendar.day_of(now))
}

// A hut is at its busiest on a day when someone arrives. `wanted` takes the place of the trip with
// that id.
fn most_others(id: Str, wanted: Trip, at_hut: Map<Text, Trip>) -> Int {
  var sharing = List<Trip>()
  for other_id, other in at_hut {
    if other.status == :approved and other.plan.overlaps(wanted.plan) and other_id != id {
      sharing.push(other)
    }
  }

  arrivals = sharing.map(it => max(it.plan.first_day, wanted.plan.first_day))
  arrivals.map(day => others_on(day, wanted, sharing)).max() else 0
}

// Someone can be in more than one party.
fn others_on(day: Date, wanted: Trip, approved: [Trip]) -> Int {
  there = approved.filter(it => it.plan.first_day <= day <= it.plan.last_day)
  Set.of(there.flat_map(it => it.party()).filter(id => not wanted.includes(id))).size
}

pub type Decision = approve | decline

// `revision` is the trip's as the warden saw it.
export mutation decide(
  warden: Staff,
  edit db: State,
  edit tx: Tx,
  id: Text,
  revision: Seen<Int>,
  decision: Decision,
  reply: Note,
) {
  claim if succeeds { (old db).trips.row(id)?.revision == revision.value }

  var trip = access.trip(db, User.of_staff(warden), id)
  if why_too_late(trip.stage(calendar.day_of(tx.now))) is some(reason) {
    fail calls.invalid(reason)
  }

  revision.check_unchanged(trip.revision, message: "That request has changed. Look at it again.")
  if decision is :approve and access.hut(db, trip.plan.hut_id).is_closed {
    fail calls.invalid("That hut is closed to new trips. Open it first.")
  }

  trip.status = if decision is :approve { :approved } else { :declined }
  trip.reply = reply
  db.trips.put(id, trip)
  notices.tell_party(db, edit tx, id, if decision is :approve { :approved } else { :declined })
}

table why_too_late(stage: Stage) -> Str? {
  :waiting                             => none
  :upcoming or :under_way or :finished => "That trip has already been approved."
  :declined                            => "That trip has already been declined."
  :canceled                            => "That trip has been canceled."
  :lapsed                              => "That trip's days have passed."
}

pub data TripRow { id: Text, hut: Text, first_day: Date, last_day: Date, party: Text, stage: Stage }

pub TripRow is fields.Fields

export query all_trips(warden: Staff, now: Now, db: State) -> List<TripRow> {
  today = calendar.day_of(now)
  access.all_trips(db, warden).map((id, trip) => TripRow {
    id,
    hut: access.hut(db, trip.plan.hut_id).details.name,
    first_day: trip.plan.first_day,
    last_day: trip.plan.last_day,
    party: trips.party_names(db, trip).join(", "),
    stage: trip.stage(today),
  })
}
