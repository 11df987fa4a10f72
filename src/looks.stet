// Who has looked at a hut's codes, and which parties need to look again. vault.stet records the
// looks.
//
// A *leaver* is someone who has come off a party. They may have told it what they saw, so their
// look can put it out of date. But that isn't certain, so their look can't make it ready.
import ./model/lock { Lock }
import ./model/trip { Trip }
import ./state { State }

// Whether anyone who's still in a party has revealed that code for their trip.
pub fn current_party_has_seen(db: State, trip_id: Str, number: Int) -> Bool {
  claim result
    == (db.trips.row(trip_id) is some(own)
      and any id in [own.plan.leader_id] + own.plan.companion_ids {
        db.looks.row((own.plan.hut_id, number, id, trip_id)) is not none
      })

  trip = db.trips.get(trip_id) else return false
  trip.party().any(member_id => db.looks.has((trip.plan.hut_id, number, member_id, trip_id)))
}

// The same, but counting its leavers too. A party is taken to know every such code.
pub fn party_or_leaver_has_seen(db: State, trip_id: Str, trip: Trip, number: Int) -> Bool {
  current_party_has_seen(db, trip_id, number) or trip.departures.any(it => it.known.has(number))
}

// Whether someone has looked since the last correction or reopening. It's true if there's been
// none.
pub fn has_rechecked(db: State, hut_id: Str, lock: Lock, member_id: Str, trip_id: Str) -> Bool {
  lock.recalls() == 0 or db.rechecks.has((hut_id, lock.recalls(), member_id, trip_id))
}

pub type Readiness = not_looked | out_of_date | ready

pub fn readiness(db: State, trip_id: Str, trip: Trip) -> Readiness {
  // A party that was shown a code is warned while it lacks one that may be on the lock, whoever in
  // it looked.
  claim if db.locks.row(trip.plan.hut_id) is some(saved)
      and (any number in 0..saved.codes.size {
        party_or_leaver_has_seen(db, trip_id, trip, number)
      })
      and not knows_all_it_needs(db, saved, trip_id, trip) {
    result == :out_of_date
  }

  // It's up to date exactly when those still in it have seen each working code, and one of them has
  // looked since any correction or reopening.
  claim db.locks.row(trip.plan.hut_id) is some(saved)
    and (result == :ready)
      == (trip.party().any(id => has_rechecked(db, trip.plan.hut_id, saved, id, trip_id))
        and every number: Int {
          if saved.may_open_with(number) { current_party_has_seen(db, trip_id, number) }
        })

  (hut_id, lock) = (trip.plan.hut_id, db.lock_of(trip.plan.hut_id))
  as_it_is = readiness_of_group(
    lock,
    trip.party().any(id => has_rechecked(db, hut_id, lock, id, trip_id)),
    number => current_party_has_seen(db, trip_id, number),
  )
  if as_it_is is not :not_looked or trip.departures.is_empty() { return as_it_is }

  everyone = trip.party() + trip.departures.map(it => copy it.member_id)
  with_leavers = readiness_of_group(
    lock,
    everyone.any(id => has_rechecked(db, hut_id, lock, id, trip_id)),
    number => party_or_leaver_has_seen(db, trip_id, trip, number),
  )
  if with_leavers is :out_of_date { :out_of_date } else { :not_looked }
}

// How some people stand, given whether any of them has rechecked, and which codes they've seen.
fn readiness_of_group(lock: Lock, any_rechecked: Bool, has_seen: fn(Int) -> Bool) -> Readiness {
  if any_rechecked and lock.working().all(has_seen) { return :ready }
  if any number in 0..lock.codes.size { has_seen(number) } { :out_of_date } else { :not_looked }
}

// This counts the leavers' looks.
spec fn knows_all_it_needs(db: State, saved: Lock, trip_id: Str, trip: Trip) -> Bool {
  any_rechecked = any id: Text {
    (trip.includes(id) or trip.departures.any(it => it.member_id == id))
      and has_rechecked(db, trip.plan.hut_id, saved, id, trip_id)
  }

  any_rechecked and every number: Int {
    if saved.may_open_with(number) { party_or_leaver_has_seen(db, trip_id, trip, number) }
  }
}
