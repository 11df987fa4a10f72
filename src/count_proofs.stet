// Nothing calls these. They prove that no change which the store's rules allow makes the register
// forget that someone knows a code.
import time { Date }
import ./code_days
import ./counts { is_counted, knows_from_a_trip, knows_since }
import ./looks
import ./model/trip { Trip }
import ./state { Look, State }
import ./transitions { Actor }

// Nobody leaves the count while the code that they know may be on the lock, however long it's been.
// The first three requirements are the store's rules for one change. The last two follow from its
// rules: a code is only revealed for an approved trip or handed to one, which never becomes a
// request again, and a trip is canceled on the day that it says.
pub proof fn a_visitor_keeps_counting(
  before: State,
  after: State,
  actor: Actor,
  hut_id: Str,
  number: Int,
  id: Str,
  earlier_day: Date,
) {
  require every trip_id: Text {
    (was, now) = (before.trips.row(trip_id), after.trips.row(trip_id))
    now == was
      or (actor.may_change_trip(was, now)
        and transitions.records_departures(before, trip_id, was, now))
  }

  require every look: Look {
    before.looks.row(look) is none or after.looks.row(look) is not none
  }

  require actor.keeps_lock_history(before.locks.row(hut_id), after.locks.row(hut_id))
    and actor.keeps_corrections(before.locks.row(hut_id), after.locks.row(hut_id))
    and actor.passes_on_in_time(before.locks.row(hut_id), after.locks.row(hut_id))
    and transitions.reverses_no_report(before.locks.row(hut_id), after.locks.row(hut_id))
  require every trip_id: Text {
    if before.trips.row(trip_id) is some(trip) and trip.status == :requested {
      not looks.party_or_leaver_has_seen(before, trip_id, trip, number)
        and before.locks.row(hut_id)?.codes.get(number)?.progress_for(trip_id) is none
    }
  }

  require every trip_id: Text {
    if before.trips.row(trip_id)?.status is some(:canceled(day)) { day <= actor.today }
  }

  claim if earlier_day <= actor.today
      and knows_from_a_trip(id, before, hut_id, number, earlier_day)
      and after.locks.row(hut_id) is some(lock)
      and lock.may_open_with(number) {
    is_counted(id, after, hut_id, actor.today)
  }

  (some(was), some(now)) = (before.locks.row(hut_id), after.locks.row(hut_id)) else return
  (some(old_code), some(new_code)) = (was.codes.get(number), now.codes.get(number)) else return

  // A day that the code may date from stays one, once it has come.
  if old_code.outcome() == :not_set and was.is_contradicted(number) {
    prove new_code.outcome() == :not_set and now.is_contradicted(number)
    prove every trip_id: Text {
      old_code.progress_for(trip_id) is none or new_code.progress_for(trip_id) is not none
    }
  }

  prove every since: Date {
    if since <= actor.today and code_days.may_date_from(before, was, number, since) {
      code_days.may_date_from(after, now, number, since)
    }
  }

  prove code_days.may_date_from(after, now, number, new_code.change_day)
  prove every since: Date {
    if earlier_day <= actor.today and knows_since(id, before, hut_id, number, since, earlier_day) {
      knows_since(
        id,
        after,
        hut_id,
        number,
        if since <= actor.today { since } else { new_code.change_day },
        actor.today,
      )
    }
  }
}

// Those who remain in a party, or join it, know whatever a leaver revealed. The requirements are
// the store's rules for one change.
pub proof fn a_party_forgets_no_code(
  before: State,
  after: State,
  actor: Actor,
  trip_id: Str,
  was: Trip,
  now: Trip,
  number: Int,
) {
  require before.trips.row(trip_id) == was and after.trips.row(trip_id) == now
  require actor.may_change_trip(was, now)
    and transitions.records_departures(before, trip_id, was, now)
  require every look: Look {
    before.looks.row(look) is none or after.looks.row(look) is not none
  }

  claim if before.locks.row(was.plan.hut_id) is some(lock)
      and 0 <= number < lock.codes.size
      and looks.party_or_leaver_has_seen(before, trip_id, was, number) {
    looks.party_or_leaver_has_seen(after, trip_id, now, number)
  }
}
