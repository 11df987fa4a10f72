// What becomes of a party's lock changes when its trip is canceled, or its first day moves.
import time { Date }
import server/backend { Staff, Tx }
import ./changes
import ./lockout
import ./model/calendar
import ./state { State }

// A party that never set out can't have changed the lock, so another can be given the job. After
// that they may have, and the change waits for a report.
pub fn on_trip_canceled(edit db: State, edit tx: Tx, hut_id: Str, trip_id: Str) {
  saved = db.lock_of(hut_id)
  code = saved.codes[saved.unconfirmed() else return]
  if code.carrier_id == Text(trip_id) and calendar.day_of(tx.now) < code.change_day {
    changes.add_entry(edit db, edit tx, hut_id, :not_set, note: "The trip was canceled.")
  }
}

// A party keeps its changes when its first day moves, which can only be before they set out. For an
// unconfirmed one, that's like handing it out for the new day.
pub fn on_trip_moved(
  warden: Staff,
  edit db: State,
  hut_id: Str,
  trip_id: Str,
  first_day: Date,
  today: Date,
) {
  proved require today <= first_day

  saved = db.lock_of(hut_id)
  handed = saved.codes.filter(code => code.carrier_id == Text(trip_id))
  if handed.is_empty() { return }
  if handed.any(code => code.change_day <= today or code.outcome() == :set) {
    panic("a party that hasn't set out can't have changed the lock")
  }

  if handed.any(code => code.outcome() == :unconfirmed) {
    lockout.check(db, warden, :moved, hut_id, trip_id, first_day, today)
  }

  db.locks.put(hut_id, saved.with_first_day(trip_id, first_day))
}
