// Revealing a hut's codes. A mutation records the look, and only then does a query give the digits.
import server/backend { Now, Staff, Tx, User }
import ./access { Pass }
import ./model/calendar
import ./state { State }
import ./vault

pub type Codes =
  | hidden
  | out_of_date  // They've looked before, but there's now a working code that they haven't seen.
  | one(digits: Text)
  | both(old_digits: Text, new_digits: Text)

// This is none if the user may not reveal the codes for this trip.
export query for_trip(user: User, now: Now, db: State, id: Text) -> Codes? {
  _ = access.trip(db, user, id)
  pass = access.trip_pass(db, user, id, calendar.day_of(now)) catch _ { return none }
  codes_for(db, pass)
}

// The ids of the trips for which the user has to look again.
export query out_of_date(user: User, now: Now, db: State) -> List<Text> {
  access.own_trips(db, user).keys().filter(id => for_trip(user, now, db, id) == some(:out_of_date))
}

export mutation reveal_for_trip(user: User, edit db: State, edit tx: Tx, id: Text) {
  pass = access.trip_pass(db, user, id, calendar.day_of(tx.now))
  vault.record_look(edit db, tx, pass)
}

export query for_warden(warden: Staff, db: State, hut_id: Text) -> Codes {
  codes_for(db, access.warden_pass(db, warden, hut_id))
}

export mutation reveal_for_warden(warden: Staff, edit db: State, edit tx: Tx, hut_id: Text) {
  pass = access.warden_pass(db, warden, hut_id)
  vault.record_look(edit db, tx, pass)
}

fn codes_for(db: State, pass: Pass) -> Codes {
  if vault.working_digits(db, pass) is some(digits) {
    return if digits.size == 1 { :one(digits[0]) } else { :both(digits[0], digits[1]) }
  }

  for number in 0..db.lock_of(pass.hut_id).codes.size {
    if vault.has_looked(db, pass, number) { return :out_of_date }
  }

  :hidden
}
