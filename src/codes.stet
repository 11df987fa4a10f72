// Revealing a hut's codes. A mutation records the look, and only then does a query give the digits.
import time { Date }
import server/backend { Now, Staff, Tx, User }
import ./access { Pass }
import ./model/calendar
import ./model/lock { Recalls }
import ./state { as_warden, State }
import ./vault

pub type Codes =
  | hidden
  | out_of_date  // They've looked before, but there has since been a new code or a recall.
  | one(digits: Text)
  | both(old_digits: Text, new_digits: Text)

// This is none if the user may not reveal the codes for this trip.
export query for_trip(user: User, now: Now, db: State, id: Text) -> Codes? {
  claim (succeeds and result is not none) == is_own_trip_on(db, user.id, id, calendar.day_of(now))
  claim if succeeds and result is some(reply) and db.trips.row(id) is some(own) {
    is_due(reply, db, own.plan.hut_id, user.id, id)
      and has_just_working_codes(reply, db, own.plan.hut_id)
  }

  _ = access.trip(db, user, id)
  pass = access.trip_pass(db, user, id, calendar.day_of(now)) catch _ { return none }
  codes_for(db, pass)
}

// The ids of the trips for which the user has to look again.
export query out_of_date(user: User, now: Now, db: State) -> List<Text> {
  claim succeeds and every id: Text {
    result.has(id)
      == (is_own_trip_on(db, user.id, id, calendar.day_of(now))
        and db.trips.row(id) is some(own)
        and is_due(:out_of_date, db, own.plan.hut_id, user.id, id))
  }

  access.own_trips(db, user).keys().filter(id => for_trip(user, now, db, id) == some(:out_of_date))
}

export mutation reveal_for_trip(user: User, edit db: State, edit tx: Tx, id: Text) {
  pass = access.trip_pass(db, user, id, calendar.day_of(tx.now))
  vault.record_look(edit db, tx, pass)
}

export query for_warden(warden: Staff, db: State, hut_id: Text) -> Codes {
  claim succeeds == (db.huts.row(hut_id) is not none)
  claim if succeeds {
    is_due(result, db, hut_id, warden.id, as_warden) and has_just_working_codes(result, db, hut_id)
  }

  codes_for(db, access.warden_pass(db, warden, hut_id))
}

export mutation reveal_for_warden(warden: Staff, edit db: State, edit tx: Tx, hut_id: Text) {
  pass = access.warden_pass(db, warden, hut_id)
  vault.record_look(edit db, tx, pass)
}

fn codes_for(db: State, pass: Pass) -> Codes {
  if vault.working_digits(db, pass) is some(digits) {
    return if digits.size == 1 { :one(digits[0]) } else { :both(digits[0], digits[1]) }
  }

  for number in 0..db.lock_of(pass.hut_id).codes.size {
    if vault.has_looked(db, pass, number) { return :out_of_date }
  }

  :hidden
}

spec fn is_own_trip_on(db: State, member_id: Str, trip_id: Str, today: Date) -> Bool {
  db.trips.row(trip_id) is some(own)
    and (own.plan.leader_id == member_id or own.plan.companion_ids.has(member_id))
    and own.status == :approved
    and today <= own.plan.last_day
}

// Whether this is the reply for someone who may see that hut's codes.
spec fn is_due(reply: Codes, db: State, hut_id: Str, member_id: Str, trip_id: Str) -> Bool {
  saved = db.locks.row(hut_id) else return false
  all_digits = vault.digits_of(db, hut_id)
  has_seen_all = every number: Int {
    if saved.may_open_with(number) {
      db.looks.row((hut_id, number, member_id, trip_id)) is not none
    }
  }

  recalls = saved.corrections.size + saved.reopenings.size
  is_up_to_date = has_seen_all
    and (recalls == 0
      or db.rechecks.row((hut_id, Recalls(recalls), member_id, trip_id)) is not none)
  has_seen_any = any number in 0..saved.codes.size {
    db.looks.row((hut_id, number, member_id, trip_id)) is not none
  }

  match reply {
    :hidden => not has_seen_any
    :out_of_date => has_seen_any and not is_up_to_date
    :one(digits) => is_up_to_date
      and saved.codes.all(code => code.latest.outcome != :unconfirmed)
      and all_digits.get(saved.confirmed()) == digits
    :both(old_digits, new_digits) => is_up_to_date
      and saved.codes.last()?.latest.outcome == some(:unconfirmed)
      and all_digits.get(saved.confirmed()) == old_digits
      and all_digits.get(saved.codes.size - 1) == new_digits
  }
}

// Nobody walks in without a combination that may be on the lock, and nobody learns one that has
// been retired, or was never set.
spec fn has_just_working_codes(reply: Codes, db: State, hut_id: Str) -> Bool {
  saved = db.locks.row(hut_id) else return false
  every number, digits in vault.digits_of(db, hut_id) {
    match reply {
      :hidden | :out_of_date => true
      :one(only) => (digits == only) == saved.may_open_with(number)
      :both(first, second) => (digits == first or digits == second) == saved.may_open_with(number)
    }
  }
}
