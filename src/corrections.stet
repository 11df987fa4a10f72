// Putting the register back on the code that's really on the lock.
import calls { Seen }
import time { Date }
import server/backend { Staff, Tx }
import ./access
import ./code_days
import ./model/calendar
import ./model/lock { Code, Lock }
import ./notices
import ./state { State }
import ./vault

pub type Reason = Text
  where not it.is_blank() and it.char_count() <= 500, "Give a reason, of up to 500 characters."

// `replaced` is the confirmed code's number as the warden saw it, so that an old screen can't
// overrule a newer confirmation.
export mutation correct(
  warden: Staff,
  edit db: State,
  edit tx: Tx,
  hut_id: Text,
  replaced: Seen<Int>,
  number: Int,
  reason: Reason,
) {
  claim succeeds == may_correct(old db, hut_id, replaced.value, number, calendar.day_of(old tx.now))
  claim if succeeds {
    db.locks.row(hut_id) is some(after)
      and after.confirmed() == number
      and vault.digits_of(db, hut_id).get(number)?.size == after.dials
      and after.corrections.last()?.reason == reason
  }

  // If a party may have put that code on the lock, parties get it from now on, whoever is out. Only
  // an old screen or an open change of another length can hold that up.
  claim if (old db).huts.row(hut_id) is not none
      and (old db).locks.row(hut_id) is some(before)
      and before.codes.get(number) is some(code)
      and may_have_been_set(old db, code, calendar.day_of(old tx.now))
      and replaced.value == before.confirmed()
      and fits_any_open_change(old db, hut_id, before, number) {
    db.locks.row(hut_id)?.may_open_with(number) == true
  }

  _ = access.hut(db, hut_id)
  saved = db.lock_of(hut_id)
  replaced.check_unchanged(
    saved.confirmed(),
    message: "Another code has just been confirmed. Check the lock's history first.",
  )
  if not can_pick(db, saved, number, calendar.day_of(tx.now)) {
    fail calls.invalid(
      "Choose a retired code, or one that ended as not set and whose first day has come.",
      field: "number",
    )
  }

  dials = vault.dials_for(warden, db, hut_id, number)
  if saved.unconfirmed() is some(open) and vault.dials_for(warden, db, hut_id, open) != dials {
    fail calls.invalid(
      "That code and the unconfirmed change differ in length. End that change first.",
      field: "number",
    )
  }

  db.locks.put(hut_id, saved.corrected_to(number, dials, tx.user_id, tx.now, reason))
  notices.warn_out_of_date(db, edit tx, hut_id)
}

// A retired code's earliest day has always come.
pub fn can_pick(db: State, saved: Lock, number: Int, today: Date) -> Bool {
  code = saved.codes.get(number) else return false
  number != saved.confirmed()
    and code.outcome() != :unconfirmed
    and code_days.earliest_day(db, code) <= today
}

spec fn may_correct(db: State, hut_id: Str, replaced: Int, number: Int, today: Date) -> Bool {
  saved = db.locks.row(hut_id) else return false
  code = saved.codes.get(number) else return false
  db.huts.row(hut_id) is not none
    and replaced == saved.confirmed()
    and not saved.may_open_with(number)
    and (code.change_day <= today or may_have_been_set(db, code, today))
    and fits_any_open_change(db, hut_id, saved, number)
}

// Whether the first day has come of any party that ever had this code to set.
spec fn may_have_been_set(db: State, code: Code, today: Date) -> Bool {
  any trip_id: Text {
    code.progress_for(trip_id) is not none
      and db.trips.row(trip_id) is some(carrier)
      and carrier.plan.first_day <= today
  }
}

spec fn fits_any_open_change(db: State, hut_id: Str, saved: Lock, number: Int) -> Bool {
  digits = vault.digits_of(db, hut_id)
  every open, other in saved.codes {
    other.outcome() != :unconfirmed or digits.get(open)?.size == digits.get(number)?.size
  }
}
