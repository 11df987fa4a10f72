// Putting the register back on the code that's really on the lock.
import calls { Seen }
import time { Date }
import server/backend { Staff, Tx }
import ./access
import ./model/calendar
import ./notices
import ./state { State }
import ./vault

pub type Reason = Text
  where not it.is_blank() and it.char_count() <= 500, "Give a reason, of up to 500 characters."

// `replaced` is the confirmed code's number as the warden saw it, so that an old screen can't
// overrule a newer confirmation.
export mutation correct(
  warden: Staff,
  edit db: State,
  edit tx: Tx,
  hut_id: Text,
  replaced: Seen<Int>,
  number: Int,
  reason: Reason,
) {
  claim succeeds == may_correct(old db, hut_id, replaced.value, number, calendar.day_of(old tx.now))
  claim if succeeds {
    db.locks.row(hut_id) is some(after)
      and after.confirmed() == number
      and vault.digits_of(db, hut_id).get(number)?.size == after.dials
      and after.corrections.last()?.reason == reason
  }

  _ = access.hut(db, hut_id)
  saved = db.lock_of(hut_id)
  replaced.check_unchanged(
    saved.confirmed(),
    message: "Another code has just been confirmed. Check the lock's history first.",
  )
  if not saved.can_correct_to(number, calendar.day_of(tx.now)) {
    fail calls.invalid(
      "Choose a retired code, or one that ended as not set and whose first day has come.",
      field: "number",
    )
  }

  dials = vault.dials_for(warden, db, hut_id, number)
  if saved.unconfirmed() is some(open) and vault.dials_for(warden, db, hut_id, open) != dials {
    fail calls.invalid(
      "That code and the unconfirmed change differ in length. End that change first.",
      field: "number",
    )
  }

  db.locks.put(hut_id, saved.corrected_to(number, dials, tx.user_id, tx.now, reason))
  notices.warn_out_of_date(db, edit tx, hut_id)
}

spec fn may_correct(db: State, hut_id: Str, replaced: Int, number: Int, today: Date) -> Bool {
  saved = db.locks.row(hut_id) else return false
  code = saved.codes.get(number) else return false
  digits = vault.digits_of(db, hut_id)
  db.huts.row(hut_id) is not none
    and replaced == saved.confirmed()
    and not saved.may_open_with(number)
    and code.possible_from <= today
    and every open, other in saved.codes {
      other.outcome() != :unconfirmed or digits.get(open)?.size == digits.get(number)?.size
    }
}
