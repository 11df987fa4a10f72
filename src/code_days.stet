// A code has three days. They only differ once a change has been passed from one party to another.
//
// - `Code.change_day` is when it was or is to be set: the first day of the last party to have it,
//   or the day that a warden gave. Every rule about a change goes by this. Before it, the change
//   can be called off, passed on or moved, a cancellation ends it, and a party that's out can stop
//   it. From then on it can be reported as set, and only a report ends it.
// - `earliest_day` is the first day on which it could have gone on the lock, by any party that had
//   it. From then on, a correction can pick it.
// - `code_since` is the day that the register dates it from, which is one of the other two. The
//   count and the ranking go by this, and a warden's own change can't be before the confirmed
//   code's.
import time { Date }
import ./model/lock { Code, Lock }
import ./state { State }

// The earliest first day of the parties that have had this code to set, as their trips now stand. A
// party may not have heard that it was passed on.
pub fn earliest_day(db: State, code: Code) -> Date {
  claim every day: Date {
    (result <= day)
      == (code.change_day <= day or any id: Text {
        code.progress_for(id) is not none
          and db.trips.row(id) is some(carrier)
          and carrier.plan.first_day <= day
      })
  }

  first_days = code.carrier_ids().filter_map(id => db.trips.get(id)?.plan.first_day)
  min(code.change_day, first_days.min() else code.change_day)
}

// This is its change day, unless a correction found it on the lock after it ended as not set. Any
// party that had it may then have put it there.
pub fn code_since(db: State, saved: Lock, number: Int) -> Date {
  claim may_date_from(db, saved, number, result)
  claim every day: Date {
    if may_date_from(db, saved, number, day) { result <= day }
  }

  code = saved.codes[number]
  if code.outcome() == :not_set and saved.is_contradicted(number) {
    earliest_day(db, code)
  } else {
    code.change_day
  }
}

// Whether the register takes it that the code may have gone on the lock on that day.
pub spec fn may_date_from(db: State, saved: Lock, number: Int, day: Date) -> Bool {
  code = saved.codes.get(number) else return false
  was_found = code.outcome() == :not_set and saved.corrections.any(it => it.number == number)
  day == code.change_day
    or (was_found and any id: Text {
      code.progress_for(id) is not none and db.trips.row(id)?.plan.first_day == day
    })
}
