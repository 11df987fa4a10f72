// Changing a hut's combination. The warden hands a new one to a party, who say how it went.
import calls { Seen }
import time { Date }
import server/backend { Now, Staff, Tx, User }
import ../share/days
import ./access
import ./account
import ./code_days
import ./lockout
import ./looks
import ./model/calendar
import ./model/combination { Combination }
import ./model/hut { Note }
import ./model/lock { Code, Entry, Lock, Outcome, Progress }
import ./model/trip { Trip }
import ./notices
import ./roles { Role }
import ./state { State }
import ./vault

// A change that a party has been given. `number` is the new code's.
pub data Errand {
  key trip_id: Text,
  hut_id: Text,
  number: Int,
  outcome: Progress,
  has_set_out: Bool,
  is_contradicted: Bool = false,  // by a correction
}

// The latest change that each of the user's parties has been given.
export query mine(user: User, now: Now, db: State) -> List<Errand> {
  var errands = List<Errand>()
  for trip_id, trip in access.own_trips(db, user) {
    saved = db.lock_of(trip.plan.hut_id)
    (number, outcome) = saved.last_handed_to(trip_id) else continue
    errands.push(Errand {
      trip_id,
      hut_id: trip.plan.hut_id,
      number,
      outcome,
      has_set_out: trip.plan.first_day <= calendar.day_of(now),
      is_contradicted: saved.is_contradicted(number),
    })
  }

  errands
}

export mutation hand_out(
  warden: Staff,
  edit db: State,
  edit tx: Tx,
  trip_id: Text,
  combination: Combination,
) {
  claim if warden.role >= Role.warden.rank() {
    succeeds == may_hand_out(old db, trip_id, combination, calendar.day_of(old tx.now))
  }

  claim if succeeds and db.trips.row(trip_id) is some(carrier) {
    code_added(old db, db, carrier.plan.hut_id, combination) is some(added)
      and added.carrier_id == trip_id
      and added.outcome() == :unconfirmed
  }

  trip = access.trip(db, User.of_staff(warden), trip_id)
  check_can_carry(db, warden, trip_id, trip, calendar.day_of(tx.now))

  dials = db.lock_of(trip.plan.hut_id).dials
  if combination.size != dials {
    fail calls.invalid(
      "This padlock has {dials} dials, so enter {dials} digits.",
      field: "combination",
    )
  }

  code = Code {
    carrier_id: trip_id,
    change_day: trip.plan.first_day,
    latest: entry(tx, :unconfirmed),
  }

  add_code(warden, edit db, tx, trip.plan.hut_id, code, combination)
  notices.tell_party(db, edit tx, trip_id, :carrying)
  notices.warn_out_of_date(db, edit tx, trip.plan.hut_id)
}

// Gives an unconfirmed change to another party, with the same digits. `revision` is the code's as
// the warden saw it.
export mutation pass_on(
  warden: Staff,
  edit db: State,
  edit tx: Tx,
  hut_id: Text,
  number: Int,
  revision: Seen<Int>,
  trip_id: Text,
) {
  claim if old tx.role >= Role.warden.rank() and warden.role >= Role.warden.rank() {
    succeeds
      == may_pass_on(old db, hut_id, number, revision.value, trip_id, calendar.day_of(old tx.now))
  }

  claim if succeeds {
    (old db).locks.row(hut_id)?.codes.get(number) is some(was)
      and db.locks.row(hut_id)?.codes.get(number) is some(now)
      and now.carrier_id == trip_id
      and now.outcome() == :unconfirmed
      and db.trips.row(trip_id)?.plan.first_day == now.change_day
      and now.earlier == was.earlier + [was.latest]
      and now.latest.at == old tx.now
  }

  // From its change day a code stays with its party, so no other can hand it back.
  claim if succeeds {
    (old db).locks.row(hut_id) is some(saved) and every other, code in saved.codes {
      calendar.day_of(old tx.now) < code.change_day
        or db.locks.row(hut_id)?.codes.get(other) == code
    }
  }

  // The same digits may be on the lock, so whoever reveals the codes from now on gets the same.
  claim (old db).locks.row(hut_id)?.working() == db.locks.row(hut_id)?.working()
    and vault.digits_of(db, hut_id) == vault.digits_of(old db, hut_id)

  (code, from_id) = access.code_to_report_on(db, tx, hut_id, number)
  if code.outcome() != :unconfirmed {
    fail calls.invalid("That change has ended, so it can't be passed on.")
  }

  revision.check_unchanged(
    code.revision(),
    message: "That change has since been passed on or reopened. Close this, and look at it again.",
  )

  // The next party could hand it back, which would drop a code that this one may have set.
  today = calendar.day_of(tx.now)
  if code.change_day <= today {
    fail calls.invalid("The party may have set out, so this change now needs a report.")
  }

  trip = access.trip(db, User.of_staff(warden), trip_id)
  if trip_id == from_id {
    fail calls.invalid("That party already has this change.", field: "trip_id")
  }

  if trip.plan.hut_id != hut_id {
    fail calls.invalid("Choose a party that's going to this hut.", field: "trip_id")
  }

  check_can_carry(db, warden, trip_id, trip, today)
  passed = db.lock_of(hut_id).passed_to(trip_id, trip.plan.first_day, tx.user_id, tx.now)
    else panic("the change is unconfirmed")
  db.locks.put(hut_id, passed)
  notices.tell_party(db, edit tx, from_id, :passed_on)
  notices.tell_party(db, edit tx, trip_id, :carrying)
}

// Fails unless that trip's party can be given a change.
fn check_can_carry(db: State, warden: Staff, trip_id: Str, trip: Trip, today: Date) {
  if not trip.can_take_change(today) {
    fail calls.invalid("Choose a party that's approved, and has yet to set out.", field: "trip_id")
  }

  lockout.check(db, warden, :chosen, trip.plan.hut_id, trip_id, trip.plan.first_day, today)
}

// For a combination that the warden set themselves, perhaps on a new padlock.
export mutation record_own(
  warden: Staff,
  edit db: State,
  edit tx: Tx,
  hut_id: Text,
  combination: Combination,
  day: Date,
) {
  claim if succeeds {
    code_added(old db, db, hut_id, combination) is some(added)
      and added.change_day == day
      and added.outcome() == :set
  }

  _ = access.hut(db, hut_id)
  if calendar.day_of(tx.now) < day {
    fail calls.invalid("Record a change only once it has been made.", field: "day")
  }

  saved = db.lock_of(hut_id)
  last_change = code_days.code_since(db, saved, saved.confirmed())
  if day < last_change {
    fail calls.invalid("The hut has a later code, from {days.day(last_change)}.", field: "day")
  }

  code = Code { carrier_id: none, change_day: day, latest: entry(tx, :set) }
  add_code(warden, edit db, tx, hut_id, code, combination)
  notices.warn_out_of_date(db, edit tx, hut_id)
}

// A report names the code's number, so that one from an old screen can't settle a later change.
export mutation report(
  user: User,
  edit db: State,
  edit tx: Tx,
  hut_id: Text,
  number: Int,
  was_set: Bool,
  note: Note,
) {
  claim if succeeds {
    outcome_of(old db, hut_id, number) == some(:unconfirmed)
      and outcome_of(db, hut_id, number) == some(if was_set { :set } else { :not_set })
  }

  claim if succeeds {
    latest_entry(db, hut_id, number) is some(said)
      and said.note == note
      and said.author_id == old tx.user_id
  }

  claim if succeeds and was_set and user.role < Role.warden.rank() {
    db.locks.row(hut_id) is some(saved)
      and saved.codes.get(number) is some(reported)
      and reported.carrier_id is some(id)
      and looks.current_party_has_seen(db, id, number)
  }

  (code, trip_id) = access.code_to_report_on(db, tx, hut_id, number)
  if code.outcome() != :unconfirmed {
    name = account.name_of(db, code.latest.author_id)
    verb = if code.outcome() == :set { "was" } else { "wasn't" }
    fail calls.invalid(
      "{name} has already said that it {verb} set. If that's wrong, tell a warden now."
    )
  }

  if was_set and calendar.day_of(tx.now) < code.change_day {
    fail calls.invalid("It can't have been set, since the trip hasn't begun.")
  }

  // A wrong yes would lock the next party out. Only a warden can know of a code given by phone.
  if was_set
      and not looks.current_party_has_seen(db, trip_id, number)
      and not access.is_warden(user) {
    fail calls.invalid(
      "Nobody in your party has seen the new code. If you did set it, tell the warden."
    )
  }

  add_entry(edit db, edit tx, hut_id, if was_set { :set } else { :not_set }, note: note)
}

// A party hands a change back, or a warden takes it back. Unlike a report, that says nothing of
// what's on the padlock.
export mutation call_off(
  user: User,
  edit db: State,
  edit tx: Tx,
  hut_id: Text,
  number: Int,
  note: Note,
) {
  // However old the caller's screen is, this drops no code that its party may have set.
  claim if succeeds {
    (old db).locks.row(hut_id) is some(saved)
      and saved.codes.get(number) is some(dropped)
      and calendar.day_of(old tx.now) < dropped.change_day
  }

  claim succeeds == may_call_off(old db, old tx, hut_id, number)
  claim if succeeds { outcome_of(db, hut_id, number) == some(:not_set) }

  (code, _) = access.code_to_report_on(db, tx, hut_id, number)
  if code.outcome() == :unconfirmed and code.change_day <= calendar.day_of(tx.now) {
    fail calls.invalid("The party may have set out, so this change now needs a report.")
  }

  report(user, edit db, edit tx, hut_id, number, false, note)
}

// For a report that may be wrong. Parties have to look again, and get both codes until there's
// another.
export mutation reopen(warden: Staff, edit db: State, edit tx: Tx, hut_id: Text, number: Int) {
  claim if old tx.role >= Role.warden.rank() {
    succeeds == may_reopen(old db, hut_id, number, calendar.day_of(old tx.now))
  }

  claim if succeeds { outcome_of(db, hut_id, number) == some(:unconfirmed) }

  (code, trip_id) = access.code_to_report_on(db, tx, hut_id, number)
  today = calendar.day_of(tx.now)
  if why_reopening_is_not_offered(db, db.lock_of(hut_id), number, today) is some(reason) {
    fail calls.invalid(reason)
  }

  if code.outcome() == :unconfirmed { return }

  // This sends a party that's yet to set out to change the lock, just as a hand-out does.
  if today < code.change_day {
    lockout.check(db, warden, :reopened, hut_id, trip_id, code.change_day, today)
  }

  add_entry(edit db, edit tx, hut_id, :unconfirmed)
  notices.warn_out_of_date(db, edit tx, hut_id)
}

// Whether to offer "Reopen" for the hut's newest change. A party that's out doesn't hide it, so
// that a warden who tries is told who that is.
pub fn offers_reopening(db: State, saved: Lock, today: Date) -> Bool {
  why_reopening_is_not_offered(db, saved, saved.newest(), today) is none
}

fn why_reopening_is_not_offered(db: State, saved: Lock, number: Int, today: Date) -> Text? {
  if number != saved.newest() { return "The hut has been given another combination since." }
  if saved.is_overruled(number) { return "The register has been corrected since that report." }

  code = saved.codes[number]
  if today < code.change_day and db.carrier_of(code)?.status != some(:approved) {
    first_day = days.day(code.change_day)
    return "That trip is canceled, so its change can't be reopened until {first_day}."
  }

  none
}

fn entry(tx: Tx, outcome: Outcome, note: Note = "") -> Entry {
  Entry { outcome, author_id: tx.user_id, at: tx.now, note }
}

fn add_code(warden: Staff, edit db: State, tx: Tx, hut_id: Str, code: Code, digits: Combination) {
  claim if succeeds { code_added(old db, db, hut_id, digits) == code }
  claim if fails and (old db).locks.row(hut_id) is some(saved) {
    saved.unconfirmed() is not none or vault.digits_of(old db, hut_id).has(digits)
  }

  changed = db.lock_of(hut_id).with_code(code, digits.size)
    else fail calls.invalid("This hut already has an unconfirmed change. Say how that went first.")

  vault.add(warden, edit db, tx, hut_id, digits)
  db.locks.put(hut_id, changed)
}

// The party may have the new code on paper, so they're told whenever their change goes off or on.
pub fn add_entry(edit db: State, edit tx: Tx, hut_id: Str, outcome: Outcome, note: Note = "") {
  saved = db.lock_of(hut_id)
  code = saved.codes[saved.newest()]
  changed = saved.with_entry(entry(tx, outcome, note: note)) else panic("a party was to set it")
  db.locks.put(hut_id, changed)

  trip_id = code.carrier_id else panic("a party was to set it")
  if outcome == :not_set {
    notices.tell_party(db, edit tx, trip_id, :called_off)
  } else if code.outcome() == :not_set {
    notices.tell_party(db, edit tx, trip_id, :carrying)
  }
}

spec fn may_hand_out(db: State, trip_id: Str, digits: Combination, today: Date) -> Bool {
  carrier = db.trips.row(trip_id) else return false
  saved = db.locks.row(carrier.plan.hut_id) else return false
  carrier.status == :approved
    and today <= carrier.plan.first_day
    and not lockout.is_another_party_out(
      db, trip_id, carrier.plan.hut_id, carrier.plan.first_day, today,
    )
    and saved.dials == digits.size
    and saved.codes.all(code => code.outcome() != :unconfirmed)
    and not vault.digits_of(db, carrier.plan.hut_id).has(digits)
}

spec fn may_pass_on(
  db: State,
  hut_id: Str,
  number: Int,
  revision: Int,
  trip_id: Str,
  today: Date,
) -> Bool {
  saved = db.locks.row(hut_id) else return false
  code = saved.codes.get(number) else return false
  from_id = code.carrier_id else return false
  next = db.trips.row(trip_id) else return false
  db.trips.row(from_id) is not none
    and code.outcome() == :unconfirmed
    and code.earlier.size == revision
    and today < code.change_day
    and from_id != trip_id
    and next.plan.hut_id == hut_id
    and next.status == :approved
    and today <= next.plan.first_day
    and not lockout.is_another_party_out(db, trip_id, hut_id, next.plan.first_day, today)
}

spec fn may_call_off(db: State, tx: Tx, hut_id: Str, number: Int) -> Bool {
  saved = db.locks.row(hut_id) else return false
  code = saved.codes.get(number) else return false
  trip_id = code.carrier_id else return false
  carrier = db.trips.row(trip_id) else return false
  (carrier.includes(tx.user_id) or tx.role >= Role.warden.rank())
    and code.outcome() == :unconfirmed
    and calendar.day_of(tx.now) < code.change_day
}

spec fn may_reopen(db: State, hut_id: Str, number: Int, today: Date) -> Bool {
  saved = db.locks.row(hut_id) else return false
  code = saved.codes.get(number) else return false
  trip_id = code.carrier_id else return false
  carrier = db.trips.row(trip_id) else return false
  number == saved.codes.size - 1
    and saved.corrections.all(correction => correction.overruled <= number)
    and (carrier.status == :approved or code.change_day <= today)
    and (code.outcome() == :unconfirmed
      or code.change_day <= today
      or not lockout.is_another_party_out(db, trip_id, hut_id, code.change_day, today))
}

// The one code that the hut has gained, if it has those digits and the others are as they were. The
// padlock has to have a dial for each digit, since the next combination is checked against that.
spec fn code_added(before: State, after: State, hut_id: Str, digits: Combination) -> Code? {
  was = try before.locks.row(hut_id)
  now = try after.locks.row(hut_id)
  added = try now.codes.last()
  has_digits = vault.digits_of(after, hut_id) == vault.digits_of(before, hut_id) + [digits]
  if has_digits and now.dials == digits.size and now.codes == was.codes + [added] {
    added
  } else {
    none
  }
}

spec fn latest_entry(db: State, hut_id: Str, number: Int) -> Entry? {
  saved = try db.locks.row(hut_id)
  saved.codes.get(number)?.latest
}

spec fn outcome_of(db: State, hut_id: Str, number: Int) -> Outcome? {
  latest_entry(db, hut_id, number)?.outcome
}
