// Who may see and do what. Queries and mutations get their rows from these functions, and don't
// test the user themselves. An export that takes `Staff` is only for wardens.
import calls
import time { Date }
import server/backend { Staff, Tx, User }
import ./model/hut { Hut }
import ./model/lock { Code }
import ./model/trip { Plan, Trip }
import ./roles { Role }
import ./state { State }

pub fn is_warden(user: User) -> Bool { user.role >= Role.warden.rank() }

// Every member may see every hut.
pub fn hut(db: State, id: Str) -> Hut {
  db.huts.get(id) else fail calls.not_found("The club has no such hut.")
}

// To anyone but its party and the wardens, a trip doesn't exist.
pub fn trip(db: State, user: User, id: Str) -> Trip {
  if db.trips.get(id) is some(saved) and (saved.includes(user.id) or is_warden(user)) {
    return saved
  }

  fail calls.not_found("You have no such trip.")
}

pub fn own_trips(db: State, user: User) -> Map<Text, Trip> {
  db.trips.all_with_key(it => it.member, user.id).to_map()
}

// Whether that plan's leader has another trip there on any of its days. A companion isn't asked, so
// being named mustn't stop them.
pub fn leads_another(db: State, plan: Plan, trip_id: Text?, today: Date) -> Bool {
  db.trips.all_with_key(it => it.member, plan.leader_id).to_map().any((id, other) => {
    trip_id != id
      and other.plan.leader_id == plan.leader_id
      and other.is_open(today)
      and other.plan.overlaps(plan)
  })
}

pub fn all_trips(db: State, _: Staff) -> Map<Text, Trip> { db.trips.all().to_map() }

pub fn trips_to(db: State, _: Staff, hut_id: Str) -> Map<Text, Trip> {
  claim every id: Text {
    result.get(id)
      == (if db.trips.row(id)?.plan.hut_id == hut_id { db.trips.row(id) } else { none })
  }

  db.trips.all_with_key(it => it.hut, hut_id).to_map()
}

// Those with a request or a proposal to decide on.
pub fn waiting_trips(db: State, _: Staff, today: Date) -> Map<Text, Trip> {
  db.trips.all_by(it => it.undecided_until).from(today).to_map()
}

pub fn waiting_count(db: State, user: User, today: Date) -> Int {
  if is_warden(user) {
    db.trips.all_by(it => it.undecided_until).from(today).count()
  } else {
    0
  }
}

// Returns why the user may not cancel this trip, or none if they may.
pub fn cancel_refusal(user: User, saved: Trip, today: Date) -> Str? {
  if saved.plan.leader_id != user.id and not is_warden(user) {
    return "Only the trip's leader or a warden can cancel it."
  }

  if not saved.is_open(today) {
    return "That trip is over or is off, so there's nothing to cancel."
  }

  none
}

// Returns why the user may not change this trip's days or party, or none if they may.
pub fn change_refusal(user: User, saved: Trip, today: Date) -> Str? {
  if saved.plan.leader_id != user.id { return "Only the trip's leader can change it." }
  if not saved.is_open(today) {
    return "That trip is over or is off, so it can't be changed."
  }

  none
}

pub fn trip_to_change(db: State, user: User, id: Str, today: Date) -> Trip {
  saved = trip(db, user, id)
  if change_refusal(user, saved, today) is some(reason) { fail calls.forbidden(reason) }
  saved
}

// Returns why the user may not leave this trip, or none if they may.
pub fn leave_refusal(user: User, saved: Trip, today: Date) -> Str? {
  if not saved.plan.companion_ids.has(user.id) { return "Only a companion can leave a trip." }
  match saved.stage(today) {
    :waiting | :upcoming => none
    :under_way => "That trip has begun, so nobody can come off its party."
    else => "That trip is over or is off, so there's nothing to leave."
  }
}

// A code that a party was the last to be given, and their trip's id. To anyone but them and the
// wardens, it doesn't exist.
pub fn code_to_report_on(db: State, tx: Tx, hut_id: Str, number: Int) -> (Code, Text) {
  if db.locks.get(hut_id) is some(saved)
      and saved.codes.get(number) is some(code)
      and code.carrier_id is some(trip_id)
      and db.trips.get(trip_id) is some(carrier)
      and (carrier.includes(tx.user_id) or tx.role >= Role.warden.rank()) {
    return (code, trip_id)
  }

  fail calls.not_found("Your party wasn't given that change, or it has gone to another party.")
}

// The right to see one hut's working codes. Only the two functions below can make one.
pub check Pass {
  pub readonly holder_id: Text,
  pub readonly hut_id: Text,
  pub readonly trip_id: Text,
}

pub fn trip_pass(db: State, user: User, trip_id: Str, today: Date) -> Pass {
  claim succeeds
    == (db.trips.row(trip_id) is some(own)
      and (own.plan.leader_id == user.id or own.plan.companion_ids.has(user.id))
      and own.status == :approved
      and today <= own.plan.last_day)
  claim if succeeds {
    db.trips.row(trip_id)?.plan.hut_id == result.hut_id
      and result.holder_id == user.id
      and result.trip_id == trip_id
  }

  saved = trip(db, user, trip_id)
  if not saved.includes(user.id) { fail calls.not_found("You aren't on that trip.") }
  match saved.stage(today) {
    :upcoming | :under_way => Pass { holder_id: user.id, hut_id: saved.plan.hut_id, trip_id }
    :waiting => fail calls.forbidden("The warden hasn't approved that trip yet.")
    :finished => fail calls.forbidden("That trip is over, so its code is no longer shown.")
    :declined | :canceled | :lapsed => fail calls.forbidden("That trip isn't going ahead.")
  }
}

pub fn warden_pass(db: State, warden: Staff, hut_id: Str) -> Pass {
  _ = hut(db, hut_id)
  Pass { holder_id: warden.id, hut_id, trip_id: state.as_warden }
}
