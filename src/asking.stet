// The rules for asking, which a new trip and a change to one both have to meet. Each function here
// fails with the first reason that it finds, so the order of its checks is what a member is told.
import calls
import time { Date }
import server/backend { Tx }
import ../share/days
import ./access
import ./model/calendar
import ./model/hut { Note }
import ./model/trip { Plan, Terms, Trip }
import ./state { State }

// The two forms send a `Request` and a `Wanted`, which are saved as a `Plan` and `Terms` once
// they've been checked. The saved types can't hold a trip that ends before it begins. A form has
// to, so that it gets this file's reason for that, beside its field and in its turn.
pub data Request {
  hut_id: Text,
  first_day: Date,
  last_day: Date,
  companion_ids: List<Text> = [],
  note: Note = "",
}

pub data Wanted { first_day: Date, last_day: Date, companion_ids: List<Text> }

pub fn Wanted.new(terms: Terms) -> Wanted {
  Terms { first_day, last_day, companion_ids } = terms
  Wanted { first_day, last_day, companion_ids }
}

// A trip that's already saved may exceed these, so they aren't on `Plan`.
const max_days = 21
const max_days_ahead = 365

// For a new trip, which the caller is to lead.
pub fn checked_plan(db: State, tx: Tx, request: Request) -> Plan {
  Request { hut_id, first_day, last_day, companion_ids, note } = request
  today = calendar.day_of(tx.now)
  if access.hut(db, hut_id).is_closed { fail calls.invalid(hut_is_closed, field: "hut_id") }
  check_not_past(first_day, today)
  check_limits(first_day, last_day, today)
  check_companions(tx, tx.user_id, companion_ids)
  plan = Plan { hut_id, leader_id: tx.user_id, companion_ids, first_day, last_day, note }
  check_no_clash(db, tx, plan)
  plan
}

// For a change to `trip`, which has that id.
pub fn checked_terms(db: State, tx: Tx, id: Str, trip: Trip, wanted: Wanted) -> Terms {
  Wanted { first_day, last_day, companion_ids } = wanted
  (standing, today) = (trip.plan, calendar.day_of(tx.now))
  if access.hut(db, standing.hut_id).is_closed and not only_shrinks(standing, wanted) {
    fail calls.invalid(hut_is_closed, field: "hut_id")
  }

  has_begun = trip.stage(today) is :under_way
  if has_begun { check_begun(standing, wanted, today) } else { check_not_past(first_day, today) }
  check_limits(first_day, last_day, today)
  kept_ids: [Text] = if has_begun { standing.companion_ids } else { [] }
  check_companions(tx, standing.leader_id, companion_ids, kept_ids: kept_ids)
  terms = Terms { first_day, last_day, companion_ids }
  check_no_clash(db, tx, standing.with_terms(terms), except_id: Text(id))
  terms
}

const hut_is_closed = "That hut is closed to new trips."

// Whether it adds no day and no person.
fn only_shrinks(standing: Plan, wanted: Wanted) -> Bool {
  standing.first_day <= wanted.first_day
    and wanted.last_day <= standing.last_day
    and wanted.companion_ids.all(id => standing.companion_ids.has(id))
}

fn check_not_past(first_day: Date, today: Date) {
  if first_day < today {
    fail calls.invalid("That day has already passed.", field: "first_day")
  }
}

// The party may have been at the hut already, so a change can't say that any of them weren't.
fn check_begun(standing: Plan, wanted: Wanted, today: Date) {
  if wanted.first_day != standing.first_day {
    first_day = days.day(standing.first_day)
    fail calls.invalid(
      "The trip has begun, so its first day stays {first_day}.",
      field: "first_day",
    )
  }

  if wanted.last_day < today {
    fail calls.invalid("The trip can end today at the earliest.", field: "last_day")
  }

  if not standing.companion_ids.all(id => wanted.companion_ids.has(id)) {
    fail calls.invalid("The trip has begun, so nobody can come off its party.")
  }
}

fn check_limits(first_day: Date, last_day: Date, today: Date) {
  if first_day.day_number() - today.day_number() > max_days_ahead {
    fail calls.invalid(
      "A trip can begin at most {max_days_ahead} days from today.",
      field: "first_day",
    )
  }

  if last_day < first_day {
    fail calls.invalid("A trip can't end before it begins.", field: "last_day")
  }

  if last_day.day_number() - first_day.day_number() + 1 > max_days {
    fail calls.invalid(
      "A trip can cover at most {max_days} days, counting both ends.",
      field: "last_day",
    )
  }
}

// Those in `kept_ids` can't come off the party, and so needn't still be members.
fn check_companions(tx: Tx, leader_id: Str, ids: [Text], kept_ids: [Text] = []) {
  for i, id in ids {
    if tx.members.get(id)?.disabled != false and not kept_ids.has(id) {
      fail calls.invalid("Someone in the party isn't a member of the club.")
    }

    if id == leader_id or ids[..i].has(id) { fail calls.invalid("Name each person just once.") }
  }
}

// A trip doesn't clash with itself, which is `except_id`.
fn check_no_clash(db: State, tx: Tx, plan: Plan, except_id: Text? = none) {
  if access.leads_another(db, plan, except_id, calendar.day_of(tx.now)) {
    who = if plan.leader_id == tx.user_id { "You already have" } else { "Its leader already has" }
    fail calls.invalid("{who} a trip to that hut on those days.")
  }
}
