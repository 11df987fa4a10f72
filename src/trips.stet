// Asking for a trip, and what its party sees of it.
import calls
import text_search
import time { Date }
import server/backend { Now, Tx, User }
import ../share/days
import ./access
import ./account
import ./carried_changes
import ./huts { ListedHut }
import ./model/calendar
import ./model/hut { Note }
import ./model/trip { Plan, Stage, Trip }
import ./notices
import ./state { database, State }

pub data ShownTrip {
  key id: Text,
  hut: ListedHut,
  party: List<Text>,  // Their names, with the leader's first.
  first_day: Date,
  last_day: Date,
  stage: Stage,
  is_open: Bool,
  note: Text,
  reply: Text,
  may_cancel: Bool,
  may_change: Bool,
  may_leave: Bool,
  revision: Int,
}

pub fn shown(db: State, user: User, id: Str, trip: Trip, today: Date) -> ShownTrip {
  Plan { hut_id, first_day, last_day, note, .. } = trip.plan
  ShownTrip {
    id,
    hut: ListedHut(hut_id, access.hut(db, hut_id)),
    party: party_names(db, trip),
    first_day,
    last_day,
    stage: trip.stage(today),
    is_open: trip.is_open(today),
    note,
    reply: trip.reply,
    may_cancel: access.cancel_refusal(user, trip, today) is none,
    may_change: access.change_refusal(user, trip, today) is none,
    may_leave: access.leave_refusal(user, trip, today) is none,
    revision: trip.revision,
  }
}

pub fn party_names(db: State, trip: Trip) -> List<Text> {
  trip.party().map(id => account.name_of(db, id))
}

// The page goes by the club's date, and not by its own clock.
export query club_date(_: User, now: Now) -> Date { calendar.day_of(now) }

// The user's trips, in the order that they begin.
export query mine(user: User, now: Now, db: State) -> List<ShownTrip> {
  today = calendar.day_of(now)
  own = access.own_trips(db, user).map((id, trip) => shown(db, user, id, trip, today))
  own.sorted_by(it => it.first_day)
}

export query one(user: User, now: Now, db: State, id: Text) -> ShownTrip {
  shown(db, user, id, access.trip(db, user, id), calendar.day_of(now))
}

pub data Companion { id: Text, name: Text }

// The other members whom the user could take along.
export query companions(user: User) -> List<Companion> {
  others = database.members().list().items.filter(it => it.id != user.id and not it.disabled)
  named = others.map(it => Companion { id: it.id, name: account.name_of(database.state(), it.id) })
  named.sorted_by(it => text_search.fold(it.name))
}

pub data Request {
  hut_id: Text,
  first_day: Date,
  last_day: Date,
  companion_ids: List<Text> = [],
  note: Note = "",
}

// These limit what's asked for. A trip that's already saved may exceed them, so they aren't on
// `Plan`.
const max_days = 21
const max_days_ahead = 365

// Returns the new trip's id.
export mutation request(_: User, edit db: State, edit tx: Tx, wanted: Request) -> Text {
  spec is_fair = may_request(old db, old tx.user_id, wanted, calendar.day_of(old tx.now))
  claim if succeeds { is_fair }
  claim if is_fair and wanted.companion_ids.is_empty() { succeeds }

  plan = checked_plan(db, tx, tx.user_id, wanted, none)
  id = tx.new_id()
  db.trips.insert(id, Trip { plan })
  notices.tell_wardens(edit tx, id, :requested)
  id
}

// Fails unless it meets the rules for asking. `trip_id` is the trip that's being changed, if any.
pub fn checked_plan(db: State, tx: Tx, leader_id: Str, wanted: Request, trip_id: Text?) -> Plan {
  Request { hut_id, first_day, last_day, companion_ids, note } = wanted
  today = calendar.day_of(tx.now)
  if access.hut(db, hut_id).is_closed and not only_shrinks(db, trip_id, wanted) {
    fail calls.invalid("That hut is closed to new trips.", field: "hut_id")
  }

  begun = plan_under_way(db, trip_id, today)
  if begun is some(standing) {
    check_begun(standing, wanted, today)
  } else if first_day < today {
    fail calls.invalid("That day has already passed.", field: "first_day")
  }

  if first_day.day_number() - today.day_number() > max_days_ahead {
    fail calls.invalid(
      "A trip can begin at most {max_days_ahead} days from today.",
      field: "first_day",
    )
  }

  if last_day < first_day {
    fail calls.invalid("A trip can't end before it begins.", field: "last_day")
  }

  if last_day.day_number() - first_day.day_number() + 1 > max_days {
    fail calls.invalid(
      "A trip can cover at most {max_days} days, counting both ends.",
      field: "last_day",
    )
  }

  check_companions(tx, leader_id, companion_ids, begun)
  plan = Plan { hut_id, leader_id, companion_ids, first_day, last_day, note }
  if access.leads_another(db, plan, trip_id, today) {
    who = if leader_id == tx.user_id { "You already have" } else { "Its leader already has" }
    fail calls.invalid("{who} a trip to that hut on those days.")
  }

  plan
}

// Whether it adds no day and no person to that trip as it stands.
fn only_shrinks(db: State, trip_id: Text?, wanted: Request) -> Bool {
  standing = db.trips.get(trip_id else return false)?.plan else return false
  standing.first_day <= wanted.first_day
    and wanted.last_day <= standing.last_day
    and wanted.companion_ids.all(id => standing.companion_ids.has(id))
}

fn plan_under_way(db: State, trip_id: Text?, today: Date) -> Plan? {
  trip = try db.trips.get(try trip_id)
  if trip.stage(today) is :under_way { trip.plan } else { none }
}

// The party may have been at the hut already, so a change can't say that any of them weren't.
fn check_begun(standing: Plan, wanted: Request, today: Date) {
  if wanted.first_day != standing.first_day {
    first_day = days.day(standing.first_day)
    fail calls.invalid(
      "The trip has begun, so its first day stays {first_day}.",
      field: "first_day",
    )
  }

  if wanted.last_day < today {
    fail calls.invalid("The trip can end today at the earliest.", field: "last_day")
  }

  if not standing.companion_ids.all(id => wanted.companion_ids.has(id)) {
    fail calls.invalid("The trip has begun, so nobody can come off its party.")
  }
}

// Someone who can't come off the party needn't still be a member.
fn check_companions(tx: Tx, leader_id: Str, ids: [Text], begun: Plan?) {
  for i, id in ids {
    if tx.members.get(id)?.disabled != false and begun?.companion_ids.has(id) != true {
      fail calls.invalid("Someone in the party isn't a member of the club.")
    }

    if id == leader_id or ids[..i].has(id) { fail calls.invalid("Name each person just once.") }
  }
}

export mutation cancel(user: User, edit db: State, edit tx: Tx, id: Text) {
  today = calendar.day_of(tx.now)
  var trip = access.trip(db, user, id)
  if access.cancel_refusal(user, trip, today) is some(reason) { fail calls.forbidden(reason) }
  trip.status = if trip.status is :approved { :canceled(today) } else { :withdrawn }
  db.trips.put(id, trip)
  carried_changes.on_trip_canceled(edit db, edit tx, trip.plan.hut_id, id)
  notices.tell_party(db, edit tx, id, :canceled)
}

// This leaves out whether the companions are members, each named once.
spec fn may_request(db: State, member_id: Str, wanted: Request, today: Date) -> Bool {
  (first, last) = (wanted.first_day.day_number(), wanted.last_day.day_number())
  leads_another = any id: Text {
    db.trips.row(id) is some(other)
      and other.plan.leader_id == member_id
      and other.plan.hut_id == wanted.hut_id
      and other.status is :requested | :approved
      and other.plan.first_day <= wanted.last_day
      and wanted.first_day <= other.plan.last_day
  }

  db.huts.row(wanted.hut_id)?.is_closed == false
    and today <= wanted.first_day <= wanted.last_day
    and first <= today.day_number() + 365
    and last < first + 21
    and not leads_another
}
