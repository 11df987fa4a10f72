// Asking for a trip, and what its party sees of it.
import calls
import text_search
import time { Date }
import server/backend { Now, Tx, User }
import ./access
import ./account
import ./asking { Request }
import ./carried_changes
import ./huts { ListedHut }
import ./model/calendar
import ./model/trip { Plan, Stage, Trip }
import ./notices
import ./state { database, State }

pub data ShownTrip {
  key id: Text,
  hut: ListedHut,
  party: List<Text>,  // Their names, with the leader's first.
  first_day: Date,
  last_day: Date,
  stage: Stage,
  is_open: Bool,
  note: Text,
  reply: Text,
  may_cancel: Bool,
  may_change: Bool,
  may_leave: Bool,
  revision: Int,
}

pub fn shown(db: State, user: User, id: Str, trip: Trip, today: Date) -> ShownTrip {
  Plan { hut_id, first_day, last_day, note, .. } = trip.plan
  ShownTrip {
    id,
    hut: ListedHut(hut_id, access.hut(db, hut_id)),
    party: party_names(db, trip),
    first_day,
    last_day,
    stage: trip.stage(today),
    is_open: trip.is_open(today),
    note,
    reply: trip.reply,
    may_cancel: access.cancel_refusal(user, trip, today) is none,
    may_change: access.change_refusal(user, trip, today) is none,
    may_leave: access.leave_refusal(user, trip, today) is none,
    revision: trip.revision,
  }
}

pub fn party_names(db: State, trip: Trip) -> List<Text> {
  trip.party().map(id => account.name_of(db, id))
}

// The page goes by the club's date, and not by its own clock.
export query club_date(_: User, now: Now) -> Date { calendar.day_of(now) }

// The user's trips, in the order that they begin.
export query mine(user: User, now: Now, db: State) -> List<ShownTrip> {
  today = calendar.day_of(now)
  own = access.own_trips(db, user).map((id, trip) => shown(db, user, id, trip, today))
  own.sorted_by(it => it.first_day)
}

export query one(user: User, now: Now, db: State, id: Text) -> ShownTrip {
  shown(db, user, id, access.trip(db, user, id), calendar.day_of(now))
}

pub data Companion { id: Text, name: Text }

// The other members whom the user could take along.
export query companions(user: User) -> List<Companion> {
  others = database.members().list().items.filter(it => it.id != user.id and not it.disabled)
  named = others.map(it => Companion { id: it.id, name: account.name_of(database.state(), it.id) })
  named.sorted_by(it => text_search.fold(it.name))
}

// Returns the new trip's id.
export mutation request(_: User, edit db: State, edit tx: Tx, wanted: Request) -> Text {
  spec is_fair = may_request(old db, old tx.user_id, wanted, calendar.day_of(old tx.now))
  claim if succeeds { is_fair }
  claim if is_fair and wanted.companion_ids.is_empty() { succeeds }

  plan = asking.checked_plan(db, tx, wanted)
  id = tx.new_id()
  db.trips.insert(id, Trip { plan })
  notices.tell_wardens(edit tx, id, :requested)
  id
}

export mutation cancel(user: User, edit db: State, edit tx: Tx, id: Text) {
  today = calendar.day_of(tx.now)
  var trip = access.trip(db, user, id)
  if access.cancel_refusal(user, trip, today) is some(reason) { fail calls.forbidden(reason) }
  trip.status = if trip.status is :approved { :canceled(today) } else { :withdrawn }
  db.trips.put(id, trip)
  carried_changes.on_trip_canceled(edit db, edit tx, trip.plan.hut_id, id)
  notices.tell_party(db, edit tx, id, :canceled)
}

// This leaves out whether the companions are members, each named once.
spec fn may_request(db: State, member_id: Str, wanted: Request, today: Date) -> Bool {
  (first, last) = (wanted.first_day.day_number(), wanted.last_day.day_number())
  leads_another = any id: Text {
    db.trips.row(id) is some(other)
      and other.plan.leader_id == member_id
      and other.plan.hut_id == wanted.hut_id
      and other.status is :requested | :approved
      and other.plan.first_day <= wanted.last_day
      and wanted.first_day <= other.plan.last_day
  }

  db.huts.row(wanted.hut_id)?.is_closed == false
    and today <= wanted.first_day <= wanted.last_day
    and first <= today.day_number() + 365
    and last < first + 21
    and not leads_another
}
