// Changing a trip's days and party. Once a trip is approved, its leader can only propose that.
import calls { Edit }
import time { Date }
import server/backend { Now, Tx, User }
import ./access
import ./account
import ./model/calendar
import ./model/trip { Amendment, AmendmentKind, Departure, Terms, Trip }
import ./state { State }
import ./trips { Request }

// The days and companions that a leader asks for.
pub data Wanted { first_day: Date, last_day: Date, companion_ids: List<Text> }

pub fn Wanted.new(terms: Terms) -> Wanted {
  Terms { first_day, last_day, companion_ids } = terms
  Wanted { first_day, last_day, companion_ids }
}

// How one version of a trip differs from another. `added` and `dropped` are names.
pub data Difference {
  old_days: (Date, Date),
  new_days: (Date, Date),
  added: List<Text>,
  dropped: List<Text>,
}

fn difference(db: State, from: Terms, to: Terms) -> Difference {
  Difference {
    old_days: (from.first_day, from.last_day),
    new_days: (to.first_day, to.last_day),
    added: to.companions_not_in(from).map(id => account.name_of(db, id)),
    dropped: from.companions_not_in(to).map(id => account.name_of(db, id)),
  }
}

pub data ShownAmendment {
  key revision: Int,
  kind: AmendmentKind,
  difference: Difference,
  author: Text,
  day: Date,
}

pub data Versions {
  proposal: Difference?,
  latest: Wanted,                 // What the leader's form starts from.
  history: List<ShownAmendment>,  // The newest comes first.
}

export query of_trip(user: User, now: Now, db: State, id: Text) -> Versions {
  trip = access.trip(db, user, id)
  history = db.amendments.all().under(id).reversed().map(row => {
    Amendment { kind, from, to, author_id, at } = row.value()
    ShownAmendment {
      revision: row.key().1,
      kind,
      difference: difference(db, from, to),
      author: account.name_of(db, author_id),
      day: calendar.day_of(at),
    }
  })

  proposal = proposed(db, trip, calendar.day_of(now))
  Versions { proposal, latest: latest(trip), history }
}

// What the trip's proposal would change, or none if it has none that's waiting.
pub fn proposed(db: State, trip: Trip, today: Date) -> Difference? {
  difference(db, trip.plan.terms(), try trip.open_proposal(today))
}

fn latest(trip: Trip) -> Wanted { Wanted(trip.proposal else trip.plan.terms()) }

// As an `Edit`, an old form can't put back someone who has since left.
export mutation change(
  user: User,
  edit db: State,
  edit tx: Tx,
  id: Text,
  asked: Edit<Wanted>,
) -> Wanted {
  trip = access.trip_to_change(db, user, id, calendar.day_of(tx.now))
  wanted = asked.over(latest(trip))
  terms = checked_terms(db, tx, id, trip, wanted)
  if terms.is_same_as(trip.plan.terms()) {
    fail calls.invalid("Those are the days and the party that the trip already has.")
  }

  if trip.status is :approved {
    set_proposal(edit db, id, trip, terms)
  } else {
    amend(edit db, tx, id, trip, :edited, terms)
  }

  wanted
}

export mutation withdraw(user: User, edit db: State, edit tx: Tx, id: Text) {
  trip = access.trip_to_change(db, user, id, calendar.day_of(tx.now))
  if trip.status is not :approved or trip.proposal is none { fail calls.invalid(no_proposal) }
  set_proposal(edit db, id, trip, none)
}

const no_proposal = "That proposal is no longer waiting. The trip's page shows how it stands."

fn set_proposal(edit db: State, id: Str, trip: Trip, proposal: Terms?) {
  db.trips.put(id, Trip { ..trip, proposal, revision: trip.revision + 1 })
}

fn checked_terms(db: State, tx: Tx, id: Str, trip: Trip, wanted: Wanted) -> Terms {
  Wanted { first_day, last_day, companion_ids } = wanted
  request = Request { hut_id: trip.plan.hut_id, first_day, last_day, companion_ids }
  trips.checked_plan(db, tx, trip.plan.leader_id, request, Text(id)).terms()
}

export mutation leave(user: User, edit db: State, edit tx: Tx, id: Text) {
  trip = access.trip(db, user, id)
  if access.leave_refusal(user, trip, calendar.day_of(tx.now)) is some(reason) {
    fail calls.forbidden(reason)
  }

  terms = trip.plan.terms().without(tx.user_id)
  var proposal = trip.proposal.map(it => it.without(tx.user_id))
  if proposal?.is_same_as(terms) == true { proposal = none }
  amend(edit db, tx, id, Trip { ..trip, proposal }, :left, terms)
}

// Saves the trip with these days and companions, and adds that to its history.
fn amend(edit db: State, tx: Tx, id: Str, trip: Trip, kind: AmendmentKind, to: Terms) {
  revision = trip.revision + 1
  departures = trip.departures + departures_for(db, id, trip, to, calendar.day_of(tx.now))
  db.trips.put(id, Trip { ..trip, plan: trip.plan.with_terms(to), revision, departures })
  record = Amendment { kind, from: trip.plan.terms(), to, author_id: tx.user_id, at: tx.now }
  db.amendments.insert((id, revision), record)
}

// Whoever comes off the party takes what it knows today with them, and nothing that it learns
// later.
fn departures_for(db: State, id: Str, trip: Trip, to: Terms, day: Date) -> List<Departure> {
  numbers = List.filled_by(db.lock_of(trip.plan.hut_id).codes.size, number => number)
  known = numbers.filter(number => db.party_knows(id, trip, number))
  if known.is_empty() { return [] }
  trip.plan.terms().companions_not_in(to).map(member_id => Departure { member_id, day, known })
}
