// Changing a trip's days and party. Once a trip is approved, its leader can only propose that.
import calls { Edit, Seen }
import time { Date }
import server/backend { Now, Staff, Tx, User }
import ./access
import ./account
import ./asking { Wanted }
import ./carried_changes
import ./lockout
import ./looks
import ./model/calendar
import ./model/hut { Note }
import ./model/trip { Amendment, AmendmentKind, Departure, Terms, Trip }
import ./notices
import ./requests { Decision }
import ./state { State }
import ./trips { Companion }

// How one version of a trip differs from another. `added` and `dropped` are names.
pub data Difference {
  old_days: (Date, Date),
  new_days: (Date, Date),
  added: List<Text>,
  dropped: List<Text>,
}

fn difference(db: State, from: Terms, to: Terms) -> Difference {
  Difference {
    old_days: (from.first_day, from.last_day),
    new_days: (to.first_day, to.last_day),
    added: to.companions_not_in(from).map(id => account.name_of(db, id)),
    dropped: from.companions_not_in(to).map(id => account.name_of(db, id)),
  }
}

pub data ShownAmendment {
  key revision: Int,
  kind: AmendmentKind,
  difference: Difference,
  author: Text,
  day: Date,
  reply: Text,
}

pub data Versions {
  proposal: Difference?,
  latest: Wanted,                 // What the leader's form starts from.
  companions: List<Companion>,    // Those in `latest`, who may no longer be members.
  history: List<ShownAmendment>,  // The newest comes first.
}

export query of_trip(user: User, now: Now, db: State, id: Text) -> Versions {
  trip = access.trip(db, user, id)
  history = db.amendments.all().under(id).reversed().map(row => {
    Amendment { kind, from, to, author_id, at, reply } = row.value()
    ShownAmendment {
      revision: row.key().1,
      kind,
      difference: difference(db, from, to),
      author: account.name_of(db, author_id),
      day: calendar.day_of(at),
      reply,
    }
  })

  proposal = proposed(db, trip, calendar.day_of(now))
  companions =
    latest(trip).companion_ids.map(it => Companion { id: it, name: account.name_of(db, it) })
  Versions { proposal, latest: latest(trip), companions, history }
}

// What the trip's proposal would change, or none if it has none that's waiting.
pub fn proposed(db: State, trip: Trip, today: Date) -> Difference? {
  difference(db, trip.plan.terms(), try trip.open_proposal(today))
}

fn latest(trip: Trip) -> Wanted { Wanted(trip.proposal else trip.plan.terms()) }

// As an `Edit`, an old form can't put back someone who has since left.
export mutation change(
  user: User,
  edit db: State,
  edit tx: Tx,
  id: Text,
  asked: Edit<Wanted>,
) -> Wanted {
  claim if succeeds {
    (old db).trips.row(id) is some(was)
      and db.trips.row(id) is some(now)
      and was.plan.leader_id == user.id
      and was.status is :requested | :approved
      and (was.status == :requested or now.plan == was.plan)
      and (if was.status == :requested { some(now.plan.terms()) } else { now.proposal })
        is some(terms)
      and (terms.first_day, terms.last_day) == (result.first_day, result.last_day)
      and terms.companion_ids == result.companion_ids
      and may_become(old db, id, was, terms, calendar.day_of(old tx.now))
  }

  trip = access.trip_to_change(db, user, id, calendar.day_of(tx.now))
  wanted = asked.over(latest(trip))
  terms = asking.checked_terms(db, tx, id, trip, wanted)
  if terms.is_same_as(trip.plan.terms()) {
    fail calls.invalid("Those are the days and the party that the trip already has.")
  }

  if trip.status is :approved {
    set_proposal(edit db, id, trip, terms)
    notices.tell_wardens(edit tx, id, :proposed)
  } else {
    amend(edit db, tx, id, trip, :edited, terms)
  }

  wanted
}

export mutation withdraw(user: User, edit db: State, edit tx: Tx, id: Text) {
  trip = access.trip_to_change(db, user, id, calendar.day_of(tx.now))
  if trip.status is not :approved or trip.proposal is none { fail calls.invalid(no_proposal) }
  set_proposal(edit db, id, trip, none)
}

const no_proposal = "That proposal is no longer waiting. The trip's page shows how it stands."

fn set_proposal(edit db: State, id: Str, trip: Trip, proposal: Terms?) {
  db.trips.put(id, Trip { ..trip, proposal, revision: trip.revision + 1 })
}

// `revision` is the trip's as the warden saw it.
export mutation decide(
  warden: Staff,
  edit db: State,
  edit tx: Tx,
  id: Text,
  revision: Seen<Int>,
  decision: Decision,
  reply: Note,
) {
  claim if succeeds {
    (old db).trips.row(id) is some(was)
      and db.trips.row(id) is some(now)
      and was.revision == revision.value
      and was.proposal is some(terms)
      and now.proposal is none
      and now.plan == (if decision is :approve { was.plan.with_terms(terms) } else { was.plan })
  }

  claim if succeeds and decision is :approve {
    (old db).trips.row(id) is some(was)
      and was.proposal is some(terms)
      and may_become(old db, id, was, terms, calendar.day_of(old tx.now))
  }

  claim if succeeds and decision is :approve {
    (old db).trips.row(id) is some(was)
      and was.proposal is some(terms)
      and not locks_anyone_out(old db, id, was, terms, calendar.day_of(old tx.now))
  }

  (trip, today) = (access.trip(db, User.of_staff(warden), id), calendar.day_of(tx.now))
  proposal = trip.open_proposal(today) else fail calls.invalid(no_proposal)
  revision.check_unchanged(trip.revision, message: "That proposal has changed. Look at it again.")

  decided = Trip { ..trip, proposal: none }
  if decision is :decline {
    amend(edit db, tx, id, decided, :declined, proposal, reply: reply)
    notices.tell_party(db, edit tx, id, :not_changed)
    return
  }

  terms = asking.checked_terms(db, tx, id, trip, Wanted(proposal))
  if terms.first_day != trip.plan.first_day {
    carried_changes.on_trip_moved(warden, edit db, trip.plan.hut_id, id, terms.first_day, today)
  }

  amend(edit db, tx, id, decided, :approved, terms, reply: reply)
  notices.tell_of_change(edit tx, id, trip, terms)
}

export mutation leave(user: User, edit db: State, edit tx: Tx, id: Text) {
  claim succeeds
    == ((old db).trips.row(id) is some(was)
      and may_leave(was, user.id, calendar.day_of(old tx.now)))
  claim if succeeds {
    db.trips.row(id) is some(now)
      and not now.plan.companion_ids.has(old tx.user_id)
      and now.proposal?.companion_ids.has(old tx.user_id) != true
  }

  trip = access.trip(db, user, id)
  if access.leave_refusal(user, trip, calendar.day_of(tx.now)) is some(reason) {
    fail calls.forbidden(reason)
  }

  terms = trip.plan.terms().without(tx.user_id)
  var proposal = trip.proposal.map(it => it.without(tx.user_id))
  if proposal?.is_same_as(terms) == true { proposal = none }
  amend(edit db, tx, id, Trip { ..trip, proposal }, :left, terms)
  notices.tell(edit tx, trip.plan.leader_id, id, :left)
}

// Adds to the trip's history, and saves it with these days and companions unless they were
// declined.
fn amend(
  edit db: State,
  tx: Tx,
  id: Str,
  trip: Trip,
  kind: AmendmentKind,
  to: Terms,
  reply: Note = "",
) {
  (from, revision) = (trip.plan.terms(), trip.revision + 1)
  terms = if kind is :declined { from } else { to }
  departures = trip.departures + departures_for(db, id, trip, terms, calendar.day_of(tx.now))
  db.trips.put(id, Trip { ..trip, plan: trip.plan.with_terms(terms), revision, departures })
  record = Amendment { kind, from, to, author_id: tx.user_id, at: tx.now, reply }
  db.amendments.insert((id, revision), record)
}

// Whoever comes off the party takes what it knows today with them, and nothing that it learns
// later.
fn departures_for(db: State, id: Str, trip: Trip, to: Terms, day: Date) -> List<Departure> {
  claim db.locks.row(trip.plan.hut_id) is some(saved) and every member_id: Text {
    every number: Int {
      result.any(it => it.member_id == member_id and it.known.has(number))
        == (trip.plan.companion_ids.has(member_id)
          and not to.companion_ids.has(member_id)
          and 0 <= number < saved.codes.size
          and looks.party_or_leaver_has_seen(db, id, trip, number))
    }
  }

  numbers = List.filled_by(db.lock_of(trip.plan.hut_id).codes.size, number => number)
  known = numbers.filter(number => looks.party_or_leaver_has_seen(db, id, trip, number))
  if known.is_empty() { return [] }
  trip.plan.terms().companions_not_in(to).map(member_id => Departure { member_id, day, known })
}

// This leaves out whether the companions are members, each named once.
spec fn may_become(db: State, id: Str, trip: Trip, terms: Terms, today: Date) -> Bool {
  (first, last) = (terms.first_day.day_number(), terms.last_day.day_number())
  is_in_time = if trip.status == :approved and trip.plan.first_day <= today {
    terms.first_day == trip.plan.first_day
      and every member_id in trip.plan.companion_ids { terms.companion_ids.has(member_id) }
  } else {
    today <= terms.first_day
  }

  leads_another = any other_id: Text {
    other_id != id
      and db.trips.row(other_id) is some(other)
      and other.plan.leader_id == trip.plan.leader_id
      and other.plan.hut_id == trip.plan.hut_id
      and other.status is :requested | :approved
      and today <= other.plan.last_day
      and other.plan.first_day <= terms.last_day
      and terms.first_day <= other.plan.last_day
  }

  adds_nothing = trip.plan.first_day <= terms.first_day
    and terms.last_day <= trip.plan.last_day
    and every member_id in terms.companion_ids { trip.plan.companion_ids.has(member_id) }

  db.huts.row(trip.plan.hut_id) is some(hut)
    and (not hut.is_closed or adds_nothing)
    and today <= trip.plan.last_day
    and is_in_time
    and today <= terms.last_day
    and first <= today.day_number() + 365
    and last < first + 21
    and not leads_another
}

// Whether it would move an unconfirmed change to a day when a party that has set out is still
// there.
spec fn locks_anyone_out(db: State, id: Str, trip: Trip, terms: Terms, today: Date) -> Bool {
  saved = db.locks.row(trip.plan.hut_id) else return false
  terms.first_day != trip.plan.first_day
    and saved.codes.any(code => code.carrier_id == Text(id) and code.outcome() == :unconfirmed)
    and lockout.is_another_party_out(db, id, trip.plan.hut_id, terms.first_day, today)
}

spec fn may_leave(trip: Trip, member_id: Str, today: Date) -> Bool {
  trip.plan.companion_ids.has(member_id) and match trip.status {
    :requested => today <= trip.plan.last_day
    :approved => today < trip.plan.first_day
    else => false
  }
}
