// The wardens' ranking of the huts, by how many past visitors know a working code.
import text_search
import time { Date }
import server/backend { Now, Staff }
import ./access
import ./changes { Errand }
import ./huts { ListedHut }
import ./lockout
import ./model/calendar
import ./model/knowledge { Visit }
import ./model/lock { Lock }
import ./model/trip { Trip }
import ./state { Look, State }
import ./transitions { Actor }
import ./trips

// Which of the hut's working codes a party has revealed. A look by someone who has come off it can
// put it out of date, but can't make it ready.
pub type Readiness = not_looked | out_of_date | ready

pub data Party {
  key trip_id: Text,
  names: List<Text>,
  first_day: Date,
  last_day: Date,
  readiness: Readiness,
  can_take_change: Bool,          // going by their own trip alone
  lockout_refusal: Text? = none,  // who else is out, if that stops them
}

pub data OpenChange {
  errand: Errand,
  revision: Int,  // its code's
  carriers: Party,
  is_report_due: Bool,
  left_knowing: Int,  // What the hut's count will be if it's confirmed, once its party is back.
}

pub data Standing {
  hut: ListedHut,
  dials: Int,
  past_visitors: Int,
  code_number: Int,  // the confirmed code's
  code_since: Date,
  change: OpenChange?,
  parties: List<Party>,  // Those that are approved and not yet back, with the soonest first.
}

// Of two huts with the same count, the one with the older code comes first.
export query ranking(warden: Staff, now: Now, db: State) -> List<Standing> {
  claim succeeds and every row in result {
    is_count_at(row.past_visitors, db, row.hut.id, calendar.day_of(now))
  }

  claim succeeds and every id: Text {
    (db.huts.row(id) is not none) == result.any(row => row.hut.id == id)
  }

  claim succeeds and result.size == db.huts.size()
  claim succeeds and every i in 1..result.size {
    (above, below) = (result[i - 1], result[i])
    above.past_visitors > below.past_visitors
      or (above.past_visitors == below.past_visitors and above.code_since <= below.code_since)
  }

  standings = db.huts.all().keys().map(id => standing(db, warden, id, calendar.day_of(now)))
  standings.sorted_by(
    it => (-it.past_visitors, it.code_since, text_search.fold(it.hut.details.name))
  )
}

export query one(warden: Staff, now: Now, db: State, hut_id: Text) -> Standing {
  claim succeeds == (db.huts.row(hut_id) is not none)
  claim if succeeds {
    is_count_at(result.past_visitors, db, hut_id, calendar.day_of(now))
  }

  standing(db, warden, hut_id, calendar.day_of(now))
}

fn standing(db: State, warden: Staff, hut_id: Str, today: Date) -> Standing {
  claim succeeds == (db.huts.row(hut_id) is not none)
  claim if succeeds {
    result.hut.id == hut_id and is_count_at(result.past_visitors, db, hut_id, today)
  }

  hut = ListedHut(hut_id, access.hut(db, hut_id))
  (lock, at_hut) = (db.lock_of(hut_id), access.trips_to(db, warden, hut_id))
  refusals = lockout.refusals_to_choose(db, at_hut, today)
  var parties = List<Party>()
  for id, trip in at_hut {
    if not trip.is_on(today) { continue }
    parties.push(Party { ..party(db, id, trip, today), lockout_refusal: refusals.get(id) })
  }

  Standing {
    hut,
    dials: lock.dials,
    past_visitors: visitor_count(db, warden, hut_id, today),
    code_number: lock.confirmed(),
    code_since: db.code_since(lock, lock.confirmed()),
    change: open_change(db, warden, hut_id, today),
    parties: parties.sorted_by(it => it.first_day),
  }
}

fn open_change(db: State, warden: Staff, hut_id: Str, today: Date) -> OpenChange? {
  lock = db.lock_of(hut_id)
  number = try lock.unconfirmed()
  trip_id = try lock.codes[number].carrier_id
  trip = try db.trips.get(trip_id)
  has_set_out = trip.plan.first_day <= today
  back_by = if trip.is_on(today) { trip.plan.last_day.plus_days(1) else today } else { today }
  OpenChange {
    errand: Errand { trip_id, hut_id, number, outcome: :unconfirmed, has_set_out },
    revision: lock.codes[number].revision(),
    carriers: party(db, trip_id, trip, today),
    is_report_due: not trip.is_on(today),
    left_knowing: past_visitors(db, warden, hut_id, number, back_by).size,
  }
}

fn visitor_count(db: State, warden: Staff, hut_id: Str, today: Date) -> Int {
  claim is_count_at(result, db, hut_id, today)

  working = db.lock_of(hut_id).working()
  var knowing = Set<Text>()
  for done, number in working {
    invariant every id: Text {
      knowing.has(id)
        == (any earlier in working[..done] { knows_from_a_trip(id, db, hut_id, earlier, today) })
    }

    knowing.add_all(past_visitors(db, warden, hut_id, number, today))
  }

  prove every id: Text { knowing.has(id) == is_counted(id, db, hut_id, today) }
  knowing.size
}

fn past_visitors(db: State, warden: Staff, hut_id: Str, number: Int, today: Date) -> Set<Text> {
  claim every id: Text {
    result.has(id) == knows_from_a_trip(id, db, hut_id, number, today)
  }

  since = db.code_since(db.lock_of(hut_id), number)
  counted = knowledge.everyone_counted(visits(db, warden, hut_id, number), number, since, today)
  prove every id: Text {
    counted.has(id) == knows_since(id, db, hut_id, number, since, today)
  }

  counted
}

// Every trip to the hut, and whether its party has revealed that code.
pub fn visits(db: State, warden: Staff, hut_id: Str, number: Int) -> List<Visit> {
  at_hut = access.trips_to(db, warden, hut_id)
  at_hut.map((id, trip) => Visit { trip, has_seen: db.party_knows(id, trip, number) })
}

fn party(db: State, trip_id: Str, trip: Trip, today: Date) -> Party {
  Party {
    trip_id,
    names: trips.party_names(db, trip),
    first_day: trip.plan.first_day,
    last_day: trip.plan.last_day,
    readiness: readiness(db, trip_id, trip),
    can_take_change: trip.can_take_change(today),
  }
}

pub fn readiness(db: State, trip_id: Str, trip: Trip) -> Readiness {
  // A party that was shown a code is warned while it lacks one that may be on the lock, whoever in
  // it looked.
  claim if db.locks.row(trip.plan.hut_id) is some(saved)
      and (any number in 0..saved.codes.size { db.party_knows(trip_id, trip, number) })
      and not knows_all_it_needs(db, saved, trip_id, trip) {
    result == :out_of_date
  }

  // It's up to date exactly when those still in it have seen each working code, and one of them has
  // looked since any correction or reopening.
  claim db.locks.row(trip.plan.hut_id) is some(saved)
    and (result == :ready)
      == (trip.party().any(id => db.has_rechecked(trip.plan.hut_id, saved, id, trip_id))
        and every number: Int {
          if saved.may_open_with(number) { db.party_has_seen(trip_id, number) }
        })

  lock = db.lock_of(trip.plan.hut_id)
  has_rechecked = trip.party().any(id => db.has_rechecked(trip.plan.hut_id, lock, id, trip_id))
  if has_rechecked and lock.working().all(number => db.party_has_seen(trip_id, number)) {
    return :ready
  }

  has_leaver_rechecked =
    trip.departures.any(it => db.has_rechecked(trip.plan.hut_id, lock, it.member_id, trip_id))
  knows_enough = (has_rechecked or has_leaver_rechecked)
    and lock.working().all(number => db.party_knows(trip_id, trip, number))
  for number in 0..lock.codes.size {
    if db.party_has_seen(trip_id, number) { return :out_of_date }
    if not knows_enough and trip.departures.any(it => it.known.has(number)) { return :out_of_date }
  }

  :not_looked
}

// This counts the looks of those who have come off the party.
spec fn knows_all_it_needs(db: State, saved: Lock, trip_id: Str, trip: Trip) -> Bool {
  has_rechecked = any id: Text {
    (trip.includes(id) or trip.departures.any(it => it.member_id == id))
      and db.has_rechecked(trip.plan.hut_id, saved, id, trip_id)
  }

  has_rechecked and every number: Int {
    if saved.may_open_with(number) { db.party_knows(trip_id, trip, number) }
  }
}

// Whether just that many people are past visitors who know one of the hut's working codes.
spec fn is_count_at(count: Int, db: State, hut_id: Str, today: Date) -> Bool {
  any people: Set<Text> {
    people.size == count and every id: Text { people.has(id) == is_counted(id, db, hut_id, today) }
  }
}

spec fn is_counted(id: Str, db: State, hut_id: Str, today: Date) -> Bool {
  db.locks.row(hut_id) is some(lock) and any number: Int {
    lock.may_open_with(number) and knows_from_a_trip(id, db, hut_id, number, today)
  }
}

spec fn knows_from_a_trip(id: Str, db: State, hut_id: Str, number: Int, today: Date) -> Bool {
  lock = db.locks.row(hut_id) else return false
  any since: Date {
    db.may_date_from(lock, number, since) and knows_since(id, db, hut_id, number, since, today)
  }
}

spec fn knows_since(
  id: Str,
  db: State,
  hut_id: Str,
  number: Int,
  since: Date,
  today: Date,
) -> Bool {
  any trip_id: Text {
    db.trips.row(trip_id) is some(trip)
      and trip.plan.hut_id == hut_id
      and (trip.was_left_knowing(id, number)
        or knowledge.has_left_knowing(
          id,
          Visit { trip, has_seen: db.party_knows(trip_id, trip, number) },
          since,
          today,
        ))
  }
}

// Nobody leaves the count while the code that they know may be on the lock, however long it's been.
// The first three requirements are the store's rules for one change. The last two follow from its
// rules: a code is only revealed for an approved trip or handed to one, which never becomes a
// request again, and a trip is canceled on the day that it says.
pub proof fn a_visitor_keeps_counting(
  before: State,
  after: State,
  actor: Actor,
  hut_id: Str,
  number: Int,
  id: Str,
  earlier_day: Date,
) {
  require every trip_id: Text {
    (was, now) = (before.trips.row(trip_id), after.trips.row(trip_id))
    now == was
      or (actor.may_change_trip(was, now)
        and transitions.records_departures(before, trip_id, was, now))
  }

  require every look: Look {
    before.looks.row(look) is none or after.looks.row(look) is not none
  }

  require actor.keeps_lock_history(before.locks.row(hut_id), after.locks.row(hut_id))
    and actor.keeps_corrections(before.locks.row(hut_id), after.locks.row(hut_id))
    and actor.passes_on_in_time(before.locks.row(hut_id), after.locks.row(hut_id))
    and transitions.reverses_no_report(before.locks.row(hut_id), after.locks.row(hut_id))
  require every trip_id: Text {
    if before.trips.row(trip_id) is some(trip) and trip.status == :requested {
      not before.party_knows(trip_id, trip, number)
        and before.locks.row(hut_id)?.codes.get(number)?.progress_for(trip_id) is none
    }
  }

  require every trip_id: Text {
    if before.trips.row(trip_id)?.status is some(:canceled(day)) { day <= actor.today }
  }

  claim if earlier_day <= actor.today
      and knows_from_a_trip(id, before, hut_id, number, earlier_day)
      and after.locks.row(hut_id) is some(lock)
      and lock.may_open_with(number) {
    is_counted(id, after, hut_id, actor.today)
  }

  (some(was), some(now)) = (before.locks.row(hut_id), after.locks.row(hut_id)) else return
  (some(old_code), some(new_code)) = (was.codes.get(number), now.codes.get(number)) else return

  // A day that the code may date from stays one, once it has come.
  if old_code.outcome() == :not_set and was.is_contradicted(number) {
    prove new_code.outcome() == :not_set and now.is_contradicted(number)
    prove every trip_id: Text {
      old_code.progress_for(trip_id) is none or new_code.progress_for(trip_id) is not none
    }
  }

  prove every since: Date {
    if since <= actor.today and before.may_date_from(was, number, since) {
      after.may_date_from(now, number, since)
    }
  }

  prove after.may_date_from(now, number, new_code.possible_from)
  prove every since: Date {
    if earlier_day <= actor.today and knows_since(id, before, hut_id, number, since, earlier_day) {
      knows_since(
        id,
        after,
        hut_id,
        number,
        if since <= actor.today { since } else { new_code.possible_from },
        actor.today,
      )
    }
  }
}

// Those who remain in a party, or join it, know whatever a leaver revealed. The requirements are
// the store's rules for one change.
pub proof fn a_party_forgets_no_code(
  before: State,
  after: State,
  actor: Actor,
  trip_id: Str,
  was: Trip,
  now: Trip,
  number: Int,
) {
  require before.trips.row(trip_id) == was and after.trips.row(trip_id) == now
  require actor.may_change_trip(was, now)
    and transitions.records_departures(before, trip_id, was, now)
  require every look: Look {
    before.looks.row(look) is none or after.looks.row(look) is not none
  }

  claim if before.locks.row(was.plan.hut_id) is some(lock)
      and 0 <= number < lock.codes.size
      and before.party_knows(trip_id, was, number) {
    after.party_knows(trip_id, now, number)
  }
}
