// The wardens' ranking of the huts, by how many past visitors know a working code.
import text_search
import time { Date }
import server/backend { Now, Staff }
import ./access
import ./changes { Errand }
import ./huts { ListedHut }
import ./model/calendar
import ./model/knowledge { Visit }
import ./model/trip { Trip }
import ./state { State }
import ./trips

// Which of the hut's working codes a party has revealed.
pub type Readiness = not_looked | out_of_date | ready

pub data Party {
  key trip_id: Text,
  names: List<Text>,
  first_day: Date,
  last_day: Date,
  readiness: Readiness,
  can_take_change: Bool,
}

// `left_knowing` is what the hut's count will be if it's confirmed, once its party is back.
pub data OpenChange { errand: Errand, carriers: Party, is_report_due: Bool, left_knowing: Int }

pub data Standing {
  hut: ListedHut,
  dials: Int,
  past_visitors: Int,
  code_since: Date,
  change: OpenChange?,
  parties: List<Party>,  // Those that are approved and not yet back, with the soonest first.
}

// Of two huts with the same count, the one with the older code comes first.
export query ranking(warden: Staff, now: Now, db: State) -> List<Standing> {
  standings = db.huts.all().keys().map(id => standing(db, warden, id, calendar.day_of(now)))
  standings.sorted_by(
    it => (-it.past_visitors, it.code_since, text_search.fold(it.hut.details.name))
  )
}

export query one(warden: Staff, now: Now, db: State, hut_id: Text) -> Standing {
  standing(db, warden, hut_id, calendar.day_of(now))
}

fn standing(db: State, warden: Staff, hut_id: Str, today: Date) -> Standing {
  hut = ListedHut(hut_id, access.hut(db, hut_id))
  (lock, at_hut) = (db.lock_of(hut_id), access.trips_to(db, warden, hut_id))
  var parties = List<Party>()
  for id, trip in at_hut {
    if trip.is_on(today) { parties.push(party(db, id, trip, today)) }
  }

  var knowing = Set<Text>()
  for number in lock.working() {
    for id in past_visitors(db, warden, hut_id, number, today) { knowing.add(id) }
  }

  Standing {
    hut,
    dials: lock.dials,
    past_visitors: knowing.size,
    code_since: lock.codes[lock.confirmed()].possible_from,
    change: open_change(db, warden, hut_id, today),
    parties: parties.sorted_by(it => it.first_day),
  }
}

fn open_change(db: State, warden: Staff, hut_id: Str, today: Date) -> OpenChange? {
  lock = db.lock_of(hut_id)
  number = try lock.unconfirmed()
  trip_id = try lock.codes[number].carrier_id
  trip = try db.trips.get(trip_id)
  has_set_out = trip.plan.first_day <= today
  back_by = if trip.is_on(today) { trip.plan.last_day.plus_days(1) else today } else { today }
  OpenChange {
    errand: Errand { trip_id, hut_id, number, outcome: :unconfirmed, has_set_out },
    carriers: party(db, trip_id, trip, today),
    is_report_due: not trip.is_on(today),
    left_knowing: past_visitors(db, warden, hut_id, number, back_by).size,
  }
}

fn past_visitors(db: State, warden: Staff, hut_id: Str, number: Int, today: Date) -> Set<Text> {
  code = db.lock_of(hut_id).codes[number]
  knowledge.past_visitors(visits(db, warden, hut_id, number), code, today)
}

// Every trip to the hut, and whether its party has revealed that code.
pub fn visits(db: State, warden: Staff, hut_id: Str, number: Int) -> List<Visit> {
  at_hut = access.trips_to(db, warden, hut_id)
  at_hut.map((id, trip) => Visit { trip, has_seen: db.party_has_seen(id, number) })
}

fn party(db: State, trip_id: Str, trip: Trip, today: Date) -> Party {
  Party {
    trip_id,
    names: trips.party_names(db, trip),
    first_day: trip.plan.first_day,
    last_day: trip.plan.last_day,
    readiness: readiness(db, trip.plan.hut_id, trip_id),
    can_take_change: trip.can_take_change(today),
  }
}

pub fn readiness(db: State, hut_id: Str, trip_id: Str) -> Readiness {
  lock = db.lock_of(hut_id)
  if lock.working().all(number => db.party_has_seen(trip_id, number)) { return :ready }
  for number in 0..lock.codes.size {
    if db.party_has_seen(trip_id, number) { return :out_of_date }
  }

  :not_looked
}
