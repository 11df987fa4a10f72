// The wardens' ranking of the huts, by how many past visitors know a working code.
import text_search
import time { Date }
import server/backend { Now, Staff }
import ./access
import ./changes { Errand }
import ./code_days
import ./counts { is_count_at }
import ./huts { ListedHut }
import ./lockout
import ./looks { Readiness }
import ./model/calendar
import ./model/trip { Trip }
import ./state { State }
import ./trips

pub data Party {
  key trip_id: Text,
  names: List<Text>,
  first_day: Date,
  last_day: Date,
  readiness: Readiness,
  can_take_change: Bool,          // going by their own trip alone
  lockout_refusal: Text? = none,  // who else is out, if that stops them
}

pub data OpenChange {
  errand: Errand,
  revision: Int,  // its code's
  carriers: Party,
  is_report_due: Bool,
  left_knowing: Int,  // What the hut's count will be if it's confirmed, once its party is back.
}

pub data Standing {
  hut: ListedHut,
  dials: Int,
  past_visitors: Int,
  code_number: Int,  // the confirmed code's
  code_since: Date,
  change: OpenChange?,
  parties: List<Party>,  // Those that are approved and not yet back, with the soonest first.
}

// Of two huts with the same count, the one with the older code comes first.
export query ranking(warden: Staff, now: Now, db: State) -> List<Standing> {
  claim succeeds and every row in result {
    is_count_at(row.past_visitors, db, row.hut.id, calendar.day_of(now))
  }

  claim succeeds and every id: Text {
    (db.huts.row(id) is not none) == result.any(row => row.hut.id == id)
  }

  claim succeeds and result.size == db.huts.size()
  claim succeeds and every i in 1..result.size {
    (above, below) = (result[i - 1], result[i])
    above.past_visitors > below.past_visitors
      or (above.past_visitors == below.past_visitors and above.code_since <= below.code_since)
  }

  standings = db.huts.all().keys().map(id => standing(db, warden, id, calendar.day_of(now)))
  standings.sorted_by(
    it => (-it.past_visitors, it.code_since, text_search.fold(it.hut.details.name))
  )
}

export query one(warden: Staff, now: Now, db: State, hut_id: Text) -> Standing {
  claim succeeds == (db.huts.row(hut_id) is not none)
  claim if succeeds {
    is_count_at(result.past_visitors, db, hut_id, calendar.day_of(now))
  }

  standing(db, warden, hut_id, calendar.day_of(now))
}

fn standing(db: State, warden: Staff, hut_id: Str, today: Date) -> Standing {
  claim succeeds == (db.huts.row(hut_id) is not none)
  claim if succeeds {
    result.hut.id == hut_id and is_count_at(result.past_visitors, db, hut_id, today)
  }

  hut = ListedHut(hut_id, access.hut(db, hut_id))
  (lock, at_hut) = (db.lock_of(hut_id), access.trips_to(db, warden, hut_id))
  refusals = lockout.refusals_to_choose(db, at_hut, today)
  var parties = List<Party>()
  for id, trip in at_hut {
    if not trip.is_on(today) { continue }
    parties.push(Party { ..party(db, id, trip, today), lockout_refusal: refusals.get(id) })
  }

  Standing {
    hut,
    dials: lock.dials,
    past_visitors: counts.for_hut(db, warden, hut_id, today),
    code_number: lock.confirmed(),
    code_since: code_days.code_since(db, lock, lock.confirmed()),
    change: open_change(db, warden, hut_id, today),
    parties: parties.sorted_by(it => it.first_day),
  }
}

fn open_change(db: State, warden: Staff, hut_id: Str, today: Date) -> OpenChange? {
  lock = db.lock_of(hut_id)
  number = try lock.unconfirmed()
  trip_id = try lock.codes[number].carrier_id
  trip = try db.trips.get(trip_id)
  has_set_out = trip.plan.first_day <= today
  back_by = if trip.is_on(today) { trip.plan.last_day.plus_days(1) else today } else { today }
  OpenChange {
    errand: Errand { trip_id, hut_id, number, outcome: :unconfirmed, has_set_out },
    revision: lock.codes[number].revision(),
    carriers: party(db, trip_id, trip, today),
    is_report_due: not trip.is_on(today),
    left_knowing: counts.past_visitors(db, warden, hut_id, number, back_by).size,
  }
}

fn party(db: State, trip_id: Str, trip: Trip, today: Date) -> Party {
  Party {
    trip_id,
    names: trips.party_names(db, trip),
    first_day: trip.plan.first_day,
    last_day: trip.plan.last_day,
    readiness: looks.readiness(db, trip_id, trip),
    can_take_change: trip.can_take_change(today),
  }
}
