// A hut's count: the past visitors who know a working code. This gathers the trips and the looks,
// and model/knowledge.stet says who knows what.
import time { Date }
import server/backend { Staff }
import ./access
import ./code_days
import ./looks
import ./model/knowledge { Visit }
import ./state { State }

// How many past visitors know one of the hut's working codes.
pub fn for_hut(db: State, warden: Staff, hut_id: Str, today: Date) -> Int {
  claim is_count_at(result, db, hut_id, today)

  working = db.lock_of(hut_id).working()
  var knowing = Set<Text>()
  for done, number in working {
    invariant every id: Text {
      knowing.has(id)
        == (any earlier in working[..done] { knows_from_a_trip(id, db, hut_id, earlier, today) })
    }

    knowing.add_all(past_visitors(db, warden, hut_id, number, today))
  }

  prove every id: Text { knowing.has(id) == is_counted(id, db, hut_id, today) }
  knowing.size
}

// The ids of those who count for one code, including anyone who came off a party that knew it.
pub fn past_visitors(db: State, warden: Staff, hut_id: Str, number: Int, today: Date) -> Set<Text> {
  claim every id: Text {
    result.has(id) == knows_from_a_trip(id, db, hut_id, number, today)
  }

  since = code_days.code_since(db, db.lock_of(hut_id), number)
  counted = knowledge.everyone_counted(visits(db, warden, hut_id, number), number, since, today)
  prove every id: Text {
    counted.has(id) == knows_since(id, db, hut_id, number, since, today)
  }

  counted
}

// Every trip to the hut, and whether its party has revealed that code.
pub fn visits(db: State, warden: Staff, hut_id: Str, number: Int) -> List<Visit> {
  at_hut = access.trips_to(db, warden, hut_id)
  at_hut.map((id, trip) => Visit {
    trip,
    has_seen: looks.party_or_leaver_has_seen(db, id, trip, number),
  })
}

// Whether just that many people are past visitors who know one of the hut's working codes.
pub spec fn is_count_at(count: Int, db: State, hut_id: Str, today: Date) -> Bool {
  any people: Set<Text> {
    people.size == count and every id: Text { people.has(id) == is_counted(id, db, hut_id, today) }
  }
}

pub spec fn is_counted(id: Str, db: State, hut_id: Str, today: Date) -> Bool {
  db.locks.row(hut_id) is some(lock) and any number: Int {
    lock.may_open_with(number) and knows_from_a_trip(id, db, hut_id, number, today)
  }
}

pub spec fn knows_from_a_trip(id: Str, db: State, hut_id: Str, number: Int, today: Date) -> Bool {
  lock = db.locks.row(hut_id) else return false
  any since: Date {
    code_days.may_date_from(db, lock, number, since)
      and knows_since(id, db, hut_id, number, since, today)
  }
}

pub spec fn knows_since(
  id: Str,
  db: State,
  hut_id: Str,
  number: Int,
  since: Date,
  today: Date,
) -> Bool {
  any trip_id: Text {
    db.trips.row(trip_id) is some(trip)
      and trip.plan.hut_id == hut_id
      and (trip.was_left_knowing(id, number)
        or knowledge.has_left_knowing(
          id,
          Visit { trip, has_seen: looks.party_or_leaver_has_seen(db, trip_id, trip, number) },
          since,
          today,
        ))
  }
}
