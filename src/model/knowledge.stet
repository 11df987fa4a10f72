// Who knows a code. A party shares what any of them knows, and where there's doubt, they count.
must not panic

import time { Date }
import ./lock { Code, Entry, Lock }
import ./trip { Departure, Trip }

// A trip, and whether anyone who is or was in its party has revealed the code in question.
pub data Visit { trip: Trip, has_seen: Bool }

// The last day, up to today, on which the party may have been at the hut.
pub fn last_day_there(visit: Trip, today: Date) -> Date? {
  until = match visit.status {
    :approved => min(visit.plan.last_day, today)
    :canceled(day) => day
    :requested | :declined | :withdrawn => return none
  }

  if visit.plan.first_day <= until { until } else { none }
}

// A party that was at the hut needn't have revealed its code, since an open padlock shows it.
// Here and below, `since` is the day that the register dates the code from (see code_days.stet).
pub fn Visit.knows(self, since: Date, today: Date) -> Bool {
  @has_seen or (last_day_there(@trip, today) is some(day) and since <= day)
}

// The ids of the people who know the code from a trip that's over or off, and are still named in
// its party.
fn in_past_parties(visits: [Visit], since: Date, today: Date) -> Set<Text> {
  claim every id: Text {
    result.has(id) == (any visit in visits { has_left_knowing(id, visit, since, today) })
  }

  past = visits.filter(visit => not visit.trip.is_on(today) and visit.knows(since, today))
  Set.of(past.flat_map(visit => visit.trip.party()))
}

// The past visitors who know the code with this number: those above, and anyone who came off a
// party that knew it.
pub fn everyone_counted(visits: [Visit], number: Int, since: Date, today: Date) -> Set<Text> {
  claim every id: Text {
    result.has(id) == (any visit in visits {
      visit.trip.was_left_knowing(id, number) or has_left_knowing(id, visit, since, today)
    })
  }

  var counted = in_past_parties(visits, since, today)
  counted.add_all(Set.of(departures_knowing(visits, number).map(it => copy it.member_id)))
  counted
}

// Each time that someone came off a party that knew the code with this number.
pub fn departures_knowing(visits: [Visit], number: Int) -> List<Departure> {
  claim every id: Text {
    result.any(it => it.member_id == id)
      == (any visit in visits { visit.trip.was_left_knowing(id, number) })
  }

  visits.flat_map(visit => visit.trip.departures.filter(it => it.known.has(number)))
}

// Whether someone stayed while the code may have been on the lock, or their party was told it for a
// trip that they no longer need it for.
pub spec fn has_left_knowing(id: Str, visit: Visit, since: Date, today: Date) -> Bool {
  plan = visit.trip.plan
  if plan.leader_id != id and not plan.companion_ids.has(id) { return false }

  match visit.trip.status {
    :approved => plan.last_day < today and (visit.has_seen or since <= plan.last_day)
    :canceled(day) => visit.has_seen or (plan.first_day <= day and since <= day)
    :requested | :declined | :withdrawn => visit.has_seen
  }
}

// Visitors are counted against the confirmed code. Handing out a change leaves that as it was, and
// so does any report but "set".
pub proof fn only_a_confirmation_retires_a_code(lock: Lock, code: Code, report: Entry) {
  claim if code.outcome() == :unconfirmed and lock.with_code(code, lock.dials) is some(handed) {
    handed.confirmed() == lock.confirmed()
  }

  claim if lock.unconfirmed() is some(number) and lock.with_entry(report) is some(reported) {
    reported.confirmed() == (if report.outcome == :set { number } else { lock.confirmed() })
  }
}
