// A party that's out may have no signal, and so can't be given a new code. So no other party is
// sent to change the lock before it's back.
import calls
import time { Date }
import server/backend { Staff }
import ../share/days
import ./access
import ./account
import ./model/trip { Trip }
import ./state { State }

// How a party would be sent to the lock. It's chosen for a hand-out or a passing on, its change is
// reopened, or its first day is moved.
pub type Sending = chosen | reopened | moved

// Fails if sending that trip's party to change the lock on `day` could lock another party out.
pub fn check(
  db: State,
  warden: Staff,
  sending: Sending,
  hut_id: Str,
  trip_id: Str,
  day: Date,
  today: Date,
) {
  proved require today <= day
  claim fails == is_another_party_out(db, trip_id, hut_id, day, today)

  out = under_way(access.trips_to(db, warden, hut_id), today)
  reason = refusal(db, out, sending, trip_id, day) else return
  fail calls.invalid(reason, field: if sending is :chosen { "trip_id" } else { none })
}

// What `check` would say of choosing each party that isn't yet back, by the id of its trip. Those
// that it wouldn't refuse are left out. `at_hut` is all of one hut's trips.
pub fn refusals_to_choose(db: State, at_hut: Map<Text, Trip>, today: Date) -> Map<Text, Text> {
  out = under_way(at_hut, today)
  var refusals = Map<Text, Text>()
  for id, trip in at_hut {
    if trip.is_on(today) and refusal(db, out, :chosen, id, trip.plan.first_day) is some(reason) {
      refusals[id] = reason
    }
  }

  refusals
}

fn under_way(take at_hut: Map<Text, Trip>, today: Date) -> Map<Text, Trip> {
  claim every id: Text {
    result.get(id)
      == (if (old at_hut).get(id)?.stage(today) == some(:under_way) {
        (old at_hut).get(id)
      } else {
        none
      })
  }

  at_hut.retain((_, trip) => trip.stage(today) is :under_way)
  at_hut
}

// Says who is out and until when, or returns none if the other parties are all back before `day`.
fn refusal(db: State, out: Map<Text, Trip>, sending: Sending, trip_id: Str, day: Date) -> Text? {
  claim (result is none) == (every id, other in out { id == trip_id or other.plan.last_day < day })

  var reasons = List<Text>()
  for id, other in out {
    invariant reasons.is_empty() == (every seen_id, seen in out {
      _rest.has(seen_id) or seen_id == trip_id or seen.plan.last_day < day
    })

    if id != trip_id and day <= other.plan.last_day {
      leader = account.name_of(db, other.plan.leader_id)
      reasons.push("{leader}'s party is out until {days.day(other.plan.last_day)}")
    }
  }

  if reasons.is_empty() { return none }
  who = reasons.join(", and ")
  match sending {
    :chosen => "This party can't be chosen, since {who}."
    :reopened => "This change can't be reopened yet, since {who}."
    :moved => "This party is changing the lock, so it can't move to {days.day(day)} while {who}."
  }
}

pub spec fn is_another_party_out(
  db: State,
  trip_id: Str,
  hut_id: Str,
  until: Date,
  today: Date,
) -> Bool {
  any id: Text {
    id != trip_id
      and db.trips.row(id) is some(other)
      and other.status == :approved
      and other.plan.hut_id == hut_id
      and other.plan.first_day <= today
      and until <= other.plan.last_day
  }
}
