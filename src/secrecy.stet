// Nothing calls these. They prove that a member learns nothing from asking for codes that aren't
// theirs to see, not even by how they're refused, and that passing a change on alters no answer.
import calls { Seen }
import server/backend { Now, Staff, Tx, User }
import server/private_rows { Private }
import ./changes
import ./codes
import ./model/calendar
import ./model/combination { Combinations }
import ./state { State }

type Answer<T, E> = replied(T) | refused(E)

fn answer<T, E>(ask: fn() -> T fails E) -> Answer<T, E> {
  :replied(ask() catch refusal { return :refused(refusal) })
}

// Unless it's about their own approved trip to that hut, a member's answer would be the same if the
// hut had any other combinations.
pub fn other_digits_change_no_answer(
  user: User,
  now: Now,
  edit db: State,
  trip_id: Str,
  hut_id: Str,
  others: Combinations,
) -> ProofOnly<Bool> fails nothing {
  claim result

  if db.trips.get(trip_id) is some(own)
      and own.plan.hut_id == hut_id
      and (own.plan.leader_id == user.id or own.plan.companion_ids.has(user.id))
      and own.status == :approved
      and calendar.day_of(now) <= own.plan.last_day {
    return proof_only(true)
  }

  before = answer(() => codes.for_trip(user, now, db, trip_id))
  db.combinations.put(hut_id, Private(hut_id, others))
  after = answer(() => codes.for_trip(user, now, db, trip_id))
  proof_only(identical(before, after))
}

// Whoever asks, for whichever trip, gets the same codes, and is told to look again just as before.
pub fn passing_on_changes_no_answer(
  user: User,
  now: Now,
  edit db: State,
  edit tx: Tx,
  trip_id: Str,
  warden: Staff,
  hut_id: Str,
  number: Int,
  revision: Seen<Int>,
  to_id: Str,
) -> ProofOnly<Bool> fails nothing {
  claim result

  before = answer(() => codes.for_trip(user, now, db, trip_id))
  _ = changes.pass_on(warden, edit db, edit tx, hut_id, number, revision, to_id) catch _ {}
  after = answer(() => codes.for_trip(user, now, db, trip_id))
  proof_only(identical(before, after))
}
