// What lies behind a hut's count: who knows its code, and what has happened to its lock.
import fields
import time { Date }
import server/backend { Now, Staff }
import ./access
import ./account
import ./changes
import ./code_days
import ./corrections
import ./counts
import ./model/calendar
import ./model/knowledge
import ./model/lock { Code, Correction, Entry, Lock, Outcome }
import ./model/trip { Trip }
import ./state { as_warden, State }

// How someone knows a code. The first three count as past visitors.
pub type Reason = stayed | canceled | left_party | has_trip | warden

pub data Knower { id: Text, name: Text, reason: Reason, day: Date }

pub Knower is fields.Fields

// Each person is listed once, with the first of the reasons that they have, and its latest day.
export query knowers(warden: Staff, now: Now, db: State, hut_id: Text) -> List<Knower> {
  _ = access.hut(db, hut_id)
  today = calendar.day_of(now)
  var found = List<Knower>()
  for number in db.lock_of(hut_id).working() {
    found.append(visitors_who_know(db, warden, hut_id, number, today))
    found.append(wardens_who_know(db, hut_id, number))
  }

  var by_id = Map<Text, Knower>()
  for knower in found.sorted_by(it => (Int(it.reason), -it.day.day_number())) {
    if not by_id.has(knower.id) { by_id[knower.id] = knower }
  }

  by_id.values()
}

fn visitors_who_know(
  db: State,
  warden: Staff,
  hut_id: Str,
  number: Int,
  today: Date,
) -> List<Knower> {
  since = code_days.code_since(db, db.lock_of(hut_id), number)
  visits = counts.visits(db, warden, hut_id, number)
  leavers = knowledge.departures_knowing(visits, number).map(it => {
    name = account.name_of(db, it.member_id)
    Knower { id: it.member_id, name, reason: :left_party, day: it.day }
  })

  leavers + visits.filter(visit => visit.knows(since, today)).flat_map(visit => {
    (reason, day) = reason_from(visit.trip, today)
    visit.trip.party().map(id => Knower { id, name: account.name_of(db, id), reason, day })
  })
}

fn reason_from(visit: Trip, today: Date) -> (Reason, Date) {
  if visit.is_on(today) { return (:has_trip, visit.plan.first_day) }
  if knowledge.last_day_there(visit, today) is some(day) { return (:stayed, day) }
  (:canceled, if visit.status is :canceled(day) { day } else { visit.plan.first_day })
}

fn wardens_who_know(db: State, hut_id: Str, number: Int) -> List<Knower> {
  var found = List<Knower>()
  for row in db.looks.all().under((hut_id, number)) {
    (_, _, id, trip_id) = row.key()
    if trip_id != as_warden { continue }
    day = calendar.day_of(row.value())
    found.push(Knower { id, name: account.name_of(db, id), reason: :warden, day })
  }

  found
}

// Who was to set a code. The first was already on the lock when a warden added the hut.
pub type Setter = nobody | warden | party

// When someone could have set a code. `name` is the warden's or the leader's.
pub data Turn { name: Text, first_day: Date, last_day: Date }

// What tells one code from another, without its digits. The earliest turn comes first.
pub data Origin { key number: Int, setter: Setter, turns: List<Turn> }

fn origin(db: State, saved: Lock, number: Int) -> Origin {
  code = saved.codes[number]
  if code.carrier_id is some(last_id) {
    ids: List<Text> = if code.outcome() == :not_set { code.carrier_ids() } else { [last_id] }
    turns = Set.of(ids).map(id => turn_of(db, id)).sorted_by(it => it.first_day)
    return Origin { number, setter: :party, turns }
  }

  setter: Setter = if number == 0 { :nobody } else { :warden }
  (name, day) = (account.name_of(db, code.latest.author_id), code.change_day)
  Origin { number, setter, turns: [Turn { name, first_day: day, last_day: day }] }
}

fn turn_of(db: State, trip_id: Str) -> Turn {
  plan = db.trips.get(trip_id)?.plan else panic("a trip is never deleted")
  name = account.name_of(db, plan.leader_id)
  Turn { name, first_day: plan.first_day, last_day: plan.last_day }
}

// The codes that the register could be corrected to, with the newest first.
export query other_codes(_: Staff, now: Now, db: State, hut_id: Text) -> List<Origin> {
  _ = access.hut(db, hut_id)
  saved = db.lock_of(hut_id)
  var choices = List<Origin>()
  for number in reverse 0..saved.codes.size {
    if corrections.can_pick(db, saved, number, calendar.day_of(now)) {
      choices.push(origin(db, saved, number))
    }
  }

  choices
}

pub type Deed =
  | recorded
  | handed_out
  | passed_on(from_leader: Text)
  | reopened
  | confirmed
  | not_set
  | corrected(to: Origin)

// `number` is the code's, and `leader` is whose party was then to set it.
pub data Event {
  deed: Deed,
  number: Int,
  author: Text,
  leader: Text,
  day: Date,
  note: Text,
  may_reopen: Bool,
}

// The newest comes first.
export query history(_: Staff, now: Now, db: State, hut_id: Text) -> List<Event> {
  _ = access.hut(db, hut_id)
  saved = db.lock_of(hut_id)
  may_reopen = changes.offers_reopening(db, saved, calendar.day_of(now))

  // Each has its place, by code and then by entry. A correction shares that of the next entry, and
  // the sort keeps it ahead.
  var placed =
    saved.corrections.map(it => ((it.overruled, it.open_entries), event_of(db, saved, it)))
  for number, code in saved.codes {
    entries = code.earlier + [code.latest]
    var carrier_id = first_carrier_id(code, entries)
    for i, entry in entries {
      var deed = deed_of(entry.outcome, is_first: i == 0)
      if entry.passing is some(passing) {
        deed = :passed_on(leader_name(db, passing.from_id))
        carrier_id = passing.to_id
      }

      is_last = number == saved.newest() and i == code.earlier.size
      event = Event {
        deed,
        number,
        author: account.name_of(db, entry.author_id),
        leader: leader_name(db, carrier_id),
        day: calendar.day_of(entry.at),
        note: entry.note,
        may_reopen: may_reopen and is_last and deed is :confirmed | :not_set,
      }

      placed.push(((number, i), event))
    }
  }

  placed.sorted_by(it => it.0).map(it => copy it.1).reversed()
}

// The trip that the code was handed out to, before any passing on.
fn first_carrier_id(code: Code, entries: [Entry]) -> Text? {
  first = entries.first_where(entry => entry.passing is not none) else return code.carrier_id
  first.passing?.from_id
}

fn event_of(db: State, saved: Lock, correction: Correction) -> Event {
  Event {
    deed: :corrected(origin(db, saved, correction.number)),
    number: correction.number,
    author: account.name_of(db, correction.author_id),
    leader: leader_name(db, saved.codes[correction.number].carrier_id),
    day: calendar.day_of(correction.at),
    note: correction.reason,
    may_reopen: false,
  }
}

table deed_of(outcome: Outcome, is_first: Bool) -> Deed {
  :set         | true  => :recorded
  :set         | false => :confirmed
  :unconfirmed | true  => :handed_out
  :unconfirmed | false => :reopened
  :not_set     | _     => :not_set
}

fn leader_name(db: State, trip_id: Text?) -> Text {
  trip = db.trips.get(trip_id else return "") else panic("a trip is never deleted")
  account.name_of(db, trip.plan.leader_id)
}
