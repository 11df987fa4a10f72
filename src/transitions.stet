// How each kind of row may change, in the order that `State.rules` has them. A row is none before
// it's added, and after it's removed. The mutations don't call these, so a mistake in one of them
// is caught here.
import time { Date }
import ./looks
import ./model/combination { Combinations }
import ./model/lock { Code, Lock, Passing }
import ./model/trip { Plan, Trip }
import ./state { as_warden, Look, Recheck, State }

// Who is making a change, and when.
pub data Actor { id: Text, is_warden: Bool, today: Date }

// ## Trips

pub fn Actor.may_change_trip(self, old_trip: Trip?, new_trip: Trip?) -> Bool {
  after = new_trip else return false
  is_leader = after.plan.leader_id == @id
  before =
    old_trip else return is_leader and after.status == :requested and @today <= after.plan.first_day

  if before.plan.last_day < @today { return false }
  if after.status == before.status { return @may_amend(before, after) }

  if after != (Trip { ..before, status: after.status, reply: after.reply }) { return false }
  match (before.status, after.status) {
    (:requested, :approved | :declined) => @is_warden
    (:requested, :withdrawn) => is_leader or @is_warden
    (:approved, :canceled(day)) => (is_leader or @is_warden) and day == @today
    else => false
  }
}

// A warden's decision names a revision, so no two versions of a trip may share one.
fn Actor.may_amend(self, before: Trip, after: Trip) -> Bool {
  if after.revision != before.revision + 1 { return false }
  if after.plan != before.plan.with_terms(after.plan.terms()) { return false }

  is_leader = before.plan.leader_id == @id
  is_leaving = before.plan.companion_ids.has(@id) and after.plan == @without_self(before.plan)
  match before.status {
    :requested => is_leaving or (is_leader and @today <= after.plan.first_day)
    :approved if after.plan == before.plan => is_leader or (@is_warden and after.proposal is none)
    :approved => (is_leaving and @today < before.plan.first_day) or @is_approving(before, after)
    :declined | :withdrawn | :canceled(_) => false
  }
}

// A trip gets just what was proposed, and that can't hide a visit that has begun.
fn Actor.is_approving(self, before: Trip, after: Trip) -> Bool {
  (was, now) = (before.plan, after.plan)
  if not @is_warden or before.proposal != now.terms() { return false }
  if @today < was.first_day { return @today <= now.first_day }

  now.first_day == was.first_day
    and @today <= now.last_day
    and was.companion_ids.all(id => now.companion_ids.has(id))
}

fn Actor.without_self(self, plan: Plan) -> Plan {
  Plan { ..plan, companion_ids: plan.companion_ids.filter(id => id != @id) }
}

pub fn Actor.records_amendment(
  self,
  db: State,
  trip_id: Str,
  old_trip: Trip?,
  new_trip: Trip?,
) -> Bool {
  (some(before), some(after)) = (old_trip, new_trip) else return true
  if after.plan == before.plan { return true }

  record = db.amendments.get((trip_id, after.revision)) else return false
  record.from == before.plan.terms() and record.to == after.plan.terms() and record.author_id == @id
}

// `db` is the state before the change.
pub fn records_departures(db: State, trip_id: Str, old_trip: Trip?, new_trip: Trip?) -> Bool {
  (some(before), some(after)) = (old_trip, new_trip) else return true
  if not before.departures.all(it => after.departures.has(it)) { return false }

  saved = db.locks.get(before.plan.hut_id) else return true
  for member_id in before.plan.companion_ids {
    if after.plan.companion_ids.has(member_id) { continue }
    for number in 0..saved.codes.size {
      if looks.party_or_leaver_has_seen(db, trip_id, before, number)
          and not after.was_left_knowing(member_id, number) {
        return false
      }
    }
  }

  true
}

// ## Looks

// The vault shows no digits without a look, so this also limits who can ever be shown them.
pub fn Actor.may_look(self, db: State, look: Look) -> Bool {
  (hut_id, _, member_id, trip_id) = look
  @may_reveal(db, hut_id, member_id, trip_id)
}

pub fn Actor.may_recheck(self, db: State, recheck: Recheck) -> Bool {
  (hut_id, _, member_id, trip_id) = recheck
  @may_reveal(db, hut_id, member_id, trip_id)
}

fn Actor.may_reveal(self, db: State, hut_id: Str, member_id: Str, trip_id: Str) -> Bool {
  if member_id != @id { return false }
  if trip_id == as_warden and @is_warden { return true }

  own = db.trips.get(trip_id) else return false
  own.includes(@id)
    and own.plan.hut_id == hut_id
    and own.status == :approved
    and @today <= own.plan.last_day
}

// ## Combinations

pub fn only_adds_combinations(before: Combinations, after: Combinations) -> Bool {
  before.all.size <= after.all.size and after.all[..before.all.size] == before.all
}

// ## A lock's history

// Codes are only ever added, and only the newest can have more said about it. A code's change day
// can move until it has come, and its party only changes with a new entry.
pub fn Actor.keeps_lock_history(self, old_lock: Lock?, new_lock: Lock?) -> Bool {
  before = old_lock else return true
  after = new_lock else return false
  for number, was in before.codes {
    now = after.codes.get(number) else return false
    is_as_said = now.latest == was.latest and now.earlier == was.earlier
    has_more_said = number == before.newest() and now.earlier == was.earlier + [was.latest]
    is_in_time = @today < was.change_day and @today <= now.change_day
    if not (has_more_said or (is_as_said and now.carrier_id == was.carrier_id)) { return false }
    if now.change_day != was.change_day and not is_in_time { return false }
  }

  true
}

// A correction is added in a warden's own name, and leaves every code and report as it was.
pub fn Actor.keeps_corrections(self, old_lock: Lock?, new_lock: Lock?) -> Bool {
  after = new_lock else return false
  before = old_lock else return after.corrections.is_empty()
  if after.corrections == before.corrections { return true }

  added = after.corrections.last() else return false
  @is_warden
    and added.author_id == @id
    and after.corrections == before.corrections + [added]
    and after.codes == before.codes
}

// ## Sending a party to the lock

// A code changes hands just when a warden adds an entry that names both parties, and only before
// its change day. An earlier party may have set it by then, if it has been passed on before.
pub fn Actor.passes_on_in_time(self, old_lock: Lock?, new_lock: Lock?) -> Bool {
  all_changed_codes(old_lock, new_lock, (number, code) => {
    was = old_lock?.codes.get(number) else return code.latest.passing is none
    if code.carrier_id == was.carrier_id {
      return code.latest == was.latest or code.latest.passing is none
    }

    (some(from_id), some(to_id)) = (was.carrier_id, code.carrier_id) else return false
    @is_warden
      and code.latest.author_id == @id
      and code.latest.passing == Passing { from_id, to_id }
      and was.outcome() == :unconfirmed
      and @today < was.change_day
  })
}

// The other rules go by a code's change day, so this ties that to its party's first day.
pub fn Actor.hands_out_in_time(
  self,
  db: State,
  hut_id: Str,
  old_lock: Lock?,
  new_lock: Lock?,
) -> Bool {
  all_changed_codes(old_lock, new_lock, (number, code) => {
    if old_lock?.codes.get(number) is some(was) and was.carrier_id == code.carrier_id {
      return true
    }

    if code.carrier_id is none { return code.outcome() == :set }

    carrier = db.carrier_of(code) else return false
    code.outcome() == :unconfirmed
      and carrier.status == :approved
      and carrier.plan.hut_id == hut_id
      and carrier.plan.first_day == code.change_day
      and @today <= code.change_day
  })
}

// A party that's out may have no signal, so no other is sent to change the lock before it's back.
// Reopening a change once its change day has come only says what may be on the lock already.
pub fn Actor.locks_nobody_out(
  self,
  db: State,
  hut_id: Str,
  old_lock: Lock?,
  new_lock: Lock?,
) -> Bool {
  all_changed_codes(old_lock, new_lock, (number, code) => {
    if code.outcome() != :unconfirmed { return true }

    had_ended = old_lock?.codes.get(number) is some(was) and was.outcome() != :unconfirmed
    (had_ended and code.change_day <= @today) or not @is_another_party_out(db, hut_id, code)
  })
}

fn Actor.is_another_party_out(self, db: State, hut_id: Str, code: Code) -> Bool {
  claim result == any id: Text {
    code.carrier_id != id
      and db.trips.row(id) is some(other)
      and other.plan.hut_id == hut_id
      and other.status == :approved
      and other.plan.first_day <= @today
      and code.change_day <= other.plan.last_day
  }

  db.trips.all_with_key(it => it.hut, hut_id).to_map().any((id, other) => {
    code.carrier_id != id
      and other.status == :approved
      and other.plan.first_day <= @today
      and code.change_day <= other.plan.last_day
  })
}

// ## A change and its party's trip

// Whether each code whose change day moved has gone to its party's first day.
pub fn moves_codes_to_first_day(db: State, old_lock: Lock?, new_lock: Lock?) -> Bool {
  before = old_lock else return true
  all_changed_codes(old_lock, new_lock, (number, code) => {
    was = before.codes.get(number) else return true
    code.change_day == was.change_day or db.carrier_of(code)?.plan.first_day == code.change_day
  })
}

// The same, where it's the trip that changes. Only an approved one can have been handed a code.
pub fn leaves_no_code_behind(db: State, trip_id: Str, old_trip: Trip?, new_trip: Trip?) -> Bool {
  (some(before), some(after)) = (old_trip, new_trip) else return true
  if before.status != :approved or after.plan.first_day == before.plan.first_day { return true }

  saved = db.locks.get(after.plan.hut_id) else return true
  saved.codes.all(code => {
    code.carrier_id != Text(trip_id) or code.change_day == after.plan.first_day
  })
}

// Whether the lock has the same codes, with nothing more said about any of them.
pub fn says_nothing_new(old_lock: Lock?, new_lock: Lock?) -> Bool {
  (some(before), some(after)) = (old_lock, new_lock) else return false
  after.corrections == before.corrections
    and after.codes.size == before.codes.size
    and all_changed_codes(old_lock, new_lock, (number, code) => {
      before.codes.get(number)?.latest == code.latest
    })
}

// Before its change day, nobody can say that a change was set, so it may only wait on a party
// that's still going.
pub fn Actor.opens_no_stranded_change(self, db: State, old_lock: Lock?, new_lock: Lock?) -> Bool {
  all_changed_codes(old_lock, new_lock, (_, code) => {
    code.outcome() != :unconfirmed
      or code.change_day <= @today
      or db.carrier_of(code)?.status == some(:approved)
  })
}

// The same, where it's the trip that changes and not the lock.
pub fn Actor.strands_no_change(self, db: State, trip_id: Str, new_trip: Trip?) -> Bool {
  after = new_trip else return true
  if after.status is not :canceled(_) { return true }

  saved = db.locks.get(after.plan.hut_id) else return true
  code = saved.codes[saved.unconfirmed() else return true]
  code.carrier_id != Text(trip_id) or code.change_day <= @today
}

// ## Reports

// Whether the lock's newest code is one that the actor's party was to set, and had no report.
pub fn Actor.is_reporting(self, db: State, old_lock: Lock?, new_lock: Lock?) -> Bool {
  (some(before), some(after)) = (old_lock, new_lock) else return false
  code = before.codes[before.unconfirmed() else return false]
  carrier = db.carrier_of(code) else return false
  carrier.includes(@id) and after.newest() == before.newest() and after.dials == before.dials
}

pub fn Actor.confirms_nothing_early(self, old_lock: Lock?, new_lock: Lock?) -> Bool {
  all_changed_codes(old_lock, new_lock, (_, code) => {
    code.outcome() != :set or code.change_day <= @today
  })
}

// From its change day, only a report ends a change. A rule can't see the request, so it
// knows a report by what's saved: an entry in the actor's own name, with no new code. `is_alone` is
// whether the trips and huts were left as they were, which a cancellation or a closure wouldn't do.
pub fn Actor.drops_no_change(self, old_lock: Lock?, new_lock: Lock?, is_alone: Bool) -> Bool {
  before = old_lock else return true
  number = before.unconfirmed() else return true
  if @today < before.codes[number].change_day { return true }

  after = new_lock else return false
  code = after.codes.get(number) else return false
  code.outcome() == :unconfirmed
    or (is_alone and code.latest.author_id == @id and after.newest() == number)
}

// A report that was turned straight into its opposite would swap the one code that parties get.
pub fn reverses_no_report(old_lock: Lock?, new_lock: Lock?) -> Bool {
  before = old_lock else return true
  all_changed_codes(old_lock, new_lock, (number, code) => {
    was = before.codes.get(number) else return true
    was.latest == code.latest or was.outcome() == :unconfirmed or code.outcome() == :unconfirmed
  })
}

pub fn counts_reopenings(old_lock: Lock?, new_lock: Lock?) -> Bool {
  (some(before), some(after)) = (old_lock, new_lock) else return true
  is_reopened = before.unconfirmed() is none and after.unconfirmed() == before.newest()
  after.reopenings.size == before.reopenings.size + (if is_reopened { 1 } else { 0 })
}

// ## Shared by the rules about locks

// Whether `rule` is true of each code that was added or edited. It's also given the code's number.
fn all_changed_codes(old_lock: Lock?, new_lock: Lock?, rule: fn(Int, Code) -> Bool) -> Bool {
  for number, code in (new_lock else return true).codes {
    is_unchanged = old_lock is some(before) and before.codes.get(number) == code
    if not is_unchanged and not rule(number, code) { return false }
  }

  true
}
