// What the server saves, and the rules that it follows. Rows are held in memory, and each change is
// synced to a log on disk before the reply is sent.
import time
import server/members
import server/private_rows { Private }
import server/saved_state
import server/store
import ./model/calendar
import ./model/combination { Combinations }
import ./model/hut { Hut }
import ./model/lock { Code, Lock, Recalls }
import ./model/trip { Amendment, Trip }
import ./roles { Role }
import ./transitions

// A form shows the message that follows each `where`.
pub type UserName = Text
  where not it.is_blank() and it.char_count() <= 100, "Enter a name of up to 100 characters."

pub data TripIndexes {
  hut: store.Index<Text>,
  member: store.Index<Text>,
  undecided_until: store.Index<time.Date>,
}

pub TripIndexes is store.Indexes<Text, Trip> {
  fn add_keys(edit self, _id: Text, saved: Trip) {
    claim every id: Text {
      @hut.has(id) == ((old @hut).has(id) or id == saved.plan.hut_id)
    }

    claim every id: Text {
      @member.has(id) == ((old @member).has(id) or saved.includes(id))
    }

    @hut.add(saved.plan.hut_id)
    if saved.status == :requested or (saved.status == :approved and saved.proposal is not none) {
      @undecided_until.add(saved.plan.last_day)
    }

    // An index in the `for` would count as a change to the saved types.
    spec var done = 0
    for member_id in saved.party() {
      invariant every id: Text {
        @member.has(id) == ((old @member).has(id) or saved.party()[..done].has(id))
      }

      @member.add(member_id)
      spec done += 1
    }
  }
}

// These name the parts of the two keys below. The keys are saved as tuples, and making them records
// would keep an older release from starting on the data.
type HutId = Text
type CodeNumber = Int
type MemberId = Text
type TripId = Text

// That someone has been shown one code, for that trip.
pub type Look = (HutId, CodeNumber, MemberId, TripId)

// That someone has revealed a hut's codes since its latest correction or reopening, for that trip.
pub type Recheck = (HutId, Recalls, MemberId, TripId)

// This takes the place of a trip's id in a look that a warden made.
pub const as_warden = ""

pub type State {
  // By user id. Show these to others, and not email addresses.
  pub names: store.Table<Text, UserName> = store.Table(),
  pub huts: store.Table<Text, Hut> = store.Table(),                                 // by id
  pub locks: store.Table<Text, Lock> = store.Table(),                               // by hut id
  pub trips: store.Table<Text, Trip, store.InMemory, TripIndexes> = store.Table(),  // by id

  // By the trip's id, and the revision that each one made.
  pub amendments: store.Table<(Text, Int), Amendment> = store.Table(),

  pub looks: store.Table<Look, Moment> = store.Table(),  // with the first time
  pub rechecks: store.Table<Recheck, Moment> = store.Table(),

  // By hut id, which is also each row's owner. Only vault.stet and the rules can look inside.
  pub combinations: store.Table<Text, Private<Combinations>> = store.Table(),
}

pub State is store.Tables

pub fn State.lock_of(self, hut_id: Str) -> Lock {
  @locks.get(hut_id) else panic("every hut has a lock")
}

pub fn State.carrier_of(self, code: Code) -> Trip? { @trips.get(try code.carrier_id) }

// Whether a trip, its proposal or its history has this member's name to show.
pub fn State.is_named_by_a_trip(self, member_id: Str) -> Bool {
  proposed = @trips.all().values().filter_map(it => it.proposal)
  earlier = @amendments.all().values().flat_map(it => [it.from, it.to])
  @trips.count_by(it => it.member, member_id) > 0
    or (proposed + earlier).any(terms => terms.companion_ids.has(member_id))
}

pub const database = saved_state.Database<State>.new()

// Users sign in with an email address that they've shown is theirs. Their session is in a cookie.
pub const store_options: saved_state.Options = saved_state.Options {
  members: members.Options {
    token_transport: :cookie,
    names: :confirmed_emails,
    // So that an admin who leaves can be removed by another. Any admin can then demote or disable
    // the rest.
    top_role: Role.admin.rank(),
  },
}

pub State is saved_state.Stored {
  keeps_members = true
  keeps_jobs = true
  staff_role = Role.warden.rank()  // The lowest rank for an export that takes `Staff`.

  // This runs after every change, whichever mutation or job made it. If a rule is broken, nothing
  // is saved. `stet prove` shows that no change can break one that has a `proved require`.
  fn rules(before: State, after: State, edit tx: saved_state.Tx) {
    State { names, huts, locks, trips, amendments, looks, rechecks, combinations } = after
    is_warden = tx.role >= Role.warden.rank()
    actor = transitions.Actor { id: tx.user_id, is_warden, today: calendar.day_of(tx.now) }

    // ## People and huts

    only_own_name = names.all_changes(before.names, (member_id, _, _) => member_id == tx.user_id)
    tx.guard_rule("only a warden can set someone else's name", only_own_name or is_warden)

    only_wardens_edit_huts = tx.keeps_rule(
      "only a warden adds or edits a hut, and none is removed",
      huts.all_changes(before.huts, (_, _, new_hut) => is_warden and new_hut is not none),
    )
    proved require only_wardens_edit_huts

    // ## Trips

    trips_change_as_allowed = tx.keeps_rule(
      "a member asks for a trip, a warden decides on it, and its hut and leader never change",
      trips.all_changes(before.trips, (_, was, now) => actor.may_change_trip(was, now)),
    )
    proved require trips_change_as_allowed

    amendments_are_recorded = tx.keeps_rule(
      "each change to a trip's days or party goes in its history, in its author's name",
      trips.all_changes(
        before.trips,
        (id, was, now) => actor.records_amendment(after, id, was, now),
      ),
    )
    proved require amendments_are_recorded

    trip_history_only_grows = tx.keeps_rule(
      "a trip's history is only added to",
      amendments.all_old_rows(before.amendments, _ => false),
    )
    proved require trip_history_only_grows

    leavers_stay_on_record = tx.keeps_rule(
      "whoever comes off a party stays on record for each code that it knew",
      trips.all_changes(
        before.trips,
        (id, was, now) => transitions.records_departures(before, id, was, now),
      ),
    )
    proved require leavers_stay_on_record

    // ## Looks

    looks_are_never_changed = tx.keeps_rule(
      "the record of who has seen a code is never changed",
      looks.all_old_rows(before.looks, _ => false)
        and rechecks.all_old_rows(before.rechecks, _ => false),
    )
    proved require looks_are_never_changed

    looks_are_allowed = tx.keeps_rule(
      "a code is revealed only by a warden, or for one's own approved trip",
      looks.all_changes(before.looks, (key, _, _) => actor.may_look(before, key))
        and rechecks.all_changes(before.rechecks, (key, _, _) => actor.may_recheck(before, key)),
    )
    proved require looks_are_allowed

    // ## Combinations

    // A `Combinations` has no repeats, so a hut that forgets none can reuse none.
    none_forgotten = combinations.all_changes(before.combinations, (hut_id, old_row, new_row) => {
      reader = private_rows.read_as(hut_id)
      was = (old_row else return true).read(reader) else return false
      now = (new_row else return false).read(reader) else return false
      transitions.only_adds_combinations(was, now)
    })

    no_combination_is_reused = tx.keeps_rule("a hut never reuses a combination", none_forgotten)
    proved require no_combination_is_reused

    only_wardens_add_combinations = tx.keeps_rule(
      "only a warden gives a hut a new combination",
      combinations.all_changes(before.combinations, (_, _, _) => is_warden),
    )
    proved require only_wardens_add_combinations

    // ## A lock's history

    lock_history_only_grows = tx.keeps_rule(
      "a lock's history is only added to",
      locks.all_changes(before.locks, (_, was, now) => actor.keeps_lock_history(was, now)),
    )
    proved require lock_history_only_grows

    corrections_erase_nothing = tx.keeps_rule(
      "only a warden corrects the register, and that erases nothing",
      locks.all_changes(before.locks, (_, was, now) => actor.keeps_corrections(was, now)),
    )
    proved require corrections_erase_nothing

    // ## Sending a party to the lock

    passings_are_in_time = tx.keeps_rule(
      "only a warden passes a change on, and only before its change day",
      locks.all_changes(before.locks, (_, was, now) => actor.passes_on_in_time(was, now)),
    )
    proved require passings_are_in_time

    hand_outs_are_in_time = tx.keeps_rule(
      "a change is handed to an approved party for that hut, up to their first day",
      locks.all_changes(
        before.locks,
        (id, was, now) => actor.hands_out_in_time(after, id, was, now),
      ),
    )
    proved require hand_outs_are_in_time

    nobody_is_locked_out = tx.keeps_rule(
      "no party is sent to change the lock while another is out",
      locks.all_changes(
        before.locks,
        (id, was, now) => actor.locks_nobody_out(after, id, was, now),
      ),
    )
    proved require nobody_is_locked_out

    // ## A change and its party's trip

    changes_move_with_trips = tx.keeps_rule(
      "a party's changes move with its first day",
      locks.all_changes(
        before.locks,
        (_, was, now) => transitions.moves_codes_to_first_day(after, was, now),
      )
        and trips.all_changes(
          before.trips,
          (id, was, now) => transitions.leaves_no_code_behind(after, id, was, now),
        ),
    )
    proved require changes_move_with_trips

    amendments_end_no_change = tx.keeps_rule(
      "no change to a trip's days or party ends or confirms a lock change",
      trips.all_changes(before.trips, (_, was, now) => was is none or now?.plan == was?.plan)
        or locks.all_changes(before.locks, (_, was, now) => transitions.says_nothing_new(was, now)),
    )
    proved require amendments_end_no_change

    no_change_is_stranded = tx.keeps_rule(
      "before its change day, a change is only open while its trip is on",
      locks.all_changes(
        before.locks,
        (_, was, now) => actor.opens_no_stranded_change(after, was, now),
      )
        and trips.all_changes(
          before.trips,
          (id, _, now) => actor.strands_no_change(after, id, now),
        ),
    )
    proved require no_change_is_stranded

    // ## Reports

    only_its_party_reports = tx.keeps_rule(
      "only a change's party or a warden says how it went",
      locks.all_changes(before.locks, (_, was, now) => {
        is_warden or actor.is_reporting(before, was, now)
      }),
    )
    proved require only_its_party_reports

    nothing_is_confirmed_early = tx.keeps_rule(
      "no code is confirmed before its change day",
      locks.all_changes(before.locks, (_, was, now) => actor.confirms_nothing_early(was, now)),
    )
    proved require nothing_is_confirmed_early

    is_alone = trips.all_changes(before.trips, (_, _, _) => false)
      and huts.all_changes(before.huts, (_, _, _) => false)
    only_a_report_ends_a_change = tx.keeps_rule(
      "from its change day, a change is only ended by a report",
      locks.all_changes(before.locks, (_, was, now) => actor.drops_no_change(was, now, is_alone)),
    )
    proved require only_a_report_ends_a_change

    reports_stand = tx.keeps_rule(
      "a report stands until it's reopened",
      locks.all_changes(before.locks, (_, was, now) => transitions.reverses_no_report(was, now)),
    )
    proved require reports_stand

    reopenings_are_counted = tx.keeps_rule(
      "each reopening is counted, so that everyone has to look again",
      locks.all_changes(before.locks, (_, was, now) => transitions.counts_reopenings(was, now)),
    )
    proved require reopenings_are_counted
  }

  // This is tested after every change, and on the rows that a new release starts with.
  fn invariants(before: State, after: State, edit checks: saved_state.Checks) {
    is_complete = after.huts.all_changes(before.huts, (id, _, _) => after.has_all_digits(id))
      and after.locks.all_changes(before.locks, (id, _, _) => after.has_all_digits(id))
      and after.combinations.all_changes(
        before.combinations,
        (id, _, _) => after.has_all_digits(id),
      )
    checks.guard_rule("each hut has a lock, and each of its codes has digits", is_complete)
  }
}

fn State.has_all_digits(self, hut_id: Str) -> Bool {
  (some(saved), some(stored)) = (@locks.get(hut_id), @combinations.get(hut_id)) else return false
  stored.read(private_rows.read_as(hut_id))?.all.size == saved.codes.size
}
