// These tests break each rule in `State.rules` on purpose. The mutations never do, so nothing else
// would notice if a rule were weakened or removed.
import ./club { march }
import ./model/lock { Entry, Outcome, carried_by, corrected, entry_of, new_lock }
import ./model/trip { Status, trip_of }

const kea_hut = Hut { details: hut.Details { name: "Kea Hut", area: "Arthur's Pass", bunks: 8 } }

// Kea Hut has a change that's unconfirmed, whose party sets out on 6 March.
fn sample_state() -> State {
  var sample = State {}
  sample.huts.insert("kea", kea_hut)
  sample.locks.insert("kea", changing_lock())
  sample.combinations.insert("kea", combinations_of(["4071", "2958"]))
  sample.trips.insert("requested", trip_of(["ann", "bo"], 13, 14, :requested))
  sample.trips.insert("approved", trip_of(["ann", "bo"], 6, 7, :approved))
  sample.trips.insert("declined", trip_of(["ann", "bo"], 20, 21, :declined))
  sample.trips.insert("finished", trip_of(["cy"], 3, 4, :approved))
  sample.trips.insert("elsewhere", to_weka(trip_of(["ann", "bo"], 6, 7, :approved)))
  sample.looks.insert(("kea", 0, "ann", "approved"), Moment.epoch())
  sample
}

fn to_weka(visit: Trip) -> Trip {
  Trip { ..visit, plan: trip.Plan { ..visit.plan, hut_id: "weka" } }
}

fn changing_lock() -> Lock {
  new_lock().with_code(carried_by("approved", 6), 4) else panic("refused")
}

fn reported_lock(author_id: Str = "wiremu", outcome: Outcome = :set) -> Lock {
  changing_lock().with_entry(Entry { ..entry_of(outcome), author_id }) else panic("refused")
}

fn report(edit db: State, author_id: Str, outcome: Outcome) {
  db.locks.put("kea", reported_lock(author_id: author_id, outcome: outcome))
}

fn combinations_of(all: List<combination.Combination>) -> Private<Combinations> {
  Private("kea", Combinations { all })
}

// Returns the first rule that someone would break by making this edit on that day of March. Wiremu
// is the warden. Where an edit breaks several rules, a test names the one that it's about.
fn rule_broken(user_id: Str, day: Int, make_edit: fn(edit State)) -> Text? {
  rule_broken_in(sample_state(), user_id, day, make_edit)
}

fn rule_broken_in(before: State, user_id: Str, day: Int, make_edit: fn(edit State)) -> Text? {
  role = if user_id == "wiremu" { Role.warden } else { Role.member }
  var after = copy before, tx = saved_state.fake_tx(user_id, march(day).start_of_day(), role.rank())
  make_edit(edit after)
  saved_state.run_rules(before, after, edit tx)
  tx.broken_rule.map(rule => "{rule}")
}

// Returns whether the rules let someone make this edit on 5 March.
fn is_allowed(user_id: Str, make_edit: fn(edit State)) -> Bool {
  rule_broken(user_id, 5, make_edit) is none
}

test "only a warden can set someone else's name" {
  expect is_allowed(each("ann", "wiremu"), db => db.names.put("ann", "Ann"))
  expect not is_allowed("bo", db => db.names.put("ann", "Ann"))
}

test "only a warden adds or edits a hut, and none is removed" {
  closed = Hut { ..kea_hut, is_closed: true }
  expect is_allowed("wiremu", db => db.huts.put("kea", closed))
  expect not is_allowed("ann", db => db.huts.put(each("kea", "new"), closed))
  expect not is_allowed("wiremu", db => db.huts.remove("kea"))
}

test "a hut can't forget a combination, which would let it be used again" {
  expect not is_allowed("wiremu", db => db.combinations.put("kea", combinations_of(["4071"])))
  expect not is_allowed("wiremu", db => db.combinations.put("kea", combinations_of([
    "2958", "4071",
  ])))
  expect not is_allowed("wiremu", db => db.combinations.remove("kea"))
}

test "only a warden gives a hut a new combination" {
  code = carried_by("approved", 6)
  expect is_allowed("wiremu", db => add_third_code(edit db, code))
  expect rule_broken("ann", 5, db => add_third_code(edit db, code))
    == "only a warden gives a hut a new combination"
}

// Calls the unconfirmed change off, and puts this code in its place.
fn add_third_code(edit db: State, code: Code) {
  db.locks.put("kea", reported_lock(outcome: :not_set).with_code(code, 4) else panic("refused"))
  db.combinations.put("kea", combinations_of(["4071", "2958", "0613"]))
}

test "each hut has a lock, and each of its codes has digits" {
  one_too_many = combinations_of(["4071", "2958", "0613"])
  expect not is_allowed("wiremu", db => db.combinations.put("kea", one_too_many))
  expect not is_allowed("wiremu", db => db.huts.put("new", kea_hut))
}

test "a lock's history is only added to" {
  rule = "a lock's history is only added to"
  expect rule_broken("wiremu", 6, db => db.locks.put("kea", reported_lock())) is none
  expect rule_broken("wiremu", 6, db => db.locks.put("kea", new_lock())) == rule
  expect rule_broken("wiremu", 6, db => db.locks.remove("kea")) == rule

  code = each(carried_by("another", 6), carried_by("approved", 7), lock.Code {
    ..carried_by("approved", 6),
    latest: entry_of(:set),
  })

  rewritten = new_lock().with_code(code, 4) else panic("refused")
  expect rule_broken("wiremu", 6, db => db.locks.put("kea", rewritten)) == rule
}

test "a member asks only in their own name, for days to come, and doesn't approve it" {
  expect is_allowed("bo", db => db.trips.put("new", trip_of(["bo"], 5, 6, :requested)))
  wrong = each(
    trip_of(["ann", "bo"], 5, 6, :requested),
    trip_of(["bo"], 4, 6, :requested),
    trip_of(["bo"], 5, 6, :approved),
  )
  expect not is_allowed("bo", db => db.trips.put("new", wrong))
}

fn may_set(user_id: Str, trip_id: Str, status: Status) -> Bool {
  is_allowed(user_id, db => {
    _ = db.trips.update(trip_id, saved => { saved.status = status })
  })
}

test "only a warden decides on a trip, and only once" {
  decision = each(Status.approved, Status.declined)
  expect may_set("wiremu", "requested", decision) and not may_set("ann", "requested", decision)
  expect not may_set("wiremu", "declined", :approved)
}

// The trip to Weka Hut has no change that a cancellation would have to end.
test "only the leader or a warden cancels, and that can't hide a visit" {
  expect may_set(each("ann", "wiremu"), "elsewhere", :canceled(march(5)))
  expect not may_set("bo", "elsewhere", :canceled(march(5)))
  expect not may_set("bo", "requested", :withdrawn)
  expect not may_set("ann", "elsewhere", each(:withdrawn, :canceled(march(4))))
  expect not may_set("cy", "finished", :canceled(march(5)))
}

test "a decision doesn't change a trip's plan, and a trip is never deleted" {
  changed =
    each(trip_of(["ann", "cy"], 13, 14, :approved), trip_of(["ann", "bo"], 13, 15, :approved))
  expect not is_allowed("wiremu", db => db.trips.put("requested", changed))
  expect not is_allowed("wiremu", db => db.trips.remove("finished"))
}

// Saves this as the trip's next revision, and adds that to its history.
fn amend(edit db: State, author_id: Str, id: Str, changed: Trip) {
  was = db.trips.get(id) else panic("there's no such trip")
  (from, to, revision) = (was.plan.terms(), changed.plan.terms(), was.revision + 1)
  db.trips.put(id, Trip { ..changed, revision })
  record = Amendment { kind: :edited, from, to, author_id, at: Moment.epoch() }
  db.amendments.put((id, revision), record)
}

fn may_amend(user_id: Str, id: Str, changed: Trip) -> Bool {
  is_allowed(user_id, db => amend(edit db, user_id, id, changed))
}

test "only its leader changes a waiting request, and never its hut or its leader" {
  changed = trip_of(["ann", "cy"], 5, 6, :requested)
  expect may_amend("ann", "requested", changed)
  expect not may_amend(each("bo", "cy", "wiremu"), "requested", changed)

  wrong = each(
    to_weka(changed),
    trip_of(["cy", "ann"], 5, 6, :requested),
    trip_of(["ann", "cy"], 4, 6, :requested),
  )
  expect not may_amend(each("ann", "cy"), "requested", wrong)
  expect not may_amend("ann", "declined", Trip { ..changed, status: :declined })
  expect not may_amend("ann", "elsewhere", to_weka(Trip { ..changed, status: :approved }))
}

test "each change to a trip has a new revision, and stays in its history" {
  changed = trip_of(["ann", "cy"], 5, 6, :requested)
  expect rule_broken("ann", 5, db => db.trips.put("requested", changed)) == trip_rule

  rule = "each change to a trip's days or party goes in its history, in its author's name"
  expect rule_broken("ann", 5, db => db.trips.put("requested", Trip { ..changed, revision: 1 }))
    == rule
  expect rule_broken("ann", 5, db => amend(edit db, "bo", "requested", changed)) == rule

  var before = sample_state()
  amend(edit before, "ann", "requested", changed)
  expect rule_broken_in(before, "wiremu", 5, db => db.amendments.remove(("requested", 1)))
    == "a trip's history is only added to"
}

test "only its leader proposes a change, and a decision on a request doesn't bring one in" {
  terms = trip_of(["ann", "cy"], 8, 9, :approved).plan.terms()
  proposing = Trip { ..trip_of(["ann", "bo"], 6, 7, :approved), proposal: terms }
  expect may_amend("ann", "approved", proposing) and not may_amend("cy", "approved", proposing)

  decided = Trip { ..trip_of(["ann", "bo"], 13, 14, :approved), proposal: terms }
  expect not is_allowed("wiremu", db => db.trips.put("requested", decided))
}

// Ann has proposed this for her trip to Kea Hut on 6–7 March, and someone approves it on that day.
fn rule_broken_approving(
  user_id: Str,
  day: Int,
  changed: Trip,
  edit_lock: fn(Lock) -> Lock,
) -> Text? {
  var before = sample_state()
  _ = before.trips.update("approved", saved => { saved.proposal = changed.plan.terms() })
  before.looks.remove(("kea", 0, "ann", "approved"))
  rule_broken_in(before, user_id, day, db => {
    amend(edit db, user_id, "approved", changed)
    db.locks.put("kea", edit_lock(changing_lock()))
  })
}

const trip_rule =
  "a member asks for a trip, a warden decides on it, and its hut and leader never change"

test "an approved trip gets other days or more people only as a warden approves what was proposed" {
  changed =
    each(trip_of(["ann", "bo"], 6, 8, :approved), trip_of(["ann", "bo", "cy"], 6, 7, :approved))
  expect rule_broken_approving("wiremu", each(5, 7), changed, it => it) is none
  expect rule_broken_approving("wiremu", 8, changed, it => it) == trip_rule
  expect rule_broken_approving(each("ann", "cy"), 5, changed, it => it) == trip_rule
  expect not may_amend("wiremu", "approved", changed)
}

test "an approval can't hide a visit that has begun" {
  (day, changed) = each(
    (6, trip_of(["ann", "bo"], 7, 7, :approved)),
    (6, trip_of(["ann"], 6, 7, :approved)),
    (7, trip_of(["ann", "bo"], 6, 6, :approved)),
    (5, trip_of(["ann", "bo"], 4, 7, :approved)),
  )
  expect rule_broken_approving("wiremu", day, changed, it => it) == trip_rule
}

fn moved_to(saved: Lock, day: Int) -> Lock { saved.with_first_day("approved", march(day)) }

test "a party's changes move with its first day, and that doesn't end them" {
  (rule, later) =
    ("a party's changes move with its first day", trip_of(["ann", "bo"], 8, 9, :approved))
  expect rule_broken_approving("wiremu", 5, later, it => moved_to(it, 8)) is none
  expect rule_broken_approving("wiremu", 5, later, it => it) == rule
  expect rule_broken("wiremu", 5, db => db.locks.put("kea", moved_to(changing_lock(), 8))) == rule

  called_off = moved_to(reported_lock(outcome: :not_set), 8)
  expect rule_broken_approving("wiremu", 5, later, _ => called_off)
    == "no change to a trip's days or party ends or confirms a lock change"
}

test "a companion takes only themselves off a trip, and not once it has begun" {
  expect may_amend("bo", "requested", trip_of(["ann"], 13, 14, :requested))
  expect not may_amend("bo", "requested", trip_of(["ann"], 13, 15, :requested))

  alone = to_weka(trip_of(["ann"], 6, 7, :approved))
  expect may_amend("bo", "elsewhere", alone)
    and not may_amend(each("ann", "cy"), "elsewhere", alone)
  expect not may_amend("bo", "elsewhere", to_weka(trip_of(["ann", "cy"], 6, 7, :approved)))
  expect rule_broken("bo", 6, db => amend(edit db, "bo", "elsewhere", alone)) is not none
}

test "whoever comes off a party stays on record for each code that it knew" {
  rule = "whoever comes off a party stays on record for each code that it knew"
  (alone, departure) = (
    trip_of(["ann"], 6, 7, :approved),
    trip.Departure { member_id: "bo", day: march(5), known: [0] },
  )
  expect may_amend("bo", "approved", Trip { ..alone, departures: [departure] })

  wrong = each(alone, Trip { ..alone, departures: [trip.Departure { ..departure, known: [1] }] })
  expect rule_broken("bo", 5, db => amend(edit db, "bo", "approved", wrong)) == rule

  var before = sample_state()
  before.trips.put("approved", Trip { ..alone, departures: [departure] })
  expect rule_broken_in(before, "ann", 5, db => amend(edit db, "ann", "approved", alone)) == rule
}

test "the record of who has seen a code is never changed" {
  expect is_allowed("bo", db => db.looks.put(("kea", 0, "bo", "approved"), Moment.epoch()))
  rule = "the record of who has seen a code is never changed"
  look: Look = ("kea", 0, "ann", "approved")
  expect rule_broken(each("ann", "wiremu"), 5, db => db.looks.remove(look)) == rule
  expect rule_broken("ann", 5, db => db.looks.put(look, march(5).start_of_day())) == rule
}

test "only a change's party or a warden says how it went" {
  (rule, allowed) =
    ("only a change's party or a warden says how it went", each("ann", "bo", "wiremu"))
  expect rule_broken(allowed, 6, db => report(edit db, allowed, :set)) is none
  expect rule_broken("cy", 6, db => report(edit db, "cy", :set)) == rule

  with_another = reported_lock().with_code(carried_by("approved", 6), 4) else panic("refused")
  expect rule_broken("ann", 6, db => db.locks.put("kea", with_another)) == rule
}

const only_by_report = "from its change day, a change is only ended by a report"
const only_while_on = "before its change day, a change is only open while its trip is on"

test "canceling a trip has to end its change before its first day, and can't from then on" {
  (user_id, day) = (each("ann", "wiremu"), each(5, 6, 7))
  canceled = trip_of(["ann", "bo"], 6, 7, :canceled(march(day)))
  left_open = rule_broken(user_id, day, db => db.trips.put("approved", canceled))
  expect if day == 5 { left_open == only_while_on } else { left_open is none }

  broken = rule_broken(user_id, day, db => {
    db.trips.put("approved", canceled)
    report(edit db, user_id, :not_set)
  })

  expect if day == 5 { broken is none } else { broken == only_by_report }
}

test "a canceled trip's change is only put back on from its first day" {
  var before = sample_state()
  before.trips.put("approved", trip_of(["ann", "bo"], 6, 7, :canceled(march(4))))
  report(edit before, "ann", :not_set)

  day = each(5, 6)
  reopened = before.lock_of("kea").with_entry(entry_of(:unconfirmed)) else panic("refused")
  broken = rule_broken_in(before, "wiremu", day, db => db.locks.put("kea", reopened))
  expect if day == 5 { broken == only_while_on } else { broken is none }
}

test "a change isn't ended by closing the hut, by another code, or in someone else's name" {
  expect rule_broken("wiremu", 6, db => report(edit db, "wiremu", :not_set)) is none
  expect rule_broken("wiremu", 6, db => report(edit db, "ann", each(:set, :not_set)))
    == only_by_report
  expect rule_broken("wiremu", 6, db => add_third_code(edit db, carried_by("approved", 6)))
    == only_by_report

  by_closing = rule_broken("wiremu", 6, db => {
    db.huts.put("kea", Hut { ..kea_hut, is_closed: true })
    report(edit db, "wiremu", :not_set)
  })

  expect by_closing == only_by_report
}

test "a report stands until it's reopened" {
  (said, opposite) = each((Outcome.set, Outcome.not_set), (Outcome.not_set, Outcome.set))
  var before = sample_state()
  report(edit before, "wiremu", said)

  outcome = each(opposite, Outcome.unconfirmed)
  changed = reported_lock(outcome: said).with_entry(entry_of(outcome)) else panic("refused")
  broken = rule_broken_in(before, "wiremu", 6, db => db.locks.put("kea", changed))
  expect if outcome == opposite {
    broken == "a report stands until it's reopened"
  } else {
    broken is none
  }
}

test "each reopening is counted, so that everyone has to look again" {
  var before = sample_state()
  report(edit before, "wiremu", :set)
  reopened = reported_lock().with_entry(entry_of(:unconfirmed)) else panic("refused")
  wrong = each(
    Lock { ..reopened, reopenings: [] },
    Lock { ..reported_lock(), reopenings: [Moment.epoch()] },
  )
  expect rule_broken_in(before, "wiremu", 6, db => db.locks.put("kea", wrong))
    == "each reopening is counted, so that everyone has to look again"
}

test "only a warden corrects the register, and that erases nothing" {
  rule = "only a warden corrects the register, and that erases nothing"
  (by_wiremu, by_ann) =
    (corrected(changing_lock(), 0), corrected(changing_lock(), 0, author_id: "ann"))
  expect rule_broken("wiremu", 5, db => db.locks.put("kea", by_wiremu)) is none
  expect rule_broken(each("ann", "wiremu"), 5, db => db.locks.put("kea", by_ann)) == rule

  without_change = corrected(reported_lock(outcome: :not_set), 0)
  expect rule_broken("wiremu", 5, db => db.locks.put("kea", without_change)) == rule

  var before = sample_state()
  before.locks.put("kea", corrected(changing_lock(), 0, author_id: "hana"))
  erased = each(changing_lock(), by_wiremu)
  expect rule_broken_in(before, "wiremu", 5, db => db.locks.put("kea", erased)) == rule
}

fn set_by_warden(day: Int) -> Code {
  Code { carrier_id: none, change_day: march(day), latest: entry_of(:set) }
}

test "no code is confirmed before its change day, though a change can be handed back" {
  (rule, user_id) = ("no code is confirmed before its change day", each("ann", "wiremu"))
  expect rule_broken(user_id, 5, db => report(edit db, user_id, :set)) == rule
  expect rule_broken(user_id, 5, db => report(edit db, user_id, :not_set)) is none
  expect rule_broken("wiremu", 5, db => add_third_code(edit db, set_by_warden(6))) == rule
  expect rule_broken("wiremu", 5, db => add_third_code(edit db, set_by_warden(5))) is none
}

test "a change is handed to an approved party for that hut, up to their first day" {
  wrong = each(
    carried_by("approved", 5),
    carried_by("approved", 7),
    carried_by("requested", 13),
    carried_by("finished", 3),
    carried_by("elsewhere", 6),
    carried_by("unknown", 6),
    Code { ..carried_by("approved", 6), carrier_id: none },
    Code { ..carried_by("approved", 6), latest: entry_of(:not_set) },
  )
  expect rule_broken("wiremu", 5, db => add_third_code(edit db, wrong))
    == "a change is handed to an approved party for that hut, up to their first day"
}

const passing_rule = "only a warden passes a change on, and only before its change day"

// The lock, once Wiremu has passed its change to that trip for that day of March.
fn passed(trip_id: Str, day: Int, author_id: Str = "wiremu") -> Lock {
  changing_lock().passed_to(trip_id, march(day), author_id, Moment.epoch()) else panic("refused")
}

fn with_later_trip() -> State {
  var sample = sample_state()
  sample.trips.insert("later", trip_of(["cy"], 6, 9, :approved))
  sample
}

fn rule_broken_passing(user_id: Str, day: Int, changed: Lock) -> Text? {
  rule_broken_in(with_later_trip(), user_id, day, db => db.locks.put("kea", changed))
}

test "only a warden passes a change on, and only before its change day" {
  expect rule_broken_passing("wiremu", 5, passed("later", 6)) is none
  expect rule_broken_passing("wiremu", 6, passed("later", 6)) == passing_rule
  by_ann = passed("later", 6, author_id: "ann")
  expect rule_broken_passing(each("ann", "wiremu"), 5, by_ann) == passing_rule
}

test "a change is passed on just when its history says so, and only while it's unconfirmed" {
  code = passed("later", 6).codes[1]
  wrong = each(
    Code { ..code, latest: entry_of(:unconfirmed) },
    Code { ..code, latest: passed("requested", 6).codes[1].latest },
    Code { ..code, carrier_id: "approved" },
  )
  changed = new_lock().with_code(wrong, 4) else panic("refused")
  expect rule_broken_passing("wiremu", 5, changed) == passing_rule

  var before = with_later_trip()
  report(edit before, "wiremu", :not_set)
  revived = Code { ..code, earlier: code.earlier + [entry_of(:not_set)] }
  after = new_lock().with_code(revived, 4) else panic("refused")
  expect rule_broken_in(before, "wiremu", 5, db => db.locks.put("kea", after)) == passing_rule
}

test "a change is only passed to a party that could be handed it, and goes by their first day" {
  wrong = each(passed("requested", 13), passed("elsewhere", 6), passed("later", 6))
  var before = with_later_trip()
  before.trips.put("later", trip_of(["cy"], 8, 9, :approved))
  expect rule_broken_in(before, "wiremu", 5, db => db.locks.put("kea", wrong))
    == "a change is handed to an approved party for that hut, up to their first day"
}

const lockout_rule = "no party is sent to change the lock while another is out"

// Di's party is out from 5 March until that day.
fn with_party_out(last: Int) -> State {
  var sample = with_later_trip()
  sample.trips.insert("out", trip_of(["di"], 5, last, :approved))
  sample
}

test "no change is handed out or passed on while another party is out until its first day" {
  (last, is_passed) = (each(5, 6), each(true, false))
  broken = rule_broken_in(with_party_out(last), "wiremu", 5, db => {
    if is_passed {
      db.locks.put("kea", passed("later", 6))
    } else {
      add_third_code(edit db, carried_by("approved", 6))
    }
  })

  expect if last == 6 { broken == lockout_rule } else { broken is none }
}

test "a party that's out only stops a change being reopened before its first day" {
  (last, day) = (each(5, 6), each(5, 6))
  var before = with_party_out(last)
  report(edit before, "wiremu", :not_set)
  reopened = before.lock_of("kea").with_entry(entry_of(:unconfirmed)) else panic("refused")
  broken = rule_broken_in(before, "wiremu", day, db => db.locks.put("kea", reopened))
  expect if (last, day) == (6, 5) { broken == lockout_rule } else { broken is none }
}

fn may_record_look(user_id: Str, day: Int, member_id: Str, trip_id: Str) -> Bool {
  rule_broken(user_id, day, db => db.looks.put(("kea", 1, member_id, trip_id), Moment.epoch()))
    is none
}

test "a code is revealed only by a warden, or for one's own approved trip" {
  expect may_record_look("bo", 7, "bo", "approved")
    and not may_record_look("bo", 8, "bo", "approved")
  expect not may_record_look(
    "bo",
    5,
    "bo",
    each("requested", "declined", "elsewhere", "unknown", as_warden),
  )
  expect not may_record_look("cy", 5, "cy", "approved")
  expect not may_record_look(each("ann", "wiremu"), 5, "bo", "approved")
  expect may_record_look("wiremu", 5, "wiremu", as_warden)
}

test "looking again after a correction is recorded by the same rules" {
  own: Recheck = ("kea", 1, "bo", "approved")
  expect is_allowed("bo", db => db.rechecks.put(own, Moment.epoch()))
  expect not is_allowed(each("ann", "wiremu"), db => db.rechecks.put(own, Moment.epoch()))

  var before = sample_state()
  before.rechecks.put(own, Moment.epoch())
  expect rule_broken_in(before, "bo", 5, db => db.rechecks.remove(own))
    == "the record of who has seen a code is never changed"
}
