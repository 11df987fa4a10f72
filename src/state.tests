// These tests break each rule in `State.rules` on purpose. The mutations never do, so nothing else
// would notice if a rule were weakened or removed.
import ./model/lock { carried_by, entry_of, march, new_lock }
import ./model/trip { Status, trip_of }

const kea_hut = Hut { details: hut.Details { name: "Kea Hut", area: "Arthur's Pass", bunks: 8 } }

// Kea Hut has a change that's unconfirmed.
fn sample_state() -> State {
  var sample = State {}
  sample.huts.insert("kea", kea_hut)
  sample.locks.insert("kea", changing_lock())
  sample.combinations.insert("kea", combinations_of(["4071", "2958"]))
  sample.trips.insert("requested", trip_of(["ann", "bo"], 13, 14, :requested))
  sample.trips.insert("approved", trip_of(["ann", "bo"], 6, 7, :approved))
  sample.trips.insert("declined", trip_of(["ann", "bo"], 20, 21, :declined))
  sample.trips.insert("finished", trip_of(["cy"], 3, 4, :approved))
  sample.looks.insert(("kea", 0, "ann", "approved"), Moment.epoch())
  sample
}

fn changing_lock() -> Lock {
  new_lock().with_code(carried_by("approved", 6), 4) else panic("refused")
}

fn reported_lock() -> Lock {
  changing_lock().with_entry(entry_of(:set)) else panic("refused")
}

fn combinations_of(all: List<combination.Combination>) -> Private<Combinations> {
  Private("kea", Combinations { all })
}

// Returns whether the rules let someone make this edit on 5 March. Wiremu is the warden.
fn is_allowed(user_id: Str, make_edit: fn(edit State)) -> Bool {
  role = if user_id == "wiremu" { Role.warden } else { Role.member }
  before = sample_state()
  var after = copy before, tx = saved_state.fake_tx(user_id, march(5).start_of_day(), role.rank())
  make_edit(edit after)
  saved_state.run_rules(before, after, edit tx)
  tx.broken_rule is none
}

test "only a warden can set someone else's name" {
  expect is_allowed(each("ann", "wiremu"), db => db.names.put("ann", "Ann"))
  expect not is_allowed("bo", db => db.names.put("ann", "Ann"))
}

test "only a warden adds or edits a hut, and none is removed" {
  closed = Hut { ..kea_hut, is_closed: true }
  expect is_allowed("wiremu", db => db.huts.put("kea", closed))
  expect not is_allowed("ann", db => db.huts.put(each("kea", "new"), closed))
  expect not is_allowed("wiremu", db => db.huts.remove("kea"))
}

test "a hut can't forget a combination, which would let it be used again" {
  expect not is_allowed("wiremu", db => db.combinations.put("kea", combinations_of(["4071"])))
  expect not is_allowed("wiremu", db => db.combinations.put("kea", combinations_of([
    "2958", "4071",
  ])))
  expect not is_allowed("wiremu", db => db.combinations.remove("kea"))
}

test "only a warden gives a hut a new combination" {
  expect is_allowed("wiremu", db => add_third_code(edit db))
  expect not is_allowed("ann", db => add_third_code(edit db))
}

fn add_third_code(edit db: State) {
  db.locks.put("kea", reported_lock().with_code(carried_by("approved", 6), 4) else panic("refused"))
  db.combinations.put("kea", combinations_of(["4071", "2958", "0613"]))
}

test "each hut has a lock, and each of its codes has digits" {
  one_too_many = combinations_of(["4071", "2958", "0613"])
  expect not is_allowed("wiremu", db => db.combinations.put("kea", one_too_many))
  expect not is_allowed("wiremu", db => db.huts.put("new", kea_hut))
}

test "a lock's history is only added to" {
  expect is_allowed("wiremu", db => db.locks.put("kea", reported_lock()))
  expect not is_allowed("wiremu", db => db.locks.put("kea", new_lock()))
  expect not is_allowed("wiremu", db => db.locks.remove("kea"))

  code = each(carried_by("another", 6), carried_by("approved", 7), lock.Code {
    ..carried_by("approved", 6),
    latest: entry_of(:set),
  })

  rewritten = new_lock().with_code(code, 4) else panic("refused")
  expect not is_allowed("wiremu", db => db.locks.put("kea", rewritten))
}

test "a member asks only in their own name, for days to come, and doesn't approve it" {
  expect is_allowed("bo", db => db.trips.put("new", trip_of(["bo"], 5, 6, :requested)))
  wrong = each(
    trip_of(["ann", "bo"], 5, 6, :requested),
    trip_of(["bo"], 4, 6, :requested),
    trip_of(["bo"], 5, 6, :approved),
  )
  expect not is_allowed("bo", db => db.trips.put("new", wrong))
}

fn may_set(user_id: Str, trip_id: Str, status: Status) -> Bool {
  is_allowed(user_id, db => {
    _ = db.trips.update(trip_id, saved => { saved.status = status })
  })
}

test "only a warden decides on a trip, and only once" {
  decision = each(Status.approved, Status.declined)
  expect may_set("wiremu", "requested", decision) and not may_set("ann", "requested", decision)
  expect not may_set("wiremu", "declined", :approved)
}

test "only the leader or a warden cancels, and that can't hide a visit" {
  expect may_set(each("ann", "wiremu"), "approved", :canceled(march(5)))
  expect not may_set("bo", "approved", :canceled(march(5)))
  expect not may_set("bo", "requested", :withdrawn)
  expect not may_set("ann", "approved", each(:withdrawn, :canceled(march(4))))
  expect not may_set("cy", "finished", :canceled(march(5)))
}

test "a trip's plan never changes, and a trip is never deleted" {
  changed =
    each(trip_of(["ann", "cy"], 13, 14, :approved), trip_of(["ann", "bo"], 13, 15, :approved))
  expect not is_allowed("wiremu", db => db.trips.put("requested", changed))
  expect not is_allowed("wiremu", db => db.trips.remove("finished"))
}

test "the record of who has seen a code is never changed" {
  expect is_allowed("bo", db => db.looks.put(("kea", 0, "bo", "approved"), Moment.epoch()))
  expect not is_allowed(each("ann", "wiremu"), db => db.looks.remove(("kea", 0, "ann", "approved")))
}

test "only a change's party or a warden says how it went" {
  expect is_allowed(each("ann", "bo", "wiremu"), db => db.locks.put("kea", reported_lock()))
  expect not is_allowed("cy", db => db.locks.put("kea", reported_lock()))

  with_another = reported_lock().with_code(carried_by("approved", 6), 4) else panic("refused")
  expect not is_allowed("ann", db => db.locks.put("kea", with_another))
}
