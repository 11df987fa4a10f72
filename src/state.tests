// These tests break each rule in `State.rules` on purpose. The mutations never do, so nothing else
// would notice if a rule were weakened or removed.
import ./model/lock { carried_by, entry_of, new_lock }

const kea_hut = Hut { details: hut.Details { name: "Kea Hut", area: "Arthur's Pass", bunks: 8 } }

// Kea Hut has a change that's unconfirmed.
fn sample_state() -> State {
  var sample = State {}
  sample.huts.insert("kea", kea_hut)
  sample.locks.insert("kea", changing_lock())
  sample.combinations.insert("kea", combinations_of(["4071", "2958"]))
  sample
}

fn changing_lock() -> Lock {
  new_lock().with_code(carried_by("approved", 6), 4) else panic("refused")
}

fn reported_lock() -> Lock {
  changing_lock().with_entry(entry_of(:set)) else panic("refused")
}

fn combinations_of(all: List<combination.Combination>) -> Private<Combinations> {
  Private("kea", Combinations { all })
}

// Returns whether the rules let someone make this edit to the sample. Wiremu is the warden.
fn is_allowed(user_id: Str, make_edit: fn(edit State)) -> Bool {
  role = if user_id == "wiremu" { Role.warden } else { Role.member }
  before = sample_state()
  var after = copy before, tx = saved_state.fake_tx(user_id, Moment.epoch(), role.rank())
  make_edit(edit after)
  saved_state.run_rules(before, after, edit tx)
  tx.broken_rule is none
}

test "only a warden can set someone else's name" {
  expect is_allowed(each("ann", "wiremu"), db => db.names.put("ann", "Ann"))
  expect not is_allowed("bo", db => db.names.put("ann", "Ann"))
}

test "only a warden adds or edits a hut, and none is removed" {
  closed = Hut { ..kea_hut, is_closed: true }
  expect is_allowed("wiremu", db => db.huts.put("kea", closed))
  expect not is_allowed("ann", db => db.huts.put(each("kea", "new"), closed))
  expect not is_allowed("wiremu", db => db.huts.remove("kea"))
}

test "a hut can't forget a combination, which would let it be used again" {
  expect not is_allowed("wiremu", db => db.combinations.put("kea", combinations_of(["4071"])))
  expect not is_allowed("wiremu", db => db.combinations.put("kea", combinations_of([
    "2958", "4071",
  ])))
  expect not is_allowed("wiremu", db => db.combinations.remove("kea"))
}

test "only a warden gives a hut a new combination" {
  longer = combinations_of(["4071", "2958", "0613"])
  expect is_allowed("wiremu", db => db.combinations.put("kea", longer))
  expect not is_allowed("ann", db => db.combinations.put("kea", longer))
}

test "a lock's history is only added to" {
  expect is_allowed("wiremu", db => db.locks.put("kea", reported_lock()))
  expect not is_allowed("wiremu", db => db.locks.put("kea", new_lock()))
  expect not is_allowed("wiremu", db => db.locks.remove("kea"))

  code = each(carried_by("another", 6), carried_by("approved", 7), lock.Code {
    ..carried_by("approved", 6),
    latest: entry_of(:set),
  })

  rewritten = new_lock().with_code(code, 4) else panic("refused")
  expect not is_allowed("wiremu", db => db.locks.put("kea", rewritten))
}
