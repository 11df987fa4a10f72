// These tests break each rule in `State.rules` on purpose. The mutations never do, so nothing else
// would notice if a rule were weakened or removed.

const kea_hut = Hut { details: hut.Details { name: "Kea Hut", area: "Arthur's Pass", bunks: 8 } }

fn sample_state() -> State {
  var sample = State {}
  sample.huts.insert("kea", kea_hut)
  sample
}

// Returns whether the rules let someone make this edit to the sample. Wiremu is the warden.
fn is_allowed(user_id: Str, make_edit: fn(edit State)) -> Bool {
  role = if user_id == "wiremu" { Role.warden } else { Role.member }
  before = sample_state()
  var after = copy before, tx = saved_state.fake_tx(user_id, Moment.epoch(), role.rank())
  make_edit(edit after)
  saved_state.run_rules(before, after, edit tx)
  tx.broken_rule is none
}

test "only a warden can set someone else's name" {
  expect is_allowed(each("ann", "wiremu"), db => db.names.put("ann", "Ann"))
  expect not is_allowed("bo", db => db.names.put("ann", "Ann"))
}

test "only a warden adds or edits a hut, and none is removed" {
  closed = Hut { ..kea_hut, is_closed: true }
  expect is_allowed("wiremu", db => db.huts.put("kea", closed))
  expect not is_allowed("ann", db => db.huts.put(each("kea", "new"), closed))
  expect not is_allowed("wiremu", db => db.huts.remove("kea"))
}
