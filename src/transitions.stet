// How each kind of row may change, for `State.rules`. A row is none before it's added, and after
// it's removed. The mutations don't call these, so a mistake in one of them is caught here.
import ./model/combination { Combinations }
import ./model/lock { Lock }

pub fn only_adds_combinations(before: Combinations, after: Combinations) -> Bool {
  before.all.size <= after.all.size and after.all[..before.all.size] == before.all
}

// Codes are only ever added, and only the newest can have more said about it.
pub fn keeps_lock_history(old_lock: Lock?, new_lock: Lock?) -> Bool {
  before = old_lock else return true
  after = new_lock else return false
  newest = before.newest()
  if after.newest() < newest { return false }

  (was, now) = (before.codes[newest], after.codes[newest])
  after.codes[..newest] == before.codes[..newest]
    and now.carrier_id == was.carrier_id
    and now.possible_from == was.possible_from
    and (now == was or now.earlier == was.earlier + [was.latest])
}
