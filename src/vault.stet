// The only way that a query or a mutation can reach a hut's digits. A claim in main.stet keeps all
// other code out.
import calls
import server/backend { Staff, Tx }
import server/private_rows { Private }
import ./access { Pass }
import ./looks
import ./model/combination { Combination, Combinations }
import ./state { as_warden, State }

// A hut's combinations by their codes' numbers, for claims. No code can call this.
pub spec fn digits_of(db: State, hut_id: Str) -> [Combination] {
  stored = db.combinations.row(hut_id) else return []
  used = stored.read(private_rows.read_as(hut_id)) else return []
  used.all
}

// A refusal shows that the hut has had this combination, so only a warden may try one.
pub fn add(_: Staff, edit db: State, tx: Tx, hut_id: Str, next: Combination) {
  stored = db.combinations.get(hut_id) else Private(hut_id, Combinations {})
  used = stored.read(private_rows.read_as(hut_id)) else panic("a hut owns its combinations")
  longer = used.followed_by(next) else fail calls.invalid(
    "This hut has had that combination before. Choose another.",
    field: "combination",
  )

  db.combinations.put(hut_id, Private(hut_id, longer))

  // Whoever typed a combination knows it.
  db.looks.insert((hut_id, used.all.size, tx.user_id, as_warden), tx.now)
}

// How many digits one of the hut's codes has.
pub fn dials_for(_: Staff, db: State, hut_id: Str, number: Int) -> Int {
  claim digits_of(db, hut_id).get(number)?.size == result

  stored = db.combinations.get(hut_id) else panic("every hut has a combination")
  used = stored.read(private_rows.read_as(hut_id)) else panic("a hut owns its combinations")
  used.all[number].size
}

// Records that the holder of the pass knows each of the hut's working codes.
pub fn record_look(edit db: State, tx: Tx, pass: Pass) {
  saved = db.lock_of(pass.hut_id)
  for number in saved.working() {
    key: state.Look = (pass.hut_id, number, tx.user_id, pass.trip_id)
    if not db.looks.has(key) { db.looks.insert(key, tx.now) }
  }

  if not looks.has_rechecked(db, pass.hut_id, saved, tx.user_id, pass.trip_id) {
    db.rechecks.insert((pass.hut_id, saved.recalls(), tx.user_id, pass.trip_id), tx.now)
  }
}

// Returns the digits of the hut's working codes, the old one first. It's none until the holder of
// the pass is on record as knowing all of them, and as having looked since any correction or
// reopening.
pub fn working_digits(db: State, pass: Pass) -> List<Combination>? {
  claim db.locks.row(pass.hut_id) is some(lock)
    and (result is not none)
      == (looks.has_rechecked(db, pass.hut_id, lock, pass.holder_id, pass.trip_id)
        and every number: Int {
          if lock.may_open_with(number) {
            db.looks.row((pass.hut_id, number, pass.holder_id, pass.trip_id)) is not none
          }
        })

  claim if result is some(digits) and db.locks.row(pass.hut_id) is some(lock) {
    digits.size == lock.working().size
      and every i, number in lock.working() { digits_of(db, pass.hut_id).get(number) == digits[i] }
  }

  saved = db.lock_of(pass.hut_id)
  working = saved.working()
  if not working.all(number => has_looked(db, pass, number)) { return none }
  if not looks.has_rechecked(db, pass.hut_id, saved, pass.holder_id, pass.trip_id) { return none }

  stored = db.combinations.get(pass.hut_id) else panic("every hut has a combination")
  used = stored.read(private_rows.read_as(pass.hut_id)) else panic("a hut owns its combinations")
  working.map(number => copy used.all[number])
}

pub fn has_looked(db: State, pass: Pass, number: Int) -> Bool {
  db.looks.has((pass.hut_id, number, pass.holder_id, pass.trip_id))
}
