import ../club { march }

pub fn entry_of(outcome: Outcome) -> Entry {
  Entry { outcome, author_id: "wiremu", at: Moment.epoch() }
}

pub fn new_lock() -> Lock {
  first = Code { carrier_id: none, change_day: march(1), latest: entry_of(:set) }
  Lock { dials: 4, codes: [first] }
}

pub fn carried_by(trip_id: Str, day: Int) -> Code {
  Code { carrier_id: Text(trip_id), change_day: march(day), latest: entry_of(:unconfirmed) }
}

test "a lock has two working codes until someone says how the change went" {
  expect new_lock().working() == [0]
  changing = new_lock().with_code(carried_by("trip", 6), 4) else panic("refused")
  expect changing.working() == [0, 1]
  expect changing.with_entry(entry_of(:set))?.working() == [1]
  expect changing.with_entry(entry_of(:not_set))?.working() == [0]
  expect changing.with_code(carried_by("another", 7), 4) is none
}

test "the code that a hut was added with can't be unsaid" {
  expect new_lock().with_entry(entry_of(each(:not_set, :unconfirmed))) is none
}

pub fn corrected(lock: Lock, number: Int, author_id: Str = "wiremu") -> Lock {
  lock.corrected_to(number, 4, author_id, Moment.epoch(), "I tried it.")
}

test "a correction overrules the reports before it, which then can't be reopened" {
  (said, really) = each((Outcome.set, 0), (Outcome.not_set, 1))
  reported =
    new_lock().with_code(carried_by("trip", 6), 4)?.with_entry(entry_of(said)) else panic("refused")
  lock = corrected(reported, really)
  expect lock.working() == [really] and lock.with_entry(entry_of(:unconfirmed)) is none
  expect corrected(lock, 1 - really).working() == [1 - really]
}

test "a corrected code is the old one of a change, whether that began before it or after" {
  wrong =
    new_lock().with_code(carried_by("trip", 2), 4)?.with_entry(entry_of(:set)) else panic("refused")
  next = carried_by("another", 6)
  changing = each(
    corrected(wrong, 0).with_code(next, 4),
    wrong.with_code(next, 4).map(lock => corrected(lock, 0)),
  ) else panic("refused")

  expect changing.working() == [0, 2]
  expect changing.with_entry(entry_of(:not_set))?.working() == [0]
  changed = changing.with_entry(entry_of(:set)) else panic("refused")
  expect changed.working() == [2]
  expect changed.with_entry(entry_of(:unconfirmed))?.working() == [0, 2]
}

// Each party either manages to change the real padlock or doesn't, and then says which.
test "the code that's really on the padlock is always a working one" (managed: List<Bool>) {
  var lock = new_lock(), on_padlock = 0
  for i, did_set in managed {
    lock = lock.with_code(carried_by("trip", 6), 4) else panic("refused")
    if did_set { on_padlock = i + 1 }
    expect lock.working().has(on_padlock)

    lock = lock.with_entry(entry_of(if did_set { :set } else { :not_set })) else panic("refused")
    expect lock.working() == [on_padlock]
  }
}
