pub fn march(day: Int) -> Date { Date.of(2027, 3, day) else panic("March has no such day") }

pub fn entry_of(outcome: Outcome) -> Entry {
  Entry { outcome, author_id: "wiremu", at: Moment.epoch() }
}

pub fn new_lock() -> Lock {
  first = Code { carrier_id: none, possible_from: march(1), latest: entry_of(:set) }
  Lock { dials: 4, codes: [first] }
}

pub fn carried_by(trip_id: Str, day: Int) -> Code {
  Code { carrier_id: Text(trip_id), possible_from: march(day), latest: entry_of(:unconfirmed) }
}

test "a lock has two working codes until someone says how the change went" {
  expect new_lock().working() == [0]
  changing = new_lock().with_code(carried_by("trip", 6), 4) else panic("refused")
  expect changing.working() == [0, 1]
  expect changing.with_entry(entry_of(:set))?.working() == [1]
  expect changing.with_entry(entry_of(:not_set))?.working() == [0]
  expect changing.with_code(carried_by("another", 7), 4) is none
}

test "the code that a hut was added with can't be unsaid" {
  expect new_lock().with_entry(entry_of(each(:not_set, :unconfirmed))) is none
}

// Each party either manages to change the real padlock or doesn't, and then says which.
test "the code that's really on the padlock is always a working one" (managed: List<Bool>) {
  var lock = new_lock(), on_padlock = 0
  for i, did_set in managed {
    lock = lock.with_code(carried_by("trip", 6), 4) else panic("refused")
    if did_set { on_padlock = i + 1 }
    expect lock.working().has(on_padlock)

    lock = lock.with_entry(entry_of(if did_set { :set } else { :not_set })) else panic("refused")
    expect lock.working() == [on_padlock]
  }
}
