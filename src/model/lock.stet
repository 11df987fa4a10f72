// What the club knows about a hut's padlock. There are no digits here. A code is known by its
// number, which is its position in `Lock.codes`.
must not panic

import time { Date }
import ./hut { Note }

pub type Outcome = unconfirmed | set | not_set

// Something that a person said about a code.
pub data Entry { outcome: Outcome, author_id: Text, at: Moment, note: Note = "" }

pub data Code {
  carrier_id: Text?,    // The trip that was to set it, or none if it was already on the lock.
  possible_from: Date,  // The first day on which it may have been on the lock.
  latest: Entry,
  earlier: List<Entry> = [],
}

pub fn Code.outcome(self) -> Outcome { @latest.outcome }

// The first code was on the lock when the hut was added, and only the last can be unconfirmed.
pub data Lock { dials: Int, codes: List<Code> }
  where codes.size > 0
    and codes[0].outcome() == :set
    and codes[..codes.size - 1].all(code => code.outcome() != :unconfirmed)

pub fn Lock.newest(self) -> Int { @codes.size - 1 }

// The last code that was confirmed as set.
pub fn Lock.confirmed(self) -> Int {
  claim 0 <= result < @codes.size and @codes[result].outcome() == :set
  claim every later in result + 1..@codes.size { @codes[later].outcome() != :set }

  @codes.find_last_where(code => code.outcome() == :set) else never
}

pub fn Lock.unconfirmed(self) -> Int? {
  if @codes[@newest()].outcome() == :unconfirmed { @newest() } else { none }
}

// The latest code that a trip's party was to set.
pub fn Lock.last_handed_to(self, trip_id: Str) -> Int? {
  @codes.find_last_where(code => code.carrier_id == Text(trip_id))
}

// A code may be on the padlock unless someone has said that they didn't set it, or that they set a
// later one.
pub spec fn Lock.may_open_with(self, number: Int) -> Bool {
  0 <= number < @codes.size
    and @codes[number].latest.outcome != :not_set
    and every later in number + 1..@codes.size { @codes[later].latest.outcome != :set }
}

// The codes to give a party, the old one first.
pub fn Lock.working(self) -> List<Int> {
  // Nobody is locked out for want of a code, and nobody is given one that can't work.
  claim every number: Int { result.has(number) == @may_open_with(number) }
  claim result.first() == @confirmed()

  if @unconfirmed() is some(number) { [@confirmed(), number] } else { [@confirmed()] }
}

// Returns none while a change is unconfirmed, since parties would then need three codes.
pub fn Lock.with_code(self, code: Code, dials: Int) -> Lock? {
  claim (result is none) == @codes.any(it => it.outcome() == :unconfirmed)
  claim if result is some(lock) { lock.codes == @codes + [code] }

  if @unconfirmed() is not none { return none }

  // allow(slow-guard): as a `where`, this is also tested of what's read back from the disk.
  Lock { dials, codes: @codes + [code] }
}

// Adds to what's been said about the newest code. Returns none if no party was to set that.
pub fn Lock.with_entry(self, entry: Entry) -> Lock? {
  number = @newest()
  if number == 0 or @codes[number].carrier_id is none { return none }

  var codes = @codes
  edit code = codes[number]
  code.earlier.push(replace(edit code.latest, entry))
  Lock { dials: @dials, codes }
}
