// What the club knows about a hut's padlock. There are no digits here. A code is known by its
// number, which is its position in `Lock.codes`.
must not panic

import time { Date }
import server/store
import ./hut { Note }

pub type Outcome = unconfirmed | set | not_set

// A change went from one trip's party to another's. These are the trips' ids.
pub data Passing { from_id: Text, to_id: Text }

// Something that a person said about a code. Passing it on is an entry that leaves it unconfirmed.
pub data Entry {
  outcome: Outcome,
  author_id: Text,
  at: Moment,
  note: Note = "",
  passing: Passing? = none,
}

pub data Code {
  carrier_id: Text?,  // The last trip that was to set it, or none if it was already on the lock.
  change_day: Date,   // That trip's first day, or the day that a warden gave. See code_days.stet.
  latest: Entry,
  earlier: List<Entry> = [],
}

pub Code is store.Row { change_day as "possible_from" }

pub fn Code.outcome(self) -> Outcome { @latest.outcome }

// This goes up each time that a change ends, is reopened or is passed on.
pub fn Code.revision(self) -> Int { @earlier.size }

// The ids of the trips whose parties have had it to set. One that had it twice is there twice.
pub fn Code.carrier_ids(self) -> List<Text> {
  claim every id: Text { result.has(id) == (@progress_for(id) is not none) }

  var ids = @earlier.filter_map(entry => entry.passing?.from_id)
  if @latest.passing is some(passing) { ids.push(passing.from_id) }
  if @carrier_id is some(id) { ids.push(id) }
  ids
}

// How a change stands for one party that was given it.
pub type Progress = unconfirmed | set | not_set | passed_on

// Returns none if that trip's party never had this code to set.
pub fn Code.progress_for(self, trip_id: Str) -> Progress? {
  if @carrier_id != Text(trip_id) {
    had_it = @latest.passing?.from_id == Text(trip_id)
      or @earlier.any(entry => entry.passing?.from_id == Text(trip_id))
    return if had_it { :passed_on } else { none }
  }

  match @outcome() {
    :unconfirmed => :unconfirmed
    :set => :set
    :not_set => :not_set
  }
}

// A warden's word that the code with this number is the one that's really on the lock.
pub data Correction {
  number: Int,
  overruled: Int,     // It overrules the reports on this many codes, which is all that had one.
  open_entries: Int,  // How much had been said of an unconfirmed change, for the history's order.
  author_id: Text,
  at: Moment,
  reason: Note,
} where 0 <= number < overruled

// The first code was on the lock when the hut was added, and only the last can be unconfirmed. A
// correction never overrules that one.
pub data Lock {
  dials: Int,
  codes: List<Code>,
  corrections: List<Correction> = [],
  // This leaves out any from before a reopening had everyone look again.
  reopenings: List<Moment> = [],
}
  where codes.size > 0
    and codes[0].outcome() == :set
    and codes[..codes.size - 1].all(code => code.outcome() != :unconfirmed)
    and corrections.all(
      it => it.overruled <= codes.size and codes[it.overruled - 1].outcome() != :unconfirmed
    )

pub fn Lock.newest(self) -> Int { @codes.size - 1 }

// How many times everyone has had to look again. A correction or a reopening brings back a code
// that someone may have seen, and then crossed out.
pub type Recalls = distinct Int

pub fn Lock.recalls(self) -> Recalls { Recalls(@corrections.size + @reopenings.size) }

// Whether the register has been corrected since that code was reported on.
pub fn Lock.is_overruled(self, number: Int) -> Bool {
  @corrections.any(correction => number < correction.overruled)
}

// Whether a correction has said the opposite of that code's last report.
pub fn Lock.is_contradicted(self, number: Int) -> Bool {
  code = @codes.get(number) else return false
  @corrections.any(correction => match code.outcome() {
    :set => correction.number < number < correction.overruled
    :not_set => correction.number == number
    :unconfirmed => false
  })
}

// The last code that was confirmed, by a report or by a correction.
pub fn Lock.confirmed(self) -> Int {
  claim @may_open_with(result) and @codes[result].outcome() != :unconfirmed

  last_set = @codes.find_last_where(code => code.outcome() == :set) else never
  match @corrections.last() {
    some(correction) if last_set < correction.overruled => correction.number
    else => last_set
  }
}

pub fn Lock.unconfirmed(self) -> Int? {
  if @codes[@newest()].outcome() == :unconfirmed { @newest() } else { none }
}

// The number of the latest code that a trip's party was to set, and how that stands for them.
pub fn Lock.last_handed_to(self, trip_id: Str) -> (Int, Progress)? {
  for number, code in reverse @codes {
    if code.progress_for(trip_id) is some(progress) { return (number, progress) }
  }

  none
}

// A code may be on the padlock unless someone has said that they didn't set it, or that they set a
// later one. A correction takes the place of all the reports before it.
pub spec fn Lock.may_open_with(self, number: Int) -> Bool {
  overruled = @corrections.last()?.overruled else 0
  0 <= number < @codes.size
    and (if number < overruled {
      @corrections.last()?.number == number
    } else {
      @codes[number].latest.outcome != :not_set
    })
    and every later in number + 1..@codes.size {
      later < overruled or @codes[later].latest.outcome != :set
    }
}

// The codes to give a party, the old one first.
pub fn Lock.working(self) -> List<Int> {
  // Nobody is locked out for want of a code, and nobody is given one that can't work.
  claim every number: Int { result.has(number) == @may_open_with(number) }
  claim result.first() == @confirmed()

  if @unconfirmed() is some(number) { [@confirmed(), number] } else { [@confirmed()] }
}

// Returns none while a change is unconfirmed, since parties would then need three codes.
pub fn Lock.with_code(self, code: Code, dials: Int) -> Lock? {
  claim (result is none) == @codes.any(it => it.outcome() == :unconfirmed)
  claim if result is some(lock) {
    lock.codes == @codes + [code] and lock.corrections == @corrections
  }

  if @unconfirmed() is not none { return none }

  // allow(slow-guard): as a `where`, this is also tested of what's read back from the disk.
  Lock { ..self, dials, codes: @codes + [code] }
}

// Adds to what's been said about the newest code. Returns none if no party was to set that, or if
// its report has been overruled.
pub fn Lock.with_entry(self, entry: Entry) -> Lock? {
  number = @newest()
  if number == 0 or @codes[number].carrier_id is none or @is_overruled(number) { return none }

  is_reopening = entry.outcome == :unconfirmed and @unconfirmed() is none
  var codes = @codes
  edit code = codes[number]
  code.earlier.push(replace(edit code.latest, entry))

  // allow(slow-guard): as a `where`, this is also tested of what's read back from the disk.
  Lock {
    ..self,
    codes,
    reopenings: if is_reopening { @reopenings + [entry.at] } else { @reopenings },
  }
}

// Gives the unconfirmed change to that trip's party, from their first day. Returns none if there's
// no such change.
pub fn Lock.passed_to(self, trip_id: Str, first_day: Date, author_id: Str, at: Moment) -> Lock? {
  number = try @unconfirmed()
  was = @codes[number]
  passing = Passing { from_id: try was.carrier_id, to_id: trip_id }
  var codes = @codes
  codes[number] = Code {
    carrier_id: Text(trip_id),
    change_day: first_day,
    latest: Entry { outcome: :unconfirmed, author_id, at, passing },
    earlier: was.earlier + [was.latest],
  }

  // allow(slow-guard): as a `where`, this is also tested of what's read back from the disk.
  Lock { ..self, codes }
}

// Has every code that a party was the last to be handed go by their new first day.
pub fn Lock.with_first_day(self, trip_id: Str, day: Date) -> Lock {
  codes = @codes.map(code => {
    Code {
      ..code,
      change_day: if code.carrier_id == Text(trip_id) { day } else { code.change_day },
    }
  })

  // allow(slow-guard): as a `where`, this is also tested of what's read back from the disk.
  Lock { ..self, codes }
}

// `dials` is how many that code takes.
pub fn Lock.corrected_to(
  self,
  number: Int,
  dials: Int,
  author_id: Str,
  at: Moment,
  reason: Note,
) -> Lock {
  require 0 <= number < @codes.size and @codes[number].outcome() != :unconfirmed

  // Parties get that code, and any unconfirmed one, and no other.
  claim every other: Int {
    result.may_open_with(other) == (other == number or @unconfirmed() == other)
  }

  claim result.confirmed() == number and result.codes == @codes

  (overruled, open_entries) = match @unconfirmed() {
    some(open) => (open, @codes[open].earlier.size + 1)
    none => (@codes.size, 0)
  }

  correction = Correction { number, overruled, open_entries, author_id, at, reason }

  // allow(slow-guard): as a `where`, this is also tested of what's read back from the disk.
  Lock { ..self, dials, corrections: @corrections + [correction] }
}
