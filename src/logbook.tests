// A plain model of the club for season.tests, written from NOTES.md. It shares no logic with the
// server. People, huts and trips are positions in lists, and a day is a day of March.
import ./codes { Codes }
import ./looks { Readiness }
import ./model/lock { Progress }

pub type Fate = requested | approved | never_approved | canceled(day: Int)

// Days and a party, whose leader is first.
pub data Sketch { first: Int, last: Int, party: List<Int> }

pub data Outing {
  id: Text,
  hut: Int,
  party: List<Int>,  // The leader is first.
  first: Int,
  last: Int,
  fate: Fate = :requested,
  shown: List<(Int, Text)> = [],  // who has revealed which digits
  glimpsed: Set<Text> = Set(),    // what the padlock was really set to while they were there
  looked: Set<Int> = Set(),       // who has revealed the codes since a correction or reopening
  proposal: Sketch? = none,
  carried_off: List<(Int, Text)> = [],  // who came off the party when it knew which digits
}

pub fn Outing.is_on(self, today: Int) -> Bool { @fate == :approved and today <= @last }

pub fn Outing.is_open(self, today: Int) -> Bool {
  @fate is :requested | :approved and today <= @last
}

pub fn Outing.was_there_on(self, day: Int) -> Bool {
  @first <= day <= @last and (@fate == :approved or (@fate is :canceled(left) and day <= left))
}

pub fn Outing.was_shown(self, digits: Str) -> Bool { @shown.any(it => it.1 == digits) }

pub fn Outing.was_shown_to_those_left(self, digits: Str) -> Bool {
  @shown.any(it => it.1 == digits and @party.has(it.0))
}

pub fn Outing.has_begun(self, today: Int) -> Bool { @fate == :approved and @first <= today }

pub fn Outing.sketch(self) -> Sketch { Sketch { first: @first, last: @last, party: @party } }

pub fn Outing.is_as(self, other: Sketch) -> Bool {
  (@first, @last, @party.sorted()) == (other.first, other.last, other.party.sorted())
}

pub fn Outing.become(edit self, wanted: Sketch) {
  for who in @party.filter(it => not wanted.party.has(it)) {
    @carried_off.append(@shown.map(it => (who, copy it.1)))
  }

  (@first, @last, @party) = (wanted.first, wanted.last, wanted.party)
}

// `was_set` is what the club has been told, and is none while that's unconfirmed.
pub data Issued {
  digits: Text,
  since: Int,
  carrier: Int?,
  was_set: Bool?,
  is_overruled: Bool = false,
  passed_from: List<Int> = [],
  reported: Bool? = none,  // Unlike `was_set`, a correction leaves this alone.
}

pub data Padlock {
  hut_id: Text,
  issued: List<Issued>,
  really: Text,
  is_closed: Bool = false,         // its hut
  is_misreported: Bool = false,    // The last report was wrong, and hasn't been reopened.
  needs_correcting: Bool = false,  // The club was told something false that can't be reopened.
}

pub fn Padlock.is_misled(self) -> Bool { @is_misreported or @needs_correcting }

// It's as if that code had been set, and no other that's been reported on.
pub fn Padlock.correct(edit self, number: Int) {
  for i, edit code in @issued {
    if code.was_set is not none {
      code = Issued { ..code, was_set: i == number, is_overruled: true }
    }
  }
}

pub fn Padlock.newest(self) -> Issued { @issued[@issued.size - 1] }

pub fn Padlock.say(edit self, was_set: Bool?) {
  @issued[@issued.size - 1] = Issued { ..@newest(), was_set, reported: was_set }
}

pub fn Padlock.can_take(self, digits: Str) -> Bool {
  @issued.all(code => code.was_set is not none and code.digits != digits)
}

pub fn Padlock.working(self) -> List<Issued> {
  var working = List<Issued>()
  for code in @issued {
    if code.was_set == true { working.clear() }
    if code.was_set != false { working.push(code) }
  }

  working
}

pub data Logbook { padlocks: List<Padlock>, outings: List<Outing> = [], today: Int = 1 }

pub fn Logbook.have_everyone_look_again(edit self, hut: Int) {
  for edit outing in @outings {
    if outing.hut == hut { outing.looked.clear() }
  }
}

// The first day on which a code may have been on the lock. If it's there though its last party said
// no, any party that had it may have set it.
pub fn Logbook.since(self, code: Issued) -> Int {
  var day = code.since
  if code.reported == false {
    for trip in code.passed_from { day = min(day, @outings[trip].first) }
  }

  day
}

pub fn Logbook.can_correct_to(self, hut: Int, code: Issued) -> Bool {
  not @padlocks[hut].working().has(code) and @since(code) <= @today
}

// What a member of the party is told of the codes for that trip.
pub fn Logbook.reply_for(self, outing: Outing, who: Int) -> Codes? {
  if not outing.is_on(@today) { return none }
  if not outing.shown.any(it => it.0 == who) { return :hidden }
  if not outing.looked.has(who) { return :out_of_date }

  working = @padlocks[outing.hut].working()
  if not working.all(code => outing.shown.has((who, code.digits))) { return :out_of_date }
  if working.size == 1 {
    :one(working[0].digits)
  } else {
    :both(working[0].digits, working[1].digits)
  }
}

pub fn Logbook.readiness(self, outing: Outing) -> Readiness {
  // First, as if nobody had come off the party.
  is_short = outing.looked.is_empty()
    or @padlocks[outing.hut].working().any(code => not outing.was_shown(code.digits))
  if is_short and not outing.shown.is_empty() { return :out_of_date }

  if not outing.shown.any(it => outing.party.has(it.0)) { return :not_looked }
  has_all = @padlocks[outing.hut].working().all(code => outing.was_shown_to_those_left(code.digits))
  if has_all and outing.party.any(who => outing.looked.has(who)) { :ready } else { :out_of_date }
}

// Whether a trip may have these days and this party. A season's trips are too short and too soon
// to meet the limits.
pub fn Logbook.may_become(self, outing: Outing, wanted: Sketch) -> Bool {
  is_in_time = if outing.has_begun(@today) {
    wanted.first == outing.first and outing.party.all(who => wanted.party.has(who))
  } else {
    @today <= wanted.first
  }

  has_more = wanted.first < outing.first
    or outing.last < wanted.last
    or wanted.party.any(who => not outing.party.has(who))
  if has_more and @padlocks[outing.hut].is_closed { return false }

  is_in_time and @today <= wanted.last and not @outings.any(it => {
    it.id != outing.id
      and it.hut == outing.hut
      and it.party[0] == outing.party[0]
      and it.is_open(@today)
      and max(wanted.first, it.first) <= min(wanted.last, it.last)
  })
}

// Whether another party has set out for that trip's hut, and won't be back before that day.
pub fn Logbook.is_anyone_out(self, outing: Outing, day: Int) -> Bool {
  @outings.any(
    it => it.id != outing.id and it.hut == outing.hut and it.has_begun(@today) and it.last >= day
  )
}

pub fn Logbook.can_carry(self, outing: Outing) -> Bool {
  outing.fate == :approved and @today <= outing.first and not @is_anyone_out(outing, outing.first)
}

pub fn Logbook.can_reopen(self, code: Issued) -> Bool {
  outing = @outings[code.carrier else return false]
  not code.is_overruled and (code.was_set is none or outing.first <= @today or @can_carry(outing))
}

// What that trip's page says of the last change that its party had.
pub fn Logbook.progress_for(self, trip: Int) -> Progress? {
  issued = @padlocks[@outings[trip].hut].issued
  code = try issued.last_where(it => it.carrier == trip or it.passed_from.has(trip))
  if code.carrier != trip { return :passed_on }
  was_set = code.reported else return :unconfirmed
  if was_set { :set } else { :not_set }
}

fn Logbook.has_carried_off(self, who: Int, hut: Int, digits: Str) -> Bool {
  @outings.any(it => it.hut == hut and it.carried_off.has((who, Text(digits))))
}

fn Logbook.past_outings(self, who: Int, hut: Int) -> List<Outing> {
  @outings.filter(it => it.hut == hut and it.party.has(who) and not it.is_on(@today))
}

// This goes by the club's rules, and by what it has been told.
pub fn Logbook.is_counted(self, who: Int, hut: Int) -> Bool {
  if @padlocks[hut].working().any(code => @has_carried_off(who, hut, code.digits)) { return true }
  for outing in @past_outings(who, hut) {
    for code in @padlocks[hut].working() {
      if outing.was_shown(code.digits) { return true }
      for day in @since(code)..=@today {
        if outing.was_there_on(day) { return true }
      }
    }
  }

  false
}

// This goes by what really happened.
pub fn Logbook.could_let_themselves_in(self, who: Int, hut: Int) -> Bool {
  really = @padlocks[hut].really
  @has_carried_off(who, hut, really)
    or @past_outings(who, hut).any(it => it.was_shown(really) or it.glimpsed.has(really))
}
