// Plays out weeks of trips and lock changes at random, on the server and in a `Logbook`. People try
// things whether or not they may, and the server has to accept just those that the rules allow.
import calls { Edit, Seen }
import random { Rng }
import server/scenarios { Reply, TestClient, checkpoint }
import ./amendments
import ./asking { Request, Wanted }
import ./changes
import ./club { Member, hut_named, invited, march, wait_until }
import ./codes
import ./corrections
import ./huts
import ./logbook { Issued, Logbook, Outing, Padlock, Sketch }
import ./main { play }
import ./records
import ./register
import ./requests
import ./trips

// The warden goes on trips too.
const names: List<Text> = ["Wiremu", "Ann", "Bo", "Cy", "Di", "Ed", "Flo", "Gus"]
const everyone: List<Int> = List.filled_by(names.size, who => who)
const warden = 0

table Deed      | weight: F64 {
  request       | 3.0
  decide        | 6.0
  cancel        | 1.5
  amend         | 6.0
  withdraw      | 2.0
  decide_change | 6.0
  leave         | 1.5
  look          | 4.0
  hand_out      | 4.0
  pass_on       | 4.0
  change_lock   | 4.0
  report        | 2.0
  reopen        | 1.0
  record_own    | 1.0
  correct       | 1.5
  set_closed    | 1.5
}

data Season {
  people: List<Member>,
  book: Logbook,
  dice: Rng,
  screen: Map<Int, Int> = Map(),     // each trip's revision when the warden last looked, if not 0
  unseen: Set<Int> = Set(),          // the trips that have changed since then
  tried: Set<(Deed, Bool)> = Set(),  // with whether it was allowed
}

fn Season.new(seed: Int) -> Season {
  people = everyone.map(who => invited(names[who], if who == warden { :warden } else { :member }))
  padlocks = [("Kea Hut", "407183"), ("Weka Hut", "295864")].map(((name, digits)) => Padlock {
    hut_id: people[warden].send(Server.huts.add(hut_named(name), digits)),
    issued: [Issued { digits, since: 1, carrier: none, was_set: true }],
    really: digits,
  })

  Season { people, book: Logbook { padlocks }, dice: random.new(seed) }
}

fn Season.client(self, who: Int) -> TestClient { @people[who].client }

// A refusal has to be the route's own, and not the 500 of a broken rule.
fn Season.went_ahead(edit self, deed: Deed, reply: Reply, is_allowed: Bool) -> Bool {
  expect (deed, reply.status() / 100) == (deed, if is_allowed { 2 } else { 4 })
  @tried.add((deed, is_allowed))
  is_allowed
}

// It's usually one of that trip's party.
fn Season.someone_for(edit self, trip: Int) -> Int {
  choices = if @dice.chance(0.8) { copy @book.outings[trip].party } else { everyone }
  choices[@dice.below(choices.size)]
}

// Few trips can take a change at any one time, so half of the tries are with one that's yet to go.
fn Season.likely_carrier(edit self) -> Int? {
  if @dice.chance(0.5) { return none }
  @book.outings.find_last_where(it => it.fate == :approved and @book.today <= it.first)
}

// A hut seldom has two parties yet to go, so if its change can be passed on, another asks to go.
fn Season.likely_heir(edit self) -> Int? {
  if @dice.chance(0.3) { return none }
  hut = try @book.padlocks.find_where(
    it => it.newest().was_set is none and @book.today < it.newest().since
  )

  @request(hut)
  @decide(@book.outings.size - 1)
  @book.outings.size - 1
}

fn Season.likely_proposal(edit self) -> Int? {
  if @dice.chance(0.3) { return none }
  @book.outings.find_last_where(it => it.proposal is not none)
}

// Now and then it's one that either hut has had.
fn Season.some_digits(edit self) -> Text {
  used = @book.padlocks.flat_map(it => copy it.issued)
  if @dice.chance(0.2) { return used[@dice.below(used.size)].digits }
  @dice.below(1_000_000).zero_pad(6)
}

fn Season.act(edit self) {
  deed = Deed.all[@dice.weighted(Deed.all.map(it => it.weight)) else panic("they have weights")]
  if @book.outings.is_empty() { return @request(@dice.below(2)) }

  trip = @book.outings.size - 1 - @dice.below(min(@book.outings.size, 6))
  (hut, who) = (@book.outings[trip].hut, @someone_for(trip))
  match deed {
    :request => @request(@dice.below(2))
    :decide => @decide(trip)
    :cancel => @cancel(trip, who)
    :amend => @amend(@likely_carrier() else trip)
    :withdraw => @withdraw(@likely_proposal() else trip)
    :decide_change => @decide_change(@likely_proposal() else trip)
    :leave => @leave(trip, who)
    :look => @look(trip, who)
    :hand_out => @hand_out(@likely_carrier() else trip)
    :pass_on => @pass_on(@likely_heir() else trip)
    :change_lock => @change_lock(hut)
    :report => @report(hut)
    :reopen => @reopen(hut)
    :record_own => @record_own(hut)
    :correct => @correct(hut)
    :set_closed => @set_closed(hut)
  }
}

// ## Trips

// A hut is open most of the time.
fn Season.set_closed(edit self, hut: Int) {
  (who, is_closed) = (if @dice.chance(0.7) { warden } else { 1 }, @dice.chance(0.2))
  reply = @client(who).post_call(Server.huts.set_closed(@book.padlocks[hut].hut_id, is_closed))
  if @went_ahead(:set_closed, reply, who == warden) { @book.padlocks[hut].is_closed = is_closed }
}

fn Season.request(edit self, hut: Int) {
  party = @dice.sample(everyone, 1 + @dice.below(3))
  first = @book.today + @dice.below(4)
  last = first + @dice.below(3)
  wanted = Request {
    hut_id: @book.padlocks[hut].hut_id,
    first_day: march(first),
    last_day: march(last),
    companion_ids: party[1..].map(who => copy @people[who].id),
  }

  clashes = @book.outings.any(it => {
    it.hut == hut
      and it.party[0] == party[0]
      and it.is_open(@book.today)
      and max(first, it.first) <= min(last, it.last)
  })

  is_refused = clashes or @book.padlocks[hut].is_closed
  id = @client(party[0]).send(Server.trips.request(wanted)) catch refusal {
    expect is_refused and refusal.kind is :invalid
    @tried.add((:request, false))
    return
  }

  expect not is_refused
  @tried.add((:request, true))
  @book.outings.push(Outing { id, hut, party, first, last })
}

// The warden usually looks at a trip again before deciding.
fn Season.seen(edit self, trip: Int) -> Seen<Int> {
  if @dice.chance(0.8) {
    @screen[trip] = @client(warden).send(Server.trips.one(@book.outings[trip].id)).revision
    _ = @unseen.swap_remove(trip)
  }

  Seen.of(@screen.get(trip) else 0)
}

fn Season.decide(edit self, trip: Int) {
  (outing, approves, seen) = (copy @book.outings[trip], @dice.chance(0.85), @seen(trip))
  reply = @client(warden).post_call(
    Server.requests.decide(outing.id, seen, if approves { :approve } else { :decline }, "")
  )
  is_waiting = outing.fate == :requested and @book.today <= outing.last
  is_shut_out = approves and @book.padlocks[outing.hut].is_closed
  if @went_ahead(:decide, reply, is_waiting and not is_shut_out and not @unseen.has(trip)) {
    @book.outings[trip].fate = if approves { :approved } else { :never_approved }
  }
}

fn Season.cancel(edit self, trip: Int, who: Int) {
  (outing, today) = (copy @book.outings[trip], @book.today)
  reply = @client(who).post_call(Server.trips.cancel(outing.id))
  is_allowed = (who == outing.party[0] or who == warden) and outing.is_open(today)
  if not @went_ahead(:cancel, reply, is_allowed) { return }

  @book.outings[trip].fate = if outing.fate == :approved {
    :canceled(today)
  } else {
    :never_approved
  }

  edit padlock = @book.padlocks[outing.hut]
  if padlock.newest().carrier == trip and today < outing.first { padlock.say(false) }
}

fn Season.look(edit self, trip: Int, who: Int) {
  outing = copy @book.outings[trip]
  reply = @client(who).post_call(Server.codes.reveal_for_trip(outing.id))
  if @went_ahead(:look, reply, outing.party.has(who) and outing.is_on(@book.today)) {
    for code in @book.padlocks[outing.hut].working() {
      @book.outings[trip].shown.push((who, code.digits))
    }

    @book.outings[trip].looked.add(who)
    @check_reply(@book.outings[trip], who)
  }
}

// ## Changing trips

fn Season.wanted(self, sketch: Sketch) -> Wanted {
  companion_ids = sketch.party[1..].map(who => copy @people[who].id)
  Wanted { first_day: march(sketch.first), last_day: march(sketch.last), companion_ids }
}

// Each part is often left as it is.
fn Season.some_sketch(edit self, outing: Outing) -> Sketch {
  first = if @dice.chance(0.5) { outing.first } else { max(1, @book.today - 1 + @dice.below(5)) }
  var party = [outing.party[0]] + outing.party[1..].filter(_ => @dice.chance(0.7))
  newcomer = @dice.below(names.size)
  if @dice.chance(0.5) and not party.has(newcomer) { party.push(newcomer) }
  Sketch { first, last: first + @dice.below(4), party }
}

fn Season.amend(edit self, trip: Int) {
  outing = copy @book.outings[trip]
  who = if @dice.chance(0.8) { outing.party[0] } else { @someone_for(trip) }
  sketch = @some_sketch(outing)
  asked = Edit.of(@wanted(outing.proposal else outing.sketch()), @wanted(sketch))
  reply = @client(who).post_call(Server.amendments.change(outing.id, asked))
  is_fair = @book.may_become(outing, sketch) and not outing.is_as(sketch)
  if not @went_ahead(
    :amend,
    reply,
    who == outing.party[0] and outing.is_open(@book.today) and is_fair,
  ) {
    return
  }

  @unseen.add(trip)
  if outing.fate == :approved {
    @book.outings[trip].proposal = sketch
  } else {
    @book.outings[trip].become(sketch)
  }
}

fn Season.withdraw(edit self, trip: Int) {
  (outing, who) = (copy @book.outings[trip], @someone_for(trip))
  reply = @client(who).post_call(Server.amendments.withdraw(outing.id))
  is_waiting = outing.is_on(@book.today) and outing.proposal is not none
  if @went_ahead(:withdraw, reply, who == outing.party[0] and is_waiting) {
    @book.outings[trip].proposal = none
    @unseen.add(trip)
  }
}

fn Season.decide_change(edit self, trip: Int) {
  (outing, approves, seen) = (copy @book.outings[trip], @dice.chance(0.85), @seen(trip))
  decision: requests.Decision = if approves { :approve } else { :decline }
  reply = @client(warden).post_call(Server.amendments.decide(outing.id, seen, decision, ""))

  sketch = outing.proposal else outing.sketch()
  code = @book.padlocks[outing.hut].newest()
  is_moving_change = sketch.first != outing.first and code.carrier == trip and code.was_set is none
  is_fair = @book.may_become(outing, sketch)
    and not (is_moving_change and @book.is_anyone_out(outing, sketch.first))
  is_waiting = outing.is_on(@book.today) and outing.proposal is not none and not @unseen.has(trip)
  if not @went_ahead(:decide_change, reply, is_waiting and (is_fair or not approves)) { return }

  @book.outings[trip].proposal = none
  @unseen.add(trip)
  if not approves { return }

  @book.outings[trip].become(sketch)
  for edit issued in @book.padlocks[outing.hut].issued {
    if issued.carrier == trip { issued.since = sketch.first }
  }
}

fn Season.leave(edit self, trip: Int, who: Int) {
  (before, today) = (copy @book.outings[trip], @book.today)
  reply = @client(who).post_call(Server.amendments.leave(before.id))
  is_allowed = before.party[1..].has(who) and before.is_open(today) and not before.has_begun(today)
  if not @went_ahead(:leave, reply, is_allowed) { return }

  @unseen.add(trip)
  edit outing = @book.outings[trip]
  outing.become(Sketch { ..before.sketch(), party: before.party.filter(it => it != who) })
  proposed = before.proposal else return
  rest = Sketch { ..proposed, party: proposed.party.filter(it => it != who) }
  outing.proposal = if outing.is_as(rest) { none } else { rest }
}

// ## Locks

fn Season.hand_out(edit self, trip: Int) {
  (outing, digits) = (copy @book.outings[trip], @some_digits())
  reply = @client(warden).post_call(Server.changes.hand_out(outing.id, digits))
  is_allowed = @book.can_carry(outing) and @book.padlocks[outing.hut].can_take(digits)
  if @went_ahead(:hand_out, reply, is_allowed) {
    code = Issued { digits, since: outing.first, carrier: trip, was_set: none }
    edit padlock = @book.padlocks[outing.hut]
    padlock.issued.push(code)
    padlock.needs_correcting = padlock.is_misled()
    padlock.is_misreported = false
  }
}

// Now and then it's the other hut's change, or from an old screen, or not the warden who tries.
fn Season.pass_on(edit self, trip: Int) {
  hut = if @dice.chance(0.9) { @book.outings[trip].hut } else { @dice.below(2) }
  (padlock, outing) = (copy @book.padlocks[hut], copy @book.outings[trip])
  (who, is_stale) = (if @dice.chance(0.9) { warden } else { @someone_for(trip) }, @dice.chance(0.1))
  revision = @client(warden).send(Server.register.one(padlock.hut_id)).change?.revision else 0
  seen = Seen.of(if is_stale { revision - 1 } else { revision })
  number = padlock.issued.size - 1
  reply = @client(who).post_call(Server.changes.pass_on(padlock.hut_id, number, seen, outing.id))

  code = padlock.newest()
  is_loose = code.was_set is none and @book.today < code.since
  is_choice = outing.hut == hut and code.carrier != trip and @book.can_carry(outing)
  if @went_ahead(:pass_on, reply, who == warden and not is_stale and is_loose and is_choice) {
    passed_from = code.passed_from + [code.carrier else panic("a party had it")]
    @book.padlocks[hut].issued[number] = Issued {
      ..code,
      carrier: trip,
      since: outing.first,
      passed_from,
    }
  }
}

// This happens at the hut, so the server doesn't hear of it.
fn Season.change_lock(edit self, hut: Int) {
  code = @book.padlocks[hut].newest()
  trip = code.carrier else return
  outing = copy @book.outings[trip]
  is_able = code.was_set is none and outing.is_on(@book.today) and outing.first <= @book.today
  @tried.add((:change_lock, is_able))
  if is_able {
    @look(trip, outing.party[@dice.below(outing.party.size)])
    @book.padlocks[hut].really = code.digits
  }
}

fn Season.report(edit self, hut: Int) {
  padlock = copy @book.padlocks[hut]
  code = padlock.newest()
  trip = code.carrier else return
  (who, is_wrong) = (@someone_for(trip), @dice.chance(0.2))
  was_set = (padlock.really == code.digits) != is_wrong
  reply = @client(who)
    .post_call(Server.changes.report(padlock.hut_id, padlock.issued.size - 1, was_set, ""))

  outing = @book.outings[trip]
  may_report = code.was_set is none and (who == warden or outing.party.has(who))
  may_confirm =
    outing.first <= @book.today and (who == warden or outing.was_shown_to_those_left(code.digits))
  if @went_ahead(:report, reply, may_report and (may_confirm or not was_set)) {
    @book.padlocks[hut].say(was_set)
    @book.padlocks[hut].is_misreported = is_wrong
  }
}

fn Season.reopen(edit self, hut: Int) {
  padlock = copy @book.padlocks[hut]
  reply = @client(warden).post_call(Server.changes.reopen(padlock.hut_id, padlock.issued.size - 1))
  if @went_ahead(:reopen, reply, @book.can_reopen(padlock.newest())) {
    if padlock.newest().was_set is not none { @book.have_everyone_look_again(hut) }
    @book.padlocks[hut].say(none)
    @book.padlocks[hut].is_misreported = false
  }
}

fn Season.record_own(edit self, hut: Int) {
  (padlock, digits) = (copy @book.padlocks[hut], @some_digits())
  day = max(1, @book.today + 1 - @dice.below(4))
  reply = @client(warden).post_call(Server.changes.record_own(padlock.hut_id, digits, march(day)))
  is_allowed = padlock.can_take(digits) and @book.since(padlock.working()[0]) <= day <= @book.today
  if @went_ahead(:record_own, reply, is_allowed) {
    issued = padlock.issued + [Issued { digits, since: day, carrier: none, was_set: true }]
    @book.padlocks[hut] = Padlock {
      hut_id: padlock.hut_id,
      issued,
      really: digits,
      is_closed: padlock.is_closed,
    }
  }
}

// It's usually the warden who tries, and half of the time they know which code is really on.
fn Season.correct(edit self, hut: Int) {
  padlock = copy @book.padlocks[hut]
  (working, all_digits) =
    (padlock.working().map(it => copy it.digits), padlock.issued.map(it => copy it.digits))
  (some(real), some(confirmed)) =
    (all_digits.find(padlock.really), all_digits.find(working[0])) else panic("both were issued")
  number = if @dice.chance(0.5) { real } else { @dice.below(all_digits.size) }
  who = if @dice.chance(0.9) { warden } else { @dice.below(names.size) }
  reply = @client(who).post_call(
    Server.corrections.correct(padlock.hut_id, Seen.of(confirmed), number, "I tried it.")
  )

  is_choice = @book.can_correct_to(hut, padlock.issued[number])
  if not @went_ahead(:correct, reply, who == warden and is_choice) { return }

  edit corrected = @book.padlocks[hut]
  corrected.correct(number)
  corrected.is_misreported = false
  corrected.needs_correcting = number != real and not working[1..].has(padlock.really)
  @book.have_everyone_look_again(hut)
}

// Whoever is at the hut sees the open padlock.
fn Season.glimpse(edit self) {
  for edit outing in @book.outings {
    if outing.was_there_on(@book.today) { outing.glimpsed.add(@book.padlocks[outing.hut].really) }
  }
}

// ## What the server says

fn Season.check_reply(self, outing: Outing, who: Int) {
  reply = @client(who).send(Server.codes.for_trip(outing.id))
  expect reply == @book.reply_for(outing, who)

  // Nobody is locked out, unless the club has been told something false.
  padlock = @book.padlocks[outing.hut]
  match reply {
    some(:one(digits)) => expect padlock.really == digits or padlock.is_misled()
    some(:both(old_digits, new_digits)) =>
      expect [old_digits, new_digits].has(padlock.really) or padlock.needs_correcting
    else => {}
  }
}

fn Season.check_member(self, who: Int) {
  own = @book.outings.filter(it => it.party.has(who) and @book.today <= it.last + 1)
  for outing in own { @check_reply(outing, who) }
  stale = own.filter(it => @book.reply_for(it, who) == some(:out_of_date)).map(it => copy it.id)
  expect @client(who).send(Server.codes.out_of_date()) == stale

  listed = @client(who).send(Server.trips.mine())
  expect listed.map(it => (it.first_day, it.last_day, copy it.party))
    == @book.outings.filter(it => it.party.has(who)).sorted_by(it => it.first).map(it => {
      (march(it.first), march(it.last), it.party.map(member => copy names[member]))
    })

  errands = @client(who).send(Server.changes.mine())
  for trip, outing in @book.outings {
    expect errands.first_where(it => it.trip_id == outing.id)?.outcome
      == if outing.party.has(who) { @book.progress_for(trip) } else { none }
  }

  waiting = @book.outings.count(it => {
    it.is_open(@book.today) and (it.fate == :requested or it.proposal is not none)
  })

  expect @client(who).send(Server.requests.waiting_count())
    == if who == warden { waiting } else { 0 }
}

fn Season.check_ranking(self) {
  expected = [0, 1].map(hut => {
    padlock = @book.padlocks[hut]
    (
      everyone.count(who => @book.is_counted(who, hut)),
      march(@book.since(padlock.working()[0])),
      copy padlock.hut_id,
    )
  })

  ranking = @client(warden).send(Server.register.ranking())
  expect ranking.map(it => (it.past_visitors, it.code_since, copy it.hut.id))
    == expected.sorted_by(((count, since, _)) => (-count, since))

  for party in ranking.flat_map(it => copy it.parties) {
    outing = @book.outings.first_where(it => it.id == party.trip_id) else panic("it was asked for")
    expect party.readiness == @book.readiness(outing)
  }
}

fn Season.check_knowers(self, hut: Int) {
  padlock = @book.padlocks[hut]
  knowers = @client(warden).send(Server.records.knowers(padlock.hut_id))
  for who in everyone {
    is_listed =
      knowers.any(it => it.name == names[who] and it.reason is :stayed | :canceled | :left_party)
    expect is_listed == @book.is_counted(who, hut)
    expect is_listed or padlock.is_misled() or not @book.could_let_themselves_in(who, hut)
  }
}

// Whatever a party may have put on the lock, parties get it or a warden can pick it.
fn Season.check_choices(self, hut: Int) {
  padlock = @book.padlocks[hut]
  choices = @client(warden).send(Server.records.other_codes(padlock.hut_id)).map(it => it.number)
  for number, code in padlock.issued {
    may_be_set = code.carrier is some(last)
      and (code.passed_from + [last]).any(trip => @book.outings[trip].first <= @book.today)
    if may_be_set { expect padlock.working().has(code) or choices.has(number) }
    expect choices.has(number) == @book.can_correct_to(hut, code)
  }
}

test "the server agrees with a logbook, nobody is locked out, and nobody is overlooked"
    with scenarios {
  set_time_limit(5m)
  seed = each(0..6)
  play(() => {
    var season = Season(seed)
    since = checkpoint()
    for step in 1..=1035 {
      season.act()
      season.glimpse()
      if step % 45 == 0 {
        season.book.today += 1
        wait_until(march(season.book.today))
        season.glimpse()
      }

      season.check_ranking()
      for hut in 0..2 {
        season.check_knowers(hut)
        season.check_choices(hut)
      }

      season.check_member(step % names.size)
    }

    // A season in which something never happened, or was never refused, would show little.
    expect Deed.all.filter(
      deed => not season.tried.has((deed, true)) or not season.tried.has((deed, false))
    ) == []

    mail = since.outgoing_calls("MAIL ")
    expect not mail.is_empty()
    for code in season.book.padlocks.flat_map(it => copy it.issued) {
      expect not mail.any(it => it.contains(code.digits))
    }
  })
}
