import random { Rng }
import test_tabs { css }
import server/scenarios { kill, last_as_reply, set_peer, start, wait }
import ./club {
  Club, Member, Passed, ask, first_admin, invited, march, news_for, quiet_moment, revealed,
  terms_of, wait_until,
}
import ./main { play }
import ./people
import ./amendments
import ./trips
import ./changes
import ./records
import ./requests
import ./codes

test "the warden hears of a request, and the party of what becomes of it" with scenarios {
  play(() => {
    (club, ann, bo, cy) = (Club(), invited("Ann"), invited("Bo"), invited("Cy"))
    since = quiet_moment()
    id = club.requested(ann, 6, 7, companion_ids: [bo.id, cy.id])
    club.warden.send(Server.people.set_disabled(cy.id, true))
    club.approve(id)
    expect news_for("wiremu", since) == [:requested]
    expect last_as_reply(since.outgoing_calls("MAIL ann@example.com")).body.lines() == [
      "Kea Hut, Sat 6 – Sun 7 Mar 2027",
      "",
      "Reveal the code just before you leave, and write it down.",
      "",
      "https://app.example/trips/{id}",
    ]

    ann.send(Server.trips.cancel(id))
    expect news_for("ann", since) == [:approved] and news_for("bo", since) == [:approved, :canceled]
    expect news_for("cy", since).is_empty()
  })
}

test "a change is mailed to its party, and to any that has only the old code" with scenarios {
  play(() => {
    (club, ann, bo, cy) = (Club(), invited("Ann"), invited("Bo"), invited("Cy"))
    (carrier, _) = (club.approved(ann, 6, 7), club.approved(cy, 8, 9))
    _ = revealed(bo, club.approved(bo, 8, 9))
    since = quiet_moment()
    club.hand_out(carrier, "2958")
    expect news_for("bo", since) == [:look_again] and news_for("cy", since).is_empty()
    club.report(club.warden, 1, false)
    expect news_for("ann", since) == [:carrying, :called_off]
    club.record_own("0613", march(1))
    expect news_for("bo", since) == [:look_again, :look_again]
  })
}

test "a party that has only the new code is warned if the change is reopened" with scenarios {
  play(() => {
    (club, bo) = (Club(), invited("Bo"))
    club.hand_out(club.approved(invited("Ann"), 1, 1), "2958")
    club.report(club.warden, 1, true)
    _ = revealed(bo, club.approved(bo, 8, 9))
    since = quiet_moment()
    club.reopen(1)
    expect news_for("bo", since) == [:look_again]
  })
}

test "a party that saw both codes is told to look again after each reopening"
    with scenarios, test_tabs {
  was_set = each(true, false)
  play(() => {
    (club, ann, bo) = (Club(), invited("Ann"), invited("Bo"))
    (carrier, id) = (club.approved(ann, 1, 1), club.approved(bo, 4, 5))
    club.hand_out(carrier, "2958")
    _ = (revealed(ann, carrier), revealed(bo, id))
    for _ in 0..2 {
      club.report(ann, 1, was_set)
      since = quiet_moment()
      club.reopen(1)
      expect news_for("bo", since) == [:look_again]
      expect bo.open_tab("/").is_visible("The code that you saw for Kea Hut may no longer work.")
      expect club.standing().parties.map(it => it.readiness) == [:out_of_date, :out_of_date]
      expect revealed(bo, id) == :both("4071", "2958")

      // A second press reopens nothing.
      club.reopen(1)
      expect club.standing().parties.map(it => it.readiness) == [:out_of_date, :ready]
    }

    tab = club.warden.open_tab("/register/{club.hut_id}")
    expect tab.is_visible("They need to look at the codes again.")
  })
}

test "a party that once saw a corrected code is still told to look again, each time"
    with scenarios {
  play(() => {
    (club, bo) = (Club(), invited("Bo"))
    (id, _) = (club.approved(bo, 6, 7), club.approved(invited("Cy"), 8, 9))
    expect revealed(bo, id) == :one("4071")
    club.record_own("2958", march(1))
    expect revealed(bo, id) == :one("2958")

    for number, digits in ["4071", "2958"] {
      since = quiet_moment()
      club.correct(number)
      expect news_for("bo", since) == [:look_again] and news_for("cy", since).is_empty()
      expect bo.send(Server.codes.out_of_date()) == [id]
      expect club.standing().parties.map(it => it.readiness) == [:out_of_date, :not_looked]

      expect revealed(bo, id) == :one(digits)
      expect bo.send(Server.codes.out_of_date()).is_empty()
      expect club.standing().parties[0].readiness is :ready
    }
  })
}

test "a party that's back is reminded every two days until they report" with scenarios {
  play(() => {
    (club, ann) = (Club(), invited("Ann"))
    club.hand_out(club.approved(ann, 3, 4), "2958")
    since = quiet_moment()
    wait_until(march(5))
    expect news_for("ann", since).is_empty()
    wait_until(march(9))
    expect news_for("ann", since) == [:report_due, :report_due]
    club.report(ann, 1, false)
    wait_until(march(13))
    expect news_for("ann", since).size == 2
  })
}

test "after an outage, a party isn't asked to set a code that has been called off" with scenarios {
  play(() => {
    club = Club()
    carrier = club.approved(invited("Ann"), 6, 7)
    since = quiet_moment()
    set_peer("smtp", :down)
    club.hand_out(carrier, "2958")
    wait(20m)
    club.take_back(1)
    wait(1m)
    set_peer("smtp", :ok)
    wait(1h)
    expect news_for("ann", since) == [:called_off]
  })
}

test "held-up mail doesn't say that a change is off once it's known to be on the lock"
    with scenarios {
  play(() => {
    club = Club()
    club.hand_out(club.approved(invited("Ann"), 1, 2), "2958")
    since = quiet_moment()
    set_peer("smtp", :down)
    club.report(club.warden, 1, false)
    club.correct(1)
    wait(1m)
    set_peer("smtp", :ok)
    wait(1h)
    expect news_for("ann", since) == []
  })
}

// What a warden can do to a trip, or to its hut's lock.
type Step = hand_out | take_back | reopen | cancel | record_own | correct(number: Int)

const trip_steps: List<Step> = [:hand_out, :take_back, :reopen, :cancel]

// Returns false if the step is refused, since the trip or the lock isn't in a state for it.
fn try_step(club: Club, trip_id: Str, step: Step) -> Bool {
  newest = newest_code(club)
  _ = match step {
    :hand_out => club.hand_out(trip_id, "{2958 + newest}")
    :take_back => club.take_back(newest)
    :reopen => club.reopen(newest)
    :cancel => club.warden.send(Server.trips.cancel(trip_id))
    :record_own => club.record_own("{2958 + newest}", march(1))
    :correct(number) => club.correct(number)
  } catch refusal {
    expect refusal.kind is :invalid | :not_found or (step is :cancel and refusal.kind is :forbidden)
    return false
  }

  true
}

fn newest_code(club: Club) -> Int {
  club.warden.send(Server.records.history(club.hut_id)).map(it => it.number).max() else 0
}

// What the page tells a member who has one trip, which has been given a change.
fn news_on_page(member: Member) -> List<News> {
  is_on = member.send(Server.trips.mine())[0].is_open
  of_trip: News = if is_on { :approved } else { :canceled }
  if member.send(Server.changes.mine())[0].outcome is :not_set { return [of_trip, :called_off] }
  if is_on { [of_trip, :carrying] } else { [of_trip] }
}

test "whatever happens while mail is held up, none that arrives contradicts the page"
    with scenarios {
  steps = [each(trip_steps), each(trip_steps), each(trip_steps)]
  play(() => {
    (club, ann) = (Club(), invited("Ann"))
    since = quiet_moment()
    set_peer("smtp", :down)
    id = club.approved(ann, 6, 7)
    expect try_step(club, id, :hand_out)
    for step in steps { _ = try_step(club, id, step) }
    wait(1m)
    set_peer("smtp", :ok)
    wait(30m)

    (mailed, shown) = (news_for("ann", since), news_on_page(ann))
    expect mailed.filter(news => not shown.has(news)) == []
    expect mailed.has(shown[0]) and news_for("wiremu", since) == []
  })
}

test "held-up mail doesn't chase a report that's in, or reach a former warden" with scenarios {
  play(() => {
    (club, ann, hana) = (Club(), invited("Ann"), invited("Hana", :warden))
    club.hand_out(club.approved(ann, 1, 1), "2958")
    since = quiet_moment()
    set_peer("smtp", :down)
    wait_until(march(4))
    club.report(ann, 1, false)
    _ = club.requested(ann, 6, 7)
    first_admin().send(Server.people.set_role(hana.id, :member))
    set_peer("smtp", :ok)
    wait(1h)
    expect news_for("ann", since) == [] and news_for("hana", since) == []
    expect news_for("wiremu", since) == [:requested]
  })
}

test "a party is told when a cancellation ends their change" with scenarios {
  play(() => {
    club = Club()
    carrier = club.approved(invited("Ann"), 6, 7)
    club.hand_out(carrier, "2958")
    since = quiet_moment()
    club.warden.send(Server.trips.cancel(carrier))
    expect news_for("ann", since).sorted_by(news => Int(news)) == [:canceled, :called_off]
  })
}

test "a party is told when a change that was called off is on again" with scenarios {
  play(() => {
    club = Club()
    club.hand_out(club.approved(invited("Ann"), 6, 7), "2958")
    club.take_back(1)
    since = quiet_moment()
    club.reopen(1)
    expect news_for("ann", since) == [:carrying]
  })
}

test "whatever happens to a change, its party's last mail about it agrees with the page"
    with scenarios {
  steps = [Step.hand_out, each(trip_steps), each(trip_steps), each(trip_steps)]
  play(() => {
    (club, ann) = (Club(), invited("Ann"))
    id = club.approved(ann, 6, 7)
    since = quiet_moment()
    for step in steps {
      _ = try_step(club, id, step)
      mailed = news_for("ann", since).filter(news => news is :carrying | :called_off)
      if news_on_page(ann) is [_, of_change] { expect mailed.last() == of_change }
    }
  })
}

// ## Passing a change on

test "both parties hear that a change was passed on, and nobody is told to look again"
    with scenarios {
  play(() => {
    (club, ann, bo, cy, di) = (Club(), invited("Ann"), invited("Bo"), invited("Cy"), invited("Di"))
    (anns, bos) = (club.approved(ann, 6, 7, companion_ids: [di.id]), club.approved(bo, 13, 14))
    _ = revealed(cy, club.approved(cy, 10, 10))
    club.hand_out(anns, "2958")
    _ = (revealed(ann, anns), revealed(bo, bos))
    since = quiet_moment()
    club.pass_on(bos)
    for name in ["ann", "di"] { expect news_for(name, since) == [:passed_on] }
    expect news_for("bo", since) == [:carrying] and news_for("cy", since) == []
  })
}

test "only the party that a change was passed to is chased for a report" with scenarios {
  play(() => {
    club = Passed().club
    since = quiet_moment()
    wait_until(march(15))
    expect news_for("bo", since) == []
    wait_until(march(17))
    expect news_for("ann", since) == [] and news_for("bo", since).has(:report_due)
    expect club.standing().change?.is_report_due == true
  })
}

test "held-up mail tells each party only how a change that was passed on now stands"
    with scenarios {
  (goes_back, is_taken_back) = (each(true, false), each(true, false))
  play(() => {
    (club, ann, bo) = (Club(), invited("Ann"), invited("Bo"))
    (anns, bos) = (club.approved(ann, 6, 7), club.approved(bo, 13, 14))
    since = quiet_moment()
    set_peer("smtp", :down)
    club.hand_out(anns, "2958")
    club.pass_on(bos)
    if goes_back { club.pass_on(anns) }
    if is_taken_back { club.take_back(1) }
    wait(1m)
    set_peer("smtp", :ok)
    wait(1h)

    (holder, other) = if goes_back { ("ann", "bo") } else { ("bo", "ann") }
    expect news_for(other, since) == [:passed_on]
    expect Set.of(news_for(holder, since))
      == Set.of([if is_taken_back { News.called_off } else { News.carrying }])
  })
}

// ## Changing a trip

test "wardens hear of each proposal, and the party of each decision" with scenarios {
  play(() => {
    (club, ann, bo, cy, di) = (Club(), invited("Ann"), invited("Bo"), invited("Cy"), invited("Di"))
    id = club.approved(ann, 6, 7, companion_ids: [bo.id, cy.id])
    (since, wanted) = (quiet_moment(), terms_of(13, 14, companion_ids: [bo.id, di.id]))
    ask(ann, id, wanted)
    expect news_for("wiremu", since) == [:proposed] and news_for("bo", since) == []
    club.warden.send(Server.amendments.decide(id, club.seen(id), :decline, ""))
    expect news_for("cy", since) == [:not_changed] and news_for("di", since) == []

    ask(ann, id, wanted)
    expect news_for("wiremu", since) == [:proposed, :proposed]
    club.approve_change(id)
    for name in ["ann", "bo"] { expect news_for(name, since) == [:not_changed, :changed] }
    expect news_for("cy", since) == [:not_changed, :dropped] and news_for("di", since) == [:added]

    // Cy isn't told the new days, or sent to a page that he can't open.
    expect last_as_reply(since.outgoing_calls("MAIL cy@example.com")).body.lines() == [
      "Kea Hut, Sat 6 – Sun 7 Mar 2027",
      "",
      "A warden approved a change that takes you off this party.",
      "",
      "https://app.example/",
    ]
    expect last_as_reply(since.outgoing_calls("MAIL di@example.com")).body
      .contains("Sat 13 – Sun 14")
  })
}

test "the leader hears when a companion leaves" with scenarios {
  play(() => {
    (club, ann, bo, cy) = (Club(), invited("Ann"), invited("Bo"), invited("Cy"))
    id = club.requested(ann, 6, 7, companion_ids: [bo.id, cy.id])
    if each(true, false) { club.approve(id) }
    since = quiet_moment()
    bo.send(Server.amendments.leave(id))
    expect news_for("ann", since) == [:left]
    for name in ["bo", "cy", "wiremu"] { expect news_for(name, since) == [] }
  })
}

test "held-up mail isn't about a proposal that has gone, or a party that its reader has left"
    with scenarios {
  play(() => {
    (club, ann, bo, cy) = (Club(), invited("Ann"), invited("Bo"), invited("Cy"))
    since = quiet_moment()
    set_peer("smtp", :down)
    id = club.approved(ann, 6, 7, companion_ids: [bo.id, cy.id])
    club.hand_out(id, "2958")
    for wanted in [
      terms_of(8, 9, companion_ids: [bo.id]),
      terms_of(8, 9, companion_ids: [bo.id, cy.id]),
    ] {
      ask(ann, id, wanted)
      club.approve_change(id)
    }

    bo.send(Server.amendments.leave(id))
    wait(1m)
    set_peer("smtp", :ok)
    wait(1h)
    expect news_for("bo", since) == [] and news_for("wiremu", since) == []
    expect news_for("cy", since).sorted_by(news => Int(news)) == [:approved, :carrying, :added]
  })
}

// ## A party whose companion has gone

fn badge_of_last_party(club: Club) -> Text? {
  club.warden.open_tab("/register/{club.hut_id}").texts(css(".parties .badge")).last()
}

test "a party is warned even if the one who revealed its code has gone" with scenarios, test_tabs {
  (has_looked, is_dropped, is_wardens_own) =
    (each(true, false), each(true, false), each(true, false))
  play(() => {
    (club, ann, bo) = (Club(), invited("Ann"), invited("Bo"))
    (anns, cys) =
      (club.approved(ann, 13, 14, companion_ids: [bo.id]), club.approved(invited("Cy"), 6, 7))
    if has_looked { _ = revealed(bo, anns) }
    before = quiet_moment()
    if is_dropped {
      ask(ann, anns, terms_of(13, 14))
      club.approve_change(anns)
    } else {
      bo.send(Server.amendments.leave(anns))
    }

    for name in ["ann", "bo"] { expect not news_for(name, before).has(:look_again) }
    expect badge_of_last_party(club) == "Hasn't looked yet"

    since = quiet_moment()
    if is_wardens_own { club.record_own("2958", march(1)) } else { club.hand_out(cys, "2958") }

    expect news_for("ann", since) == if has_looked { [:look_again] } else { [] }
    expect news_for("bo", since) == []
    expect badge_of_last_party(club)
      == if has_looked { "Needs to look again" } else { "Hasn't looked yet" }
    _ = revealed(ann, anns)
    expect badge_of_last_party(club) == "Up to date"
  })
}

test "a leaver's look does for their party again once a change is off, but not after a reopening"
    with scenarios, test_tabs {
  play(() => {
    (club, bo) = (Club(), invited("Bo"))
    anns = club.approved(invited("Ann"), 13, 14, companion_ids: [bo.id])
    _ = revealed(bo, anns)
    expect club.standing().past_visitors == 0
    bo.send(Server.amendments.leave(anns))
    expect club.standing().past_visitors == 1

    club.hand_out(club.approved(invited("Cy"), 6, 7), "2958")
    expect badge_of_last_party(club) == "Needs to look again" and club.standing().past_visitors == 1
    club.take_back(1)
    expect badge_of_last_party(club) == "Hasn't looked yet" and club.standing().past_visitors == 1
    club.reopen(1)
    club.take_back(1)
    expect badge_of_last_party(club) == "Needs to look again" and club.standing().past_visitors == 1
  })
}

fn some_lock_step(club: Club, edit dice: Rng) -> Step {
  match dice.below(5) {
    0 => :hand_out
    1 => :take_back
    2 => :reopen
    3 => :record_own
    else => :correct(dice.below(newest_code(club) + 1))
  }
}

// Three parties do the same things, but Bo leaves Ann's, Ed stays in Di's, and Flo goes alone.
test "a party has to look again whenever it would have, had its leaver stayed" with scenarios {
  set_time_limit(2m)
  seed = each(0..16)
  play(() => {
    (club, bo, ed) = (Club(), invited("Bo"), invited("Ed"))
    leaders = ["Ann", "Di", "Flo"].map(name => invited(name))
    ids = [
      club.approved(leaders[0], 13, 13, companion_ids: [bo.id]),
      club.approved(leaders[1], 14, 14, companion_ids: [ed.id]),
      club.approved(leaders[2], 15, 15),
    ]

    carrier = club.approved(club.warden, 20, 20)
    var dice = random.new(seed)
    leaving_step = 1 + dice.below(8)
    for step in 0..20 {
      if step == leaving_step { bo.send(Server.amendments.leave(ids[0])) }
      since = quiet_moment()
      if step < leaving_step and dice.chance(0.5) {
        _ = (revealed(bo, ids[0]), revealed(ed, ids[1]))
      } else if dice.chance(0.1) {
        for i, leader in leaders { _ = revealed(leader, ids[i]) }
      } else {
        _ = try_step(club, carrier, some_lock_step(club, edit dice))
      }

      if step < leaving_step { continue }
      [left, stayed, alone, _] = club.standing().parties.map(it => it.readiness) else panic("four")
      expect left == if stayed is :out_of_date { stayed } else { alone }
      [anns, dis, flos] =
        ["ann", "di", "flo"].map(name => news_for(name, since)) else panic("three")
      expect anns == if dis.is_empty() { flos } else { dis }
      expect news_for("bo", since) == []
    }
  })
}

// ## Long outages

// The relay is back after 70 or 74 hours, on 11 March, or on 16 March.
test "mail that's held up for days still arrives, unless its party is back by then" with scenarios {
  outage = each(70h, 74h, 24h * 10, 24h * 15)
  play(() => {
    (club, bo) = (Club(), invited("Bo"))
    anns = club.approved(invited("Ann"), 13, 14)
    _ = revealed(bo, club.approved(bo, 20, 21))
    since = quiet_moment()
    set_peer("smtp", :down)
    club.hand_out(anns, "2958")
    wait(outage)
    set_peer("smtp", :ok)
    wait(1h)
    expect news_for("bo", since) == [:look_again]
    expect news_for("ann", since).filter(news => news != :report_due)
      == if outage < 24h * 13 { [:carrying] } else { [] }
  })
}

// A new kind of news fails this until it's caused here too.
test "every kind of mail that's still true arrives after an outage of up to 30 days"
    with scenarios {
  set_time_limit(2m)
  (outage, is_restarted) = (each(73h, 24h * 8, 24h * 30), each(true, false))
  play(() => {
    (kea, ann, bo, cy, di) = (Club(), invited("Ann"), invited("Bo"), invited("Cy"), invited("Di"))
    (weka, tui) = (kea.with_hut("Weka Hut"), kea.with_hut("Tui Hut"))
    since = quiet_moment()
    set_peer("smtp", :down)

    anns = kea.approved(ann, 31, 31, companion_ids: [bo.id, cy.id])
    _ = revealed(ann, anns)
    bo.send(Server.amendments.leave(anns))
    ask(ann, anns, terms_of(31, 31, companion_ids: [di.id]))
    kea.approve_change(anns)
    ask(ann, anns, terms_of(31, 31))
    kea.warden.send(Server.amendments.decide(anns, kea.seen(anns), :decline, ""))
    ask(ann, anns, terms_of(31, 31))
    kea.hand_out(anns, "2958")
    kea.pass_on(kea.approved(bo, 31, 31))

    (canceled, declined) = (weka.approved(ann, 31, 31), weka.requested(bo, 31, 31))
    weka.hand_out(canceled, "2958")
    weka.warden.send(Server.trips.cancel(canceled))
    weka.warden.send(Server.requests.decide(declined, weka.seen(declined), :decline, ""))
    _ = weka.requested(ann, 31, 31)
    tui.hand_out(tui.approved(ann, 1, 1), "2958")

    wait(outage - 1h)
    if is_restarted {
      kill()
      start([])
    }

    wait(1h)
    set_peer("smtp", :ok)
    wait(1h)
    mailed = ["wiremu", "ann", "bo", "cy", "di"].flat_map(name => news_for(name, since))
    expect News.all.filter(news => not mailed.has(news)) == []
  })
}
