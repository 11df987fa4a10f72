import calls { Seen }
import tasks
import test_tabs { css }
import server/scenarios { becomes_true, move_clock, wait }
import ./club {
  Club, Passed, ask, first_admin, hut_named, invited, march, news_for, quiet_moment, revealed,
  terms_of, time_until, wait_until,
}
import ./main { play }
import ./codes
import ./huts
import ./trips

test "every party gets both codes until the change is reported, and then just one" with scenarios {
  play(() => {
    (club, ann, bo) = (Club(), invited("Ann"), invited("Bo"))
    (carrier, later) = (club.approved(ann, 1, 1), club.approved(bo, 6, 7))
    expect revealed(bo, later) == :one("4071")
    club.hand_out(carrier, "2958")
    expect bo.send(Server.codes.for_trip(later)) == some(:out_of_date)
    expect revealed(ann, carrier) == :both("4071", "2958")

    // The end of Ann's trip settles nothing.
    wait_until(march(2))
    expect revealed(bo, later) == :both("4071", "2958")
    was_set = each(true, false)
    club.report(ann, 1, was_set)
    expect revealed(bo, later) == :one(if was_set { "2958" } else { "4071" })
  })
}

test "a hut reuses no combination, set or not, though another hut may have it" with scenarios {
  play(() => {
    (club, ann) = (Club(), invited("Ann"))
    id = club.approved(ann, 6, 7)
    club.hand_out(id, "2958")
    club.report(ann, 1, false)
    club.record_own("0613", march(1))
    for used in ["4071", "2958", "0613"] {
      expect club.hand_out(id, used) fails e and e.message.contains("had that combination before")
      expect club.record_own(used, march(1)) fails e
        and e.message.contains("had that combination before")
    }

    expect revealed(ann, id) == :one("0613")
    _ = club.warden.send(Server.huts.add(hut_named("Weka Hut"), "4071"))
  })
}

test "a change goes to one approved party that's yet to set out, and fits the padlock"
    with scenarios {
  play(() => {
    (club, ann) = (Club(), invited("Ann"))
    (gone, waiting, coming) =
      (club.approved(ann, 1, 3), club.requested(ann, 4, 5), club.approved(ann, 6, 7))
    wait_until(march(2))
    for id in [gone, waiting] {
      expect club.hand_out(id, "2958") fails e and e.message.contains("has yet to set out")
    }

    expect club.hand_out(coming, "29581") fails e and e.message.contains("has 4 dials")
    expect ann.send(Server.changes.hand_out(coming, "2958")) fails e and e.kind is :forbidden
    club.hand_out(coming, "2958")
    expect club.hand_out(coming, "0613") fails e and e.message.contains("an unconfirmed change")
  })
}

test "a change isn't handed out while another party is out until its first day" with scenarios {
  play(() => {
    club = Club()
    out = club.approved(invited("Bo"), 1, 5)
    expect club.hand_out(club.approved(invited("Ann"), 5, 6), "2958") fails e
      and e.message == "This party can't be chosen, since Bo's party is out until Fri 5 Mar 2027."
    later = club.approved(invited("Cy"), 6, 7)
    club.hand_out(each(later, out), "2958")
  })
}

test "a hand-out is refused for a party that's out before it's refused for its digits"
    with scenarios {
  play(() => {
    (club, cy) = (Club(), invited("Cy"))
    (cys, anns) = (club.approved(cy, 1, 10), club.approved(invited("Ann"), 6, 7))
    expect club.hand_out(anns, "295") fails e
      and e.message == "This party can't be chosen, since Cy's party is out until Wed 10 Mar 2027."
    cy.send(Server.trips.cancel(cys))
    expect club.hand_out(anns, "295") fails e
      and e.message == "This padlock has 4 dials, so enter 4 digits."
  })
}

test "only another approved trip to that hut that has begun stops a change" with scenarios {
  play(() => {
    (club, bo) = (Club(), invited("Bo"))
    bo.send(Server.trips.cancel(club.approved(bo, 1, 5)))
    _ = club.approved(bo, 2, 5)
    _ = club.with_hut("Weka Hut").approved(bo, 1, 5)
    _ = club.requested(invited("Cy"), 1, 5)
    club.hand_out(club.approved(invited("Ann"), each(1, 5), 6), "2958")
  })
}

test "a party that's out doesn't stop anyone saying what's on the lock" with scenarios {
  play(() => {
    (club, bo) = (Club(), invited("Bo"))
    club.hand_out(club.approved(invited("Ann"), 1, 2), "2958")
    out = club.approved(bo, 1, 5)
    club.report(club.warden, 1, false)
    club.reopen(1)
    club.report(club.warden, 1, true)
    club.record_own("0613", march(1))
    expect revealed(bo, out) == :one("0613")
  })
}

test "a warden's own change is for a day that has come, and may be a new padlock" with scenarios {
  play(() => {
    (club, ann) = (Club(), invited("Ann"))
    expect club.record_own("29581", march(2)) fails e
      and e.message.contains("once it has been made")
    wait_until(march(2))
    club.record_own("29581", march(2))
    expect club.record_own("0613", march(1)) fails e
      and e.message == "The hut has a later code, from Tue 2 Mar 2027."
    expect club.hand_out(club.approved(ann, 6, 7), "0613") fails e and e.message.contains("5 dials")
  })
}

test "a warden's own change is refused for its day, then for an open change, then for its digits"
    with scenarios {
  play(() => {
    club = Club()
    club.hand_out(club.approved(invited("Ann"), 6, 7), "2958")
    expect club.record_own("4071", march(2)) fails e
      and e.message == "Record a change only once it has been made."
    expect club.record_own("4071", march(1)) fails e
      and e.message == "This hut already has an unconfirmed change. Say how that went first."
    club.take_back(1)
    expect club.record_own("4071", march(1)) fails e
      and e.message == "This hut has had that combination before. Choose another."
  })
}

test "only its party or a warden reports on a change, and only what's possible" with scenarios {
  play(() => {
    (club, ann, bo) = (Club(), invited("Ann"), invited("Bo"))
    club.hand_out(club.approved(ann, 2, 3), "2958")
    _ = revealed(bo, club.approved(bo, 2, 3))
    expect club.report(club.warden, 1, true) fails e and e.message.contains("hasn't begun")
    wait_until(march(2))
    expect club.report(bo, 1, each(true, false)) fails e and e.kind is :not_found
    for number in [-1, 0, 2] {
      expect club.report(ann, number, true) fails e and e.kind is :not_found
    }

    expect club.report(ann, 1, true) fails e and e.message.contains("has seen the new code")
    club.report(club.warden, 1, true)
  })
}

test "a report from an old screen can't settle a later change" with scenarios {
  play(() => {
    (club, ann) = (Club(), invited("Ann"))
    id = club.approved(ann, 1, 2)
    club.hand_out(id, "2958")
    club.report(club.warden, 1, false)
    club.hand_out(id, "0613")
    expect club.report(ann, 1, true) fails e
      and e.message.contains("Wiremu has already said that it wasn't set")
    expect club.reopen(1) fails e and e.kind is :invalid
    expect revealed(ann, id) == :both("4071", "0613")
  })
}

test "a party whose report is too late isn't told that it can be reopened" with scenarios {
  play(() => {
    (club, ann, bo) = (Club(), invited("Ann"), invited("Bo"))
    club.hand_out(club.approved(ann, 1, 1), "2958")
    club.report(club.warden, 1, false)
    club.hand_out(club.approved(bo, 6, 7), "0613")
    expect club.report(ann, 1, true) fails e
      and e.message
        == "Wiremu has already said that it wasn't set. If that's wrong, tell a warden now."
  })
}

test "a call-off that's too late says whether a report is still needed" with scenarios {
  play(() => {
    (club, ann) = (Club(), invited("Ann"))
    club.hand_out(club.approved(ann, 1, 2), "2958")
    calling_off = Server.changes.call_off(club.hut_id, 1, "")
    expect ann.send(calling_off) fails e and e.message.contains("now needs a report")
    club.report(club.warden, 1, true)
    expect ann.send(calling_off) fails e and e.message.contains("already said that it was set")
  })
}

test "of two opposite reports at once, one stands, and the warden can reopen it" with scenarios {
  play(() => {
    (club, ann, bo) = (Club(), invited("Ann"), invited("Bo"))
    id = club.approved(ann, 1, 2, companion_ids: [bo.id])
    club.hand_out(id, "2958")
    _ = revealed(ann, id)
    party = [copy ann, bo]
    replies =
      tasks.map_index(2, i => party[i].post_call(Server.changes.report(club.hut_id, 1, i == 0, "")))
    expect replies.count(reply => reply.status() == 200) == 1
    expect revealed(ann, id) == :one(if replies[0].status() == 200 { "2958" } else { "4071" })

    expect ann.send(Server.changes.reopen(club.hut_id, 1)) fails e and e.kind is :forbidden
    club.reopen(1)
    expect revealed(ann, id) == :both("4071", "2958")
  })
}

test "canceling ends a change only if its own party hadn't set out" with scenarios {
  play(() => {
    (club, ann, bo) = (Club(), invited("Ann"), invited("Bo"))
    first_day = each(1, 2)
    (carrier, later) = (club.approved(ann, first_day, 3), club.approved(bo, 6, 7))
    club.hand_out(carrier, "2958")
    ann.send(Server.trips.cancel(club.approved(ann, 8, 9)))
    expect revealed(bo, later) == :both("4071", "2958")
    ann.send(Server.trips.cancel(carrier))
    expect revealed(bo, later) == if first_day == 1 { :both("4071", "2958") } else { :one("4071") }
  })
}

test "a change that's handed out as its trip is canceled isn't left waiting" with scenarios {
  play(() => {
    (club, ann, bo) = (Club(), invited("Ann"), invited("Bo"))
    (carrier, later) = (club.approved(ann, 2, 3), club.approved(bo, 6, 7))
    both = [
      ann.new_call(Server.trips.cancel(carrier)),
      club.warden.new_call(Server.changes.hand_out(carrier, "2958")),
    ]

    first = each(0, 1)
    replies = tasks.map_index(2, i => both[(first + i) % 2].send())
    (canceling, handing) = (replies[first], replies[1 - first])
    expect canceling.status() == 200
    outcomes = ann.send(Server.changes.mine()).map(it => it.outcome)
    if handing.status() == 200 {
      expect outcomes == [:not_set]
    } else {
      expect handing.contains("has yet to set out") and outcomes.is_empty()
    }

    expect revealed(bo, later) == :one("4071")
  })
}

test "a change is handed out once, even if the server crashes or its disk fails" with scenarios {
  set_time_limit(2m)
  play(() => {
    (club, ann) = (Club(), invited("Ann"))
    id = club.approved(ann, 6, 7)
    same_call = club.warden.repeating()
    _ = simulate(() => same_call.post_call(Server.changes.hand_out(id, "2958")))
    same_call.send(Server.changes.hand_out(id, "2958"))
    expect revealed(ann, id) == :both("4071", "2958")
  })
}

// ## Passing a change on

test "a change that's passed to a sooner party is theirs to report on" with scenarios {
  play(() => {
    (club, ann, bo) = (Club(), invited("Ann"), invited("Bo"))
    (anns, bos) = (club.approved(ann, 13, 14), club.approved(bo, 6, 7))
    club.hand_out(anns, "2958")
    club.pass_on(bos)
    expect revealed(bo, bos) == :both("4071", "2958")

    wait_until(march(6))
    _ = revealed(ann, anns)
    expect club.report(ann, 1, each(true, false)) fails e and e.kind is :not_found
    club.report(bo, 1, true)
    wait_until(march(8))
    expect club.standing().past_visitors == 1 and club.standing().code_since == march(6)
  })
}

test "a change that's passed to a later party goes by their day, and nobody looks again"
    with scenarios {
  play(() => {
    (club, ann, bo, cy) = (Club(), invited("Ann"), invited("Bo"), invited("Cy"))
    (anns, bos) = (club.approved(ann, 6, 7), club.approved(bo, 13, 14))
    everyone = [(ann, copy anns), (copy cy, club.approved(cy, 10, 10)), (copy bo, copy bos)]
    club.hand_out(anns, "2958")
    for (member, id) in everyone { _ = revealed(member, id) }
    club.pass_on(bos)
    for (member, id) in everyone {
      expect member.send(Server.codes.for_trip(id)) == some(:both("4071", "2958"))
      expect member.send(Server.codes.out_of_date()).is_empty()
    }

    expect club.standing().parties.map(it => it.readiness) == [:ready, :ready, :ready]
    wait_until(march(8))
    expect club.standing().past_visitors == 1
    expect club.report(bo, 1, true) fails e and e.message.contains("hasn't begun")
    wait_until(march(13))
    club.report(bo, 1, true)
    expect club.standing().past_visitors == 2
  })
}

test "a party that never saw the code isn't counted for it once it's passed on" with scenarios {
  play(() => {
    Passed { club, bo, bos, .. } = Passed()
    wait_until(march(13))
    _ = revealed(bo, bos)
    club.report(bo, 1, true)
    expect club.standing().past_visitors == 0
    wait_until(march(15))
    expect club.standing().past_visitors == 1
  })
}

test "a change that's passed on no longer follows the first party's trip" with scenarios {
  play(() => {
    Passed { club, ann, anns, bo, bos } = Passed()
    _ = revealed(bo, bos)
    if each(true, false) {
      ann.send(Server.trips.cancel(anns))
    } else {
      ask(ann, anns, terms_of(20, 21))
      club.approve_change(anns)
    }

    expect club.standing().change?.errand.trip_id == bos
    wait_until(march(13))
    club.report(bo, 1, true)
  })
}

test "a change that's passed on follows the new party's trip" with scenarios {
  play(() => {
    Passed { club, ann, anns, bo, bos } = Passed()
    _ = revealed(bo, bos)
    ask(bo, bos, terms_of(2, 3))
    if each(true, false) {
      bo.send(Server.trips.cancel(bos))
      expect bo.send(Server.changes.mine()).map(it => it.outcome) == [:not_set]
      expect revealed(ann, anns) == :one("4071")
    } else {
      club.approve_change(bos)
      wait_until(march(2))
      club.report(bo, 1, true)
      expect revealed(ann, anns) == :one("2958")
    }
  })
}

test "a change stays passed on for its first party however it ends" with scenarios {
  play(() => {
    Passed { club, ann, anns, .. } = Passed()
    wait_until(march(13))
    club.report(club.warden, 1, each(true, false))
    expect ann.send(Server.changes.mine()).map(it => (copy it.trip_id, it.outcome))
      == [(anns, :passed_on)]
  })
}

test "a party's page goes by the last change that they had" with scenarios {
  play(() => {
    Passed { club, ann, anns, bo, bos } = Passed()
    club.take_back(1)
    club.hand_out(bos, "0613")
    club.pass_on(anns)
    expect ann.send(Server.changes.mine()).map(it => (it.number, it.outcome)) == [(2, :unconfirmed)]
    expect bo.send(Server.changes.mine()).map(it => (it.number, it.outcome)) == [(2, :passed_on)]
  })
}

test "only a warden passes a change on, to another party there that could be handed one"
    with scenarios {
  play(() => {
    (club, ann, bo) = (Club(), invited("Ann"), invited("Bo"))
    (cys, anns) = (club.approved(invited("Cy"), 1, 5), club.approved(ann, 8, 9))
    club.hand_out(anns, "2958")
    wait_until(march(2))
    for (id, reason) in [
      (club.approved(bo, 5, 6), "since Cy's party is out until Fri 5 Mar 2027."),
      (anns, "That party already has this change."),
      (club.requested(bo, 13, 14), "Choose a party that's approved"),
      (cys, "has yet to set out"),
      (club.with_hut("Weka Hut").approved(bo, 13, 14), "going to this hut"),
      ("unknown", "no such trip"),
    ] {
      expect club.pass_on(id) fails e and e.message.contains(reason)
    }

    to_di = Server.changes.pass_on(club.hut_id, 1, Seen.of(0), club.approved(invited("Di"), 10, 10))
    expect ann.send(to_di) fails e and e.kind is :forbidden
    club.warden.send(to_di)
    expect club.standing().change?.carriers.names == ["Di"]
  })
}

test "a change isn't passed on once its party may have set it" with scenarios {
  (today, is_canceled) = each((6, false), (6, true), (9, false))
  play(() => {
    (club, ann) = (Club(), invited("Ann"))
    (anns, bos) = (club.approved(ann, 6, 7), club.approved(invited("Bo"), 13, 14))
    club.hand_out(anns, "2958")
    wait_until(march(today))
    if is_canceled { ann.send(Server.trips.cancel(anns)) }
    expect club.pass_on(bos) fails e and e.message.contains("now needs a report")
    expect club.standing().change?.errand.trip_id == anns
  })
}

test "an old screen doesn't pass on a change that has ended or changed hands, even if it's back"
    with scenarios {
  play(() => {
    Passed { club, anns, bos, .. } = Passed()
    cys = club.approved(invited("Cy"), 20, 20)
    revision = club.standing().change?.revision else panic("Bo has it")
    from_old_screen = Server.changes.pass_on(club.hut_id, 1, Seen.of(revision), cys)
    if each(true, false) {
      club.pass_on(anns)
      expect club.warden.send(from_old_screen) fails e and e.message.contains("passed on or")
      club.pass_on(bos)
    } else {
      club.take_back(1)
      expect club.warden.send(from_old_screen) fails e and e.message.contains("has ended")
      club.reopen(1)
    }

    expect club.warden.send(from_old_screen) fails e and e.message.contains("passed on or reopened")
    club.take_back(1)
    club.hand_out(bos, "0613")
    expect club.warden.send(from_old_screen) fails e and e.message.contains("has ended")
    expect club.standing().change?.errand.trip_id == bos
  })
}

test "of two passings and a handing back at once, just one happens" with scenarios {
  first = each(0..3)
  play(() => {
    Passed { club, anns, bo, .. } = Passed()
    cys = club.approved(invited("Cy"), 20, 20)
    all = [
      club.warden.new_call(Server.changes.pass_on(club.hut_id, 1, Seen.of(1), anns)),
      first_admin().new_call(Server.changes.pass_on(club.hut_id, 1, Seen.of(1), cys)),
      bo.new_call(Server.changes.call_off(club.hut_id, 1, "")),
    ]

    statuses = tasks.map_index(3, i => all[(first + i) % 3].send().status() / 100)
    expect statuses.sorted() == [2, 4, 4]
    winner = (first + (statuses.find(2) else panic("one happened"))) % 3
    expect club.standing().change?.errand.trip_id == [some(anns), some(cys), none][winner]
  })
}

// ## Through the page

test "one party carries a change and reports, while another's screen keeps up"
    with scenarios, test_tabs {
  play(() => {
    (club, ann, bo) = (Club(), invited("Ann"), invited("Bo"))
    bos = bo.open_tab("/trips/{club.approved(bo, 6, 7)}")
    expect bos.texts(css(".dials")) == ["• • • •"]
    bos.click("Reveal the code")
    expect bos.texts(css(".padlock")) == ["4 0 7 1 Code"]

    club.hand_out(club.approved(ann, 1, 1), "2958")
    bos.click("Your trips")
    bos.click("Look again")
    bos.click("Reveal the code")
    expect bos.texts(css(".padlock")) == ["4 0 7 1 Old code", "2 9 5 8 New code"]
    expect bos.is_visible("Take both codes.") and not bos.is_visible("Say how it went")

    anns = ann.open_tab("/")
    anns.click("Say how it went")
    anns.click("Reveal the code")
    expect anns.is_visible("Your party is changing the lock")
      and not anns.is_visible("Take both codes.")
    anns.click("Say how it went")
    anns.click("Send report")
    expect ann.send(Server.changes.mine())[0].outcome is :unconfirmed

    (answer, left) = each(
      ("Yes, the lock is on the new code", "2 9 5 8"),
      ("No, it's still on the old code", "4 0 7 1"),
    )
    anns.click(answer)
    anns.set_network(:lost_reply(1))
    anns.click("Send report")
    expect becomes_true(15s, () => bos.texts(css(".dials")) == [left])
    wait(10s)
    expect not anns.screen().contains("already said")
    anns.click("Your trips")
    expect anns.count(css(".reminder")) == 0
  })
}

test "a party hands a change back before they go" with scenarios, test_tabs {
  play(() => {
    (club, ann) = (Club(), invited("Ann"))
    club.hand_out(club.approved(ann, 6, 7), "2958")
    tab = ann.open_tab("/")
    tab.click("See what to do")
    tab.click("Reveal the code")
    tab.click("Hand it back")
    tab.click("Call it off")
    expect tab.texts(css(".dials")) == ["4 0 7 1"]
      and tab.screen().contains("Don't set the new code")
  })
}

test "each party's page follows a change that's passed on, and an old one can't hand it back"
    with scenarios, test_tabs {
  play(() => {
    (club, ann, bo) = (Club(), invited("Ann"), invited("Bo"))
    (anns, bos) = (club.approved(ann, 6, 7), club.approved(bo, 13, 14))
    club.hand_out(anns, "2958")
    old_tab = ann.open_tab("/trips/{anns}")
    old_tab.set_network(:offline)
    club.pass_on(bos)
    old_tab.click("Hand it back")
    old_tab.click("Call it off")
    old_tab.set_network(:ok)
    wait(20s)
    expect club.standing().change?.errand.trip_id == bos
    expect ann.send(Server.changes.call_off(club.hut_id, 1, "")) fails e
      and e.message.contains("gone to another party")

    (changing, gone) = (
      "Your party is changing the lock",
      "Your lock change has gone to another party. Don't set the new code on this trip.",
    )
    (anns_tab, bos_tab) = (ann.open_tab("/trips/{anns}"), bo.open_tab("/trips/{bos}"))
    anns_tab.click("Reveal the code")
    expect anns_tab.is_visible(gone) and anns_tab.is_visible("Take both codes.")
    expect not anns_tab.is_visible(changing) and bos_tab.is_visible(changing)
    expect ann.open_tab("/").count(css(".reminder")) == 0

    club.pass_on(anns)
    wait(15s)
    expect anns_tab.is_visible(changing) and not anns_tab.is_visible(gone)
    expect bos_tab.is_visible(gone) and not bos_tab.is_visible(changing)
  })
}

test "yesterday's screen can't take back a change that has since left with its party"
    with scenarios, test_tabs {
  set_time_limit(2m)
  play(() => {
    (club, ann, bo) = (Club(), invited("Ann"), invited("Bo"))
    (carrier, later) = (club.approved(ann, 2, 4), club.approved(bo, 6, 7))
    club.hand_out(carrier, "2958")
    tab = club.warden.open_tab("/register/{club.hut_id}")
    tab.set_network(:offline)
    wait_until(march(2))

    tab.click("Take it back")
    tab.click("Call it off")
    tab.set_network(:ok)
    wait(1m)
    expect revealed(bo, later) == :both("4071", "2958")
    expect tab.screen().contains("The party may have set out")
  })
}

test "a party that's back can report, but no longer sees the codes" with scenarios, test_tabs {
  play(() => {
    (club, ann) = (Club(), invited("Ann"))
    id = club.approved(ann, 1, 1)
    club.hand_out(id, "2958")
    _ = revealed(ann, id)
    wait_until(march(2))
    tab = ann.open_tab("/trips/{id}")
    expect tab.is_visible("Did your party change the lock?")
    expect tab.texts(css(".dials")) == ["• • • •"] and not tab.is_visible("Reveal the code")
    tab.click("Say how it went")
    tab.click("Yes, the lock is on the new code")
    tab.click("Send report")
    expect tab.is_visible("Your party changed the lock. Thank you.")
  })
}

test "a party whose new code has been swapped for another is told to look again"
    with scenarios, test_tabs {
  play(() => {
    (club, ann) = (Club(), invited("Ann"))
    id = club.approved(ann, 6, 7)
    club.hand_out(id, "2958")
    _ = revealed(ann, id)
    club.take_back(1)
    club.hand_out(id, "0613")
    expect ann.open_tab("/").texts(css(".reminder a")) == ["See what to do", "Look again"]
  })
}

test "the first screen says to look again just when the codes have changed, whoever has the change"
    with scenarios, test_tabs {
  (is_carrier, first_day) = (each(true, false), each(1, 6))
  (looks_before, looks_after) = (each(true, false), each(true, false))
  play(() => {
    (club, ann) = (Club(), invited("Ann"))
    id = club.approved(ann, first_day, 7)
    if looks_before { _ = revealed(ann, id) }
    club.hand_out(if is_carrier { copy id } else { club.approved(club.warden, 8, 8) }, "2958")
    if looks_after { _ = revealed(ann, id) }

    tab = ann.open_tab("/")
    expect tab.is_visible("Look again") == (looks_before and not looks_after)
    expect tab.screen().contains("the lock at Kea Hut") == is_carrier
  })
}

// ## Reopening while a party is out

// Ann was handed 2958 for 6–7 March, and it has been taken back.
fn taken_back() -> Club {
  club = Club()
  club.hand_out(club.approved(invited("Ann"), 6, 7), "2958")
  club.take_back(1)
  club
}

test "before its first day, a change isn't reopened while another party is out until then"
    with scenarios, test_tabs {
  set_time_limit(2m)
  is_old_screen = each(true, false)
  play(() => {
    (club, cy) = (taken_back(), invited("Cy"))
    cys = club.approved(cy, 2, 10)
    _ = revealed(cy, cys)
    if not is_old_screen { wait_until(march(3)) }
    tab = club.warden.open_tab("/register/{club.hut_id}")
    if is_old_screen {
      tab.set_network(:offline)
      move_clock(time_until(march(3)))
    }

    since = quiet_moment()
    tab.click("Reopen")
    tab.click("Reopen the change")
    tab.set_network(:ok)
    expect becomes_true(
      20s,
      () => tab.screen().contains(
        "This change can't be reopened yet, since Cy's party is out until Wed 10 Mar 2027."
      ),
    )
    expect news_for("ann", since) == [] and news_for("cy", since) == []
    expect cy.send(Server.codes.for_trip(cys)) == some(:one("4071"))

    tab.close()
    wait_until(march(6))
    club.reopen(1)
    expect revealed(cy, cys) == :both("4071", "2958")
  })
}

test "a party that's back in time doesn't stop a reopening, and a second press is never refused"
    with scenarios {
  play(() => {
    (club, cy) = (taken_back(), invited("Cy"))
    cys = club.approved(cy, 2, 5)
    wait_until(march(3))
    club.reopen(1)
    expect revealed(cy, cys) == :both("4071", "2958")

    ask(cy, cys, terms_of(2, 10))
    club.approve_change(cys)
    club.reopen(1)
  })
}

test "a party that's out stops a reopening by the last party's day, but not a correction"
    with scenarios {
  play(() => {
    (club, cy) = (Passed().club, invited("Cy"))
    cys = club.approved(cy, 8, 13)
    club.take_back(1)
    wait_until(march(8))
    expect club.reopen(1) fails e and e.message.contains("Cy's party is out until Sat 13 Mar 2027")
    club.correct(1)
    expect revealed(cy, cys) == :one("2958")
  })
}
