import test_tabs { css }
import server/scenarios { becomes_true, wait }
import ./club { Club, first_admin, invited, march, revealed, wait_until }
import ./main { play }

fn count_at(club: Club) -> Int {
  club.warden.send(Server.register.one(club.hut_id)).past_visitors
}

test "past visitors count until a change is confirmed, and again if it's reopened" with scenarios {
  play(() => {
    (club, ann, bo, cy) = (Club(), invited("Ann"), invited("Bo"), invited("Cy"))
    _ = club.approved(ann, 1, 1, companion_ids: [bo.id])
    carrier = club.approved(cy, 2, 2)
    expect count_at(club) == 0
    wait_until(march(2))
    expect count_at(club) == 2

    club.hand_out(carrier, "2958")
    _ = revealed(cy, carrier)
    expect count_at(club) == 2
    wait_until(march(3))
    expect count_at(club) == 3

    // Cy set the new code, and so still counts.
    was_set = each(true, false)
    club.report(cy, 1, was_set)
    expect count_at(club) == if was_set { 1 } else { 3 }
    club.reopen(1)
    expect count_at(club) == 3
  })
}

test "a party that saw both codes and then canceled still counts after the change" with scenarios {
  play(() => {
    (club, ann, bo, cy) = (Club(), invited("Ann"), invited("Bo"), invited("Cy"))
    (saw_both, saw_old) =
      (club.approved(ann, 6, 7, companion_ids: [bo.id]), club.approved(cy, 6, 7))
    _ = revealed(cy, saw_old)
    club.hand_out(club.approved(club.warden, 1, 1), "2958")
    _ = revealed(bo, saw_both)
    for id in [saw_both, saw_old] { club.warden.send(Server.trips.cancel(id)) }
    expect count_at(club) == 3
    club.report(club.warden, 1, true)
    expect count_at(club) == 2
  })
}

test "someone who knows only the new code counts while its change is reopened" with scenarios {
  play(() => {
    (club, ann, bo) = (Club(), invited("Ann"), invited("Bo"))
    (saw_old, saw_new) = (club.approved(ann, 6, 7), club.approved(bo, 6, 7))
    _ = revealed(ann, saw_old)
    club.hand_out(club.approved(club.warden, 1, 1), "2958")
    club.report(club.warden, 1, true)
    _ = revealed(bo, saw_new)
    for id in [saw_old, saw_new] { club.warden.send(Server.trips.cancel(id)) }
    expect count_at(club) == 1
    club.reopen(1)
    expect count_at(club) == 2
  })
}

test "a warden's own change leaves out only those who had gone by that day" with scenarios {
  play(() => {
    club = Club()
    _ = (club.approved(invited("Ann"), 1, 1), club.approved(invited("Bo"), 1, 2))
    wait_until(march(3))
    (day, left) = each((1, 2), (2, 1), (3, 0))
    club.record_own("2958", march(day))
    expect count_at(club) == left
  })
}

test "the huts are ranked, each with what the warden should do next" with scenarios, test_tabs {
  play(() => {
    (kea, ann, bo, cy) = (Club(), invited("Ann"), invited("Bo"), invited("Cy"))
    (tui, weka, _) = (kea.with_hut("Tui Hut"), kea.with_hut("Weka Hut"), kea.with_hut("Ruru Hut"))
    _ = weka.approved(ann, 1, 1, companion_ids: [bo.id])
    _ = weka.approved(cy, 13, 14)
    tui.hand_out(tui.approved(cy, 1, 1), "2958")
    _ = revealed(bo, kea.approved(bo, 8, 9))
    kea.hand_out(kea.approved(ann, 6, 7), "2958")
    wait_until(march(2))

    tab = kea.warden.open_tab("/register")
    expect tab.texts(css(".ranking h2")) == ["Weka Hut", "Tui Hut", "Kea Hut", "Ruru Hut"]
    expect tab.texts(css(".exposure strong")) == ["2", "1", "0", "0"]
    expect tab.attribute(css("li:nth-child(2) .bar"), "style")?.contains("50%") == true
    expect tab.texts(css(".next-step span")) == [
      "Next party: Sat 13 Mar 2027",
      "Report due from Cy",
      "Ann is changing it",
      "1 party has an old code",
      "No party to take a change",
    ]
    expect tab.texts(css(".stats dd")) == ["2", "1", "1"]
    expect ann.open_tab("/register").is_visible("You don't have permission to do that.")
  })
}

test "the warden hands out a change, follows it, and reports for the party"
    with scenarios, test_tabs {
  play(() => {
    (club, ann, bo, cy) = (Club(), invited("Ann"), invited("Bo"), invited("Cy"))
    (_, later, carrier) =
      (club.approved(ann, 1, 1), club.approved(cy, 6, 7), club.approved(bo, 2, 2))
    _ = revealed(cy, later)
    wait_until(march(2))

    tab = club.warden.open_tab("/register")
    tab.click("Kea Hut")
    expect tab.is_visible("1 past visitor knows a working code.")
    expect tab.texts(css(".parties .badge")) == ["Hasn't looked yet", "Up to date"]
    tab.click("Hand it to a party")
    tab.click("Bo's party, Tue 2 Mar 2027")
    tab.type("New combination (4 digits)", "4071")
    tab.click("Hand it over")
    expect tab.is_visible("This hut has had that combination before. Choose another.")
    tab.click("Pick one for me")
    picked = tab.value("New combination (4 digits)")
    tab.click("Hand it over")
    expect tab.is_visible("They haven't looked at the new code yet.")
    expect tab.is_visible("If it's confirmed, the count will be 1, including their party.")
    expect tab.texts(css(".parties .badge")) == ["Hasn't looked yet", "Needs to look again"]
    expect revealed(bo, carrier) == :both("4071", picked)

    tab.close()
    wait_until(march(3))
    next_day = club.warden.open_tab("/register/{club.hut_id}")
    expect next_day.is_visible("Their trip is over, and they haven't said how it went.")
    expect next_day.is_visible("If it's confirmed, the count will be 1, including their party.")
    next_day.click("Report for them")
    next_day.click("Yes, the lock is on the new code")
    next_day.click("Send report")
    expect next_day.is_visible("It has had the same code since Tue 2 Mar 2027.")
  })
}

test "the warden reveals a code, and records a change of their own" with scenarios, test_tabs {
  play(() => {
    club = Club()
    tab = club.warden.open_tab("/register/{club.hut_id}")
    expect tab.texts(css(".dials")) == ["• • • •"] and not tab.is_visible("Hand it to a party")
    tab.click("Reveal the code")
    expect tab.texts(css(".dials")) == ["4 0 7 1"]
    tab.click("I changed it myself")
    tab.type("Combination that you set", "06135")
    tab.type("Day that you set it", "2027-03-01")
    tab.click("Record it")
    expect tab.texts(css(".dials")) == ["0 6 1 3 5"]
  })
}

test "a warden is only told to look again once their look is out of date"
    with scenarios, test_tabs {
  play(() => {
    club = Club()
    anns = club.approved(invited("Ann"), 6, 7)
    tab = club.warden.open_tab("/register/{club.hut_id}")
    tab.click("Reveal the code")
    expect tab.texts(css(".dials")) == ["4 0 7 1"]
    expect tab.texts(css(".code-card button")) == ["Hide"]

    first_admin().send(Server.changes.hand_out(anns, "2958"))
    expect becomes_true(15s, () => tab.texts(css(".dials")) == ["• • • •"])
    tab.click("Look again")
    expect tab.texts(css(".dials")) == ["4 0 7 1", "2 9 5 8"]
    expect tab.texts(css(".code-card button")) == ["Hide"]
  })
}

test "of two huts with the same count, the one with the older code is first" with scenarios {
  play(() => {
    kea = Club()
    _ = kea.with_hut("Weka Hut")
    wait_until(march(2))
    kea.record_own("2958", march(2))
    ranked = kea.warden.send(Server.register.ranking())
    expect ranked.map(it => it.hut.details.name) == ["Weka Hut", "Kea Hut"]
  })
}

test "huts whose counts and ages are the same go by name, whatever its capitals and macrons"
    with scenarios {
  play(() => {
    kea = Club()
    for name in ["Weka Hut", "Ōtaki Hut", "alpha Hut"] { _ = kea.with_hut(name) }
    expect kea.warden.send(Server.register.ranking()).map(it => it.hut.details.name)
      == ["alpha Hut", "Kea Hut", "Ōtaki Hut", "Weka Hut"]
  })
}

test "the dialog says who is out, and an old screen is refused in the same words"
    with scenarios, test_tabs {
  play(() => {
    club = Club()
    _ = (club.approved(invited("Bo"), 1, 5), club.approved(invited("Di"), 1, 4))
    blocked = club.approved(invited("Ann"), 4, 6)
    _ = club.approved(invited("Cy"), 6, 7)
    wait_until(march(2))

    tab = club.warden.open_tab("/register")
    expect tab.is_visible("Next party: Sat 6 Mar 2027")
    tab.click("Kea Hut")
    tab.click("Hand it to a party")
    reason = "This party can't be chosen, since Bo's party is out until Fri 5 Mar 2027, "
      + "and Di's party is out until Thu 4 Mar 2027."
    expect tab.texts(css("dialog fieldset small")) == [reason]
    expect tab.is_disabled("Ann's party, Thu 4 – Sat 6 Mar 2027")
    expect not tab.is_disabled("Cy's party, Sat 6 – Sun 7 Mar 2027")
    expect club.hand_out(blocked, "2958") fails e and e.message == reason
  })
}

test "a warden who had already chosen a party is told who has since set out"
    with scenarios, test_tabs {
  is_offline = each(true, false)
  play(() => {
    (club, ann) = (Club(), invited("Ann"))
    _ = club.approved(ann, 5, 6)
    tab = club.warden.open_tab("/register/{club.hut_id}")
    tab.click("Hand it to a party")
    tab.click("Ann's party, Fri 5 – Sat 6 Mar 2027")
    tab.type("New combination (4 digits)", "2958")
    if is_offline { tab.set_network(:offline) }
    _ = club.approved(invited("Bo"), 1, 5)
    wait(10s)

    tab.click("Hand it over")
    tab.set_network(:ok)
    wait(20s)
    expect tab.screen().contains("Bo's party is out until Fri 5 Mar 2027.")
    expect ann.send(Server.changes.mine()).is_empty()
  })
}

test "a party that has already left isn't offered a change" with scenarios, test_tabs {
  play(() => {
    club = Club()
    _ = (club.approved(invited("Ann"), 1, 3), club.approved(invited("Bo"), 6, 7))
    wait_until(march(2))
    tab = club.warden.open_tab("/register/{club.hut_id}")
    tab.click("Hand it to a party")
    expect tab.texts(css("dialog fieldset label")) == ["Bo's party, Sat 6 – Sun 7 Mar 2027"]
  })
}

test "the warden passes a change on and back, and can't choose a party that's blocked"
    with scenarios, test_tabs {
  play(() => {
    club = Club()
    _ = (club.approved(invited("Cy"), 1, 5), club.approved(invited("Bo"), 5, 6))
    _ = (club.approved(invited("Di"), 10, 10), club.requested(invited("Ed"), 10, 10))
    club.hand_out(club.approved(invited("Ann"), 8, 9), "2958")
    wait_until(march(2))

    tab = club.warden.open_tab("/register/{club.hut_id}")
    tab.click("Pass it on")
    (bos, dis) = ("Bo's party, Fri 5 – Sat 6 Mar 2027", "Di's party, Wed 10 Mar 2027")
    expect tab.texts(css("dialog fieldset label")) == [bos, dis] and tab.is_disabled(bos)
    expect tab.texts(css("dialog fieldset small"))
      == ["This party can't be chosen, since Cy's party is out until Fri 5 Mar 2027."]
    tab.click(dis)
    tab.set_network(:lost_reply(1))
    tab.click("Pass it to them")
    wait(10s)
    expect tab.count(css("dialog[open]")) == 0
    expect tab.screen().contains("It was handed to Di's party, for Wed 10 Mar 2027.")

    tab.click("Pass it on")
    tab.click("Ann's party, Mon 8 – Tue 9 Mar 2027")
    tab.click("Pass it to them")
    expect tab.texts(css(".history p")) == [
      "Wiremu passed the change from Di's party to Ann's party.",
      "Wiremu passed the change from Ann's party to Di's party.",
      "Wiremu handed a new code to Ann's party.",
      "Wiremu added the hut.",
    ]
  })
}

test "a warden who was passing a change on is told that it has ended or changed hands"
    with scenarios, test_tabs {
  (is_offline, has_ended) = (each(true, false), each(true, false))
  play(() => {
    (club, cy) = (Club(), invited("Cy"))
    (bos, _) = (club.approved(invited("Bo"), 13, 14), club.approved(cy, 20, 20))
    club.hand_out(club.approved(invited("Ann"), 6, 7), "2958")
    tab = club.warden.open_tab("/register/{club.hut_id}")
    tab.click("Pass it on")
    tab.click("Cy's party, Sat 20 Mar 2027")
    if is_offline { tab.set_network(:offline) }
    if has_ended { club.take_back(1) } else { club.pass_on(bos) }
    wait(10s)

    tab.click("Pass it to them")
    tab.set_network(:ok)
    wait(20s)
    expect tab.screen().contains(
      if has_ended { "That change has ended" } else { "That change has since been passed on" }
    )
    expect cy.send(Server.changes.mine()).is_empty()
  })
}

test "the dialog says why a change can't be passed on at all" with scenarios, test_tabs {
  play(() => {
    club = Club()
    (first_day, reason) =
      each((1, "Ann's party may have set out"), (6, "No other approved party is about to walk"))
    club.hand_out(club.approved(invited("Ann"), first_day, 7), "2958")
    if first_day == 1 { _ = club.approved(invited("Bo"), 13, 14) }
    tab = club.warden.open_tab("/register/{club.hut_id}")
    tab.click("Pass it on")
    expect tab.screen().contains(reason) and not tab.is_visible("Pass it to them")
  })
}
